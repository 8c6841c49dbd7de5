// A copy-on-write B+ tree on the card. Edits stay in memory until the changed nodes are written to
// new sectors, so the saved tree is never disturbed. The caller finds those sectors.
//
// A link has its child's checksum, so damage can't make a cycle for a walk to get stuck in.

part node, reuse, undo

import crc
import cursor { Cursor }
import ../card { Card, sector_size }
import ../problem { Problem }
import ../range { Range }
import ../sector_io { read_sector }

pub type Tree<R: Record> { root: Link<R>?, journal: Journal<R> = Journal {} }

const lowest_key = TreeKey { group: 0, position: 0 }
const beyond_all_keys = TreeKey { group: u32.max_value(), position: Int.max_value() }

// An empty tree has no root.
pub fn Tree.open(root: Address?) -> Tree<R> {
  Tree { root: root.map(address => Link<R> { key: lowest_key, address }) }
}

// Returns the record with the greatest key up to `key`. It reads one node on each level.
pub fn Tree.floor(edit self, edit card: Card, key: TreeKey) -> R? {
  edit root = try @root
  root.floor(edit card, key)
}

pub fn Tree.get(edit self, edit card: Card, key: TreeKey) -> R? {
  record = try @floor(edit card, key)
  if record.key() == key { record } else { none }
}

// Returns the records from the floor of `low`, up to but not including `high`.
pub fn Tree.scan(edit self, edit card: Card, low: TreeKey, high: TreeKey) -> List<R> {
  var found = List<R>()
  if edit @root is some(root) { root.scan(edit card, low, high, edit found) }
  found
}

pub fn Tree.records(edit self, edit card: Card) -> List<R> {
  @scan(edit card, lowest_key, beyond_all_keys)
}

// The nodes of a saved tree that can still be reached, and their records in order.
pub data Remains<R: Record> {
  nodes: List<Address> = [],
  records: List<R> = [],
  // The keys that the nodes which can't be read were in charge of, in order.
  missing: List<KeyRange> = [],
}

// The keys from `start` up to `end`, which isn't included.
pub data KeyRange { start: TreeKey, end: TreeKey }

pub fn Remains.is_whole(self) -> Bool { @missing.is_empty() }

// Returns the positions in a group that the missing records may have had. Spans don't overlap, so a
// missing one also ends within these.
pub fn Remains.missing_in(self, group: u32) -> List<Range> {
  first = @missing.partition_point(keys => keys.end.group < group)
  end = @missing.partition_point(keys => keys.start.group <= group)
  @missing[first..end].map(keys => Range {
    start: if keys.start.group == group { keys.start.position } else { 0 },
    end: if keys.end.group == group { keys.end.position } else { Int.max_value() },
  })
}

pub fn Tree.salvage(edit self, edit card: Card) -> Remains<R> {
  var found = Remains<R> {}
  if edit @root is some(root) { root.salvage(edit card, beyond_all_keys, edit found) }
  found
}

// Adds a record, or replaces the one that has its key.
pub fn Tree.put(edit self, edit card: Card, take record: R) {
  edit root = @root else {
    @root = link_to(Node { level: 0, records: [record] })
    @journal.added_records += 1
    return
  }

  root.put(edit card, record, edit @journal)
  siblings = root.split_overflow()
  if siblings.is_empty() { return }

  level = root.loaded().level + 1
  var links: List<Link<R>> = [replace(edit root, Link { key: lowest_key })]
  links.append(siblings)
  root = link_to(Node { level, links })
}

// Removes the record that has this key, which must exist.
pub fn Tree.remove(edit self, edit card: Card, key: TreeKey) {
  edit root = @root else panic("no record has the key")
  root.remove(edit card, key, edit @journal)
  root.skip_lone_links()
  if root.is_changed and root.loaded().entry_count() == 0 { @root = none }
}

// Fits the changed nodes' entries into fewer nodes. Adding records in order leaves each half empty.
pub fn Tree.pack(edit self) {
  edit root = @root else return
  root.pack()
  root.skip_lone_links()
}

// Changes and packs every node. Packing just a few, time after time, leaves many nearly empty.
pub fn Tree.pack_all(edit self, edit card: Card) {
  if edit @root is some(root) { root.change_all(edit card, edit @journal) }
  @pack()
}

// Marks each node that has a copy in one of these sectors as changed, so it will be written anew.
pub fn Tree.move_off(edit self, edit card: Card, sectors: Set<Int>) {
  if edit @root is some(root) { root.move_off(edit card, sectors, edit @journal) }
}

// Returns where every node of a saved tree is.
pub fn Tree.addresses(edit self, edit card: Card) -> List<Address> {
  var found = List<Address>()
  if edit @root is some(root) { root.collect_addresses(edit card, edit found) }
  found
}

// Counts the nodes that `write` would write.
pub fn Tree.changed_count(self) -> Int { @root?.changed_count() else 0 }

// Hands over the addresses that the tree no longer uses.
pub fn Tree.take_stale(edit self) -> List<Address> { @journal.stale.take() }

// Passes each changed node to `store`, children first. It can be repeated until `mark_saved`.
pub fn Tree.write<R: Record, E>(edit self, store: fn([u8]) -> Address fails E) fails E {
  if edit @root is some(root) { root.write(store) }
}

// Accepts the addresses from the last `write`, and returns the root's.
pub fn Tree.mark_saved(edit self) -> Address? {
  edit root = try @root
  root.mark_saved()
  root.address
}

fn link_to<R: Record>(take node: Node<R>) -> Link<R> {
  Link { key: node.least_key(), node, is_changed: true }
}

fn Link.saved_address(self) -> Address { @address else panic("an unchanged node has an address") }

fn Link.loaded(self) -> edit Node<R> { @node else panic("the node has been loaded") }

fn Link.load(edit self, edit card: Card) {
  if @node is none { @node = read_node<R>(edit card, @saved_address()) }
}

// Returns false if the node is lost.
fn Link.try_load(edit self, edit card: Card) -> Bool {
  @load(edit card) catch problem {
    if problem != R.if_lost { fail problem }
    return false
  }

  true
}

// Loads the node, and notes that its saved form is about to be out of date.
fn Link.begin_change(edit self, edit card: Card, edit journal: Journal<R>) {
  @load(edit card)
  if not @is_changed { journal.note(@saved_address(), @loaded()) }
  @is_changed = true
}

// Makes a root that has only one child give way to it.
fn Link.skip_lone_links(edit self) {
  while @is_changed and @loaded().links.size == 1 { self = @loaded().links.remove(0) }
}

// A key below the whole tree belongs in the first child.
fn Node.child_for(self, key: TreeKey) -> Int {
  @links[1..].partition_point(link => link.key <= key)
}

fn Node.count_up_to(self, key: TreeKey) -> Int {
  @records.partition_point(record => record.key() <= key)
}

// allow(may-not-terminate): It goes down one level with each call.
fn Link.floor(edit self, edit card: Card, key: TreeKey) -> R? {
  @load(edit card)
  edit node = @loaded()
  if node.is_leaf() { return node.records.get(node.count_up_to(key) - 1) }
  node.links[node.child_for(key)].floor(edit card, key)
}

// allow(may-not-terminate): It goes down one level with each call.
fn Link.scan(edit self, edit card: Card, low: TreeKey, high: TreeKey, edit found: List<R>) {
  @load(edit card)
  edit node = @loaded()
  if node.is_leaf() {
    for record in node.records[max(node.count_up_to(low) - 1, 0)..] {
      if record.key() >= high { break }
      found.push(record)
    }
  } else {
    for at in node.child_for(low)..node.links.size {
      if node.links[at].key >= high { break }
      node.links[at].scan(edit card, low, high, edit found)
    }
  }
}

// `end` is the least key after those below this link.
// allow(may-not-terminate): It goes down one level with each call.
fn Link.salvage(edit self, edit card: Card, end: TreeKey, edit found: Remains<R>) {
  if not @try_load(edit card) { return found.missing.push(KeyRange { start: @key, end }) }

  found.nodes.push(@saved_address())
  found.records.extend(@loaded().records)
  edit links = @loaded().links
  for at in 0..links.size {
    next = links.get(at + 1)?.key else end
    links[at].salvage(edit card, next, edit found)
  }
}

// This may leave the node overfull, for its parent to split.
// allow(may-not-terminate): It goes down one level with each call.
fn Link.put(edit self, edit card: Card, take record: R, edit journal: Journal<R>) {
  @begin_change(edit card, edit journal)
  edit node = @loaded()
  key = record.key()
  if node.is_leaf() {
    at = node.count_up_to(key)
    if at > 0 and node.records[at - 1].key() == key {
      node.records[at - 1] = record
    } else {
      node.records.insert(at, record)
      journal.added_records += 1
    }
  } else {
    at = node.child_for(key)
    node.links[at].put(edit card, record, edit journal)
    siblings = node.links[at].split_overflow()
    if not siblings.is_empty() { node.links.replace_range(at + 1, at + 1, siblings) }
  }

  @key = node.least_key()
}

// Halves the node until it fits in a sector, and returns links to the parts that were cut off.
// Records differ in size, so a half may have to be split again.
// allow(may-not-terminate): Each call has half of the entries, and any one entry fits.
fn Link.split_overflow(edit self) -> List<Link<R>> {
  edit node = @loaded()
  var siblings = List<Link<R>>()
  while node.used_bytes() > capacity {
    records = node.records.split_off(node.records.size / 2)
    links = node.links.split_off(node.links.size / 2)
    var upper = link_to(Node { level: node.level, records, links })
    siblings.replace_range(0, 0, upper.split_overflow())
    siblings.insert(0, upper)
  }

  siblings
}

// This may leave the node empty, for its parent to drop.
// allow(may-not-terminate): It goes down one level with each call.
fn Link.remove(edit self, edit card: Card, key: TreeKey, edit journal: Journal<R>) {
  @begin_change(edit card, edit journal)
  edit node = @loaded()
  if node.is_leaf() {
    removed = node.records.remove(node.count_up_to(key) - 1)
    if removed.key() != key { panic("no record has the key") }
    journal.added_records -= 1
  } else {
    at = node.child_for(key)
    node.links[at].remove(edit card, key, edit journal)
    node.merge_if_small(edit card, at, edit journal)
  }

  if node.entry_count() > 0 { @key = node.least_key() }
}

fn Node.merge_if_small(edit self, edit card: Card, at: Int, edit journal: Journal<R>) {
  used = @links[at].loaded().used_bytes()
  if used == 0 {
    @links.remove(at)
  } else if used < capacity / 2 {
    for left in max(at - 1, 0)..min(at + 1, @links.size - 1) {
      if @merge_children(edit card, left, edit journal) { break }
    }
  }
}

// Merges a child with the next one. Returns false if they wouldn't fit in one sector, or if one is
// lost, which is no reason to refuse a removal from the other.
fn Node.merge_children(edit self, edit card: Card, left: Int, edit journal: Journal<R>) -> Bool {
  edit pair = @links[left..left + 2]
  if not pair[0].try_load(edit card) or not pair[1].try_load(edit card) { return false }
  if pair.sum(link => link.loaded().used_bytes()) > capacity { return false }

  for edit link in pair { link.begin_change(edit card, edit journal) }
  var upper = @links.remove(left + 1)
  @links[left].loaded().records.append(upper.loaded().records.take())
  @links[left].loaded().links.append(upper.loaded().links.take())
  true
}

// allow(may-not-terminate): It goes down one level with each call.
fn Link.pack(edit self) {
  if not @is_changed { return }

  // Packing first brings more grandchildren together, and packing those then leaves room again.
  edit node = @loaded()
  node.pack_children()
  for edit link in node.links { link.pack() }
  node.pack_children()
}

// allow(may-not-terminate): It goes down one level with each call.
fn Link.change_all(edit self, edit card: Card, edit journal: Journal<R>) {
  @begin_change(edit card, edit journal)
  for edit link in @loaded().links { link.change_all(edit card, edit journal) }
}

// Tops up each changed child from the changed ones after it, and drops any that are left empty.
fn Node.pack_children(edit self) {
  for link in @links.take() {
    var next = link
    if edit @links.last() is some(last) and last.is_changed and next.is_changed {
      last.loaded().top_up(edit next.loaded())
      if next.loaded().entry_count() == 0 { continue }
      next.key = next.loaded().least_key()
    }

    @links.push(next)
  }
}

fn Node.top_up(edit self, edit next: Node<R>) {
  while next.records.first() is some(first) and @used_bytes() + first.encoded_size() <= capacity {
    @records.push(next.records.remove(0))
  }

  while not next.links.is_empty() and @used_bytes() + link_size <= capacity {
    @links.push(next.links.remove(0))
  }
}

// allow(may-not-terminate): It goes down one level with each call.
fn Link.move_off(edit self, edit card: Card, sectors: Set<Int>, edit journal: Journal<R>) {
  @load(edit card)
  has_branches = @loaded().level > 1  // A leaf only has to be read if it's hit.
  for at in 0..@loaded().links.size {
    edit link = @loaded().links[at]
    if not has_branches and not link.is_saved_in(sectors) { continue }
    link.move_off(edit card, sectors, edit journal) catch problem {
      // An undo only looks for changed nodes below others.
      @begin_change(edit card, edit journal)
      fail problem
    }
  }

  if @is_saved_in(sectors) or @loaded().links.any(link => link.is_changed) {
    @begin_change(edit card, edit journal)
  }
}

fn Link.is_saved_in(self, sectors: Set<Int>) -> Bool {
  @address is some(address) and (sectors.has(address.first) or sectors.has(address.second))
}

// allow(may-not-terminate): It goes down one level with each call.
fn Link.collect_addresses(edit self, edit card: Card, edit found: List<Address>) {
  @load(edit card)
  found.push(@saved_address())
  for edit link in @loaded().links { link.collect_addresses(edit card, edit found) }
}

fn Link.changed_count(self) -> Int {
  if @is_changed { 1 + @loaded().links.sum(link => link.changed_count()) } else { 0 }
}

// allow(may-not-terminate): It goes down one level with each call.
fn Link.write<R: Record, E>(edit self, store: fn([u8]) -> Address fails E) fails E {
  if not @is_changed { return }
  for edit link in @loaded().links { link.write(store) }
  @address = store(@loaded().encode())
}

// allow(may-not-terminate): It goes down one level with each call.
fn Link.mark_saved(edit self) {
  if not @is_changed { return }
  for edit link in @loaded().links { link.mark_saved() }
  @is_changed = false
}
