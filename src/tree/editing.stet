// Adds and removes a tree's records, and splits and merges its nodes to suit.

part of tree

// Adds a record, or replaces the one that has its key.
pub fn Tree.put(edit self, edit card: Card, take record: R) {
  edit root = @root else {
    @root = link_to(Node { level: 0, records: [record] })
    @journal.added_records += 1
    return
  }

  root.put(edit card, record, edit @journal)
  siblings = root.split_overflow()
  if siblings.is_empty() { return }

  level = root.loaded().level + 1
  var links: List<Link<R>> = [replace(edit root, Link { key: lowest_key })]
  links.append(siblings)
  root = link_to(Node { level, links })
}

// This may leave the node overfull, for its parent to split.
// allow(may-not-terminate): It goes down one level with each call.
fn Link.put(edit self, edit card: Card, take record: R, edit journal: Journal<R>) {
  @begin_change(edit card, edit journal)
  edit node = @loaded()
  key = record.key()
  if node.is_leaf() {
    at = node.count_up_to(key)
    if at > 0 and node.records[at - 1].key() == key {
      node.records[at - 1] = record
    } else {
      node.records.insert(at, record)
      journal.added_records += 1
    }
  } else {
    at = node.child_for(key)
    node.links[at].put(edit card, record, edit journal)
    siblings = node.links[at].split_overflow()
    if not siblings.is_empty() { node.links.replace_range(at + 1, at + 1, siblings) }
  }

  @key = node.least_key()
}

// Halves the node until it fits in a sector, and returns links to the parts that were cut off.
// Records differ in size, so a half may have to be split again.
// allow(may-not-terminate): Each call has half of the entries, and any one entry fits.
fn Link.split_overflow(edit self) -> List<Link<R>> {
  edit node = @loaded()
  var siblings = List<Link<R>>()
  while node.used_bytes() > capacity {
    records = node.records.split_off(node.records.size / 2)
    links = node.links.split_off(node.links.size / 2)
    var upper = link_to(Node { level: node.level, records, links })
    siblings.replace_range(0, 0, upper.split_overflow())
    siblings.insert(0, upper)
  }

  siblings
}

// Removes the record that has this key, which must exist.
pub fn Tree.remove(edit self, edit card: Card, key: TreeKey) {
  edit root = @root else panic("no record has the key")
  root.remove(edit card, key, edit @journal)
  root.skip_lone_links()
  if root.is_changed and root.loaded().entry_count() == 0 { @root = none }
}

// This may leave the node empty, for its parent to drop.
// allow(may-not-terminate): It goes down one level with each call.
fn Link.remove(edit self, edit card: Card, key: TreeKey, edit journal: Journal<R>) {
  @begin_change(edit card, edit journal)
  edit node = @loaded()
  if node.is_leaf() {
    removed = node.records.remove(node.count_up_to(key) - 1)
    if removed.key() != key { panic("no record has the key") }
    journal.added_records -= 1
  } else {
    at = node.child_for(key)
    node.links[at].remove(edit card, key, edit journal)
    node.merge_if_small(edit card, at, edit journal)
  }

  if node.entry_count() > 0 { @key = node.least_key() }
}

fn Node.merge_if_small(edit self, edit card: Card, at: Int, edit journal: Journal<R>) {
  used = @links[at].loaded().used_bytes()
  if used == 0 {
    @links.remove(at)
  } else if used < capacity / 2 {
    for left in max(at - 1, 0)..min(at + 1, @links.size - 1) {
      if @merge_children(edit card, left, edit journal) { break }
    }
  }
}

// Merges a child with the next one. Returns false if they wouldn't fit in one sector, or if one is
// lost, which is no reason to refuse a removal from the other.
fn Node.merge_children(edit self, edit card: Card, left: Int, edit journal: Journal<R>) -> Bool {
  edit pair = @links[left..left + 2]
  if not pair[0].try_load(edit card) or not pair[1].try_load(edit card) { return false }
  if pair.sum(link => link.loaded().used_bytes()) > capacity { return false }

  for edit link in pair { link.begin_change(edit card, edit journal) }
  var upper = @links.remove(left + 1)
  @links[left].loaded().records.append(upper.loaded().records.take())
  @links[left].loaded().links.append(upper.loaded().links.take())
  true
}

// Makes a root that has only one child give way to it.
fn Link.skip_lone_links(edit self) {
  while @is_changed and @loaded().links.size == 1 { self = @loaded().links.remove(0) }
}
