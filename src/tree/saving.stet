// Says where a tree's nodes are saved, and writes the changed ones to new sectors.

part of tree

// Returns where every node of a saved tree is.
pub fn Tree.addresses(edit self, edit card: Card) -> List<Address> {
  var found = List<Address>()
  if edit @root is some(root) { root.collect_addresses(edit card, edit found) }
  found
}

// allow(may-not-terminate): It goes down one level with each call.
fn Link.collect_addresses(edit self, edit card: Card, edit found: List<Address>) {
  @load(edit card)
  found.push(@saved_address())
  for edit link in @loaded().links { link.collect_addresses(edit card, edit found) }
}

// Marks each node that has a copy in one of these sectors as changed, so it will be written anew.
pub fn Tree.move_off(edit self, edit card: Card, sectors: Set<Int>) {
  if edit @root is some(root) { root.move_off(edit card, sectors, edit @journal) }
}

// allow(may-not-terminate): It goes down one level with each call.
fn Link.move_off(edit self, edit card: Card, sectors: Set<Int>, edit journal: Journal<R>) {
  @load(edit card)
  has_branches = @loaded().level > 1  // A leaf only has to be read if it's hit.
  for at in 0..@loaded().links.size {
    edit link = @loaded().links[at]
    if not has_branches and not link.is_saved_in(sectors) { continue }
    link.move_off(edit card, sectors, edit journal) catch problem {
      // An undo only looks for changed nodes below others.
      @begin_change(edit card, edit journal)
      fail problem
    }
  }

  if @is_saved_in(sectors) or @loaded().links.any(link => link.is_changed) {
    @begin_change(edit card, edit journal)
  }
}

fn Link.is_saved_in(self, sectors: Set<Int>) -> Bool {
  @address is some(address) and (sectors.has(address.first) or sectors.has(address.second))
}

// Counts the nodes that `write` would write.
pub fn Tree.changed_count(self) -> Int { @root?.changed_count() else 0 }

fn Link.changed_count(self) -> Int {
  if @is_changed { 1 + @loaded().links.sum(link => link.changed_count()) } else { 0 }
}

// Hands over the addresses that the tree no longer uses.
pub fn Tree.take_stale(edit self) -> List<Address> { @journal.stale.take() }

// Passes each changed node to `store`, children first. It can be repeated until `mark_saved`.
pub fn Tree.write<R: Record, E>(edit self, store: fn([u8]) -> Address fails E) fails E {
  if edit @root is some(root) { root.write(store) }
}

// allow(may-not-terminate): It goes down one level with each call.
fn Link.write<R: Record, E>(edit self, store: fn([u8]) -> Address fails E) fails E {
  if not @is_changed { return }
  for edit link in @loaded().links { link.write(store) }
  @address = store(@loaded().encode())
}

// Accepts the addresses from the last `write`, and returns the root's.
pub fn Tree.mark_saved(edit self) -> Address? {
  edit root = try @root
  root.mark_saved()
  root.address
}

// allow(may-not-terminate): It goes down one level with each call.
fn Link.mark_saved(edit self) {
  if not @is_changed { return }
  for edit link in @loaded().links { link.mark_saved() }
  @is_changed = false
}
