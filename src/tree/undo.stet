// Undoes a change to a tree without reading anything again. A node that's in memory may have died
// on the card since it was read, and is then the only copy.

part of tree

// What a change has done.
data Journal<R: Record> {
  // Where the nodes that have been changed or removed were saved.
  stale: List<Address> = [],
  // Those nodes as they were saved, with none of their children.
  originals: List<(Address, Node<R>)> = [],
  added_records: Int = 0,
}

fn Journal.note(edit self, address: Address, node: Node<R>) {
  links = node.links.map(link => Link<R> { key: link.key, address: link.address })
  @stale.push(address)
  @originals.push((address, Node { level: node.level, records: node.records, links }))
}

// Makes the change final, once it has been committed.
pub fn Tree.finish(edit self) {
  @journal.originals.clear()
  @journal.added_records = 0
}

// How many records the change has added, less those that it has removed.
pub fn Tree.added_records(self) -> Int { @journal.added_records }

// Gives a tree that has just been opened all of its nodes that `abandoned` has in memory, or had
// before its change. That change may have been written, but not finished.
pub fn Tree.recover_from(edit self, edit abandoned: Tree<R>) {
  edit root = @root else return
  var originals = Map<Address, Node<R>>(), wanted = Set.of([root.saved_address()])
  for (address, node) in abandoned.journal.originals.take() {
    for link in node.links { wanted.add(link.saved_address()) }
    originals[address] = node
  }

  wanted.retain(address => not originals.has(address))
  var untouched = Map<Address, Node<R>>()
  if edit abandoned.root is some(changed) { changed.give_up(wanted, edit untouched) }
  root.recover(edit originals, edit untouched)
}

// Hands over the wanted nodes, each with all that's in memory below it.
// allow(may-not-terminate): It goes down one level with each call.
fn Link.give_up(edit self, wanted: Set<Address>, edit found: Map<Address, Node<R>>) {
  var node = @node.take() else return
  if @address is some(address) and wanted.has(address) {
    found[address] = node
  } else {
    for edit link in node.links { link.give_up(wanted, edit found) }
  }
}

// allow(may-not-terminate): It goes down one level with each call.
fn Link.recover(
  edit self,
  edit originals: Map<Address, Node<R>>,
  edit untouched: Map<Address, Node<R>>,
) {
  @node = originals.swap_remove(@saved_address())
  if edit @node is some(node) {
    for edit link in node.links { link.recover(edit originals, edit untouched) }
  } else {
    @node = untouched.swap_remove(@saved_address())
  }
}
