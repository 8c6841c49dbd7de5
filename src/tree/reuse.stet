// Saves a new tree in the nodes of an old one, where those are alike. So a tree that has lost a
// node needs room only for that one and those above it.
//
// The checksums of a lost branch's children went with it. So no old node is trusted: one is reused
// only if it has just the entries that a new node would be given.

part of tree

// The old nodes, by their level and least key.
type OldNodes<R: Record> = Map<(u8, TreeKey), (Address, Node<R>)>

// Divides the records of a tree that has never been saved into nodes again, to match as many as it
// can of those in these sectors. Those have one copy each. Returns the sectors that it now uses.
pub fn Tree.reuse<R: Record + Equal>(edit self, edit card: Card, sectors: [Int]) -> Set<Int> {
  var old_nodes = OldNodes<R>(), reused = Set<Int>(), page = [u8(0); sector_size]
  for sector in sectors {
    if not card.is_sound(sector) or not read_sector(edit card, sector, edit page) { continue }
    node = decode_node<R>(page) else continue
    old_nodes[(node.level, node.least_key())] = (Address(sector, sector, page), node)
  }

  var row = Node { level: 0, records: @records(edit card) }
  while row.is_leaf() or row.links.size > 1 {
    row = Node { level: row.level + 1, links: row.divide(old_nodes, edit reused) }
  }

  @root = row.links.pop()
  reused
}

// Divides a whole level's entries into old nodes, and full new ones between them.
fn Node.divide<R: Record + Equal>(
  self,
  old_nodes: OldNodes<R>,
  edit reused: Set<Int>,
) -> List<Link<R>> {
  var parts = List<Link<R>>(), at = 0
  while at < @entry_count() {
    var entry = @entries_from(at, 1)
    key = entry.least_key()
    if old_nodes.get((@level, key)) is some((address, node))
        and node == @entries_from(at, node.entry_count()) {
      parts.push(Link { key, address })
      reused.add(address.first)
      at += node.entry_count()
    } else {
      if edit parts.last() is some(last) and last.is_changed { last.loaded().top_up(edit entry) }
      if entry.entry_count() > 0 { parts.push(link_to(entry)) }
      at += 1
    }
  }

  parts
}

// Returns a node with up to `count` of this one's entries.
fn Node.entries_from(self, at: Int, count: Int) -> Node<R> {
  if @is_leaf() {
    Node { level: @level, records: @records[at..].first_items(count) }
  } else {
    Node { level: @level, links: @links[at..].first_items(count) }
  }
}
