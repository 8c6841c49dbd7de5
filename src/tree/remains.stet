// Salvages what can still be read of a tree that has lost some nodes.

part of tree

// The nodes of a saved tree that can still be reached, and their records in order.
pub data Remains<R: Record> {
  nodes: List<Address> = [],
  records: List<R> = [],
  // The keys that the nodes which can't be read were in charge of, in order.
  missing: List<KeyRange> = [],
}

// The keys from `start` up to `end`, which isn't included.
pub data KeyRange { start: TreeKey, end: TreeKey }

pub fn Remains.is_whole(self) -> Bool { @missing.is_empty() }

// Returns the positions in a group that the missing records may have had. Spans don't overlap, so a
// missing one also ends within these.
pub fn Remains.missing_in(self, group: u32) -> List<Range> {
  first = @missing.partition_point(keys => keys.end.group < group)
  end = @missing.partition_point(keys => keys.start.group <= group)
  @missing[first..end].map(keys => Range {
    start: if keys.start.group == group { keys.start.position } else { 0 },
    end: if keys.end.group == group { keys.end.position } else { Int.max_value() },
  })
}

pub fn Tree.salvage(edit self, edit card: Card) -> Remains<R> {
  var found = Remains<R> {}
  if edit @root is some(root) { root.salvage(edit card, beyond_all_keys, edit found) }
  found
}

// `end` is the least key after those below this link.
// allow(may-not-terminate): It goes down one level with each call.
fn Link.salvage(edit self, edit card: Card, end: TreeKey, edit found: Remains<R>) {
  if not @try_load(edit card) { return found.missing.push(KeyRange { start: @key, end }) }

  found.nodes.push(@saved_address())
  found.records.extend(@loaded().records)
  edit links = @loaded().links
  for at in 0..links.size {
    next = links.get(at + 1)?.key else end
    links[at].salvage(edit card, next, edit found)
  }
}
