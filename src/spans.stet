// Trees whose records each cover a range of positions. Within a group the ranges never overlap, and
// neighbors are joined wherever they can be, so the same mapping always has the same records.

import ./card { Card }
import ./range { Range }
import ./tree/tree { Record, Tree, TreeKey }

pub trait Span: Record {
  // The positions that it covers, which start at its key's.
  range(self) -> Range uses nothing

  // Narrows it to a part of its range.
  part(self, range: Range) -> Self uses nothing

  // Joins it to a span that starts where it ends, if one record can describe both.
  joined(self, next: Self) -> Self? uses nothing
}

// Returns the parts of spans that are inside `range`, in order.
pub fn inside<S: Span>(edit tree: Tree<S>, edit card: Card, group: u32, range: Range) -> List<S> {
  overlapping(edit tree, edit card, group, range).map(span => clipped(span, range))
}

// Removes the parts of spans that are inside `range`, and returns them in order.
pub fn cut<S: Span>(edit tree: Tree<S>, edit card: Card, group: u32, range: Range) -> List<S> {
  var removed = List<S>()
  for span in overlapping(edit tree, edit card, group, range) {
    before = Range(span.range().start, range.start)
    after = Range(range.end, span.range().end)
    if not after.is_empty() { tree.put(edit card, span.part(after)) }
    if before.is_empty() {
      tree.remove(edit card, span.key())
    } else {
      tree.put(edit card, span.part(before))
    }

    removed.push(clipped(span, range))
  }

  removed
}

// Adds a span, which mustn't overlap another.
pub fn add<S: Span>(edit tree: Tree<S>, edit card: Card, span: S) {
  range = span.range()
  widened = Range(range.start - 1, range.end + 1)
  var whole = copy span
  for neighbor in overlapping(edit tree, edit card, span.key().group, widened) {
    if neighbor.range().end == range.start {
      whole = neighbor.joined(whole) else continue
    } else if neighbor.range().start == range.end {
      whole = whole.joined(neighbor) else continue
      tree.remove(edit card, neighbor.key())
    } else {
      panic("two spans overlap")
    }
  }

  tree.put(edit card, whole)
}

// Returns the whole of each span that overlaps `range`, in order.
pub fn overlapping<S: Span>(
  edit tree: Tree<S>,
  edit card: Card,
  group: u32,
  range: Range,
) -> List<S> {
  low = TreeKey { group, position: range.start }
  var found = tree.scan(edit card, low, TreeKey { group, position: range.end })
  found.retain(span => span.key().group == group and span.range().overlap(range) is not none)
  found
}

fn clipped<S: Span>(span: S, range: Range) -> S {
  span.part(span.range().overlap(range) else panic("the span overlaps the range"))
}
