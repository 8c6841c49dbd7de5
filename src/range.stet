// Ranges of bytes or sectors.

import ./card { sector_size }

// The numbers from `start` up to `end`, which isn't included.
pub data Range { start: Int, end: Int }

Range is Shown {
  fn text(self) -> Text { "{@start}..{@end}" }
}

pub fn Range.new(start: Int, end: Int) -> Range { Range { start, end } }

pub fn Range.only(number: Int) -> Range { Range(number, number + 1) }

pub fn Range.size(self) -> Int { @end - @start }

pub fn Range.is_empty(self) -> Bool { @end <= @start }

pub fn Range.has(self, number: Int) -> Bool { @start <= number < @end }

pub fn Range.moved_by(self, distance: Int) -> Range { Range(@start + distance, @end + distance) }

pub fn Range.overlap(self, other: Range) -> Range? {
  claim every number: Int {
    (@has(number) and other.has(number)) == (result is some(both) and both.has(number))
  }

  shared = Range(max(@start, other.start), min(@end, other.end))
  if shared.is_empty() { none } else { shared }
}

// Widens a range of bytes to whole sectors.
pub fn whole_sectors(bytes: Range) -> Range {
  require 0 <= bytes.start <= bytes.end

  claim result.start % sector_size == 0 and result.end % sector_size == 0
  claim 0 <= bytes.start - result.start < sector_size and 0 <= result.end - bytes.end < sector_size

  Range(bytes.start - bytes.start % sector_size, bytes.end.round_up(sector_size))
}

// Splits a range of bytes into a part of one sector, then whole sectors, then a part of another.
// Any of the three may be empty.
pub fn split_at_sectors(bytes: Range) -> (Range, Range, Range) {
  require 0 <= bytes.start <= bytes.end

  claim result.0.start == bytes.start and result.0.end == result.1.start
  claim result.1.end == result.2.start and result.2.end == bytes.end
  claim result.1.size() == 0
    or (result.1.start % sector_size == 0 and result.1.end % sector_size == 0)
  claim result.1.size() >= 0 and is_within_a_sector(result.0) and is_within_a_sector(result.2)

  first = min(bytes.start.round_up(sector_size), bytes.end)
  second = max(bytes.end - bytes.end % sector_size, first)
  (Range(bytes.start, first), Range(first, second), Range(second, bytes.end))
}

spec fn is_within_a_sector(bytes: Range) -> Bool {
  bytes.start <= bytes.end <= bytes.start - bytes.start % sector_size + sector_size
}

// Returns what's left of `whole` without `parts`, which are inside it, in order and don't overlap.
pub fn gaps(whole: Range, parts: [Range]) -> List<Range> {
  claim if are_ordered(parts) {
    every gap in result {
      every part in parts { gap.end <= part.start or part.end <= gap.start }
    }
  }

  claim every number in whole.start..whole.end { covers(parts, number) or covers(result, number) }
  claim if every part in parts { whole.start <= part.start <= part.end <= whole.end } {
    every gap in result { whole.start <= gap.start < gap.end <= whole.end }
  }

  var found = List<Range>(), start = whole.start
  for part in parts {
    if start < part.start { found.push(Range(start, part.start)) }
    start = part.end
  }

  if start < whole.end { found.push(Range(start, whole.end)) }
  found
}

spec fn are_ordered(parts: [Range]) -> Bool {
  every later in 0..parts.size {
    parts[later].start <= parts[later].end
      and every earlier in 0..later { parts[earlier].end <= parts[later].start }
  }
}

test gaps {
  Range(0, 9), []                                      => [Range(0, 9)]
  Range(0, 9), [Range(0, 9)]                           => []
  Range(0, 9), [Range(1, 2), Range(2, 4), Range(6, 8)] => [Range(0, 1), Range(4, 6), Range(8, 9)]
}

pub spec fn covers(ranges: [Range], number: Int) -> Bool {
  any range in ranges { range.has(number) }
}

// Sorts ranges, and joins those that touch or overlap.
pub fn merged(ranges: [Range]) -> List<Range> {
  claim every number: Int { covers(result, number) == covers(ranges, number) }
  claim every at in 1..result.size { result[at - 1].end < result[at].start }
  claim if ranges.all(range => not range.is_empty()) {
    are_ordered(result) and result.all(range => not range.is_empty())
  }

  var joined = List<Range>()
  in_order = ranges.sorted_by(range => range.start)
  for at, range in in_order {
    invariant every number: Int { covers(joined, number) == covers(in_order[..at], number) }
    invariant joined.is_empty()
      or (at > 0 and joined[joined.size - 1].start <= in_order[at - 1].start)

    if edit joined.last() is some(last) and range.start <= last.end {
      last.end = max(last.end, range.end)
    } else {
      joined.push(range)
    }
  }

  joined
}

test merged {
  [] => []
  [Range(7, 8), Range(0, 5), Range(1, 2), Range(5, 6)] => [Range(0, 6), Range(7, 8)]
}

// Returns the parts of the ranges that are inside `whole`.
pub fn within(whole: Range, ranges: [Range]) -> List<Range> {
  claim every number: Int {
    covers(result, number) == (whole.has(number) and covers(ranges, number))
  }

  ranges.filter_map(range => range.overlap(whole))
}

// Like `gaps`, but for any ranges.
pub fn outside(whole: Range, ranges: [Range]) -> List<Range> {
  claim every number: Int {
    covers(result, number) == (whole.has(number) and not covers(ranges, number))
  }

  parts = merged(within(whole, ranges))
  prove every part in parts {
    part.start < part.end and covers(parts, part.start) and covers(parts, part.end - 1)
  }

  gaps(whole, parts)
}

test outside {
  Range(0, 0), [Range(0, 5)]                                         => []
  Range(2, 9), [Range(8, 20), Range(5, 5), Range(0, 3), Range(1, 4)] => [Range(4, 8)]
}
