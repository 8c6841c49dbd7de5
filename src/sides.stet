// Where the two copies of shared bookkeeping go. An eighth of the card lies between its two sides,
// so a bad patch of up to that size can't reach both.

import ./range { Range }

pub type Side = low | high

pub data Sides { low: Range = Range(0, 0), high: Range = Range(0, 0) }

pub fn Sides.new(sector_count: Size) -> Sides {
  claim result.high.start - result.low.end >= sector_count / 8

  width = (sector_count - sector_count / 8) / 2
  Sides { low: Range(0, width), high: Range(sector_count - width, sector_count) }
}

pub fn Sides.get(self, side: Side) -> Range {
  if side is :low { @low } else { @high }
}

pub fn Sides.middle(self) -> Range { Range(@low.end, @high.start) }

// How many of the sectors are on this side.
pub fn Sides.count_on(self, side: Side, sectors: Range) -> Int {
  @get(side).overlap(sectors)?.size() else 0
}
