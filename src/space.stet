// Which sectors can be written to. This index is only kept in memory, since on the card the free
// sectors are just the gaps in the reverse map.
//
// It has its own set of the retired sectors, so keeping away from them doesn't rest on the trees.

import ./range { Range, gaps }
import ./reverse_map { Run }
import ./sector_set { Placement, SectorSet }

pub type Space {
  pub readonly free: SectorSet = SectorSet(),
  // The sectors that the reverse map owns but has no node in.
  pub readonly spares: SectorSet = SectorSet(),
  retired: SectorSet = SectorSet(),
  // What will become free, spare and retired if the current change is finished.
  released: List<Range> = [],
  vacated: List<Int> = [],
  retiring: SectorSet = SectorSet(),
}
  // No sector is on offer while it's retired, or about to be.
  claim every sector: Int {
    if @retired.holds(sector) or @retiring.holds(sector) {
      not @free.holds(sector) and not @spares.holds(sector)
    }
  }

pub spec fn Space.is_retired(self, sector: Int) -> Bool { @retired.holds(sector) }

pub spec fn Space.is_retiring(self, sector: Int) -> Bool { @retiring.holds(sector) }

pub fn Space.new() -> Space { Space {} }

// Whether the sector is neither retired nor about to be.
pub fn Space.is_in_service(self, sector: Int) -> Bool {
  not @retired.has(sector) and not @retiring.has(sector)
}

// Builds the index from all of the reverse map's runs, and the sectors that hold its nodes.
pub fn Space.load(edit self, card: Range, runs: [Run], nodes: [Int]) {
  @free = SectorSet()
  @spares = SectorSet()
  @retiring = SectorSet()
  for run in runs {
    if run.owner is :retired { @retired.include(run.sectors) }
  }

  for gap in gaps(card, runs.map(run => run.sectors)) { @free.add_except(gap, @retired) }
  for run in runs {
    if run.owner == :bookkeeping(:reverse_map) { @spares.add_except(run.sectors, @retired) }
  }

  for sector in nodes { @spares.remove(Range.only(sector)) }
}

pub fn Space.finish(edit self) {
  for sectors in @retiring.ranges() { @retired.include(sectors) }
  @retiring = SectorSet()
  for sectors in @released.take() { @free.add_except(sectors, @retired) }
  for sector in @vacated.take() { @spares.add_except(Range.only(sector), @retired) }
}

// Forgets the current change. What it took doesn't come back until the index is loaded again.
pub fn Space.undo(edit self) {
  @released.clear()
  @vacated.clear()
  @retiring = SectorSet()
}

// Takes one run of up to `wanted` free sectors.
pub fn Space.allocate(edit self, wanted: Int, placement: Placement) -> Range? {
  @free.allocate(wanted, placement)
}

// Takes this very sector, which must be free.
pub fn Space.take_free(edit self, sector: Int) { @free.remove(Range.only(sector)) }

// Takes this very sector, which must be spare.
pub fn Space.take_spare(edit self, sector: Int) { @spares.remove(Range.only(sector)) }

// Takes every spare, and every sector that was going to be one.
pub fn Space.take_all_spares(edit self) -> List<Range> {
  @vacated.take().map(sector => Range.only(sector)) + replace(edit @spares, SectorSet()).ranges()
}

// Keeps whichever of these sectors are free from being allocated until the change is finished.
pub fn Space.withhold(edit self, sectors: Range) { @released.append(@free.take_within(sectors)) }

pub fn Space.release(edit self, ranges: [Range]) { @released.extend(ranges) }

pub fn Space.vacate(edit self, sectors: [Int]) { @vacated.extend(sectors) }

pub fn Space.retire(edit self, sectors: Range) {
  _ = @free.take_within(sectors)
  _ = @spares.take_within(sectors)
  @retiring.include(sectors)
}

// How many sectors will be free or spare once the change is finished.
pub fn Space.unused_count(self) -> Int {
  @free.count + @released.sum(sectors => sectors.size()) + @spare_count()
}

// How many spares there will be once the change is finished.
pub fn Space.spare_count(self) -> Int { @spares.count + @vacated.size }
