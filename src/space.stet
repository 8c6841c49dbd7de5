// Which sectors can be written to. This index is only kept in memory, since on the card the free
// sectors are just the gaps in the reverse map.
//
// It has its own set of the retired sectors, so keeping away from them doesn't rest on the trees.

import ./range { Range, gaps }
import ./reverse_map { Run }
import ./sector_set { Placement, SectorSet }
import ./sides { Side, Sides }

pub type Space {
  pub readonly sides: Sides = Sides {},
  pub readonly free: SectorSet = SectorSet(),
  // The sectors that the reverse map owns but has no node in.
  pub readonly spares: SectorSet = SectorSet(),
  pub readonly retired: SectorSet = SectorSet(),
  // What will become free, spare and retired if the current change is finished.
  released: List<Range> = [],
  vacated: List<Int> = [],
  pub readonly retiring: SectorSet = SectorSet(),
  // The sectors that refused this change's writes, which will be retired too.
  refused: List<Int> = [],
}
  // No sector is on offer while it's retired, or about to be.
  claim every sector: Int {
    if @retired.holds(sector) or @retiring.holds(sector) {
      not @free.holds(sector) and not @spares.holds(sector)
    }
  }
  // Nothing takes a sector out of the retired set.
  claim every method except [load, finish] { identical(@retired, old @retired) }
  claim every method { @keeps_retired(old self) }

pub spec fn Space.keeps_retired(self, earlier: Space) -> Bool {
  every sector: Int {
    if earlier.is_retired(sector) { @is_retired(sector) }
  }
}

pub spec fn Space.is_retired(self, sector: Int) -> Bool { @retired.holds(sector) }

pub spec fn Space.is_retiring(self, sector: Int) -> Bool { @retiring.holds(sector) }

pub fn Space.new() -> Space { Space {} }

// Whether the sector is neither retired nor about to be.
pub fn Space.is_in_service(self, sector: Int) -> Bool {
  claim result == not (@is_retired(sector) or @is_retiring(sector))

  not @retired.has(sector) and not @retiring.has(sector)
}

// Builds the index from all of the reverse map's runs, and the sectors that hold its nodes.
pub fn Space.load(edit self, card: Range, runs: [Run], nodes: [Int]) {
  claim every run in runs {
    if run.owner is :retired {
      every sector in run.sectors.start..run.sectors.end { @is_retired(sector) }
    }
  }

  @sides = Sides(card.end)
  @free = SectorSet(@sides)
  @spares = SectorSet(@sides)
  @retiring = SectorSet()
  for run in runs {
    if run.owner is :retired { @retired.include(run.sectors) }
  }

  for gap in gaps(card, runs.map(run => run.sectors)) { @free.add_except(gap, @retired) }
  for run in runs {
    if run.owner == :bookkeeping(:reverse_map) { @spares.add_except(run.sectors, @retired) }
  }

  for sector in nodes { @spares.remove(Range.only(sector)) }
}

pub fn Space.finish(edit self) {
  claim every sector: Int {
    if (old self).is_retiring(sector) { @is_retired(sector) }
  }

  for sector in @refused.take() {
    invariant every held: Int {
      if (old self).is_retiring(held) { @is_retiring(held) }
    }

    @retire(Range.only(sector))
  }

  @retired.include_all(@retiring)
  @retiring = SectorSet()
  for sectors in @released.take() { @free.add_except(sectors, @retired) }
  for sector in @vacated.take() { @spares.add_except(Range.only(sector), @retired) }
}

// Forgets the current change. What it took doesn't come back until the index is loaded again.
pub fn Space.undo(edit self) {
  @released.clear()
  @vacated.clear()
  @refused.clear()
  @retiring = SectorSet()
}

// Takes one run of up to `wanted` free sectors.
pub fn Space.allocate(edit self, wanted: Int, placement: Placement) -> Range? {
  claim if result is some(run) {
    every sector in run.start..run.end { not @is_retired(sector) }
  }

  @free.allocate(wanted, placement)
}

// Finds the first free run that can be taken while each side keeps `kept` sectors available. It
// prefers those from sector `from` on.
pub fn Space.propose_run(self, from: Int, kept: Int) -> Range? {
  @propose_on(:low, from, kept)
    else @free.first_within(@sides.middle())
    else @propose_on(:high, from, kept)
}

fn Space.propose_on(self, side: Side, from: Int, kept: Int) -> Range? {
  surplus = @available_on(side) - kept
  if surplus <= 0 { return none }

  all = @sides.get(side)
  run = try (@free.first_within(Range(max(all.start, from), all.end)) else @free.first_within(all))
  Range(run.start, min(run.end, run.start + surplus))
}

// The sectors for the two copies of one of the reverse map's nodes.
pub data Places { low: Int, high: Int }

pub fn Places.sectors(self) -> [Int; 2] { [@low, @high] }

// Chooses two sectors that are free or spare. Bad sectors come in clusters, so they're near
// opposite ends of all those. A spare is preferred, since taking one changes no record.
pub fn Space.propose_places(self) -> Places? {
  // No other choice would be more than twice as far apart.
  claim every first: Int, second: Int {
    if first < second and @is_unused(first) and @is_unused(second) {
      result is some(pair) and 2 * (pair.high - pair.low) >= second - first
    }
  }

  // Each copy goes on its own side, unless that has no sector left.
  claim every sector: Int {
    if @is_unused(sector) and result is some(pair) {
      (not @sides.low.has(sector) or pair.low < @sides.low.end)
        and (not @sides.high.has(sector) or pair.high >= @sides.high.start)
    }
  }

  free = try (@free.bounds() else @spares.bounds())
  spares = @spares.bounds() else free
  (lowest, highest) = (min(free.start, spares.start), max(free.end, spares.end) - 1)
  if lowest == highest { return none }

  slack = (highest - lowest) / 4
  (low, high) = (spares.start, spares.end - 1)
  Places {
    low: if low <= lowest + slack and @sides.low.has(low) { low } else { lowest },
    high: if high >= highest - slack and @sides.high.has(high) { high } else { highest },
  }
}

spec fn Space.is_unused(self, sector: Int) -> Bool { @free.holds(sector) or @spares.holds(sector) }

// Takes this very sector, which must be free.
pub fn Space.take_free(edit self, sector: Int) {
  claim not @is_retired(sector)

  @free.remove(Range.only(sector))
}

// Takes this very sector, which must be spare.
pub fn Space.take_spare(edit self, sector: Int) {
  claim not @is_retired(sector)

  @spares.remove(Range.only(sector))
}

// Offers a sector again that this change took for a node, and then had no use for.
pub fn Space.return_spare(edit self, sector: Int) {
  if not @is_in_service(sector) { panic("a sector that was taken for a node is in service") }
  @spares.add(Range.only(sector))
}

// Takes every sector that was going to be a spare.
pub fn Space.take_vacated(edit self) -> List<Range> {
  @vacated.take().map(sector => Range.only(sector))
}

// Takes every spare, and every sector that was going to be one.
pub fn Space.take_all_spares(edit self) -> List<Range> {
  @take_vacated() + replace(edit @spares, SectorSet(@sides)).ranges()
}

// Keeps whichever of these sectors are free from being allocated until the change is finished.
pub fn Space.withhold(edit self, sectors: Range) { @released.append(@free.take_within(sectors)) }

pub fn Space.release(edit self, ranges: [Range]) { @released.extend(ranges) }

pub fn Space.vacate(edit self, sectors: [Int]) { @vacated.extend(sectors) }

pub fn Space.note_refusal(edit self, sector: Int) { @refused.push(sector) }

pub fn Space.retire(edit self, sectors: Range) {
  claim every sector: Int {
    @is_retiring(sector) == ((old self).is_retiring(sector) or sectors.has(sector))
  }

  _ = @free.take_within(sectors)
  _ = @spares.take_within(sectors)
  @retiring.include(sectors)
}

// How many sectors are free or spare already, so that this change can still use them.
pub fn Space.available_count(self) -> Int { @free.count + @spares.count }

fn Space.available_on(self, side: Side) -> Int { @free.count_on(side) + @spares.count_on(side) }

// How many sectors will be free or spare once the change is finished.
pub fn Space.unused_count(self) -> Int {
  @free.count + @released.sum(sectors => sectors.size()) + @spare_count()
}

pub fn Space.unused_on(self, side: Side) -> Int {
  released = @released.sum(sectors => @sides.count_on(side, sectors))
  @free.count_on(side) + released + @spares_on(side)
}

// How many spares there will be once the change is finished.
pub fn Space.spare_count(self) -> Int { @spares.count + @vacated.size }

pub fn Space.spares_on(self, side: Side) -> Int {
  @spares.count_on(side) + @vacated.count(sector => @sides.get(side).has(sector))
}
