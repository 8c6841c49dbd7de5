// A set of sectors, kept as runs.

import sorted { SortedMap }
import ./range { Range, covers }
import ./sides { Side, Sides }

pub type SectorSet {
  // The start of each run, by its end. So the first key above a sector finds the run that has it.
  runs: SortedMap<Int, Int>,
  pub readonly count: Int,
  sides: Sides,
  count_by_side: [Int; 2] = [0, 0],
}
  claim @runs.is_valid()
  claim every run in @runs.entries() { run.value < run.key }
  claim every run in @runs.entries() {
    every later in @runs.entries() {
      if run.key < later.key { run.key <= later.value }
    }
  }

pub spec fn SectorSet.holds(self, sector: Int) -> Bool {
  opaque
  any run in @runs.entries() { run.value <= sector < run.key }
}

// Which sectors to take. With none left at or after a sector, `starting_at` takes the lowest.
pub type Placement = lowest | highest | starting_at(Int)

// If it's given a card's sides, `count_on` says how many of its sectors are on each.
pub fn SectorSet.new(sides: Sides = Sides {}) -> SectorSet {
  claim every sector: Int { not result.holds(sector) }

  SectorSet { runs: SortedMap.new(), count: 0, sides }
}

pub fn SectorSet.count_on(self, side: Side) -> Int { @count_by_side[Int(side)] }

pub fn SectorSet.has(self, sector: Int) -> Bool {
  claim result == @holds(sector)

  @run_ending_after(sector) is some(run) and run.has(sector)
}

pub fn SectorSet.ranges(self) -> List<Range> {
  claim every sector: Int { @holds(sector) == covers(result, sector) }

  @runs.iter().map((end, start) => Range(start, end))
}

// The range from its lowest sector to its highest. Returns none if the set is empty.
pub fn SectorSet.bounds(self) -> Range? {
  claim every sector: Int {
    if @holds(sector) { result is some(all) and all.has(sector) }
  }

  Range((try @runs.first()).value, (try @runs.last()).key)
}

// Takes one run of up to `wanted` sectors. Returns none if the set is empty.
pub fn SectorSet.allocate(edit self, wanted: Int, placement: Placement) -> Range? {
  require wanted > 0

  claim (result is none) == (old @runs).is_empty()
  claim if result is some(run) {
    0 < run.size() <= wanted and every sector in run.start..run.end { (old self).holds(sector) }
  }

  claim every sector: Int {
    @holds(sector) == ((old self).holds(sector) and not (result is some(run) and run.has(sector)))
  }

  taken = try @propose(wanted, placement)
  @remove(taken)
  taken
}

// Returns what `allocate` would take.
pub fn SectorSet.propose(self, wanted: Int, placement: Placement) -> Range? {
  claim if result is some(run) {
    every sector in run.start..run.end { @holds(sector) }
  }

  run = try @choose_run(placement)
  size = min(wanted, run.size())
  start = if placement is :highest { run.end - size } else { run.start }
  Range(start, start + size)
}

fn SectorSet.choose_run(self, placement: Placement) -> Range? {
  if placement is :starting_at(sector) and @run_ending_after(sector) is some(run) {
    return Range(max(run.start, sector), run.end)
  }

  entry = try if placement is :highest { @runs.last() } else { @runs.first() }
  Range(entry.value, entry.key)
}

// Takes these very sectors, which must all be in the set.
pub fn SectorSet.remove(edit self, sectors: Range) {
  require not sectors.is_empty()

  claim every sector in sectors.start..sectors.end { (old self).holds(sector) }
  claim every sector: Int {
    @holds(sector) == ((old self).holds(sector) and not sectors.has(sector))
  }

  run = @run_ending_after(sectors.start) else panic("the sectors aren't in the set")
  if sectors.start < run.start or run.end < sectors.end { panic("the sectors aren't in the set") }

  _ = if sectors.end < run.end { @runs.put(run.end, sectors.end) } else { @runs.remove(run.end) }
  if run.start < sectors.start { _ = @runs.put(sectors.start, run.start) }
  @tally(sectors, -1)
}

// Takes whichever of these sectors are in the set, and returns them.
pub fn SectorSet.take_within(edit self, sectors: Range) -> List<Range> {
  claim every sector: Int {
    @holds(sector) == ((old self).holds(sector) and not sectors.has(sector))
  }

  var taken = List<Range>()
  while @first_within(sectors) is some(part) {
    @remove(part)
    taken.push(part)
  }

  taken
}

// Adds sectors, some of which may be in the set already.
pub fn SectorSet.include(edit self, sectors: Range) {
  claim every sector: Int {
    @holds(sector) == ((old self).holds(sector) or sectors.has(sector))
  }

  _ = @take_within(sectors)
  @add(sectors)
}

pub fn SectorSet.include_all(edit self, other: SectorSet) {
  claim every sector: Int {
    @holds(sector) == ((old self).holds(sector) or other.holds(sector))
  }

  ranges = other.ranges()
  for at, sectors in ranges {
    invariant every sector: Int {
      @holds(sector) == ((old self).holds(sector) or covers(ranges[..at], sector))
    }

    @include(sectors)
  }
}

// Adds those of the sectors that aren't in `excluded`.
pub fn SectorSet.add_except(edit self, sectors: Range, excluded: SectorSet) {
  claim every sector: Int {
    @holds(sector)
      == ((old self).holds(sector) or (sectors.has(sector) and not excluded.holds(sector)))
  }

  var start = sectors.start
  while excluded.first_within(Range(start, sectors.end)) is some(part) {
    invariant start == sectors.start or sectors.start < start <= sectors.end
    invariant every sector: Int {
      @holds(sector)
        == ((old self).holds(sector)
          or (sectors.start <= sector < start and not excluded.holds(sector)))
    }

    if start < part.start { @add(Range(start, part.start)) }
    start = part.end
  }

  if start < sectors.end { @add(Range(start, sectors.end)) }
}

// Adds sectors, none of which may be in the set already.
pub fn SectorSet.add(edit self, sectors: Range) {
  require not sectors.is_empty()

  claim every sector: Int {
    @holds(sector) == ((old self).holds(sector) or sectors.has(sector))
  }

  var end = sectors.end
  if @run_ending_after(sectors.start) is some(next) {
    if next.start < sectors.end { panic("a sector was added twice") }
    if next.start == sectors.end { end = next.end }
  }

  start = @runs.remove(sectors.start) else sectors.start
  _ = @runs.put(end, start)
  @tally(sectors, 1)
}

fn SectorSet.tally(edit self, sectors: Range, sign: Int) {
  @count += sign * sectors.size()
  for side in Side.all {
    @count_by_side[Int(side)] += sign * @sides.count_on(side, sectors)
  }
}

// Returns the first run of these sectors that's in the set.
pub fn SectorSet.first_within(self, sectors: Range) -> Range? {
  claim if result is some(part) {
    sectors.start <= part.start < part.end <= sectors.end
      and every sector in part.start..part.end { @holds(sector) }
  }

  claim every sector in sectors.start..(result?.start else sectors.end) { not @holds(sector) }

  @run_ending_after(sectors.start)?.overlap(sectors)
}

fn SectorSet.run_ending_after(self, sector: Int) -> Range? {
  claim if result is some(found) {
    sector < found.end
      and any run in @runs.entries() { run.key == found.end and run.value == found.start }
  }

  claim every run in @runs.entries() {
    if sector < run.key { result is some(found) and found.end <= run.key }
  }

  var later = @runs.iter().greater_than(sector)
  entry = try later.next()
  Range(entry.value, entry.key)
}
