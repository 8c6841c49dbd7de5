// The sectors that nobody owns. This index is only kept in memory, since on the card they're just
// the gaps in the reverse map.

import sorted { SortedMap }
import ./range { Range }

pub type FreeSpace {
  // The start of each run, by its end. So the first key above a sector finds the run that has it.
  runs: SortedMap<Int, Int>,
  pub readonly count: Int,
}
  claim @runs.is_valid()
  claim every run in @runs.entries() { run.value < run.key }
  claim every run in @runs.entries() {
    every later in @runs.entries() {
      if run.key < later.key { run.key <= later.value }
    }
  }

spec fn FreeSpace.is_free(self, sector: Int) -> Bool {
  any run in @runs.entries() { run.value <= sector < run.key }
}

// Which free sectors to take. With none left at or after a sector, `starting_at` takes the lowest.
pub type Placement = lowest | highest | starting_at(Int)

pub fn FreeSpace.new() -> FreeSpace { FreeSpace { runs: SortedMap.new(), count: 0 } }

pub fn FreeSpace.has(self, sector: Int) -> Bool {
  @run_ending_after(sector) is some(run) and run.has(sector)
}

// Takes one run of up to `wanted` sectors. Returns none if no sector is free.
pub fn FreeSpace.allocate(edit self, wanted: Int, placement: Placement) -> Range? {
  require wanted > 0

  claim (result is none) == (old @runs).is_empty()
  claim if result is some(run) {
    0 < run.size() <= wanted and every sector in run.start..run.end { (old self).is_free(sector) }
  }

  claim every sector: Int {
    @is_free(sector)
      == ((old self).is_free(sector) and not (result is some(run) and run.has(sector)))
  }

  taken = try @propose(wanted, placement)
  @remove(taken)
  taken
}

// Returns what `allocate` would take.
pub fn FreeSpace.propose(self, wanted: Int, placement: Placement) -> Range? {
  run = try @choose_run(placement)
  size = min(wanted, run.size())
  start = if placement is :highest { run.end - size } else { run.start }
  Range(start, start + size)
}

fn FreeSpace.choose_run(self, placement: Placement) -> Range? {
  if placement is :starting_at(sector) and @run_ending_after(sector) is some(run) {
    return Range(max(run.start, sector), run.end)
  }

  entry = try if placement is :highest { @runs.last() } else { @runs.first() }
  Range(entry.value, entry.key)
}

// Takes these very sectors, which must all be free.
pub fn FreeSpace.remove(edit self, sectors: Range) {
  require not sectors.is_empty()

  claim every sector: Int {
    @is_free(sector) == ((old self).is_free(sector) and not sectors.has(sector))
  }

  run = @run_ending_after(sectors.start) else panic("the sectors aren't free")
  if sectors.start < run.start or run.end < sectors.end { panic("the sectors aren't free") }

  _ = if sectors.end < run.end { @runs.put(run.end, sectors.end) } else { @runs.remove(run.end) }
  if run.start < sectors.start { _ = @runs.put(sectors.start, run.start) }
  @count -= sectors.size()
}

// Takes whichever of these sectors are free, and returns them.
pub fn FreeSpace.take_within(edit self, sectors: Range) -> List<Range> {
  var taken = List<Range>()
  while @run_ending_after(sectors.start)?.overlap(sectors) is some(part) {
    @remove(part)
    taken.push(part)
  }

  taken
}

// Gives back sectors, none of which may be free already.
pub fn FreeSpace.add(edit self, sectors: Range) {
  require not sectors.is_empty()

  claim every sector: Int {
    @is_free(sector) == ((old self).is_free(sector) or sectors.has(sector))
  }

  var end = sectors.end
  if @run_ending_after(sectors.start) is some(next) {
    if next.start < sectors.end { panic("a sector was freed twice") }
    if next.start == sectors.end { end = next.end }
  }

  start = @runs.remove(sectors.start) else sectors.start
  _ = @runs.put(end, start)
  @count += sectors.size()
}

fn FreeSpace.run_ending_after(self, sector: Int) -> Range? {
  claim if result is some(found) {
    sector < found.end
      and any run in @runs.entries() { run.key == found.end and run.value == found.start }
  }

  claim every run in @runs.entries() {
    if sector < run.key { result is some(found) and found.end <= run.key }
  }

  var later = @runs.iter().greater_than(sector)
  entry = try later.next()
  Range(entry.value, entry.key)
}
