// Hands out the card's sectors, writes to them, and keeps the reverse map in step.
//
// A change runs from `begin` to `finish` or `undo`. It only writes to sectors that were free when
// it began, so the saved volume is intact until a new header replaces it. A sector that refuses a
// write is retired, and the write goes elsewhere.

import ./card { Card, sector_size }
import ./free_space { FreeSpace, Placement }
import ./owner { FilePosition, Owner }
import ./problem { Problem }
import ./range { Range, gaps }
import ./reverse_map { ReverseMap, Run }
import ./sector_io { write_sector }
import ./tree { Address, Record, Tree }

pub type Store {
  pub card: Card,
  pub reverse_map: ReverseMap,
  // This is built by the first change, so a volume can be read without its reverse map.
  free: FreeSpace? = none,
  // What the current change has taken from `free`, and what it will give back if it's finished.
  taken: List<Range> = [],
  released: List<Range> = [],
}

// Bad sectors come in clusters, so a node's copies go at opposite ends of the free space.
const copy_placements = [Placement.lowest, :highest]

pub fn Store.new(take card: Card, take reverse_map: ReverseMap) -> Store {
  Store { card, reverse_map }
}

pub fn Store.owner_of(edit self, sector: Int) -> Owner? {
  @reverse_map.owner_of(edit @card, sector)
}

pub fn Store.all_runs(edit self) -> List<Run> { @reverse_map.tree.records(edit @card) }

pub fn Store.begin(edit self) {
  if @free is not none { return }
  var free = FreeSpace()
  owned = @all_runs().map(run => run.sectors)
  for gap in gaps(Range(0, @card.sector_count), owned) { free.add(gap) }
  @free = free
}

pub fn Store.finish(edit self) {
  for sectors in @released.take() { @free_space().add(sectors) }
  @taken.clear()
}

pub fn Store.undo(edit self, take saved: ReverseMap) {
  for sectors in @taken.take() { @free_space().add(sectors) }
  @released.clear()
  @reverse_map = saved
}

// How many sectors will be free once the change is finished.
pub fn Store.free_count(self) -> Int {
  @free_space().count + @released.sum(sectors => sectors.size())
}

pub fn Store.release(edit self, sectors: Range) {
  @released.append(@reverse_map.release(edit @card, sectors))
}

// Retires sectors, whoever owns them. A change has to do this before it releases any, while the
// gaps in the reverse map are still exactly the free space.
pub fn Store.retire(edit self, ranges: [Range]) {
  require @released.is_empty()

  for sectors in ranges {
    owned = @reverse_map.runs_in(edit @card, sectors).map(run => run.sectors)
    for gap in gaps(sectors, owned) {
      @free_space().remove(gap)
      @taken.push(gap)
    }

    @reverse_map.retire(edit @card, sectors)
  }
}

// Writes whole sectors of a file, and returns where they went.
pub fn Store.write_contents(edit self, start: FilePosition, bytes: [u8]) -> List<Range> {
  require bytes.size % sector_size == 0

  // Leaving the card's first sectors to the nodes, which come and go, keeps files in one piece.
  placement = Placement.starting_at(@card.sector_count / 32)
  var written = List<Range>(), done = 0
  while done < bytes.size {
    var rest = @allocate((bytes.size - done) / sector_size, placement)
    while not rest.is_empty() {
      accepted = Range(rest.start, write_until_refused(edit @card, rest, bytes[done..]))
      if not accepted.is_empty() {
        @assign(accepted, :contents(FilePosition { ..start, offset: start.offset + done }))
        written.push(accepted)
        done += accepted.size() * sector_size
      }

      if accepted.end < rest.end { @retire_refused(accepted.end) }
      rest.start = accepted.end + 1
    }
  }

  written
}

// Returns the first sector that refused its write, or else the end of the range.
fn write_until_refused(edit card: Card, sectors: Range, bytes: [u8]) -> Int {
  for sector in sectors.start..sectors.end {
    page = bytes.chunk(sector - sectors.start, sector_size)
    if not write_sector(edit card, sector, page) { return sector }
  }

  sectors.end
}

// Writes a tree's changed nodes, and returns its root. A file map gets a single copy, since the
// reverse map can rebuild it.
pub fn Store.save_tree<R: Record>(edit self, edit tree: Tree<R>, owner: Owner) -> Address? {
  @release_nodes(tree.take_stale())
  tree.write(page => {
    first = @write_copy(page, owner, copy_placements[0])
    second = if owner is :file_map(_) {
      first
    } else {
      @write_copy(page, owner, copy_placements[1])
    }

    Address(first, second, page)
  })

  tree.mark_saved()
}

fn Store.write_copy(edit self, page: [u8], owner: Owner, placement: Placement) -> Int {
  loop {
    sector = @allocate_node(owner, placement)
    if write_sector(edit @card, sector, page) { return sector }
    @retire_refused(sector)
  }
}

// Writes the reverse map's changed nodes, and returns its root. Saving any other tree changes this
// one, so it comes last.
pub fn Store.save_reverse_map(edit self) -> Address? {
  var places = [List<Int>(), List<Int>()]
  loop {
    @place_reverse_map(edit places)
    var refused = List<Int>(), written = 0
    @reverse_map.tree.write(page => {
      address = Address(places[0][written], places[1][written], page)
      written += 1
      for sector in address.sectors() {
        if not write_sector(edit @card, sector, page) { refused.push(sector) }
      }

      address
    })

    if refused.is_empty() { return @reverse_map.tree.mark_saved() }
    for sector in refused { @retire_refused(sector) }
    for edit sectors in places { sectors.retain(sector => not refused.has(sector)) }
  }
}

// Adjusts each list of places until it has exactly one sector for each changed node. Recording a
// place may itself change, split or merge nodes, so this goes round until nothing moves.
//
// It ends because a saved node goes stale only once. After that, adding a place can only raise the
// number that's needed, by an occasional split, and dropping one can only lower it.
fn Store.place_reverse_map(edit self, edit places: [List<Int>; 2]) {
  loop {
    stale = @reverse_map.tree.take_stale()
    if not stale.is_empty() {
      @release_nodes(stale)
      continue
    }

    needed = @reverse_map.tree.changed_count()
    if places.find_where(sectors => sectors.size < needed) is some(side) {
      while places[side].size < needed {
        places[side].push(@allocate_node(:bookkeeping(:reverse_map), copy_placements[side]))
      }
    } else if places.find_where(sectors => sectors.size > needed) is some(side) {
      @release(Range.only(places[side].remove(needed)))
    } else {
      return
    }
  }
}

fn Store.release_nodes(edit self, addresses: [Address]) {
  for address in addresses {
    for sector in address.sectors() { @release(Range.only(sector)) }
  }
}

fn Store.allocate_node(edit self, owner: Owner, placement: Placement) -> Int {
  sectors = @allocate(1, placement)
  @assign(sectors, owner)
  sectors.start
}

fn Store.allocate(edit self, wanted: Int, placement: Placement) -> Range {
  sectors = @free_space().allocate(wanted, placement) else fail Problem.no_space
  @taken.push(sectors)
  sectors
}

fn Store.assign(edit self, sectors: Range, owner: Owner) {
  @reverse_map.assign(edit @card, Run { sectors, owner })
}

fn Store.retire_refused(edit self, sector: Int) {
  @reverse_map.retire(edit @card, Range.only(sector))
}

fn Store.free_space(self) -> edit FreeSpace { @free else panic("a change has begun") }
