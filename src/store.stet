// Hands out the card's sectors, writes to them, and keeps the reverse map in step.
//
// A change runs from `begin` to `finish` or `undo`. It only writes to sectors that were unused when
// it began, so the saved volume is intact until a new header replaces it. A sector that refuses a
// write is retired, and the write goes elsewhere.

part node_pool, room

import ./card { Card, sector_size }
import ./header { Header }
import ./owner { FilePosition, Owner }
import ./problem { Problem }
import ./range { Range, covers }
import ./reverse_map { ReverseMap, Run }
import ./sector_io { write_sector }
import ./sector_set { Placement }
import ./sides { Side }
import ./space { Places, Space }
import ./spans
import ./tree/tree { Address, Record, Tree }

pub type Store {
  pub card: Card,
  pub reverse_map: ReverseMap,
  // This is loaded by the first change, so a volume can be read without its reverse map.
  pub readonly space: Space = Space(),
  is_indexed: Bool = false,
  // How many nodes the reverse map has, and how many records it had when this change began.
  node_count: Int = 0,
  saved_run_count: Int = 0,
  change: Change = Change {},
}
  // The retired set only changes at either end of a change, and nothing in it is written.
  claim every method except [begin, finish] { identical(@space.retired, old @space.retired) }
  claim every method except [begin, finish, undo, retire] {
    identical(@space.retiring, old @space.retiring)
  }
  claim every method {
    before Card.write(_, sector, _) { not (old @space).is_retired(sector) }
  }
  // Only `begin` can say that the index has been loaded.
  claim every method except [begin] { old @is_indexed or not @is_indexed }

// What the store knows of the current change, and forgets when that's finished or undone.
type Change {
  // Whether it has taken sectors from the index, which an undo then has to have loaded again.
  has_changed_index: Bool = false,
  // How many sectors its files will leave on each side, if it has said how many they need.
  planned_room: Int? = none,
  // The headroom that it would pack the reverse map to keep.
  wanted_headroom: Int? = none,
}

pub fn Store.new(take card: Card, take reverse_map: ReverseMap) -> Store {
  claim not result.is_indexed

  Store { card, reverse_map }
}

pub fn Store.owner_of(edit self, sector: Int) -> Owner? {
  @reverse_map.owner_of(edit @card, sector)
}

pub fn Store.all_runs(edit self) -> List<Run> { @reverse_map.tree.records(edit @card) }

// Whether the runs record this sector as retired.
pub spec fn retires(runs: [Run], sector: Int) -> Bool {
  any run in runs { run.owner is :retired and run.sectors.has(sector) }
}

pub fn Store.begin(edit self) {
  claim @space.keeps_retired(old @space)

  // The first change after a mount learns every retired sector that it reads in the reverse map.
  claim if succeeds and not old @is_indexed {
    any Store.all_runs returned runs {
      every sector: Int {
        if retires(runs, sector) { @space.is_retired(sector) }
      }
    }
  }

  if @is_indexed { return }
  runs = @all_runs()
  nodes = @reverse_map.tree.addresses(edit @card)
  @space.load(Range(0, @card.sector_count), runs, nodes.flat_map(node => node.sectors()))
  @node_count = nodes.size
  @saved_run_count = runs.size
  @is_indexed = true
}

pub fn Store.finish(edit self) {
  claim @space.keeps_retired(old @space)
  claim every sector: Int {
    if (old @space).is_retiring(sector) { @space.is_retired(sector) }
  }

  @space.finish()
  @saved_run_count += @reverse_map.tree.added_records()
  @reverse_map.tree.finish()
  @change = Change {}
}

pub fn Store.undo(edit self, take saved: ReverseMap) {
  if @change.has_changed_index { @is_indexed = false }
  @change = Change {}
  @space.undo()
  saved.tree.recover_from(edit @reverse_map.tree)
  @reverse_map = saved
}

pub fn Store.give_to_header(edit self, sector: Int) {
  @change.has_changed_index = true
  @space.take_free(sector)
  @assign(Range.only(sector), :bookkeeping(:header))
}

// Keeps whichever of these sectors are free from being allocated until the change is finished.
pub fn Store.withhold(edit self, sectors: Range) {
  @change.has_changed_index = true
  @space.withhold(sectors)
}

pub fn Store.release(edit self, sectors: Range) {
  claim before ReverseMap.release(_, _, released) { released == sectors }
  claim if succeeds { ReverseMap.release returned _ }

  @space.release(@reverse_map.release(edit @card, sectors))
}

// Retires sectors, whoever owns them.
pub fn Store.retire(edit self, ranges: [Range]) {
  claim if succeeds {
    every sector: Int {
      if covers(ranges, sector) { @space.is_retiring(sector) }
    }
  }

  // The reverse map is told too, or a mount would forget them.
  claim if succeeds {
    every sectors in ranges { was_recorded(Run { sectors, owner: :retired }) }
  }

  @change.has_changed_index = true
  for sectors in ranges {
    @space.retire(sectors)
    @reverse_map.retire(edit @card, sectors)
  }
}

spec fn was_recorded(run: Run) -> Bool {
  any spans.add<Run>(_, _, added) returned _ { added == run }
}

// Writes whole sectors of a file, and returns the runs that it recorded for them.
pub fn Store.write_contents(edit self, start: FilePosition, bytes: [u8]) -> List<Run> {
  require bytes.size % sector_size == 0

  claim if succeeds {
    every run: Run { result.has(run) == was_assigned(run) }
  }

  claim if succeeds {
    every run in result { run.owner is :contents(first) and first.file == start.file }
  }

  // Leaving the card's first sectors to the nodes, which come and go, keeps files in one piece.
  from = @card.sector_count / 32
  var written = List<Run>(), done = 0
  while done < bytes.size {
    invariant every run: Run { written.has(run) == was_assigned(run) }

    var rest = @allocate_for_file((bytes.size - done) / sector_size, from)
    while not rest.is_empty() {
      invariant every run: Run { written.has(run) == was_assigned(run) }

      accepted = Range(rest.start, write_until_refused(edit @card, rest, bytes[done..]))
      if not accepted.is_empty() {
        owner = Owner.contents(FilePosition { ..start, offset: start.offset + done })
        @assign(accepted, owner)
        written.push(Run { sectors: accepted, owner })
        done += accepted.size() * sector_size
      }

      if accepted.end < rest.end { @retire_refused(accepted.end) }
      rest.start = accepted.end + 1
    }
  }

  written
}

pub spec fn was_assigned(run: Run) -> Bool {
  any Store.assign(_, sectors, owner) returned _ { sectors == run.sectors and owner == run.owner }
}

// Returns the first sector that refused its write, or else the end of the range.
fn write_until_refused(edit card: Card, sectors: Range, bytes: [u8]) -> Int {
  for sector in sectors.start..sectors.end {
    page = bytes.chunk(sector - sectors.start, sector_size)
    if not write_sector(edit card, sector, page) { return sector }
  }

  sectors.end
}

// Writes a tree's changed nodes, and returns its root. A file map gets a single copy, since the
// reverse map can rebuild it.
pub fn Store.save_tree<R: Record>(edit self, edit tree: Tree<R>, owner: Owner) -> Address? {
  for address in tree.take_stale() {
    for sector in address.sectors() { @release(Range.only(sector)) }
  }

  tree.write(page => {
    // Bad sectors come in clusters, so the copies go at opposite ends of the free space.
    first = @write_copy(page, owner, :lowest)
    second = if owner is :file_map(_) { first } else { @write_copy(page, owner, :highest) }
    Address(first, second, page)
  })

  tree.mark_saved()
}

fn Store.write_copy(edit self, page: [u8], owner: Owner, placement: Placement) -> Int {
  loop {
    sector = @allocate_node(owner, placement)
    if write_sector(edit @card, sector, page) { return sector }
    @retire_refused(sector)
  }
}

fn Store.allocate_node(edit self, owner: Owner, placement: Placement) -> Int {
  sectors = if owner is :file_map(_) { @allocate_for_file(1, 0) } else { @allocate(1, placement) }
  @assign(sectors, owner)
  sectors.start
}

// Takes one run of up to `wanted` sectors for a file's contents or map. It leaves plenty on both
// sides while it can, and then less and less, so that neither fills up before the other.
fn Store.allocate_for_file(edit self, wanted: Int, from: Int) -> Range {
  needed = @removal_room_per_side()
  var kept = @room_kept_from_files()
  loop {
    if @space.propose_run(from, kept) is some(run) {
      return @allocate(min(wanted, run.size()), :starting_at(run.start))
    }

    if kept == 0 { fail Problem.no_space }
    kept = if kept > needed { (kept + needed) / 2 } else { kept / 2 }
  }
}

fn Store.allocate(edit self, wanted: Int, placement: Placement) -> Range {
  @change.has_changed_index = true
  @space.allocate(wanted, placement) else fail Problem.no_space
}

fn Store.assign(edit self, sectors: Range, owner: Owner) {
  claim before spans.add<Run>(_, _, run) { run == Run { sectors, owner } }
  claim if succeeds { spans.add<Run> returned _ }

  @reverse_map.assign(edit @card, Run { sectors, owner })
}

fn Store.retire_refused(edit self, sector: Int) {
  @space.note_refusal(sector)
  @reverse_map.retire(edit @card, Range.only(sector))
}
