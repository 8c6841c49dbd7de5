// The tree that records who owns each run of sectors, including the sectors of its own nodes.
// A sector that has no record is free.

import cursor { Cursor }
import ./card { Card, sector_size }
import ./owner { FilePosition, Owner, Structure }
import ./range { Range }
import ./spans { Span }
import ./tree/tree { Address, Record, Tree, TreeKey }

const only_group = 0

// If the run holds a file's contents, its owner has the offset of its first sector.
pub data Run { sectors: Range, owner: Owner }

pub fn Run.owner_at(self, sector: Int) -> Owner {
  require @sectors.has(sector)

  :contents(first) = @owner else return @owner
  :contents(FilePosition {
    ..first,
    offset: first.offset + (sector - @sectors.start) * sector_size,
  })
}

// Whether two runs would give any one sector the same owner, and the same offset in a file.
spec fn Run.agrees_with(self, other: Run) -> Bool {
  if @owner is :contents(ours) and other.owner is :contents(theirs) {
    ours.file == theirs.file
      and ours.offset - theirs.offset == (@sectors.start - other.sectors.start) * sector_size
  } else {
    @owner == other.owner
  }
}

pub Run is Record {
  if_lost = :bookkeeping_lost(:reverse_map)

  fn key(self) -> TreeKey { key_of(@sectors.start) }

  fn encoded_size(self) -> Int { 17 }

  fn encode(self, edit out: List<u8>) {
    (kind, id, block): (u8, u32, u32) = match @owner {
      :contents(first) => (0, first.file, u32(first.offset / sector_size))
      :file_map(file) => (1, file, 0)
      :bookkeeping(structure) => (2, u32(Int(structure)), 0)
      :retired => (3, 0, 0)
    }

    out.put_le32(u32(@sectors.start))
    out.put_le32(u32(@sectors.end))
    out.push(kind)
    out.put_le32(id)
    out.put_le32(block)
  }

  fn decode(edit input: Cursor) -> Run? {
    sectors = Range(input.le32(), input.le32())
    (kind, id, block) = (input.u8(), input.le32(), input.le32())
    owner: Owner = match kind {
      0 => :contents(FilePosition { file: id, offset: Int(block) * sector_size })
      1 => :file_map(id)
      2 => :bookkeeping(try Structure.all.get(id))
      3 => :retired
      else => return none
    }

    Run { sectors, owner }
  }
}

pub Run is Span {
  fn range(self) -> Range { @sectors }

  fn part(self, range: Range) -> Run {
    claim result.sectors == range and result.agrees_with(self)

    Run { sectors: range, owner: @owner_at(range.start) }
  }

  // Nodes keep a record for each sector, so that releasing one never has to add a record.
  fn joined(self, next: Run) -> Run? {
    claim if result is some(both) {
      both.sectors == Range(@sectors.start, next.sectors.end)
        and both.agrees_with(self)
        and both.agrees_with(next)
    }

    if @owner is :file_map(_) | :bookkeeping(_) { return none }
    both = Run { sectors: Range(@sectors.start, next.sectors.end), owner: @owner }
    if both.owner_at(next.sectors.start) == next.owner { both } else { none }
  }
}

fn key_of(sector: Int) -> TreeKey { TreeKey { group: only_group, position: sector } }

pub type ReverseMap {
  pub tree: Tree<Run>,
  // How many sectors the shared bookkeeping owns, and how many are retired.
  pub readonly bookkeeping_sectors: Int,
  pub readonly retired_sectors: Int,
}

pub fn ReverseMap.open(
  root: Address?,
  bookkeeping_sectors: Int,
  retired_sectors: Int,
) -> ReverseMap {
  ReverseMap { tree: Tree<Run>.open(root), bookkeeping_sectors, retired_sectors }
}

// Returns none if the sector is free. This is one tree search.
pub fn ReverseMap.owner_of(edit self, edit card: Card, sector: Int) -> Owner? {
  run = try @tree.floor(edit card, key_of(sector))
  if run.sectors.has(sector) { run.owner_at(sector) } else { none }
}

pub fn ReverseMap.runs_in(edit self, edit card: Card, sectors: Range) -> List<Run> {
  spans.inside(edit @tree, edit card, only_group, sectors)
}

// Records the owner of sectors that have none. It panics sooner than reassign a retired sector.
pub fn ReverseMap.assign(edit self, edit card: Card, run: Run) {
  spans.add(edit @tree, edit card, run)
  @tally(run.owner, run.sectors.size())
}

// Says where in its file a whole run of contents now starts. Its record is replaced where it is, so
// no node splits.
pub fn ReverseMap.set_offset(edit self, edit card: Card, sectors: Range, offset: Int) {
  claim if succeeds {
    any Tree<Run>.put(_, _, moved) returned _ {
      moved.sectors == sectors and moved.owner is :contents(start) and start.offset == offset
    }
  }

  run = @tree.get(edit card, key_of(sectors.start)) else panic("a run starts there")
  :contents(first) = run.owner else panic("the run holds contents")
  if run.sectors != sectors { panic("the run ends there") }
  @tree.put(edit card, Run { sectors, owner: :contents(FilePosition { ..first, offset }) })
}

// Takes sectors from their owners, and returns those that are now free. Retired ones stay retired.
pub fn ReverseMap.release(edit self, edit card: Card, sectors: Range) -> List<Range> {
  claim before spans.cut<Run>(_, _, _, erased) {
    any spans.inside<Run>(_, _, _, searched) returned runs {
      searched == sectors
        and any run in runs { run.sectors == erased and run.owner is not :retired }
    }
  }

  claim if succeeds {
    any spans.inside<Run>(_, _, _, searched) returned runs {
      searched == sectors and every run in runs { run.owner is :retired or was_cut(run.sectors) }
    }
  }

  var released = List<Range>()
  held = @runs_in(edit card, sectors)
  for at, run in held {
    invariant every done in held[..at] { done.owner is :retired or was_cut(done.sectors) }

    if run.owner is :retired { continue }
    @erase(edit card, run.sectors)
    released.push(run.sectors)
  }

  released
}

spec fn was_cut(sectors: Range) -> Bool {
  any spans.cut<Run>(_, _, group, range) returned _ { group == only_group and range == sectors }
}

pub fn ReverseMap.retire(edit self, edit card: Card, sectors: Range) {
  @erase(edit card, sectors)
  @assign(edit card, Run { sectors, owner: :retired })
}

fn ReverseMap.erase(edit self, edit card: Card, sectors: Range) {
  claim if succeeds { was_cut(sectors) }

  for run in spans.cut(edit @tree, edit card, only_group, sectors) {
    @tally(run.owner, -run.sectors.size())
  }
}

fn ReverseMap.tally(edit self, owner: Owner, sectors: Int) {
  if owner is :bookkeeping(_) { @bookkeeping_sectors += sectors }
  if owner is :retired { @retired_sectors += sectors }
}
