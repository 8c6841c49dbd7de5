// A file's forward map: a tree of its own that says which sectors hold which of its bytes. Each
// edit here makes the matching edit in the reverse map, through the store.
//
// The offsets in the tree may all be ahead of the file's, by the map's shift. So the file's bytes
// can move to the front without a second map, which a full card has no room for. The tree and the
// shift are private, and the catalog only stores them, so no other module has to allow for that.

import cursor { Cursor }
import ./card { Card, sector_size }
import ./catalog { Entry }
import ./owner { FileId, FilePosition }
import ./range { Range }
import ./reverse_map { ReverseMap, Run }
import ./spans { Span }
import ./store { Store, was_assigned }
import ./tree/tree { Address, Record, Tree, TreeKey }

// Both maps store an offset as a number of sectors, in 32 bits. That makes 2 TiB.
pub const max_file_size = (1 << 32) * sector_size

const only_group = 0

// Whole sectors of a file, which lie in a row on the card.
pub data Extent { offset: Int, sectors: Range }

// The run must hold contents.
pub fn Extent.from_run(run: Run) -> Extent {
  :contents(first) = run.owner else panic("the run holds contents")
  Extent { offset: first.offset, sectors: run.sectors }
}

fn Extent.to_run(self, file: FileId) -> Run {
  Run { sectors: @sectors, owner: :contents(FilePosition { file, offset: @offset }) }
}

pub fn Extent.bytes(self) -> Range { Range(@offset, @offset + @sectors.size() * sector_size) }

fn Extent.moved_by(self, distance: Int) -> Extent { Extent { ..self, offset: @offset + distance } }

// Adding this to the offset of a byte in the file gives its position on the card.
spec fn Extent.displacement(self) -> Int { @sectors.start * sector_size - @offset }

pub Extent is Record {
  if_lost = :map_destroyed

  fn key(self) -> TreeKey { TreeKey { group: only_group, position: @offset } }

  fn encoded_size(self) -> Int { 12 }

  fn encode(self, edit out: List<u8>) {
    for number in [@offset / sector_size, @sectors.start, @sectors.end] {
      out.put_le32(u32(number))
    }
  }

  fn decode(edit input: Cursor) -> Extent? {
    Extent { offset: Int(input.le32()) * sector_size, sectors: Range(input.le32(), input.le32()) }
  }
}

pub Extent is Span {
  fn range(self) -> Range { @bytes() }

  fn part(self, range: Range) -> Extent {
    claim if (range.start - @offset) % sector_size == 0 and range.size() % sector_size == 0 {
      result.bytes() == range and result.displacement() == @displacement()
    }

    first = @sectors.start + (range.start - @offset) / sector_size
    Extent { offset: range.start, sectors: Range(first, first + range.size() / sector_size) }
  }

  fn joined(self, next: Extent) -> Extent? {
    claim if next.offset == @bytes().end {
      (result is not none) == (next.displacement() == @displacement())
    }

    claim if result is some(both) {
      both.displacement() == @displacement()
        and both.sectors == Range(@sectors.start, next.sectors.end)
    }

    if next.sectors.start != @sectors.end { return none }
    Extent { offset: @offset, sectors: Range(@sectors.start, next.sectors.end) }
  }
}

// Its methods take and return the file's own offsets, and ranges of bytes that are whole sectors.
pub type FileMap { file: FileId, tree: Tree<Extent>, shift: Int }

pub fn FileMap.open(entry: Entry) -> FileMap {
  FileMap { file: entry.id, tree: Tree<Extent>.open(entry.map), shift: entry.map_shift }
}

// Builds the map again from all the runs that the file owns. A full card has no room for a second
// map, so it keeps those of its old nodes that are right, and with them its shift.
pub fn FileMap.rebuild(edit self, edit store: Store, runs: [Run]) {
  claim if succeeds {
    every run: Run {
      was_mapped(run) == (runs.has(run) and run.owner is :contents(_))
    }
  }

  @tree = Tree<Extent>.open(none)
  var nodes = List<Int>()
  for run in runs {
    if run.owner is :contents(_) { @add(edit store, run) } else { nodes.push(run.sectors.start) }
  }

  reused = @tree.reuse(edit store.card, nodes)
  for sector in nodes {
    if not reused.has(sector) { store.release(Range.only(sector)) }
  }
}

pub fn FileMap.extents(edit self, edit store: Store, bytes: Range) -> List<Extent> {
  @unshifted(spans.inside(edit @tree, edit store.card, only_group, bytes.moved_by(@shift)))
}

// Gives extents from the tree the file's own offsets.
fn FileMap.unshifted(self, take extents: List<Extent>) -> List<Extent> {
  for edit extent in extents { extent.offset -= @shift }
  extents
}

// Returns the file's contents as the reverse map should have them.
pub fn FileMap.runs(edit self, edit card: Card) -> List<Run> {
  @unshifted(@tree.records(edit card)).map(extent => extent.to_run(@file))
}

// Returns where every node of a saved map is.
pub fn FileMap.nodes(edit self, edit card: Card) -> List<Address> { @tree.addresses(edit card) }

// The nodes of a saved map that can still be reached, and their extents in order.
pub data MapRemains {
  nodes: List<Address>,
  extents: List<Extent>,
  // The bytes that the nodes which can't be read were in charge of. These may run past either end
  // of the file.
  missing: List<Range>,
}

pub fn FileMap.salvage(edit self, edit card: Card) -> MapRemains {
  left = @tree.salvage(edit card)
  missing = left.missing_in(only_group).map(bytes => bytes.moved_by(-@shift))
  MapRemains { nodes: left.nodes, extents: @unshifted(left.records), missing }
}

pub fn FileMap.is_destroyed(edit self, edit store: Store) -> Bool {
  _ = @tree.records(edit store.card) catch :map_destroyed { return true }
  false
}

// Whether the nodes that a write over these bytes needs can be read. The bytes must have sectors.
// Those nodes are the ones from the extent before them to the one after. But with none before, the
// first leaves may be emptied, and the write go to a later one.
pub fn FileMap.can_replace(edit self, edit store: Store, bytes: Range) -> Bool {
  held = bytes.moved_by(@shift)
  low = TreeKey { group: only_group, position: held.start - 1 }
  high = TreeKey { group: only_group, position: held.end + 1 }
  near = @tree.scan(edit store.card, low, high) catch :map_destroyed { return false }
  near[0].offset < held.start or not @is_destroyed(edit store)
}

// Puts the bytes in new sectors, and releases the ones that they replace.
pub fn FileMap.write(edit self, edit store: Store, offset: Int, bytes: [u8]) {
  require bytes.size % sector_size == 0

  // Both maps are given the same runs.
  claim if succeeds {
    every run: Run { was_mapped(run) == was_assigned(run) }
  }

  @release(edit store, Range(offset, offset + bytes.size))
  if offset + bytes.size + @shift > max_file_size { @clear_shift(edit store) }
  runs = store.write_contents(FilePosition { file: @file, offset }, bytes)
  for at, run in runs {
    invariant every other: Run { was_mapped(other) == runs[..at].has(other) }

    @add(edit store, run)
  }
}

// Gives the tree the file's own offsets, which always fit in a record. It changes every node.
fn FileMap.clear_shift(edit self, edit store: Store) {
  for extent in spans.cut(edit @tree, edit store.card, only_group, Range(0, max_file_size)) {
    @tree.put(edit store.card, extent.moved_by(-@shift))
  }

  @tree.pack()
  @shift = 0
}

spec fn was_mapped(run: Run) -> Bool {
  any FileMap.add(_, _, added) returned _ { added == run }
}

// Records a run of contents that the reverse map has.
fn FileMap.add(edit self, edit store: Store, run: Run) {
  claim if succeeds {
    any spans.add<Extent>(_, _, extent) returned _ {
      extent.sectors == run.sectors
        and run.owner == :contents(FilePosition { file: @file, offset: extent.offset - @shift })
    }
  }

  if run.owner.file() != @file { panic("the run is this file's") }
  spans.add(edit @tree, edit store.card, Extent.from_run(run).moved_by(@shift))
}

pub fn FileMap.release(edit self, edit store: Store, bytes: Range) {
  // Both maps give up the same sectors.
  claim if succeeds {
    any spans.cut<Extent>(_, _, _, range) returned extents {
      range == bytes.moved_by(@shift) and were_released(extents)
    }
  }

  extents = spans.cut(edit @tree, edit store.card, only_group, bytes.moved_by(@shift))
  for at, extent in extents {
    invariant were_released(extents[..at])

    store.release(extent.sectors)
  }
}

// Whether the store has released these extents, and nothing else.
spec fn were_released(extents: [Extent]) -> Bool {
  (every extent in extents {
    any Store.release(_, sectors) returned _ { sectors == extent.sectors }
  })
    and every Store.release(_, sectors) returned _ {
      any extent in extents { sectors == extent.sectors }
    }
}

// Releases the first `size` bytes, and moves the rest to the front.
pub fn FileMap.drop_start(edit self, edit store: Store, size: Size) {
  claim before FileMap.release(_, _, bytes) { bytes == Range(0, size) }

  // Both maps move what stays by the same distance.
  claim if succeeds {
    FileMap.release returned _
      and @shift == old @shift + size
      and any spans.inside<Extent>(_, _, _, searched) returned extents {
        searched == Range(@shift, @shift + max_file_size) and were_moved(extents, @shift)
      }
  }

  @release(edit store, Range(0, size))
  @shift += size
  kept =
    spans.inside(edit @tree, edit store.card, only_group, Range(@shift, @shift + max_file_size))
  for at, extent in kept {
    invariant were_moved(kept[..at], @shift)

    store.reverse_map.set_offset(edit store.card, extent.sectors, extent.offset - @shift)
  }
}

// Whether the reverse map has been given the file's offset for each of the tree's extents.
spec fn were_moved(extents: [Extent], shift: Int) -> Bool {
  every extent in extents {
    any ReverseMap.set_offset(_, _, sectors, offset) returned _ {
      sectors == extent.sectors and offset == extent.offset - shift
    }
  }
}

pub fn FileMap.pack(edit self) { @tree.pack() }

// Writes the changed nodes, and makes the file's entry lead to them.
pub fn FileMap.save(edit self, edit store: Store, edit entry: Entry) {
  entry.map = store.save_tree(edit @tree, :file_map(@file))
  if entry.map is none { @shift = 0 }
  entry.map_shift = @shift
}
