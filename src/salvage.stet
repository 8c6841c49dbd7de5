// Works out what's left of a volume's files and folders, from what's left of its trees.

import ./card { Card, sector_size }
import ./catalog { Entry, Kind, top_folder }
import ./file_map { Extent, FileMap }
import ./loss_list { Loss }
import ./owner { FileId }
import ./range { Range, covers, merged, outside, within }
import ./reverse_map { Run }
import ./sector_io { read_sector }
import ./tree/tree { Remains }

// A file or a folder, as its copy will be.
pub data Item {
  // Its folder's position among the items, which is before its own. The top folder has none.
  folder: Int?,
  name: Text,
  kind: Kind,
  size: Int = 0,
  // The sectors that could be read, and the bytes that are lost. Both are in order.
  readable: List<Extent> = [],
  lost: List<Range> = [],
}

pub data Salvage {
  items: List<Item> = [],
  // The position of the folder for what has lost its name, if one is needed.
  lost_and_found: Int? = none,
  has_lost_names: Bool,
}

// Reads every sector of every file, to learn which are dead.
pub fn Salvage.new(
  edit card: Card,
  entries: Remains<Entry>,
  runs: Remains<Run>,
  losses: Remains<Loss>,
) -> Salvage {
  clues = Clues {
    named: Set.of(entries.records.map(entry => entry.id)),
    children: entries.records.group_by(entry => entry.parent),
    extents: extents_by_file(runs.records),
    has_every_extent: runs.is_whole(),
    losses,
    losses_by_file: losses.records.group_by(loss => loss.file),
  }

  var salvage = Salvage { has_lost_names: not entries.is_whole() }
  top = clues.children.get(top_folder.id) else []
  salvage.add_all(edit card, clues, top, none)
  nameless = clues.nameless()
  if not nameless.is_empty() {
    salvage.lost_and_found = salvage.items.size
    salvage.items.push(Item { folder: none, name: lost_and_found_name(top), kind: :folder })
    salvage.add_all(edit card, clues, nameless, salvage.lost_and_found)
  }

  salvage
}

fn lost_and_found_name(siblings: [Entry]) -> Text {
  taken = Set.of(siblings.map(entry => entry.name))
  var name = "lost+found", number = 0
  while taken.has(name) {
    number += 1
    name = "lost+found.{number}"
  }

  name
}

pub fn Salvage.path_of(self, item: Item) -> Text {
  var names: List<Str> = [item.name], folder = item.folder
  while folder is some(at) {
    names.push(@items[at].name)
    folder = @items[at].folder
  }

  "/" + names.reversed().join("/")
}

// What the shared bookkeeping still says of each file and folder.
data Clues {
  named: Set<FileId>,
  children: Map<FileId, List<Entry>>,
  extents: Map<FileId, List<Extent>>,
  has_every_extent: Bool,
  losses: read Remains<Loss>,
  losses_by_file: Map<FileId, List<Loss>>,
}

fn extents_by_file(runs: [Run]) -> Map<FileId, List<Extent>> {
  var found = Map<FileId, List<Extent>>()
  for run in runs {
    :contents(first) = run.owner else continue
    found.get_or_insert(first.file, []).push(Extent.from_run(run))
  }

  found
}

// Makes up an entry for each folder and file that has lost its own, but still has something in it.
fn Clues.nameless(self) -> List<Entry> {
  var found = List<Entry>()
  for id, _ in @children {
    if id != top_folder.id and not @named.has(id) { found.push(stand_in(id, :folder, 0)) }
  }

  for id, extents in @extents {
    if @named.has(id) { continue }

    // Without its last losses, a file that's known to lack its end would look whole.
    lost = (@losses_by_file.get(id) else []).map(loss => loss.bytes)
    known = extents.map(extent => extent.bytes()) + lost
    size = known.map(bytes => bytes.end).max() else panic("the file has an extent")
    found.push(stand_in(id, :file, size))
  }

  found
}

fn stand_in(id: FileId, kind: Kind, size: Int) -> Entry {
  Entry { id, parent: top_folder.id, name: "{id}", kind, size }
}

// Puts the entries in a folder, with all that's inside them. Folders can be nested too deeply for
// this to recurse.
fn Salvage.add_all(edit self, edit card: Card, clues: Clues, entries: [Entry], folder: Int?) {
  var waiting: List<(Int?, [Entry])> = [(folder, entries)]
  while waiting.pop() is some((parent, siblings)) {
    for entry in siblings {
      if clues.children.get(entry.id) is some(inside) { waiting.push((@items.size, inside)) }
      @items.push(clues.item_for(edit card, entry, parent))
    }
  }
}

fn Clues.item_for(self, edit card: Card, entry: Entry, folder: Int?) -> Item {
  var map = FileMap.open(entry)
  left = map.salvage(edit card)
  whole = Range(0, entry.size)

  // A file's map is lost with its entry, so it shows no gaps.
  unmapped = if @named.has(entry.id) { left.missing } else { [whole] }

  // Both maps join their records by the same rule, so an extent that's in both is alike in both.
  var extents = left.extents
  extents.extend(@extents.get(entry.id) else [])
  extents.sort_by(extent => extent.offset)
  extents.dedup()

  readable = extents.flat_map(extent => readable_parts(edit card, extent))
  evidence = Evidence {
    mapped: extents.map(extent => extent.bytes()),
    readable: readable.map(extent => extent.bytes()),
    recorded: (@losses_by_file.get(entry.id) else []).map(loss => loss.bytes),
    doubtful: @losses.missing_in(entry.id) + if @has_every_extent { [] } else { unmapped },
  }

  lost = evidence.lost_bytes(whole)
  Item { folder, name: entry.name, kind: entry.kind, size: entry.size, readable, lost }
}

// Cuts the dead sectors out of an extent.
fn readable_parts(edit card: Card, extent: Extent) -> List<Extent> {
  var dead = List<Range>(), page = [u8(0); sector_size]
  for at in 0..extent.sectors.size() {
    if not read_sector(edit card, extent.sectors.start + at, edit page) {
      offset = extent.offset + at * sector_size
      dead.push(Range(offset, offset + sector_size))
    }
  }

  outside(extent.bytes(), dead).map(bytes => extent.part(bytes))
}

// What's known of one file's bytes.
data Evidence {
  // Those that either map has a sector for, and those whose sector could be read.
  mapped: List<Range>,
  readable: List<Range>,
  // Those that the list of losses has.
  recorded: List<Range>,
  // Where bookkeeping is missing, so that a byte with no sector may not be a gap.
  doubtful: List<Range>,
}

fn Evidence.lost_bytes(self, file: Range) -> List<Range> {
  // A byte that isn't lost was never recorded as lost, and either was read or is surely a gap.
  claim every offset in file.start..file.end {
    covers(result, offset)
      or (not covers(@recorded, offset)
        and (covers(@readable, offset)
          or not (covers(@mapped, offset) or covers(@doubtful, offset))))
  }

  // No other byte is given up.
  claim every offset: Int {
    if covers(result, offset) {
      file.has(offset)
        and (covers(@recorded, offset)
          or (not covers(@readable, offset)
            and (covers(@mapped, offset) or covers(@doubtful, offset))))
    }
  }

  claim every at in 1..result.size { result[at - 1].end < result[at].start }

  gaps = outside(file, @mapped + @doubtful)
  merged(outside(file, @readable + gaps) + within(file, @recorded))
}
