// Copies what's left of a failing volume to another.

part of volume

// How many sectors of a file are held in memory at once.
const sectors_per_copy = 2048

// About how many extents a node of a file's map can hold.
const extents_per_node = 40

// What a rescue copies. Its paths treat the folder that's filled as the top.
pub data Rescue {
  file_count: Int = 0,
  // Every lost range, old or new, by path and then offset. Ranges that touch are joined.
  lost: List<FileRange> = [],
  // The paths that are put directly in `lost+found`, in order.
  nameless: List<Text> = [],
  // Whether any names were unreadable. If so, files may be missing altogether.
  has_lost_names: Bool = false,
}

// Copies all that's left of `source` into an empty folder of this volume, as one change. It never
// writes to the source's card. It fails with `:header_lost` or `:bookkeeping_lost` if the source's
// header may be out of date, or any of its list of lost bytes is unreadable.
pub fn Volume.rescue_from(edit self, edit source: Volume, folder: Str) -> Rescue fails Problem {
  claim source.store.card.writes == old source.store.card.writes
  claim if succeeds { trusted(old source) }

  @rescue(edit source, folder, :exact)
}

// A last resort for a source that `rescue_from` refuses. Any gap that the missing part of the list
// may have covered becomes lost. The copy may have bytes that the original never held.
pub fn Volume.rescue_from_lossy(edit self, edit source: Volume, folder: Str) -> Rescue
    fails Problem {
  claim source.store.card.writes == old source.store.card.writes

  @rescue(edit source, folder, :lossy)
}

// Returns the report that a rescue from this volume would give, and writes nothing.
pub fn Volume.preview_rescue(edit self) -> Rescue fails Problem {
  claim Card.write never called
  claim if succeeds { trusted(old self) }

  report_on(@salvage(:exact))
}

// The same, for the last resort.
pub fn Volume.preview_rescue_lossy(edit self) -> Rescue fails Problem {
  claim Card.write never called

  report_on(@salvage(:lossy))
}

// Whether the source's header isn't in doubt, and all of its list of lost bytes was read.
spec fn trusted(source: Volume) -> Bool {
  not source.is_in_doubt and any Tree<Loss>.salvage returned losses { losses.missing.is_empty() }
}

type Fidelity = exact | lossy

fn Volume.rescue(edit self, edit source: Volume, folder: Str, fidelity: Fidelity) -> Rescue {
  top = @folder_at(folder).id
  @catalog.require_empty(edit @store.card, top)
  salvage = source.salvage(fidelity)
  @change(:rescue, volume => volume.copy_items(edit source.store.card, salvage.items, top))
  report_on(salvage)
}

fn Volume.salvage(edit self, fidelity: Fidelity) -> Salvage {
  // All that's needed may be in memory, so this is also what finds that the card has no power.
  is_confirmed = header.search(edit @store.card).is_confirmed
  if is_confirmed and not @has_own_card() { fail Problem.wrong_card }
  if fidelity is :exact and @is_in_doubt { fail Problem.header_lost }

  edit card = @store.card
  losses = @losses.tree.salvage(edit card)
  if fidelity is :exact and not losses.is_whole() { fail Problem.bookkeeping_lost(:loss_list) }

  entries = @catalog.entries.salvage(edit card)
  runs = @store.reverse_map.tree.salvage(edit card)
  Salvage(edit card, entries, runs, losses)
}

fn Volume.copy_items(edit self, edit source: Card, items: [Item], top: FileId) {
  @store.plan_for(items.sum(sectors_needed))
  var ids = List<FileId>()
  for item in items {
    parent = if item.folder is some(at) { ids[at] } else { top }
    entry = @catalog.add(edit @store.card, parent, item.name, item.kind)
    ids.push(entry.id)
    if item.kind is :file { @copy_file(edit source, item, entry) }
  }

  // The source's nodes may have been fuller than new ones are, and the copy has to fit where it
  // did.
  @pack_trees()
}

fn sectors_needed(item: Item) -> Int {
  item.readable.sum(extent => extent.sectors.size()) + item.readable.size.ceil_div(extents_per_node)
}

fn Volume.copy_file(edit self, edit source: Card, item: Item, entry: Entry) {
  // The copy's list of losses is given just those that the report has.
  claim if succeeds {
    every offset: Int {
      is_recorded(entry.id, offset) == (covers(item.lost, offset) and 0 <= offset < item.size)
    }
  }

  var file = OpenFile(Entry { ..entry, size: item.size })
  for extent in item.readable { @copy_extent(edit source, extent, edit file) }
  file.map.pack()
  @record_losses(file.entry, item.lost)
  @save_file(file)
}

fn Volume.copy_extent(edit self, edit source: Card, extent: Extent, edit file: OpenFile) {
  // What's written was read from the sectors that hold that part of the file.
  claim before FileMap.write(_, _, offset, bytes) {
    any read_run(_, sectors) returned fetched {
      fetched == bytes
        and offset == extent.offset + (sectors.start - extent.sectors.start) * sector_size
        and extent.sectors.start <= sectors.start
        and sectors.end <= extent.sectors.end
    }
  }

  for done in 0..extent.sectors.size() by sectors_per_copy {
    first = extent.sectors.start + done
    bytes = read_run(edit source, Range(first, min(first + sectors_per_copy, extent.sectors.end)))
    file.map.write(edit @store, extent.offset + done * sector_size, bytes)
  }
}

// If a sector has died since the salvage, the report is out of date, so the rescue has to fail.
fn read_run(edit card: Card, sectors: Range) -> List<u8> {
  claim if succeeds { were_read(sectors) }

  var bytes = List.filled(sectors.size() * sector_size, u8(0))
  for sector in sectors.start..sectors.end {
    edit page = bytes.chunk(sector - sectors.start, sector_size)
    if not read_sector(edit card, sector, edit page) { fail Problem.dead_sector(sector) }
  }

  bytes
}

fn report_on(salvage: Salvage) -> Rescue {
  var lost = List<FileRange>(), nameless = List<Text>()
  for item in salvage.items {
    if item.folder is not none and item.folder == salvage.lost_and_found {
      nameless.push(salvage.path_of(item))
    }

    if item.lost.is_empty() { continue }
    path = salvage.path_of(item)
    for bytes in item.lost { lost.push(FileRange { path, bytes }) }
  }

  Rescue {
    file_count: salvage.items.count(item => item.kind is :file),
    lost: lost.sorted_by(range => range.path[..]),
    nameless: nameless.sorted(),
    has_lost_names: salvage.has_lost_names,
  }
}
