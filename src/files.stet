// The calls that read and write files. A part of a file that has no sectors reads as zeros,
// unless the loss list has it.

part of volume

// The most bytes that one read returns. A file's gaps take no room on the card, but do in memory.
pub const max_read_size = 1 << 30

// Returns a whole file, of up to 1 GiB.
pub fn Volume.read(edit self, path: Str) -> List<u8> fails Problem {
  claim if succeeds {
    any Volume.open_file(_, opened) returned file {
      opened == path
        and result.size == file.entry.size.clamp(0, max_file_size)
        and (result.is_empty() or found_no_loss(file.entry.id, 0, result.size))
    }
  }

  @read_at(path, 0, max_file_size)
}

// Returns `size` bytes of a file, or fewer if it ends first. It fails if any of them are lost,
// or else if there would be more than 1 GiB of them.
pub fn Volume.read_at(edit self, path: Str, offset: Size, size: Size) -> List<u8> fails Problem {
  // It returns all the bytes that were asked for, and only if the list of losses has none of them.
  claim if succeeds {
    any Volume.open_file(_, opened) returned file {
      opened == path
        and result.size == max(min(size, file.entry.size - offset), 0)
        and (result.is_empty() or found_no_loss(file.entry.id, offset, offset + result.size))
    }
  }

  claim every LossList.overlapping returned losses {
    if losses is [first, ..] { fails problem and problem == :lost(first) }
  }

  // A loss elsewhere in the file doesn't stop it.
  claim before LossList.overlapping(_, _, _, bytes) {
    offset <= bytes.start and bytes.end <= offset + size
  }

  claim if fails {
    Volume.open_file failed _
      or LossList.overlapping failed _
      or LossList.overlapping returned [_, ..]
      or Volume.read_sectors failed _
      or any Volume.open_file returned file { min(size, file.entry.size - offset) > max_read_size }
  }

  claim if succeeds { result.size <= max_read_size }

  var file = @open_file(path)
  wanted = Range(offset, offset + size).overlap(file.bytes()) else return []
  if @losses.overlapping(edit @store.card, file.entry.id, wanted) is [lost, ..] { fail :lost(lost) }
  if wanted.size() > max_read_size { fail :read_too_large }

  covered = whole_sectors(wanted)
  var bytes = @read_sectors(edit file, covered)
  bytes.truncate(wanted.end - covered.start)
  bytes.remove_range(0, wanted.start - covered.start)
  bytes
}

spec fn found_no_loss(id: FileId, start: Int, end: Int) -> Bool {
  any LossList.overlapping(_, _, file, bytes) returned losses {
    file == id and bytes.start == start and bytes.end == end and losses.is_empty()
  }
}

// Returns the ranges of a file that are lost, in order.
pub fn Volume.lost_ranges(edit self, path: Str) -> List<Range> fails Problem {
  file = @open_file(path)
  @losses.overlapping(edit @store.card, file.entry.id, file.bytes())
}

// Creates a file in a folder that exists, or replaces all that the file held.
pub fn Volume.write(edit self, path: Str, bytes: [u8]) fails Problem {
  @change(:growth, volume => {
    entry = volume.catalog.find(edit volume.store.card, path)
      else volume.catalog.create(edit volume.store.card, path, :file)
    if entry.kind is not :file { fail Problem.not_a_file(path) }

    var file = OpenFile(entry)
    volume.shrink(edit file, 0)
    volume.overwrite(edit file, 0, bytes)
    volume.save_file(file)
  })
}

// Writes to a part of a file that exists. If `offset` is past its end, the gap reads as zeros.
pub fn Volume.write_at(edit self, path: Str, offset: Size, bytes: [u8]) fails Problem {
  @change(:growth, volume => {
    var file = volume.open_file(path)
    volume.overwrite(edit file, offset, bytes)
    volume.save_file(file)
  })
}

// Cuts a file short, or extends it with zeros.
pub fn Volume.resize(edit self, path: Str, size: Size) fails Problem {
  var file = @open_file(path)
  is_growing = size > file.entry.size
  @change(if is_growing { :growth } else { :removal }, volume => {
    if is_growing { volume.grow(edit file, size) } else { volume.shrink(edit file, size) }
    volume.save_file(file)
  })
}

// Drops `size` bytes from the start of a file, or all that it has, and moves the rest to the front.
// `size` has to be a multiple of 512. Nothing is copied, so it works on a full card.
pub fn Volume.drop_start(edit self, path: Str, size: Size) fails Problem {
  claim if size % sector_size != 0 { fails }
  claim if size == 0 or size % sector_size != 0 { Card.write never called }

  // It writes no contents, not even to make room on a side.
  claim never uses Store.write_contents except [Volume.balance_sides]
  claim Volume.balance_sides never called

  // The file's sectors, its losses and its size all go by the same number.
  claim if succeeds and size > 0 {
    any Volume.open_file(_, opened) returned file {
      opened == path
        and FileMap.drop_start(size: size) returned _
        and LossList.drop_start(file: file.entry.id, size: size) returned _
        and any Volume.save_file(_, saved) returned _ {
          saved.entry.id == file.entry.id and saved.entry.size == max(file.entry.size - size, 0)
        }
    }
  }

  file = @open_file(path)
  if size % sector_size != 0 { fail :not_whole_sectors }
  if size == 0 { return }

  @change(:drop(size), volume => volume.save_without_start(file, size)) catch :no_space {
    // Bad sectors may have left too little room to pack the reverse map, but enough for the drop.
    @change(:drop_without_packing, volume => volume.save_without_start(file, size))
  }
}

// A file's map is read anew by each call, so the first call after it's destroyed will notice.
type OpenFile { entry: Entry, map: FileMap }

fn OpenFile.new(entry: Entry) -> OpenFile { OpenFile { entry, map: FileMap.open(entry) } }

fn OpenFile.bytes(self) -> Range { Range(0, @entry.size) }

fn Volume.open_file(edit self, path: Str) -> OpenFile {
  entry = @entry_at(path)
  if entry.kind is not :file { fail Problem.not_a_file(path) }
  OpenFile(entry)
}

fn Volume.save_file(edit self, take file: OpenFile) {
  file.map.save(edit @store, edit file.entry)
  @catalog.entries.put(edit @store.card, file.entry)
}

// Reads a range of bytes that's whole sectors.
fn Volume.read_sectors(edit self, edit file: OpenFile, covered: Range) -> List<u8> {
  // Every call that holds a file's bytes in memory gets them here. A read may start inside a
  // sector.
  proved require covered.size() <= max_read_size + sector_size

  // A dead sector never reads as zeros, even before it's retired.
  claim if succeeds {
    any FileMap.extents(_, _, searched) returned extents {
      searched == covered and every extent in extents { were_read(extent.sectors) }
    }
  }

  var bytes = List.filled(covered.size(), u8(0))
  found = file.map.extents(edit @store, covered)
  for index, extent in found {
    invariant every done in found[..index] { were_read(done.sectors) }

    var at = extent.offset - covered.start
    for sector in extent.sectors.start..extent.sectors.end {
      invariant were_read(Range(extent.sectors.start, sector))

      if not read_sector(edit @store.card, sector, edit bytes[at..at + sector_size]) {
        fail Problem.dead_sector(sector)
      }

      at += sector_size
    }
  }

  bytes
}

spec fn were_read(sectors: Range) -> Bool {
  every sector in sectors.start..sectors.end { read_sector(sector: sector) returned true }
}

fn Volume.overwrite(edit self, edit file: OpenFile, offset: Int, bytes: [u8]) {
  if bytes.is_empty() { return }
  end = offset + bytes.size
  if end > max_file_size { fail Problem.too_large }
  is_appending = offset >= file.entry.size
  if offset > file.entry.size { @grow(edit file, offset) }

  (head, middle, tail) = split_at_sectors(Range(offset, end))
  @patch_sector(edit file, head.start, bytes[..head.size()])
  if not middle.is_empty() {
    file.map.write(edit @store, middle.start, bytes[head.size()..middle.end - offset])
  }

  @patch_sector(edit file, tail.start, bytes[tail.start - offset..])
  @losses.forget(edit @store.card, file.entry.id, Range(offset, end))
  file.entry.size = max(file.entry.size, end)

  // A leaf that's split at the end of a map would stay half empty.
  if is_appending { file.map.pack() }
}

// Writes bytes that lie within one sector, and keeps whatever else of the file is in it.
fn Volume.patch_sector(edit self, edit file: OpenFile, offset: Int, bytes: [u8]) {
  require bytes.size <= sector_size

  if bytes.is_empty() { return }
  covered = whole_sectors(Range(offset, offset + bytes.size))
  at = offset - covered.start
  keeps_some = at > 0 or offset + bytes.size < file.entry.size
  var page = if keeps_some {
    @read_sectors(edit file, covered)
  } else {
    List.filled(sector_size, u8(0))
  }

  page[at..at + bytes.size].copy_from(bytes)
  file.map.write(edit @store, covered.start, page)
}

fn Volume.grow(edit self, edit file: OpenFile, size: Int) {
  if size > max_file_size { fail Problem.too_large }

  // The last sector may still hold bytes from before the file was cut short.
  end = file.entry.size
  last_sector = whole_sectors(Range(end, end))
  if not file.map.extents(edit @store, last_sector).is_empty() {
    @patch_sector(edit file, end, List.filled(last_sector.end - end, u8(0)))
  }

  file.entry.size = size
}

fn Volume.shrink(edit self, edit file: OpenFile, size: Int) {
  file.map.release(edit @store, Range(size.round_up(sector_size), max_file_size))
  @losses.forget(edit @store.card, file.entry.id, Range(size, max_file_size))
  file.entry.size = size
}

fn Volume.save_without_start(edit self, take file: OpenFile, size: Size) {
  file.map.drop_start(edit @store, size)
  @losses.drop_start(edit @store.card, file.entry.id, size)
  file.entry.size = max(file.entry.size - size, 0)
  @save_file(file)
}
