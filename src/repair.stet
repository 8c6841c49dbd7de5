// Mends a volume, from what its reverse map knows.

part of volume

// What `retire` did. Paths are in order, and ranges that touch are joined.
pub data Repair {
  moved: List<FileRange> = [],
  // The bytes that this call found to be lost. `lost_ranges` has a file's earlier losses too.
  lost: List<FileRange> = [],
  rebuilt_maps: List<Text> = [],
}

// Takes sectors out of use for good. Whatever can be read from them is moved, and contents that
// can't are recorded as lost. Bookkeeping is restored from its other copy, and file maps are
// rebuilt.
pub fn Volume.retire(edit self, sectors: [Int]) -> Repair fails Problem {
  claim if succeeds {
    every sector in sectors { @is_retired(sector) }
  }

  ranges = @sector_ranges(sectors)
  runs = @runs_in(ranges)
  @change(:repair, volume => {
    volume.store.retire(ranges)  // This comes first, so that nothing is moved onto one of them.
    volume.move_bookkeeping(runs)
    volume.repair_files(runs)
  })
}

// Builds a file's map again from the reverse map, so it doesn't matter what's left of the old one.
// It reads the whole reverse map, and writes only the nodes that are missing, weak or wrong.
pub fn Volume.rebuild_map(edit self, path: Str) fails Problem {
  id = @open_file(path).entry.id
  @change(:repair, volume => volume.rebuild_maps([id]))
}

fn Volume.repair_files(edit self, runs: [Run]) -> Repair {
  var runs_by_file = Map<FileId, List<Run>>()
  for run in runs {
    if run.owner.file() is some(file) { runs_by_file.get_or_insert(file, []).push(run) }
  }

  broken = runs_by_file.keys().filter(file => @needs_new_map(file, runs_by_file[file]))
  if not broken.is_empty() { @rebuild_maps(broken) }

  var repair = Repair { rebuilt_maps: @sorted_paths(broken) }
  for file, owned in runs_by_file { @move_or_lose(file, owned, edit repair) }
  repair.moved.sort_by(range => range.path[..])
  repair.lost.sort_by(range => range.path[..])
  repair
}

// Finds all that the files own, in one pass over the reverse map.
fn Volume.runs_of(edit self, files: [FileId]) -> Map<FileId, List<Run>> {
  var runs_by_file = Map.of(files, file => (file, List<Run>()))
  for run in @store.all_runs() {
    file = run.owner.file() else continue
    if edit runs_by_file.get(file) is some(runs) { runs.push(run) }
  }

  runs_by_file
}

fn Volume.rebuild_maps(edit self, files: [FileId]) {
  for id, runs in @runs_of(files) {
    var file = OpenFile(@catalog.entry(edit @store.card, id))
    file.map.rebuild(edit @store, runs)
    @save_file(file)
  }
}

// Makes the next save write each node that has a copy in these runs to new sectors.
fn Volume.move_bookkeeping(edit self, runs: [Run]) {
  for owner, owned in runs.group_by(run => run.owner) {
    :bookkeeping(structure) = owner else continue
    sectors = Set.of(owned.map(run => run.sectors.start))  // A node's run is a single sector.
    match structure {
      :header => {}  // A header can't move, and the other slots carry on.
      :reverse_map => @store.reverse_map.tree.move_off(edit @store.card, sectors)
      :catalog => @catalog.entries.move_off(edit @store.card, sectors)
      :name_index => @catalog.children.move_off(edit @store.card, sectors)
      :loss_list => @losses.tree.move_off(edit @store.card, sectors)
    }
  }
}

// A map is rebuilt if it's in the runs, or if it has to be edited and is destroyed already.
fn Volume.needs_new_map(edit self, file: FileId, runs: [Run]) -> Bool {
  if runs.any(run => run.owner is :file_map(_)) { return true }
  var opened = OpenFile(@catalog.entry(edit @store.card, file))
  opened.map.is_destroyed(edit @store)
}

// Moves what can be read of a file's contents in these runs, and records the rest as lost.
fn Volume.move_or_lose(edit self, id: FileId, runs: [Run], edit repair: Repair) {
  // Each sector is taken for the bytes that its run says it holds.
  claim before Volume.move_sector(_, _, sector, covered) {
    any run in runs {
      run.sectors.has(sector)
        and run.owner is :contents(first)
        and covered.start == first.offset + (sector - run.sectors.start) * sector_size
        and covered.end == covered.start + sector_size
    }
  }

  // A byte is recorded as lost exactly if it's in the file and its sector couldn't be read.
  claim if succeeds {
    any Volume.record_losses(_, entry, lost) returned _ {
      Catalog.entry(id: id) returned entry
        and every offset: Int { covers(lost, offset) == was_unreadable(offset) }
    }
  }

  entry = @catalog.entry(edit @store.card, id)
  var file = OpenFile(entry), moved = List<Range>(), lost = List<Range>()
  for run in runs {
    invariant every offset: Int { covers(lost, offset) == was_unreadable(offset) }

    for sector in run.sectors.start..run.sectors.end {
      :contents(position) = run.owner_at(sector) else continue
      covered = Range(position.offset, position.offset + sector_size)
      if @move_sector(edit file, sector, covered) {
        moved.push(covered)
      } else {
        lost.push(covered)
      }
    }
  }

  // The report leaves out bytes that are in the loss list, so it's made before they're added.
  repair.moved.append(@file_ranges(id, moved))
  repair.lost.append(@file_ranges(id, lost))
  @record_losses(entry, lost)
  @save_file(file)
}

spec fn was_unreadable(offset: Int) -> Bool {
  any Volume.move_sector(_, _, _, covered) returned false { covered.has(offset) }
}

// Returns false if the sector is dead, and then the file has a gap in its place.
fn Volume.move_sector(edit self, edit file: OpenFile, sector: Int, covered: Range) -> Bool {
  claim if succeeds { read_sector(sector: sector) returned result }
  claim if succeeds and result { FileMap.write returned _ }
  claim if succeeds and not result { FileMap.release(bytes: covered) returned _ }
  claim before FileMap.write(_, _, offset, bytes) {
    offset == covered.start
      and any read_sector(_, source, page) returned true { source == sector and page == bytes }
  }

  var page = [u8(0); sector_size]
  if not read_sector(edit @store.card, sector, edit page) {
    file.map.release(edit @store, covered)
    return false
  }

  file.map.write(edit @store, covered.start, page)
  true
}

fn Volume.record_losses(edit self, entry: Entry, lost: [Range]) {
  claim if succeeds {
    every offset: Int {
      is_recorded(entry.id, offset) == (covers(lost, offset) and 0 <= offset < entry.size)
    }
  }

  ranges = merged(lost)
  for at, covered in ranges {
    invariant every offset: Int {
      is_recorded(entry.id, offset) == (covers(ranges[..at], offset) and 0 <= offset < entry.size)
    }

    @losses.add(edit @store.card, entry.id, bytes_in_use(entry, covered))
  }
}

spec fn is_recorded(id: FileId, offset: Int) -> Bool {
  any LossList.add(_, _, file, bytes) returned _ { file == id and bytes.has(offset) }
}
