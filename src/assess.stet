// Names what failing sectors hold.

part of volume

pub data FileRange { path: Text, bytes: Range }

FileRange is Shown {
  fn text(self) -> Text { "{@path} bytes {@bytes}" }
}

// Paths are in order, and ranges that touch are joined. Free and retired sectors affect nothing.
pub data Impact {
  contents: List<FileRange> = [],
  // The paths of files whose maps are hit.
  file_maps: List<Text> = [],
  bookkeeping: List<Structure> = [],
}

// Says what the sectors hold. It changes nothing, and reads no file map.
pub fn Volume.assess(edit self, sectors: [Int]) -> Impact fails Problem {
  claim Card.write never called

  var contents = Map<FileId, List<Range>>()
  var file_maps = Set<FileId>(), structures = Set<Structure>()
  for run in @runs_in(@sector_ranges(sectors)) {
    match run.owner {
      :contents(first) => contents.get_or_insert(first.file, []).push(Extent.from_run(run).bytes())
      :file_map(file) => file_maps.add(file)
      :bookkeeping(structure) => structures.add(structure)
      :retired => {}
    }
  }

  named = contents.keys().flat_map(file => @file_ranges(file, contents[file]))
  Impact {
    contents: named.sorted_by(range => range.path[..]),
    file_maps: @sorted_paths(file_maps.keys()),
    bookkeeping: Structure.all.filter(structure => structures.has(structure)),
  }
}

// Turns a caller's sectors, in any order and with any repeats, into sorted runs.
fn Volume.sector_ranges(self, sectors: [Int]) -> List<Range> {
  claim if succeeds {
    every sector in sectors { covers(result, sector) }
  }

  for sector in sectors {
    if not @store.card.has_sector(sector) { fail Problem.no_such_sector(sector) }
  }

  merged(sectors.map(sector => Range.only(sector)))
}

fn Volume.runs_in(edit self, ranges: [Range]) -> List<Run> {
  ranges.flat_map(sectors => @store.reverse_map.runs_in(edit @store.card, sectors))
}

// Narrows ranges of whole sectors to the bytes that the file really has there, and adds its path.
fn Volume.file_ranges(edit self, file: FileId, ranges: [Range]) -> List<FileRange> {
  entry = @catalog.entry(edit @store.card, file)
  path = @catalog.path_of(edit @store.card, file)
  merged(ranges)
    .flat_map(covered => @losses.intact(edit @store.card, file, bytes_in_use(entry, covered)))
    .map(bytes => FileRange { path, bytes })
}

fn bytes_in_use(entry: Entry, covered: Range) -> Range {
  covered.overlap(Range(0, entry.size)) else panic("a file has no sector past its end")
}

fn Volume.sorted_paths(edit self, files: [FileId]) -> List<Text> {
  files.map(file => @catalog.path_of(edit @store.card, file)).sorted()
}
