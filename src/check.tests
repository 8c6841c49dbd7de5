// The file's id is 1, and its contents are in sectors 32 and 33.
fn with_one_file() -> Volume {
  var volume = Volume.format(Card(1024))
  volume.write("/a", List.filled(1000, u8(1)))
  expect volume.check() == Findings {}
  volume
}

test "a check notices a run that's missing from the reverse map, or misplaced in it" {
  var volume = with_one_file()
  volume.change(:growth, changed => changed.store.release(Range(32, 34)))
  expect volume.check().disagreements == [Range(32, 34)]

  run = Run { sectors: Range(40, 42), owner: :contents(FilePosition { file: 1, offset: 0 }) }
  volume.change(:growth, changed => changed.store.reverse_map.assign(edit changed.store.card, run))
  expect volume.check().disagreements == [Range(32, 34), Range(40, 42)]
}

test "a check finds failing sectors, and garbled copies of bookkeeping" {
  var volume = with_one_file()
  garbled = Int((try volume.saved.catalog).second)
  volume.card().write(garbled, [u8(0); sector_size])
  volume.card().damage(33, :weak)
  expect volume.check() == Findings { failing_sectors: [33, garbled] }
}

test "a check names a file whose map is destroyed" {
  var volume = with_one_file()
  sector = Int((try volume.entry_at("/a").map).first)
  volume.card().damage(sector, :dead)
  expect volume.check() == Findings { failing_sectors: [sector], destroyed_maps: ["/a"] }
}
