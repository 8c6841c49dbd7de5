import sectorfs { Card, FileRange, Impact, Range, Volume }
import ./helpers { door_bytes, numbers, photo, sectors_of, van }

test "failing sectors are named as exact ranges of bytes" {
  var volume = van()
  door = sectors_of(edit volume, 2)
  writes = volume.card().writes
  impact = volume.assess([door[9], door[2], door[3], door[2], 500])
  expect impact == Impact { contents: [door_bytes(1024, 2048), door_bytes(4608, 5000)] }
  expect volume.card().writes == writes
}

test "the whole card holds every file and structure, under its latest name" {
  var volume = van()
  volume.write_at("/van/door.jpg", 2000, "puts the file in three pieces")
  volume.rename("/van/name.sig", "/a.sig")
  expect volume.assess(numbers(0, 1024)) == Impact {
    contents: [FileRange { path: "/a.sig", bytes: Range(0, 700) }, door_bytes(0, 5000)],
    file_maps: ["/a.sig", "/van/door.jpg"],
    bookkeeping: [:header, :reverse_map, :catalog, :name_index],
  }
}

test "a sector that isn't on the card is refused" {
  var volume = van()
  expect volume.assess([]) == Impact {}
  expect volume.assess([3, each(-1, 1024, Int.max_value())]) fails :no_such_sector(_)
}

test "finding any sector's owner reads one node on each level of one tree" {
  var volume = Volume.format(Card(1500))
  for number in 0..250 { volume.write("/{number}", photo(600)) }
  for sector in 0..1500 {
    volume = Volume.mount(volume.unmount())  // This forgets the nodes that were read.
    reads = volume.card().reads
    _ = volume.owner_of(sector)
    expect volume.card().reads - reads == 3
  }
}
