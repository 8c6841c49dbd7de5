// Dropping the start of a file.

import sectorfs { Card, FilePosition, Findings, Info, Range, Volume, max_file_size }
import ./helpers {
  counting, damage, owned_by, photo, remounted, repeat_until_full, sectors_of, sectors_where,
  with_log,
}

const tebibyte = 1 << 40

test "what's left moves to the front, and can be added to" {
  var volume = with_log()
  volume.drop_start("/log", 512)
  if each(false, true) { volume = remounted(volume) }
  rest = volume.read("/log")
  expect rest.size == 1488 and rest[0] == 10 and rest[1487] == 242 and rest == counting(2000)[512..]

  volume.drop_start("/log", 1024)
  expect volume.info("/log")?.size == 464 and volume.read_at("/log", 0, 1) == [30]
  volume.write_at("/log", 464, "end")
  expect volume.read("/log") == concat([counting(2000)[1536..], "end"])
  expect volume.read_at("/log", 463, 9) == [242, 'e', 'n', 'd']
  expect volume.check() == Findings {}
}

test "dropping nothing, or a part of a sector, changes nothing" {
  var volume = with_log()
  writes = volume.card().writes
  volume.drop_start("/log", 0)
  expect volume.drop_start("/log", each(100, 2000, 2049)) fails :not_whole_sectors
  expect volume.read("/log") == counting(2000) and volume.card().writes == writes
}

test "dropping the file's size or more leaves it empty, and gives back all its room" {
  var volume = with_log(each(0, 2000, 2048))
  volume.drop_start("/log", each(2048, max_file_size, 1 << 56))
  volume = remounted(volume)
  expect volume.list("/") == [Info { name: "log", kind: :file, size: 0 }]
  expect sectors_where(edit volume, owner => owner.file() == 1).is_empty()
}

test "the path is checked before the number" {
  var volume = with_log()
  volume.make_folder("/van")
  size = each(0, 100, 512)
  expect volume.drop_start("/van", size) fails :not_a_file("/van")
  expect volume.drop_start("/none", size) fails :not_found("/none")
}

fn with_big_file() -> Volume {
  var volume = Volume.format(Card(1024))
  volume.write("/big", "abc")
  volume.resize("/big", max_file_size)
  volume.write_at("/big", tebibyte, "xyz")
  volume.drop_start("/big", 1_099_511_627_264)
  volume
}

test "gaps move too, and still take no room" {
  var volume = remounted(with_big_file())
  expect volume.info("/big")?.size == 1_099_511_628_288
  expect volume.read_at("/big", 0, 516) == concat([[u8(0); 512], "xyz", [u8(0)]])
  expect volume.read_at("/big", 1_099_511_628_285, 9) == [0, 0, 0]
  expect sectors_of(edit volume, 1).size == 1 and volume.check() == Findings {}
}

test "a file can grow to the largest size again, however much has been dropped" {
  var volume = with_big_file()
  for _ in 0..5 {
    first = volume.read_at("/big", 0, 1024)
    volume.write_at("/big", max_file_size - 3, "end")
    expect volume.write_at("/big", max_file_size, "x") fails :too_large
    expect volume.read_at("/big", 0, 1024) == first
    volume.drop_start("/big", max_file_size - 512)
    volume = remounted(volume)
    expect volume.read("/big") == concat([[u8(0); 509], "end"]) and volume.check() == Findings {}
    volume.resize("/big", 1024)
  }
}

test "the bytes that stay keep their sectors, which name their new offsets" {
  var volume = with_log()
  sectors = sectors_of(edit volume, 1)
  volume.drop_start("/log", 1024)
  expect sectors_of(edit volume, 1) == sectors[2..]
  expect volume.owner_of(sectors[3]) == :contents(FilePosition { file: 1, offset: 512 })
  expect volume.assess(sectors).contents.map(range => "{range}") == ["/log bytes 0..976"]
}

test "losses move with the file, and dead sectors don't stop a drop" {
  var volume = with_log(5000), target = Volume.format(Card(1024))
  sectors = sectors_of(edit volume, 1)
  damage(edit volume.card(), [0, 1, 2, 3, 6, 9].map(at => sectors[at]), :dead)
  _ = volume.retire([sectors[0], sectors[2], sectors[3], sectors[6]])
  volume.drop_start("/log", 1536)
  expect volume.lost_ranges("/log") == [Range(0, 512), Range(1536, 2048)]
  expect volume.read_at("/log", 512, 1024) == counting(5000)[2048..3072]
  expect volume.read_at("/log", 512, 1025) fails :lost(Range { start: 1536, end: 2048 })

  report = target.rescue_from(edit volume, "/")
  expect report.lost.map(range => range.bytes)
    == [Range(0, 512), Range(1536, 2048), Range(3072, 3464)]
  expect target.read_at("/log", 2048, 1024) == counting(5000)[3584..4608]
  expect volume.retire([sectors[9]]).lost == report.lost[2..]
}

test "a drop needs the file's map, which can be rebuilt after an earlier drop" {
  var volume = with_log()
  volume.drop_start("/log", 512)
  maps = owned_by(edit volume, :file_map(1))
  damage(edit volume.card(), maps, :dead)

  expect volume.drop_start("/log", 512) fails :map_destroyed
  volume.rebuild_map("/log")
  volume.drop_start("/log", 512)
  expect volume.read("/log") == counting(2000)[1024..]
}

test "a rescue finds what's left at its new offsets, with or without the file's name" {
  var source = with_log(2048), target = Volume.format(Card(1024))
  source.drop_start("/log", 1024)
  (lost, path) = each(("catalog", "/lost+found/1"), ("reverse_map", "/log"))
  dead = sectors_where(edit source, owner => owner is :bookkeeping(kind) and kind.name == lost)
  damage(edit source.card(), dead, :dead)
  source = remounted(source)
  expect target.rescue_from(edit source, "/").lost.is_empty()
  expect target.read(path) == counting(2048)[1024..]
}

test "a drop makes room on a full card" {
  var volume = Volume.format(Card(8192))
  (log, pixels) = (photo(3_000_000), photo(800_000))
  volume.write("/log", log)
  count = repeat_until_full(number => volume.write("/{number}", pixels[number..number + 3000]))

  volume.drop_start("/log", 1_024_000)
  volume.write("/new", pixels)
  expect volume.read("/log") == log.last_items(1_976_000) and volume.read("/new") == pixels
  for number in 0..count {
    expect volume.read("/{number}") == pixels[number..number + 3000]
  }

  expect volume.check() == Findings {}
}

test "a log can be kept to its latest part for good" {
  var volume = with_log(0), size = 0
  for round in 0..1000 {
    volume.write_at("/log", size, List.filled(4096, u8(round % 256)))
    size += 4096
    if size > 204_800 {
      volume.drop_start("/log", 4096)
      size -= 4096
    }
  }

  expect volume.read("/log") == List.filled_by(204_800, at => u8((950 + at / 4096) % 256))
  expect volume.check() == Findings {}
}
