const log = Entry {
  id: 2,
  parent: 1,
  name: "log",
  kind: :file,
  size: 2000,
  map: Address { first: 7, second: 7, checksum: 9 },
}

fn encoded(entry: Entry) -> List<u8> {
  var bytes = List<u8>()
  entry.encode(edit bytes)
  bytes
}

fn decoded(bytes: [u8]) -> Entry? {
  var input = cursor.new(bytes)
  Entry.decode(edit input)
}

test "an entry with no shift is stored as it was before there were shifts" {
  (ids, name) = ([u8(2), 0, 0, 0, 1, 0, 0, 0], [u8(3), 'l', 'o', 'g'])
  (kind, size) = ([u8(1)], [u8(0xd0), 7, 0, 0, 0, 0, 0, 0])
  bytes = concat([ids, name, kind, size, [u8(7), 0, 0, 0, 7, 0, 0, 0, 9, 0, 0, 0]])
  expect encoded(log) == bytes and decoded(bytes) == log
}

test "an entry with a shift reads back, and takes no more room" (sectors: u32) {
  entry = Entry { ..log, map_shift: Int(sectors) * sector_size }
  expect decoded(encoded(entry)) == entry and encoded(entry).size == log.encoded_size()
}
