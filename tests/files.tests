import sectorfs { Card, FilePosition, Volume, max_file_size }
import ./helpers { fill_with_files, photo, remounted, sectors_of, van }

test "a file reads back, and each of its sectors names it" {
  var volume = remounted(van())
  expect volume.read("/van/door.jpg") == photo(5000)
  expect volume.read_at("/van/door.jpg", 500, 600) == photo(5000)[500..1100]
  expect volume.read_at("/van/name.sig", 690, 600) == photo(700)[690..]
  expect volume.read_at("/van/name.sig", 701, 1).is_empty()

  sectors = sectors_of(edit volume, 2)
  expect sectors.size == 10 and volume.path_of(2) == "/van/door.jpg"
  expect volume.owner_of(sectors[3]) == :contents(FilePosition { file: 2, offset: 1536 })
}

test "a write changes only its own bytes, wherever it starts and ends" {
  var volume = van(), expected = photo(700)
  (offset, size) = (each(0, 1, 512, 699, 700, 1024, 2000), each(1, 511, 512, 1500))
  volume.write_at("/van/name.sig", offset, photo(size))
  expected.grow_to(offset + size, 0)
  expected[offset..offset + size].copy_from(photo(size))
  expect volume.read("/van/name.sig") == expected
}

test "bytes that were cut off don't come back when the file grows" {
  var volume = van()
  volume.resize("/van/door.jpg", 10)
  expect sectors_of(edit volume, 2).size == 1
  volume.resize("/van/door.jpg", 2000)
  expect volume.read("/van/door.jpg") == photo(5000)[..10] + List.filled(1990, u8(0))
}

test "a file can reach the largest size, and no further" {
  var volume = van()
  volume.write_at("/van/name.sig", max_file_size - 3, "end")
  volume = remounted(volume)
  expect volume.read_at("/van/name.sig", max_file_size - 4, 9) == [0, 'e', 'n', 'd']
  expect volume.write_at("/van/name.sig", max_file_size, "x") fails :too_large
  expect volume.resize("/van/name.sig", max_file_size + 1) fails :too_large
}

test "files and folders aren't mistaken for each other" {
  var volume = van()
  expect volume.read("/van") fails :not_a_file("/van")
  expect volume.write(each("/", "/van"), "x") fails :not_a_file(_)
  expect volume.write("/van/name.sig/x", "x") fails :not_a_folder("/van/name.sig")
  expect volume.list("/van/name.sig") fails :not_a_folder(_)
  expect volume.write_at("/van/other", 0, "x") fails :not_found("/van/other")
}

test "a write that doesn't fit changes nothing" {
  var volume = van()
  free = volume.free_bytes()
  expect volume.write("/van/door.jpg", photo(free + each(8000, 99_000))) fails :no_space
  expect volume.read("/van/door.jpg") == photo(5000) and volume.free_bytes() == free
}

test "a full card can be emptied, and then has all its room again" {
  var volume = Volume.format(Card(each(128, 600)))
  free = volume.free_bytes()
  bytes = photo(each(1, 3000))
  count = fill_with_files(edit volume, bytes)
  expect count > 0 and volume.free_bytes() < bytes.size + 8 * 512  // Bookkeeping takes some too.
  for number in 0..count { volume.remove("/{number}") }
  expect volume.free_bytes() == free
}
