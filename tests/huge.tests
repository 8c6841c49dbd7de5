// Gaps take no room, so a file can be far larger than the memory.

import sectorfs { Range, Volume, max_file_size, max_read_size }
import ./helpers { photo, sectors_of, van }

const gibibyte = 1 << 30

expect max_read_size == gibibyte

// The file's id is 4.
fn with_huge_file(first_bytes: [u8]) -> Volume {
  var volume = van()
  volume.write("/a", first_bytes)
  volume.resize("/a", max_file_size)
  volume
}

fn outcome_of(edit volume: Volume, offset: Size, size: Size) -> Text {
  "{volume.read_at("/a", offset, size).size} bytes" catch problem { "{problem}" }
}

test "a read of more than 1 GiB fails, and says what to do" {
  var volume = with_huge_file("abc")
  expect outcome_of(edit volume, 0, gibibyte + 1).contains("in parts")
  expect outcome_of(edit volume, max_file_size - gibibyte - 1, max_file_size).contains("in parts")
  expect volume.read("/a") fails :read_too_large
}

test "a read of just 1 GiB succeeds, wherever it starts" {
  set_time_limit(120s)
  var volume = with_huge_file("abc")
  offset = each(0, 1)
  bytes = volume.read_at("/a", offset, gibibyte)
  expect bytes.size == gibibyte and bytes.starts_with("abc"[offset..]) and bytes[3] == 0
}

test "only the bytes that would be returned count" {
  var volume = with_huge_file("abc")
  expect volume.read_at("/a", max_file_size - 5, max_file_size) == [0, 0, 0, 0, 0]
  expect volume.read_at("/van/door.jpg", 0, max_file_size) == photo(5000)
}

test "a read that's too large reports lost bytes first" {
  var volume = with_huge_file(photo(1024))
  first = sectors_of(edit volume, 4)[0]
  volume.card().damage(first, :dead)
  _ = volume.retire([first])
  expect volume.read("/a") fails :lost(Range { start: 0, end: 512 })
  expect outcome_of(edit volume, 512, max_file_size).contains("in parts")
}
