// A drop works on a full card, however much of the file stays and however scattered that is.

import sectorfs { Card, Findings, Range, SectorCount, Volume }
import ./helpers {
  add_piece, damage, expect_far_apart, numbers, on_smallest_card, photo, sectors_of,
}

fn with_empty_files(sector_count: SectorCount, paths: [Str]) -> Volume {
  var volume = Volume.format(Card(sector_count))
  for path in paths { volume.write(path, "") }
  volume
}

// Drops one sector at a time, which frees the least.
fn expect_drops(edit volume: Volume, is_sound: Bool) {
  log = volume.read("/log")
  for _ in 0..12 {
    volume.drop_start("/log", 512)
    if is_sound { expect_far_apart(edit volume) }
  }

  volume = Volume.mount(volume.unmount())
  expect volume.read("/log") == log[12 * 512..] and volume.check() == Findings {}
}

test "a log whose every sector has its own record can be dropped from on a full card" {
  set_time_limit(120s)
  paths: List<Str> = each<List<Str>>(["/log"], ["/log", "/other"])
  var volume = with_empty_files(4096, paths)
  while paths.all(path => add_piece(edit volume, path)) {}
  if each(false, true) { volume = on_smallest_card(edit volume) }

  others = paths[1..].map(path => volume.read(path))
  expect_drops(edit volume, true)
  expect paths[1..].map(path => volume.read(path)) == others
  for path in paths { volume.remove(path) }
}

test "drop after drop doesn't use up the room on a card that a rescue only just fits" {
  set_time_limit(120s)
  (sector_count, logs) = each<(SectorCount, Int)>((733, 1), (820, 1), (388, 8), (577, 8))
  paths = List.filled_by(logs, number => "/{number}")
  var volume = with_empty_files(sector_count, paths.map(path => path[..]))
  while paths.all(path => add_piece(edit volume, path)) {}
  volume = on_smallest_card(edit volume)
  for round in 0..60 {
    volume.drop_start(paths[round % logs], 512)
    expect_far_apart(edit volume)
  }

  expect volume.check() == Findings {}
}

test "a small drop works as a small removal does, when half of a full card's room has gone bad" {
  set_time_limit(120s)
  var volume = with_empty_files(4096, ["/other"])
  volume.write("/log", photo(10_000))
  while add_piece(edit volume, "/other") {}
  volume = on_smallest_card(edit volume)
  low_half = numbers(0, volume.card().sector_count / 2)
  free = low_half.filter(sector => volume.owner_of(sector) is none)
  damage(edit volume.card(), free, :dead)

  var removed = copy volume
  removed.remove("/log")
  expect_drops(edit volume, false)
}

test "a log of nothing but losses can be dropped from on a full card" {
  set_time_limit(120s)
  var volume = with_empty_files(8192, ["/log"])
  for _ in 0..2000 { expect add_piece(edit volume, "/log") }
  contents = sectors_of(edit volume, 1)
  damage(edit volume.card(), contents, :dead)
  volume = on_smallest_card(edit volume)
  for dropped in 1..=6 {
    volume.drop_start("/log", 1024)
    expect_far_apart(edit volume)
    expect volume.lost_ranges("/log")
      == List.filled_by(2000 - dropped, at => Range(at * 1024 + 512, at * 1024 + 1024))
  }

  expect volume.check() == Findings {}
}

// The reverse map's new nodes go in the holes, so each of its leaves gets more records too.
test "a drop works when the reverse map's leaves are full, and all that's free is between them" {
  set_time_limit(120s)
  (sector_count, pieces, filler, hole) = each<(SectorCount, Int, Int, Int)>(
    (477, 8, 10, 3),
    (536, 8, 18, 4),
    (468, 10, 19, 3),
    (1870, 9, 19, 3),
  )
  var volume = with_empty_files(sector_count, ["/log", "/filler", "/holes"])
  pattern = List<(Str, Int)>.filled(pieces, ("/log", 1)) + [("/filler", filler), ("/holes", hole)]
  while pattern.all(((path, sectors)) => add_piece(edit volume, path, sectors)) {}
  volume.remove("/filler")
  while add_piece(edit volume, "/log") {}

  // Repairs use up all the other room.
  all = numbers(0, sector_count)
  free = all.filter(sector => volume.owner_of(sector) is none)
  volume.remove("/holes")
  for sector in free + all {
    if volume.owner_of(sector) is none {
      _ = volume.retire([sector]) catch :no_space { continue }
    }
  }

  expect_drops(edit volume, false)
}
