// Rescues from a full card, or onto one that has little room. The copy has to fit, with the copies
// of its nodes apart.

import random
import sectorfs { Card, Findings, Rescue, SectorCount, Volume }
import ./filing { Filing, fill, remove }
import ./helpers { expect_far_apart, photo, repeat_until_full }

test "a full card is rescued onto a new one of its size, with its copies apart" {
  set_time_limit(120s)
  (sector_count, size, least) =
    each<(SectorCount, Size, Int)>((65_536, 200_000, 157), (8192, 3000, 880))
  var source = Volume.format(Card(sector_count)), target = Volume.format(Card(sector_count))
  bytes = photo(size)
  fitted = fill(edit source, "/", bytes)
  expect fitted >= least

  source = Volume.mount(source.unmount())
  writes = source.card().writes
  expect source.preview_rescue() == Rescue { file_count: fitted }
  expect target.rescue_from(edit source, "/") == Rescue { file_count: fitted }
  expect source.card().writes == writes and target.check() == Findings {}

  target = Volume.mount(target.unmount())
  expect_far_apart(edit target)
  expect target.check() == Findings {}
  for number in 0..fitted {
    expect target.read("/{number}") == bytes
    remove(edit target, "/{number}")
  }
}

// Removals merge nodes, so its trees are fuller than if the same files had just been written.
test "a card that has been full for a long time fits on a new one of its size too" (seed: u32) {
  set_time_limit(120s)
  var rng = random.new(seed), source = Volume.format(Card(1024)), target = copy source
  size = [1, 600, 1500, 3000, 20_000][rng.below(5)]
  for round in 0..4 {
    for info in source.list("/") {
      if rng.chance(0.3) { source.remove(info.name) }
    }

    _ = repeat_until_full(number => {
      source.write("/{round}-{number}", List.filled(rng.between(size / 2, size), u8(1)))
    })
  }

  _ = target.rescue_from(edit source, "/")
  expect target.list("/") == source.list("/")
  expect_far_apart(edit target)
}

test "a rescue that only just fits keeps its copies apart, and can be removed" (seed: u32) {
  set_time_limit(120s)
  var rng = random.new(seed), filing = Filing { rng, volume: Volume.format(Card(400)) }
  filing.add_many()
  for sector_count in 128..512 by 3 {
    var target = Volume.format(Card(sector_count))
    _ = target.rescue_from(edit filing.volume, "/") catch :no_space { continue }
    expect_far_apart(edit target)
    rng.shuffle(edit filing.paths)
    for path in filing.paths { remove(edit target, path) }
    return
  }

  panic("the files fit on no card")
}

test "a rescue makes room for its bookkeeping on a card that was emptied on one side" {
  set_time_limit(120s)
  var source = Volume.format(Card(16_384)), target = Volume.format(Card(65_536))
  (door, signature) = (photo(200_000), photo(3000))
  photos = fill(edit target, "/", door)
  for number in 0..20 { target.remove("/{number}") }
  target.make_folder("/old")
  for number in 0..850 { source.write("/{number}", signature) }

  expect target.rescue_from(edit source, "/old") == Rescue { file_count: 850 }
  expect_far_apart(edit target)
  expect target.check() == Findings {}
  for number in 20..photos { expect target.read("/{number}") == door }
  for number in 0..850 { expect target.read("/old/{number}") == signature }
}
