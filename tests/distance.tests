// However a sound card is filled and emptied, no run of an eighth of it holds both copies of a
// node.

import random
import sectorfs { Card, Findings, SectorCount, Volume }
import ./filing { Filing, fill, remove, try_write }
import ./helpers { damage, expect_far_apart, numbers, photo }

test "copies stay apart while photos and signatures push out the oldest files" {
  set_time_limit(120s)
  var volume = Volume.format(Card(65_536)), rng = random.new(1), oldest = 0
  pixels = photo(300_000)
  for number in 0..3000 {
    size = if number % 2 == 0 { rng.between(100_000, 300_000) } else { rng.between(1000, 5000) }
    while not try_write(edit volume, "/{number}", pixels[..size]) {
      remove(edit volume, "/{oldest}")
      oldest += 1
    }
  }
}

test "copies stay apart on a card that's full of signatures" {
  set_time_limit(120s)
  var volume = Volume.format(Card(8192))
  signature = photo(3000)
  count = fill(edit volume, "/", signature)
  expect count >= 860
  for oldest in 0..200 {
    remove(edit volume, "/{oldest}")
    _ = try_write(edit volume, "/{count + oldest}", signature)
  }

  expect volume.list("/").size >= 860
}

test "copies stay apart around the largest file that fits" {
  var volume = Volume.format(Card(8192)), size = 8192 * 512
  bytes = photo(size)
  while not try_write(edit volume, "/a", bytes[..size]) { size -= 512 }
  expect size >= 4_132_864 * 95 / 100
}

// Each number is how many signatures fitted when copies could be side by side.
test "the room that photos leave can be filled with signatures, wherever it is" {
  set_time_limit(120s)
  var volume = Volume.format(Card(8192))
  (door, signature) = (photo(24_576), photo(3000))
  (first, end, fitted) =
    each((0, 77, 441), (77, 154, 442), (0, 15, 89), (63, 77, 82), (139, 154, 88))
  photos = fill(edit volume, "/photo", door)
  for number in first..end { remove(edit volume, "/photo{number}") }
  expect fill(edit volume, "/", signature) >= fitted * 95 / 100

  expect volume.list("/").count(info => info.size == door.size) == photos - (end - first)
  for info in volume.list("/") {
    expect volume.read(info.name) == if info.size == door.size { door } else { signature }
  }

  expect volume.check() == Findings {}
}

test "a card that's full of nothing but bookkeeping refuses more, and can be emptied" {
  var volume = Volume.format(Card(512))
  count = fill(edit volume, "/", [])
  expect count > 400
  for number in 0..count { remove(edit volume, "/{number}") }
}

test "copies stay apart on a full card that has a few retired sectors" {
  var volume = Volume.format(Card(1024))
  _ = volume.retire([1, 300, 700, 1023])
  count = fill(edit volume, "/", photo(3000))
  for oldest in 0..count {
    remove(edit volume, "/{oldest}")
    _ = try_write(edit volume, "/{count + oldest}", photo(3000))
  }
}

test "calls go ahead when bad sectors have taken a whole side" {
  var volume = Volume.format(Card(1024)), count = 0
  first = each(0, 512)
  damage(edit volume.card(), numbers(first, first + 512), :weak)
  _ = volume.retire(volume.check().failing_sectors)
  while volume.free_bytes() > 20 * 512 {
    volume.write("/{count}", photo(3000))
    count += 1
  }

  expect count > 40
  for number in 0..count { volume.remove("/{number}") }
  expect volume.check() == Findings {}
}

test "copies stay apart however a card is filled and emptied" (seed: u32) {
  set_time_limit(120s)
  var rng = random.new(seed)
  sizes: List<SectorCount> = [128, 135, 256, 500]
  volume = Volume.format(Card(sizes[rng.below(sizes.size)]))
  var filing = Filing { rng, volume }
  for _ in 0..4 {
    filing.add_many()
    filing.remove_many()
    if filing.rng.chance(0.3) { filing.volume = Volume.mount(filing.volume.unmount()) }
  }

  expect filing.volume.check() == Findings {}
  filing.add_many()
  var formatted = Volume.format(filing.volume.card())
  expect_far_apart(edit formatted)
}
