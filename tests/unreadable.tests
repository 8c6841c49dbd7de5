// A write may move other files' contents, to make room on a side. What can't be read of those is no
// business of its caller's.

import random
import sectorfs { Card, Findings, SectorCount, Volume }
import ./helpers { damage, expect_far_apart, fill_log, owned_by, photo, root_of_log, sectors_of }

// Returns a card whose high side is full of `/log`, whose id is 1, and whose low side has room.
fn with_log_on_high_side(sector_count: SectorCount, photos: Int) -> Volume {
  var volume = Volume.format(Card(sector_count))
  volume.write("/log", "")
  pixels = photo(100_000)
  for number in 0..photos { volume.write("/photo{number}", pixels) }
  _ = fill_log(edit volume)
  for number in 0..photos { volume.remove("/photo{number}") }
  volume
}

// Returns how many reads and writes of the card it took.
fn write_signature(edit volume: Volume, number: Int) -> Int {
  before = volume.card().reads + volume.card().writes
  volume.write("/{number}", photo(3000))
  volume.card().reads + volume.card().writes - before
}

// Writes signatures to both volumes.
fn expect_about_as_quick(edit damaged: Volume, take sound: Volume, count: Int) {
  var slowest = 0
  for number in 0..count { slowest = max(slowest, write_signature(edit sound, number)) }
  for number in 0..count { expect write_signature(edit damaged, number) <= 2 * slowest }
}

test "a dead sector in the log's map doesn't slow the writes of other files" {
  set_time_limit(240s)
  var sound = with_log_on_high_side(131_072, 200), damaged = copy sound
  log = sound.read("/log")
  map = owned_by(edit sound, :file_map(1))
  dead = map[map.size / 2]
  damaged.card().damage(dead, :dead)
  expect_about_as_quick(edit damaged, sound, 1000)
  expect_far_apart(edit damaged)

  _ = damaged.retire([dead])
  expect damaged.read("/log") == log
}

test "writes succeed about as quickly, whatever has died of another file" (seed: u32) {
  set_time_limit(120s)
  var rng = random.new(seed), sound = with_log_on_high_side(8192, 12), damaged = copy sound
  map = owned_by(edit sound, :file_map(1))
  contents = sectors_of(edit sound, 1)
  dead: List<Int> = match rng.below(4) {
    0 => [root_of_log(edit sound)]
    1 => rng.sample(map, 1)
    2 => rng.sample(map, rng.between(2, map.size))
    else => contents.last_items(rng.between(1, contents.size)).list()
  }

  hit = sound.assess(dead)
  damage(edit damaged.card(), dead, :dead)
  expect_about_as_quick(edit damaged, sound, 200)

  expect damaged.retire(dead).lost == hit.contents and damaged.check() == Findings {}
  if hit.contents.is_empty() { expect damaged.read("/log") == sound.read("/log") }
}
