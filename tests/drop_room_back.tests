// A van adds lines to its log until the card is full, and then drops the oldest. Most of the room
// that it drops comes back.

import random
import sectorfs { Findings, SectorCount }
import ./helpers {
  expect_far_apart, fill_log, on_smallest_card, photo, remounted, sectors_of, some_full_card,
  with_full_log,
}

test "a log fills most of a new card" {
  set_time_limit(120s)
  var full = with_full_log(32_768)
  expect (full.info("/log")?.size else 0) >= 11_807_370
}

// Drops from a full log and fills it again, 20 times.
fn expect_room_back(sector_count: SectorCount, line_size: Size, size: Size) {
  var volume = with_full_log(sector_count, line_size), log = volume.read("/log")
  for round in 0..20 {
    volume.drop_start("/log", size)
    if round == 0 {
      var other = copy volume
      other.write("/photo", photo(size * 3 / 4))
    }

    added = fill_log(edit volume, line_size)
    expect added.size >= size * 3 / 4
    log = log[size..] + added
  }

  expect volume.read("/log") == log and volume.check() == Findings {}
}

test "a full log takes three quarters as much as was dropped, time after time" {
  set_time_limit(120s)
  (sector_count, line_size, size) = each<(SectorCount, Size, Size)>(
    (32_768, 300, 262_144),
    (32_768, 300, 65_536),
    (32_768, 4096, 65_536),
    (8192, 100, 65_536),
    (8192, 300, 65_536),
    (8192, 1000, 65_536),
  )
  expect_room_back(sector_count, line_size, size)
}

test "three quarters of what's dropped from any full card fits again" (seed: u32) {
  set_time_limit(120s)
  var rng = random.new(seed), volume = some_full_card(edit rng)
  if rng.chance(0.3) { volume = on_smallest_card(edit volume) }
  for _ in 0..3 {
    // Gaps don't count, so this goes by how many sectors the log has.
    held = sectors_of(edit volume, 1).size
    wanted = [128, 128, 300][rng.below(3)]
    if held <= wanted { return }
    var dropped = 0
    step = [4, 32, 128][rng.below(3)]
    while dropped < wanted {
      volume.drop_start("/log", min(step, wanted - dropped) * 512)
      dropped = held - sectors_of(edit volume, 1).size
    }

    if rng.chance(0.5) { volume = remounted(volume) }
    least = dropped * 512 * 3 / 4
    var other = copy volume
    expect other.free_bytes() >= least
    other.write("/photo", photo(least))
    line_size = [100, 300, 1000, 4096][rng.below(4)]
    expect fill_log(edit volume, line_size).size >= least - least % line_size
    expect_far_apart(edit volume)
  }
}
