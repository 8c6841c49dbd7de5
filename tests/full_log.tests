// A van adds lines to its log until the card is full, and then drops the oldest.

import random { Rng }
import sectorfs { Card, Findings, Repair, SectorCount, Volume }
import ./helpers {
  add_piece, damage, expect_far_apart, fill_log, numbers, on_smallest_card, owned_by, photo,
  remounted, root_of_log, sectors_of, sectors_where, with_full_log,
}

test "a dead sector in the map of a log that was filled again after a drop can be repaired" {
  set_time_limit(120s)
  var full = with_full_log(32_768)
  log = full.read("/log")[65_536..].list()
  full.drop_start("/log", 65_536)
  expected = log + fill_log(edit full)
  map = owned_by(edit full, :file_map(1))
  for at in 0..map.size by 200 {
    var retired = copy full
    retired.card().damage(map[at], :dead)
    var rebuilt = copy retired
    expect retired.retire([map[at]]) == Repair { rebuilt_maps: ["/log"] }
    expect retired.read("/log") == expected

    retired = remounted(retired)
    expect retired.read("/log") == expected and retired.check() == Findings {}
    retired.drop_start("/log", 4096)
    rebuilt.rebuild_map("/log")
    expect rebuilt.read("/log") == expected
  }
}

// Returns a sound card that `/log` has filled, beside other files and after any drops.
fn some_full_card(edit rng: Rng) -> Volume {
  sizes: List<SectorCount> = [700, 1024, 2048, 4096]
  var volume = Volume.format(Card(sizes[rng.below(sizes.size)]))
  volume.write("/log", photo([0, 0, 100_000][rng.below(3)]))
  other_size = [600, 3000, 20_000][rng.below(3)]
  for number in 0..rng.below(volume.free_bytes() / (other_size + 2000) / 2) {
    volume.write("/{number}", photo(other_size))
  }

  for round in 0..rng.between(1, 4) {
    if round > 0 { volume.drop_start("/log", [512, 4096, 65_536][rng.below(3)]) }
    for info in volume.list("/") {
      if info.name != "log" and rng.chance(0.2) { volume.remove(info.name) }
    }

    if rng.chance(0.4) {
      while add_piece(edit volume, "/log") {}
    }

    _ = fill_log(edit volume, [300, 1000, 4096][rng.below(3)])
  }

  volume
}

test "any one dead sector of a file's map can be repaired, however full the card is" (seed: u32) {
  set_time_limit(120s)
  var rng = random.new(seed), full = some_full_card(edit rng)
  if rng.chance(0.5) { full = on_smallest_card(edit full) }
  for _ in 0..rng.below(3) { full.drop_start("/log", 512) }

  maps = sectors_where(edit full, owner => owner is :file_map(_))
  for sector in rng.sample(maps, min(maps.size, 4)) + [root_of_log(edit full)] {
    path = full.assess([sector]).file_maps[0]
    expected = full.read(path)
    var retired = copy full
    retired.card().damage(sector, :dead)
    var rebuilt = copy retired
    expect retired.retire([sector]) == Repair { rebuilt_maps: [path] }
    expect retired.read(path) == expected and retired.check() == Findings {}
    retired.drop_start("/log", 512)

    rebuilt.rebuild_map(path)
    expect rebuilt.read(path) == expected
    expect rebuilt.check() == Findings { failing_sectors: [sector] }
  }
}

test "a drop from a full card succeeds, wherever 292 sectors in a row are weak" {
  set_time_limit(120s)
  var full = with_full_log(8192)
  full.drop_start("/log", 512)
  _ = fill_log(edit full)
  log = full.read("/log")
  for first in reverse 0..=7900 {
    if first % 100 != 0 { continue }
    for size in [4096, 512, 65_536, 262_144] {
      var volume = copy full
      damage(edit volume.card(), numbers(first, first + 292), :weak)
      volume.drop_start("/log", size)
      expect volume.read("/log") == log[size..]
      volume = remounted(volume)
      expect volume.read("/log") == log[size..]
    }
  }
}

test "drops succeed on a full card while up to 1/28 of it is weak" (seed: u32) {
  set_time_limit(120s)
  var rng = random.new(seed), volume = some_full_card(edit rng)
  count = volume.card().sector_count
  all = numbers(0, count)

  // A drop can only miss the sectors that it might have written to.
  unused = all.filter(sector => volume.owner_of(sector) is none)
  first = min(unused[rng.below(unused.size)], count - count / 28)
  weak = if rng.chance(0.5) {
    all[first..first + count / 28].list()
  } else {
    rng.sample(unused, min(count / 28, unused.size))
  }

  damage(edit volume.card(), weak, :weak)

  var log = volume.read("/log")
  for _ in 0..6 {
    size = [512, 512, 4096, 65_536][rng.below(4)]
    volume.drop_start("/log", size)
    log.remove_range(0, min(size, log.size))
  }

  volume = remounted(volume)
  expect volume.read("/log") == log and volume.check().disagreements.is_empty()
}

test "a log fills most of a new card" {
  set_time_limit(120s)
  var full = with_full_log(32_768)
  expect (full.info("/log")?.size else 0) >= 11_807_370
}

// Drops from a full log and fills it again, 20 times.
fn expect_room_back(sector_count: SectorCount, line_size: Size, size: Size) {
  var volume = with_full_log(sector_count, line_size), log = volume.read("/log")
  for round in 0..20 {
    volume.drop_start("/log", size)
    if round == 0 {
      var other = copy volume
      other.write("/photo", photo(size * 3 / 4))
    }

    added = fill_log(edit volume, line_size)
    expect added.size >= size * 3 / 4
    log = log[size..] + added
  }

  expect volume.read("/log") == log and volume.check() == Findings {}
}

test "a full log takes three quarters as much as was dropped, time after time" {
  set_time_limit(120s)
  (sector_count, line_size, size) = each<(SectorCount, Size, Size)>(
    (32_768, 300, 262_144),
    (32_768, 300, 65_536),
    (32_768, 4096, 65_536),
    (8192, 100, 65_536),
    (8192, 300, 65_536),
    (8192, 1000, 65_536),
  )
  expect_room_back(sector_count, line_size, size)
}

test "three quarters of what's dropped from any full card fits again" (seed: u32) {
  set_time_limit(120s)
  var rng = random.new(seed), volume = some_full_card(edit rng)
  if rng.chance(0.3) { volume = on_smallest_card(edit volume) }
  for _ in 0..3 {
    // Gaps don't count, so this goes by how many sectors the log has.
    held = sectors_of(edit volume, 1).size
    wanted = [128, 128, 300][rng.below(3)]
    if held <= wanted { return }
    var dropped = 0
    step = [4, 32, 128][rng.below(3)]
    while dropped < wanted {
      volume.drop_start("/log", min(step, wanted - dropped) * 512)
      dropped = held - sectors_of(edit volume, 1).size
    }

    if rng.chance(0.5) { volume = remounted(volume) }
    least = dropped * 512 * 3 / 4
    var other = copy volume
    expect other.free_bytes() >= least
    other.write("/photo", photo(least))
    line_size = [100, 300, 1000, 4096][rng.below(4)]
    expect fill_log(edit volume, line_size).size >= least - least % line_size
    expect_far_apart(edit volume)
  }
}
