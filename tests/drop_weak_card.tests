// A drop works on a full card while up to 1/28 of it is weak.

import random
import ./helpers { damage, fill_log, numbers, remounted, some_full_card, with_full_log }

test "a drop from a full card succeeds, wherever 292 sectors in a row are weak" {
  set_time_limit(120s)
  var full = with_full_log(8192)
  full.drop_start("/log", 512)
  _ = fill_log(edit full)
  log = full.read("/log")
  for first in reverse 0..=7900 {
    if first % 100 != 0 { continue }
    for size in [4096, 512, 65_536, 262_144] {
      var volume = copy full
      damage(edit volume.card(), numbers(first, first + 292), :weak)
      volume.drop_start("/log", size)
      expect volume.read("/log") == log[size..]
      volume = remounted(volume)
      expect volume.read("/log") == log[size..]
    }
  }
}

test "drops succeed on a full card while up to 1/28 of it is weak" (seed: u32) {
  set_time_limit(120s)
  var rng = random.new(seed), volume = some_full_card(edit rng)
  count = volume.card().sector_count
  all = numbers(0, count)

  // A drop can only miss the sectors that it might have written to.
  unused = all.filter(sector => volume.owner_of(sector) is none)
  first = min(unused[rng.below(unused.size)], count - count / 28)
  weak = if rng.chance(0.5) {
    all[first..first + count / 28].list()
  } else {
    rng.sample(unused, min(count / 28, unused.size))
  }

  damage(edit volume.card(), weak, :weak)

  var log = volume.read("/log")
  for _ in 0..6 {
    size = [512, 512, 4096, 65_536][rng.below(4)]
    volume.drop_start("/log", size)
    log.remove_range(0, min(size, log.size))
  }

  volume = remounted(volume)
  expect volume.read("/log") == log and volume.check().disagreements.is_empty()
}
