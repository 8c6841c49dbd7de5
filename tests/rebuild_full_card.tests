// One dead sector of a file's map can be repaired, however full the card is.

import random
import sectorfs { Findings, Repair }
import ./helpers {
  fill_log, on_smallest_card, owned_by, remounted, root_of_log, sectors_where, some_full_card,
  with_full_log,
}

test "a dead sector in the map of a log that was filled again after a drop can be repaired" {
  set_time_limit(120s)
  var full = with_full_log(32_768)
  log = full.read("/log")[65_536..].list()
  full.drop_start("/log", 65_536)
  expected = log + fill_log(edit full)
  map = owned_by(edit full, :file_map(1))
  for at in 0..map.size by 200 {
    var retired = copy full
    retired.card().damage(map[at], :dead)
    var rebuilt = copy retired
    expect retired.retire([map[at]]) == Repair { rebuilt_maps: ["/log"] }
    expect retired.read("/log") == expected

    retired = remounted(retired)
    expect retired.read("/log") == expected and retired.check() == Findings {}
    retired.drop_start("/log", 4096)
    rebuilt.rebuild_map("/log")
    expect rebuilt.read("/log") == expected
  }
}

test "any one dead sector of a file's map can be repaired, however full the card is" (seed: u32) {
  set_time_limit(120s)
  var rng = random.new(seed), full = some_full_card(edit rng)
  if rng.chance(0.5) { full = on_smallest_card(edit full) }
  for _ in 0..rng.below(3) { full.drop_start("/log", 512) }

  maps = sectors_where(edit full, owner => owner is :file_map(_))
  for sector in rng.sample(maps, min(maps.size, 4)) + [root_of_log(edit full)] {
    path = full.assess([sector]).file_maps[0]
    expected = full.read(path)
    var retired = copy full
    retired.card().damage(sector, :dead)
    var rebuilt = copy retired
    expect retired.retire([sector]) == Repair { rebuilt_maps: [path] }
    expect retired.read(path) == expected and retired.check() == Findings {}
    retired.drop_start("/log", 512)

    rebuilt.rebuild_map(path)
    expect rebuilt.read(path) == expected
    expect rebuilt.check() == Findings { failing_sectors: [sector] }
  }
}
