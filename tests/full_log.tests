// A van adds lines to its log until the card is full, and then drops the oldest.

import sectorfs { Findings, Repair, Volume }
import ./helpers { fill_log, remounted, sectors_where, with_full_log }

test "a dead sector in the map of a log that was filled again after a drop can be repaired" {
  set_time_limit(120s)
  var full = with_full_log(32_768)
  log = full.read("/log")[65_536..].list()
  full.drop_start("/log", 65_536)
  expected = log + fill_log(edit full)
  map = sectors_where(edit full, owner => owner == :file_map(1))
  for at in 0..map.size by 200 {
    var retired = copy full
    retired.card().damage(map[at], :dead)
    var rebuilt = copy retired
    expect retired.retire([map[at]]) == Repair { rebuilt_maps: ["/log"] }
    expect retired.read("/log") == expected

    retired = remounted(retired)
    expect retired.read("/log") == expected and retired.check() == Findings {}
    retired.drop_start("/log", 4096)
    rebuilt.rebuild_map("/log")
    expect rebuilt.read("/log") == expected
  }
}
