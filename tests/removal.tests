// Removing files from a card that's full, or has many holes.

import sectorfs { Card, Findings, Volume }
import ./helpers { photo, repeat_until_full }

test "a file that's scattered all over a full card can be removed" {
  var volume = Volume.format(Card(4096))
  for number in 0..8 { volume.write("/{number}", "") }
  sector = photo(512)
  _ = repeat_until_full(count => volume.write_at("/{count % 8}", count / 8 * 512, sector))

  // The write that was refused may have had to split several nodes too.
  expect volume.free_bytes() < 16 * 512
  volume.remove("/3")
  expect volume.check() == Findings {}
}

test "a small change writes few sectors, however many holes the removals have left" {
  set_time_limit(120s)
  var volume = Volume.format(Card(1 << 20))
  for number in 0..4000 { volume.write("/{number}", "x") }
  for number in 0..4000 by 20 {
    writes = volume.card().writes
    volume.remove("/{number}")
    expect volume.card().writes - writes < 120
  }
}
