// Volumes with enough files to make every tree several levels deep.

import random
import sectorfs { Card, Findings, Volume }
import ./helpers { damage, numbers, photo, sectors_where }

fn path_for(number: Int) -> Text { "/{number}" + "x".repeat(number) }

test "deep trees stay sound as files come and go and their nodes die" (seed: u32) {
  set_time_limit(120s)
  var rng = random.new(seed), volume = Volume.format(Card(2048)), present = Set<Int>()
  for _ in 0..6 {
    for _ in 0..60 {
      number = rng.below(200)
      if present.add(number) {
        volume.write(path_for(number), photo(number * 7))
      } else {
        volume.remove(path_for(number))
        present.swap_remove(number)
      }
    }

    nodes = sectors_where(edit volume, owner => owner is :bookkeeping(kind) and kind != :header)
    failing = rng.sample(nodes, 6)
    for at, sector in failing {
      volume.card().damage(sector, if at == 0 { :dead } else { :weak })
    }

    volume = Volume.mount(volume.unmount())
    _ = volume.retire(failing)
    expect volume.check() == Findings {}
  }

  for number in present { expect volume.read(path_for(number)) == photo(number * 7) }
}

test "all the nodes at either end of the card can die together" {
  var volume = Volume.format(Card(16_384))
  for number in 0..200 { volume.write(path_for(number), photo(number * 7)) }

  first = each(0, 16_384 - 512)
  damage(edit volume.card(), numbers(first, first + 512), :dead)
  volume = Volume.mount(volume.unmount())
  failing = volume.check().failing_sectors
  repair = volume.retire(failing)
  expect repair.lost.is_empty() and repair.rebuilt_maps.size == if first == 0 { 199 } else { 0 }
  expect volume.check() == Findings {}
  for number in 0..200 { expect volume.read(path_for(number)) == photo(number * 7) }
}
