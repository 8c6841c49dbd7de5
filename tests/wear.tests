// Clusters of sectors fail while a volume is in use, and it carries on for a while before they're
// retired. Calls may fail meanwhile, but no read may give a wrong byte.

import random { Rng }
import sectorfs { Card, Findings, Volume }
import ./helpers { remounted }

// A lost byte is none.
type Files = Map<Text, List<u8?>>

test "files stay right while dead sectors wait to be retired" (seed: u32) {
  set_time_limit(120s)
  var rng = random.new(seed), volume = Volume.format(Card(1024)), files = Files()
  for path in ["/a", "/b", "/c"] {
    volume.write(path, "")
    files[path] = []
  }

  for _ in 0..6 {
    damage_cluster(edit volume, edit rng)
    for _ in 0..3 {
      for path, edit file in files {
        change_file(edit volume, edit rng, path, edit file) catch :dead_sector(_)
          | :map_destroyed {}
      }

      if rng.chance(0.5) { volume = remounted(volume) }
      expect_no_wrong_byte(edit volume, files, is_repaired: false)
    }

    for lost in volume.retire(volume.check().failing_sectors).lost {
      files[lost.path][lost.bytes.start..lost.bytes.end].fill(none)
    }

    expect volume.check() == Findings {}
    expect_no_wrong_byte(edit volume, files, is_repaired: true)
  }
}

// The files, their maps and one copy of each node are near the start of the card.
fn damage_cluster(edit volume: Volume, edit rng: Rng) {
  first = rng.below(70)
  for sector in first..first + rng.between(1, 10) {
    volume.card().damage(sector, if rng.chance(0.6) { :dead } else { :weak })
  }
}

fn change_file(edit volume: Volume, edit rng: Rng, path: Str, edit file: List<u8?>) {
  offset = rng.below(6000)
  if rng.chance(0.25) {
    volume.resize(path, offset)
    file.truncate(offset)
    file.grow_to(offset, 0)
  } else {
    size = rng.between(1, 3000)
    bytes = rng.bytes(size)
    volume.write_at(path, offset, bytes)
    file.grow_to(offset + size, 0)
    for at, byte in bytes { file[offset + at] = byte }
  }
}

fn expect_no_wrong_byte(edit volume: Volume, files: Files, is_repaired: Bool) {
  for path, file in files {
    expect volume.info(path)?.size == file.size
    for offset in 0..file.size by 300 {
      expected = file[offset..].first_items(300)
      bytes = volume.read_at(path, offset, 300) catch problem {
        match problem {
          :lost(_) => expect expected.has(none)
          else => expect not is_repaired and problem is :dead_sector(_) | :map_destroyed
        }

        continue
      }

      expect bytes.map(byte => some(byte)) == expected
    }
  }
}
