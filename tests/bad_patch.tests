// A patch of dead sectors costs only the bytes in it. A van's card is full for most of its life.

import random
import sectorfs { Card, FileRange, Findings, Range, Volume }
import ./helpers { card_with_dead, damage, photo, repeat_until_full }

const photo_size = 200_000

// Each file starts at its own place in `pixels`, so no two are alike.
fn photo_in(pixels: [u8], number: Int) -> [u8] { pixels[number..number + photo_size] }

// Finds the bytes of each photo that lie in these sectors, one sector at a time.
fn bytes_in(edit volume: Volume, sectors: [Int]) -> Map<Text, List<Range>> {
  var offsets = Map<Text, List<Int>>(), found = Map<Text, List<Range>>()
  for sector in sectors {
    :contents(position) = (volume.owner_of(sector) else continue) else continue
    path = volume.path_of(position.file) else panic("a removed file owns a sector")
    offsets.get_or_insert(path, []).push(position.offset)
  }

  for path, starts in offsets {
    edit ranges = found.get_or_insert(path, [])
    for start in starts.sorted() {
      end = min(start + 512, photo_size)
      if edit ranges.last() is some(last) and last.end == start {
        last.end = end
      } else {
        ranges.push(Range { start, end })
      }
    }
  }

  found
}

fn expect_only_patch_lost(take volume: Volume, pixels: [u8], first: Int, size: Size) {
  patch = List.filled_by(size, at => first + at)
  (count, hit) = (volume.list("/").size, bytes_in(edit volume, patch))
  damage(edit volume.card(), patch, :dead)
  volume = Volume.mount(volume.unmount())
  expect volume.list("/").size == count

  reported = volume.retire(patch).lost
  expect reported
    == hit.keys().sorted().flat_map(path => hit[path].map(bytes => FileRange { path, bytes }))
  for number in 0..count {
    path = "/{number}"
    lost = hit.get(path) else []
    expect volume.lost_ranges(path) == lost
    var start = 0
    for range in lost + [Range { start: photo_size, end: photo_size }] {
      expected = photo_in(pixels, number)[start..range.start]
      expect volume.read_at(path, start, expected.size) == expected
      start = range.end
    }
  }

  expect volume.check() == Findings {}
}

test "a bad patch on a card that's full of photos costs only the bytes in it" {
  set_time_limit(120s)
  var volume = Volume.format(Card(65_536))
  pixels = photo(photo_size + 200)
  _ = repeat_until_full(number => volume.write("/{number}", photo_in(pixels, number)))
  expect volume.list("/").size >= 157
  expect_only_patch_lost(volume, pixels, 1024, 1024)
  for first in 0..=57_344 by 4096 { expect_only_patch_lost(volume, pixels, first, 8192) }
}

test "any two sectors in a row can die on a card that's just over half full" {
  set_time_limit(120s)
  var volume = Volume.format(Card(1024)), rng = random.new(1)
  for _ in 0..70 { volume.write("/{rng.below(100)}", photo(rng.below(8000))) }

  for sector in 0..1023 {
    dead = [sector, sector + 1]
    var damaged = Volume.mount(card_with_dead(volume, dead))
    _ = damaged.retire(dead)
    expect damaged.check() == Findings {}
  }
}
