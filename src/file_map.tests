import random
import ./sample_store { new_store }

const sector = [u8(1); sector_size]

fn entry_with_shift(map_shift: Int) -> Entry {
  Entry { id: 7, parent: 0, name: "log", kind: :file, map_shift }
}

test "a shift doesn't show in either map's answers, and is cleared when an offset wouldn't fit" {
  var store = new_store(), entry = entry_with_shift(1024), map = FileMap.open(entry)
  (last, shift) = each((512, 1024), (max_file_size - 1536, 1024), (max_file_size - 1024, 0))
  for offset in [0, last] { map.write(edit store, offset, sector) }
  map.save(edit store, edit entry)
  expect map.shift == shift and entry.map_shift == shift

  map = FileMap.open(entry)
  for (offset, held) in [(0, 32), (last, 33)] {
    expect map.extents(edit store, Range(offset, offset + 512))
      == [Extent { offset, sectors: Range.only(held) }]
    expect store.owner_of(held) == :contents(FilePosition { file: 7, offset })
  }

  expect map.salvage(edit store.card).extents == map.extents(edit store, Range(0, max_file_size))
  expect map.runs(edit store.card) == store.reverse_map.runs_in(edit store.card, Range(32, 34))
}

test "a shift doesn't show in the bytes that a lost node was in charge of" {
  var store = new_store(), entry = entry_with_shift(1024), map = FileMap.open(entry)
  for block in 0..100 { map.write(edit store, block * 1024, sector) }
  map.pack()
  map.save(edit store, edit entry)
  store.card.damage(map.nodes(edit store.card)[2].first, :dead)  // A full leaf has 42 extents.

  map = FileMap.open(entry)
  expect map.salvage(edit store.card).missing == [Range(42 * 1024, 84 * 1024)]
}

test "a map that's left empty has no shift" {
  var store = new_store(), entry = entry_with_shift(1024), map = FileMap.open(entry)
  map.write(edit store, 0, sector)
  map.release(edit store, Range(0, 512))
  map.save(edit store, edit entry)
  expect entry == entry_with_shift(0) and map.shift == 0 and store.owner_of(32) is none
}

test "a write needs no more of a damaged map than `can_replace` has read" (seed: u32) {
  var rng = random.new(seed), store = new_store()
  var entry = entry_with_shift(1024), map = FileMap.open(entry)
  for block in 0..100 { map.write(edit store, block * 1024, sector) }
  var blocks = List.filled_by(100, block => block)
  rng.shuffle(edit blocks)
  for block in blocks.split_off(rng.between(10, 100)) {
    map.release(edit store, Range(block * 1024, block * 1024 + 512))
  }

  map.save(edit store, edit entry)
  nodes = map.nodes(edit store.card)
  store.card.damage(nodes[rng.below(nodes.size)].first, :dead)
  for block in blocks {
    map = FileMap.open(entry)
    var changed = copy store
    if map.can_replace(edit changed, Range(block * 1024, block * 1024 + 512)) {
      expect map.write(edit changed, block * 1024, sector) succeeds
    }
  }
}

test "a first extent that's alone in its leaf can't be replaced if the next leaf is lost" {
  var store = new_store(), entry = entry_with_shift(0), map = FileMap.open(entry)
  for block in 0..100 { map.write(edit store, block * 1024, sector) }
  map.pack()
  map.release(edit store, Range(0, 41 * 1024))  // A full leaf has 42 extents.
  map.save(edit store, edit entry)
  store.card.damage(map.nodes(edit store.card)[2].first, :dead)

  map = FileMap.open(entry)
  first = Range(41 * 1024, 41 * 1024 + 512)
  expect map.extents(edit store, first).size == 1 and not map.can_replace(edit store, first)
  expect map.write(edit store, first.start, sector) fails :map_destroyed
}
