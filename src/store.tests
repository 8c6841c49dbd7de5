import random
import /tests/helpers { damage, numbers }
import ./sample_store { new_store }
import ./tree/sample_record { Sample }

const start = FilePosition { file: 7, offset: 0 }

fn sectors_of_ones(count: Int) -> List<u8> { List.filled(count * sector_size, u8(1)) }

fn Store.write_ones(edit self, count: Int) -> List<Range> {
  @write_contents(start, sectors_of_ones(count)).map(run => run.sectors)
}

test "contents go around the sectors that refuse them, which are retired" {
  var store = new_store()
  damage(edit store.card, [32, 35, 36], :weak)
  expect store.write_ones(5) == [Range(33, 35), Range(37, 40)]
  expect store.owner_of(36) == :retired
  expect store.owner_of(38) == :contents(FilePosition { file: 7, offset: 3 * 512 })
}

test "a released sector isn't reused until the change is finished" {
  var store = new_store()
  store.release(store.write_ones(2)[0])
  expect store.write_ones(1) == [Range(34, 35)]
  store.finish()
  expect store.write_ones(1) == [Range(32, 33)]
}

test "a sector that's released and then retired doesn't become free" {
  var store = new_store()
  store.release(store.write_ones(3)[0])
  store.retire([Range.only(33)])
  store.finish()
  expect store.write_ones(3) == [Range(32, 33), Range(34, 36)]
}

test "undoing a change gives back what it took" {
  var store = new_store()
  saved = ReverseMap.open(store.save_reverse_map(), 3, 0)
  store.finish()
  expect store.write_ones(1024) fails :no_space
  store.undo(saved)
  store.begin()
  expect store.space.unused_count() == 1021 and store.owner_of(32) is none
}

test "a saved reverse map records its own nodes, even when their first places are bad" {
  var store = new_store()
  bad = each(0, 1, 40)
  damage(edit store.card, numbers(1, 1 + bad) + numbers(1024 - bad, 1024), :dead)

  for file in 0..60 {
    _ = store.write_contents(FilePosition { file: u32(file), offset: 0 }, sectors_of_ones(1))
    var saved = ReverseMap.open(store.save_reverse_map(), 0, 0)
    store.finish()

    reads_before = store.card.reads
    runs = saved.tree.records(edit store.card)
    nodes = store.card.reads - reads_before
    spares = store.space.spare_count()
    expect runs.count(run => run.owner == :bookkeeping(:reverse_map)) == 2 * nodes + spares
    expect spares <= 2 * nodes and store.node_count == nodes
    expect runs.sum(run => run.sectors.size()) + store.space.free.count == 1024
  }

  for sector in store.card.failing_sectors() { expect store.owner_of(sector) == :retired }
}

test "a node's copies are at least half as far apart as the ends of the free space" (seed: u32) {
  var rng = random.new(seed), store = new_store(), held = List<Range>(), earlier = List<Address>()
  var other = Tree<Sample>.open(none)
  for number in 0..150 {
    size = rng.between(1, 16)
    if store.space.free.count > 100 { held.append(store.write_ones(size)) }
    if rng.chance(0.3) { store.release(held.swap_remove(rng.below(held.size))) }
    other.put(edit store.card, Sample { number: u16(number), padding: 20 })
    _ = store.save_tree(edit other, :bookkeeping(:catalog))
    _ = store.save_reverse_map()

    free = store.space.free.ranges()
    width = free[free.size - 1].end - 1 - free[0].start
    nodes = store.reverse_map.tree.addresses(edit store.card) + other.addresses(edit store.card)
    for node in nodes {
      if not earlier.has(node) { expect 2 * (Int(node.second) - node.first).abs() >= width }
    }

    earlier = nodes
    store.finish()
  }
}
