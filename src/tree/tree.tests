import random
import ./sample_record { Sample, key_of }

// Saves a tree to sectors that are never reused, and keeps track of those that it still holds.
type Shelf { card: Card = Card(1 << 20), next: Int = 1, held: Set<Int> = Set() }

fn Shelf.save(edit self, edit tree: Tree<Sample>) -> Address? {
  for address in tree.take_stale() { expect @held.swap_remove(address.first) }
  expected_next = @next + tree.changed_count()
  tree.write(page => {
    @card.write(@next, page)
    @held.add(@next)
    @next += 1
    Address(@next - 1, @next - 1, page)
  })

  expect @next == expected_next
  tree.mark_saved()
}

// Counts the nodes of a tree that's wholly in memory, and checks each link's key and level.
fn Link.checked_count(self) -> Int {
  node = @loaded()
  for link in node.links {
    expect link.key == link.loaded().least_key() and link.loaded().level + 1 == node.level
  }

  1 + node.links.sum(link => link.checked_count())
}

test "a tree agrees with a sorted list as it grows and shrinks" (seed: u32) {
  var rng = random.new(seed), shelf = Shelf {}, tree = Tree<Sample>.open(none)
  var model = List<Sample>()
  for step in 0..400 {
    if step < 200 {
      sample = Sample { number: u16(rng.below(300)), padding: u8(rng.below(256)) }
      tree.put(edit shelf.card, sample)
      model.retain(other => other.number != sample.number)
      model.insert(model.count(other => other.number < sample.number), sample)
    } else if not model.is_empty() {
      tree.remove(edit shelf.card, model.remove(rng.below(model.size)).key())
    }

    if rng.chance(0.05) { tree.pack() }
    probe = rng.below(300)
    expect tree.floor(edit shelf.card, key_of(probe)) == model.last_where(s => s.number <= probe)
    expect tree.get(edit shelf.card, key_of(probe)) == model.first_where(s => s.number == probe)
    if rng.chance(0.05) {
      tree = Tree<Sample>.open(shelf.save(edit tree))
      expect tree.records(edit shelf.card) == model
      expect shelf.held.size == (tree.root?.checked_count() else 0)
    }
  }

  expect shelf.save(edit tree) is none
  expect shelf.held.is_empty()
}

fn even_numbers(edit shelf: Shelf) -> Address? {
  var tree = Tree<Sample>.open(none)
  for number in 0..4000 by 2 {
    tree.put(edit shelf.card, Sample { number: u16(number), padding: 20 })
  }

  shelf.save(edit tree)
}

test "packing fills nodes that were left half empty, and leaves saved ones alone" {
  var shelf = Shelf {}
  var tree = Tree<Sample>.open(even_numbers(edit shelf))
  saved = shelf.held.size
  for number in 4000..8400 {
    tree.put(edit shelf.card, Sample { number: u16(number), padding: 20 })
  }

  (records, loose) = (tree.records(edit shelf.card), tree.changed_count())

  // They need at least 200 leaves and 11 branches. Each 21 of the loose leaves may leave one more.
  tree.pack()
  expect loose > 400 and tree.changed_count() <= 211 + loose / 21
  expect tree.take_stale().size == 3 and saved > 100
  tree = Tree<Sample>.open(shelf.save(edit tree))
  expect tree.records(edit shelf.card) == records
}

test "a search reads one node on each level, even between two leaves" {
  var shelf = Shelf {}
  root = even_numbers(edit shelf)
  for number in 0..600 {
    var tree = Tree<Sample>.open(root)
    reads = shelf.card.reads
    expect tree.floor(edit shelf.card, key_of(number))?.number == number - number % 2
    expect shelf.card.reads == reads + 3
  }
}

test "a scan starts at the floor of its low key" {
  var shelf = Shelf {}
  var tree = Tree<Sample>.open(even_numbers(edit shelf))
  found = tree.scan(edit shelf.card, key_of(21), key_of(28))
  expect found.map(sample => sample.number) == [20, 22, 24, 26]
}

test "saving a change leaves the earlier tree as it was" {
  var shelf = Shelf {}
  root = even_numbers(edit shelf)
  var later = Tree<Sample>.open(root), earlier = Tree<Sample>.open(root)
  later.remove(edit shelf.card, key_of(100))
  _ = shelf.save(edit later)
  expect earlier.records(edit shelf.card).size == 2000
}

test "salvaging skips a node that's lost, but doesn't take a loss of power for one" {
  var shelf = Shelf {}
  root = even_numbers(edit shelf)
  var tree = Tree<Sample>.open(root)
  all = tree.salvage(edit shelf.card)
  expect all.records.size == 2000 and all.nodes.size == shelf.held.size

  shelf.card.damage(1, :dead)  // The first leaf was written first.
  tree = Tree<Sample>.open(root)
  left = tree.salvage(edit shelf.card)
  expect left.nodes.size == all.nodes.size - 1 and 1975 < left.records.size < 2000
  expect left.records == all.records.last_items(left.records.size)

  shelf.card.cut_power_after(0)
  expect shelf.card.write(0, [u8(0); sector_size]) fails :no_power
  expect tree.salvage(edit shelf.card) fails :no_power
}

test "salvaging says exactly which keys went with the nodes that are lost" (seed: u32) {
  var rng = random.new(seed), shelf = Shelf {}
  var tree = Tree<Sample>.open(even_numbers(edit shelf))
  for _ in 0..rng.below(20) { shelf.card.damage(rng.between(1, shelf.next - 1), :dead) }
  left = tree.salvage(edit shelf.card)
  missing = left.missing_in(0)
  numbers = Set.of(left.records.map(sample => Int(sample.number)))
  expect left.is_whole() == (numbers.size == 2000)

  // An odd number belongs to the leaf that has the even one before it.
  for number in 0..4000 {
    expect missing.any(range => range.has(number)) != numbers.has(number - number % 2)
  }
}

test "a missing node may have had the end of one group, the start of another and all between" {
  keys = KeyRange {
    start: TreeKey { group: 2, position: 70 },
    end: TreeKey { group: 4, position: 30 },
  }

  left = Remains<Sample> { missing: [keys] }
  expect left.missing_in(1).is_empty() and left.missing_in(5).is_empty()
  expect left.missing_in(2) == [Range(70, Int.max_value())]
  expect left.missing_in(3) == [Range(0, Int.max_value())]
  expect left.missing_in(4) == [Range(0, 30)]
}

test "a new tree reuses all of an old one but the nodes that are lost or wrong" (seed: u32) {
  var rng = random.new(seed), shelf = Shelf {}, tree = Tree<Sample>.open(none)
  var earlier = Tree<Sample>.open(even_numbers(edit shelf))
  var records = earlier.records(edit shelf.card)
  sectors = shelf.held.keys()
  sector = if rng.chance(0.2) { shelf.next - 1 } else { rng.between(1, shelf.next - 1) }
  match rng.below(4) {
    0 => shelf.card.damage(sector, :dead)
    1 => shelf.card.damage(sector, :weak)
    2 => shelf.card.write(sector, rng.bytes(sector_size))
    else => records[rng.below(records.size)].padding = 19
  }

  // The tree has three levels, so at most three nodes are new.
  for record in records { tree.put(edit shelf.card, record) }
  reused = tree.reuse(edit shelf.card, sectors)
  expect 1 <= tree.changed_count() <= 3 and reused.size + tree.changed_count() == sectors.size
  expect reused.all(kept => shelf.card.is_sound(kept))
  tree = Tree<Sample>.open(shelf.save(edit tree))
  expect tree.records(edit shelf.card) == records
}

test "undoing a change gives back the saved tree, with nothing read again" (seed: u32) {
  var rng = random.new(seed), shelf = Shelf {}
  root = even_numbers(edit shelf)
  var tree = Tree<Sample>.open(root), recovered = Tree<Sample>.open(root)
  records = tree.records(edit shelf.card)
  first = rng.below(2000)
  for record in records[if rng.chance(0.2) { 0 } else { first }..].first_items(rng.below(4000)) {
    tree.remove(edit shelf.card, record.key())
  }

  for _ in 0..rng.below(50) {
    tree.put(edit shelf.card, Sample { number: u16(rng.below(4000)), padding: 200 })
  }

  if rng.chance(0.2) { tree.pack_all(edit shelf.card) }
  if rng.chance(0.5) { _ = shelf.save(edit tree) }
  reads = shelf.card.reads
  recovered.recover_from(edit tree)
  expect recovered.records(edit shelf.card) == records and shelf.card.reads == reads
  expect recovered.changed_count() == 0 and recovered.take_stale().is_empty()
}
