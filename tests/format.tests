import sectorfs { Card, Findings, Volume }
import ./helpers { card_with_dead, damage, numbers, owned_by, photo, remounted, sectors_where, van }

// Its reverse map has several leaves.
fn with_many_files(retired: [Int]) -> Volume {
  var volume = Volume.format(Card(8192))
  for number in 0..60 { volume.write("/{number}", photo(3000)) }
  _ = volume.retire(retired)
  volume
}

// The sectors are sound, so nothing but their retirement keeps a write off them.
fn expect_never_used(take volume: Volume, retired: [Int]) {
  var page = [u8(0); 512]
  for sector in retired { volume.card().write(sector, photo(512)) }
  volume.write("/large", photo(3_000_000))
  expect volume.write("/tries every free sector", photo(2_000_000)) fails :no_space
  for sector in retired {
    volume.card().read(sector, edit page)
    expect volume.owner_of(sector) == :retired and page == photo(512)
  }

  expect volume.check().disagreements.is_empty()
}

// Returns the two copies of each node that the reverse map has, or once had.
fn node_copies(edit volume: Volume) -> List<List<Int>> {
  var by_contents = Map<List<u8>, List<Int>>(), page = List.filled(512, u8(0))
  for sector in owned_by(edit volume, :bookkeeping(:reverse_map)) {
    volume.card().read(sector, edit page)
    by_contents.get_or_insert(page, []).push(sector)
  }

  by_contents.values()
}

test "a format keeps a sector retired when another part of the reverse map is lost" {
  var volume = Volume.mount(card_with_dead(with_many_files([4000]), [1, 8191]))
  expect volume.check() fails :bookkeeping_lost(:reverse_map)
  expect volume.owner_of(4000) == :retired
  expect_never_used(Volume.format(volume.unmount()), [4000])
}

test "whichever node is lost, a format is refused just when a retirement went with it" {
  set_time_limit(120s)
  retired = [300, 301, 4000]
  var intact = with_many_files(retired), counts_kept = Set<Int>()
  for copies in node_copies(edit intact) {
    card = card_with_dead(intact, copies)
    var damaged = Volume.mount(card)
    kept = retired.filter(sector => (damaged.owner_of(sector) catch _ { none }) == :retired)
    counts_kept.add(kept.size)
    if kept == retired {
      expect_never_used(Volume.format(card), retired)
    } else {
      expect Volume.format(card) fails :bookkeeping_lost(:reverse_map)
      expect_never_used(Volume.format_lossy(card), kept)
    }
  }

  expect counts_kept == Set.of([0, 1, 2, 3])
}

test "a format gives back all the room that the old files took" {
  var formatted = Volume.format(with_many_files([]).unmount()), fresh = Volume.format(Card(8192))
  expect formatted.free_bytes() == fresh.free_bytes()
}

test "a card with no retired sectors can be formatted without any of its reverse map" {
  var volume = van()
  nodes = owned_by(edit volume, :bookkeeping(:reverse_map))
  volume = Volume.format(card_with_dead(volume, nodes))
  expect volume.list("/").is_empty() and volume.check().disagreements.is_empty()
}

test "sectors that refused a write, or were retired twice, are each counted once" {
  var volume = van()
  damage(edit volume.card(), numbers(44, 47), :weak)
  volume.write("/new", photo(2000))
  _ = volume.retire([46, 47, 47])
  _ = volume.retire([47, 48])
  for _ in 0..2 { volume = Volume.format(volume.unmount()) }
  expect sectors_where(edit volume, owner => owner is :retired) == [44, 45, 46, 47, 48]
  expect volume.check() == Findings {}
}

test "a card whose only sound header slots are retired isn't taken for a new one" {
  var volume = van()
  _ = volume.retire([0, 128])
  card = card_with_dead(volume, [256, 384, 512, 640, 768, 896])
  expect Volume.format(card) fails :header_lost
  expect Volume.format_lossy(card) succeeds
}

test "a format doesn't go by a header that may be out of date" {
  var volume = van()
  volume.card().damage(0, :weak)
  _ = volume.retire([300])
  for slot in 128..1024 by 128 { volume.card().write(slot, photo(512)) }
  expect Volume.format(volume.card()) fails :header_lost
  expect remounted(Volume.format_lossy(volume.card())).list("/").is_empty()
}

test "a card with no free sector that works takes a lossy format" {
  var volume = van()
  retired = [128, 300]
  _ = volume.retire(retired)
  kept = sectors_where(edit volume, owner => owner is :contents(_) | :bookkeeping(:header))
  others = numbers(0, 1024).filter(sector => not kept.has(sector) and not retired.has(sector))
  damage(edit volume.card(), others, :weak)
  expect Volume.format(volume.card()) fails :no_space
  volume = remounted(Volume.format_lossy(volume.unmount()))
  expect volume.list("/").is_empty() and volume.check().disagreements.is_empty()
  for sector in retired { expect volume.owner_of(sector) == :retired }
}
