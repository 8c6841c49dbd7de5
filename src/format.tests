// `format` drops the card if it fails, so these tests make the call that it's built on.

import /tests/helpers { card_with_dead, repeat_until_full }

const retired = [2, 128, 300, 1020]

type Method = safe | lossy

fn contents(number: Int) -> List<u8> { List.filled(1500, u8(number)) }

// Files fill the card, so a new node that went anywhere but a free sector would damage one.
fn full_volume() -> Volume {
  var volume = Volume.format(Card(1024))
  _ = volume.retire(retired)
  _ = repeat_until_full(number => volume.write("/{number}", contents(number)))
  volume
}

fn Volume.erase_by(edit self, method: Method) {
  if method is :lossy { @erase_lossy() } else { @erase_safely() }
}

fn expect_old_or_empty(card: Card, files: Int, method: Method) {
  var start = Volume.found_on(card), finished = copy start
  finished.erase_by(method)
  for writes in 0..finished.card().writes - card.writes {
    var volume = copy start
    volume.card().cut_power_after(writes)
    expect volume.erase_by(method) fails :no_power
    volume.card().restore_power()

    volume = Volume.mount(volume.unmount())
    left = if volume.saved == finished.saved { 0 } else { files }
    expect volume.list("/").size == left
    for number in 0..left { expect volume.read("/{number}") == contents(number) }
    volume = Volume.format(volume.unmount())
    for sector in retired { expect volume.owner_of(sector) == :retired }
  }
}

test "a power cut during a format leaves the old files or none, and every retired sector" {
  var volume = full_volume()
  files = volume.list("/").size
  expect_old_or_empty(volume.card(), files, each(Method.all))
}

test "the same goes for files whose part of the reverse map is lost" {
  set_time_limit(120s)
  var volume = full_volume(), tried = 0
  method = each(Method.all)
  files = volume.list("/").size
  for node in volume.store.reverse_map.tree.addresses(edit volume.store.card) {
    card = card_with_dead(volume, node.sectors())
    _ = Volume.format(card) catch :bookkeeping_lost(_) { continue }
    expect_old_or_empty(card, files, method)
    tried += 1
  }

  expect tried > 10
}

test "headers that a power cut left behind don't lead to sectors that a format has written" {
  var volume = full_volume(), finished = copy volume
  finished.remove("/0")
  volume.card().cut_power_after(finished.card().writes - volume.card().writes - 6)
  expect volume.remove("/0") fails :no_power  // Only the first header is written.
  volume.card().restore_power()

  volume = Volume.found_on(volume.unmount())
  volume.card().cut_power_after(each(0..8))
  expect volume.erase_by(each(Method.all)) fails :no_power
  volume.card().restore_power()
  volume.card().damage(0, :dead)
  volume = Volume.mount(volume.unmount())
  expect volume.check() == Findings { failing_sectors: [0] }
}

test "a power cut during a lossy format doesn't leave a file with wrong bytes" {
  var volume = Volume.format(Card(1024))
  volume.write("/0", contents(0))
  _ = volume.retire(List.filled_by(31, at => at + 1))  // The file now has the lowest sectors.
  volume = Volume.found_on(volume.unmount())
  volume.card().cut_power_after(0)
  expect volume.erase_lossy() fails :no_power
  volume.card().restore_power()
  volume = Volume.mount(volume.unmount())
  expect volume.read("/0") == contents(0)
}

test "a lossy format that's cut short doesn't make an old header trusted" {
  var volume = full_volume()
  volume.card().damage(0, :weak)
  volume.remove("/0")
  for slot in 128..1024 by 128 { volume.card().write(slot, [u8(0); sector_size]) }

  volume = Volume.found_on(volume.unmount())
  volume.card().cut_power_after(each(0..4))
  expect volume.erase_lossy() fails :no_power
  volume.card().restore_power()
  expect Volume.mount(volume.unmount()) fails :header_lost
}
