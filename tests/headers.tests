// A slot that's weak or retired stops getting new headers. An old one that's left there leads to
// sectors that have since been reused, and the contents of files have no checksums to show it.

import random { Rng }
import sectorfs { Card, Fault, Findings, Volume }
import ./helpers {
  card_with_dead, changes_saved, damage, door, owned_by, photo, remounted, slots, van,
}

type Neglect = weak | retired | weak_and_retired

// Each rewrite goes in the sectors that the one before it gave up.
fn rewrite_files(edit volume: Volume, times: Int) {
  for time in 0..times {
    volume.write(["/van/name.sig", door][time % 2], photo(600 + time))
  }
}

test "a volume isn't mounted from a header that was left behind" {
  var volume = van()
  left_behind = each(slots)
  neglect = each(Neglect.all)
  if neglect is not :retired { volume.card().damage(left_behind, :weak) }
  if neglect is not :weak { _ = volume.retire([left_behind]) }
  rewrite_files(edit volume, each(1, 2, 5))
  expect remounted(volume).list("/van") == volume.list("/van")

  damage(edit volume.card(), slots.filter(slot => slot != left_behind), :dead)
  expect remounted(volume) fails :header_lost
}

test "one newer header that dies is enough to cast doubt on an older one" {
  var volume = van()
  damage(edit volume.card(), slots[2..], :weak)
  rewrite_files(edit volume, 3)
  volume.card().damage(slots[0], :weak)
  volume.card().damage(slots[1], :dead)
  expect remounted(volume) fails :header_lost
}

test "headers that all went weak can still be trusted, even beside a retired one" {
  var volume = van()
  volume.card().damage(slots[3], each(Fault.all))
  _ = volume.retire([slots[3], slots[4]])
  volume.write(door, photo(900))
  damage(edit volume.card(), slots, :weak)
  volume = remounted(volume)
  expect volume.read(door) == photo(900)
}

test "a lossy mount reads through a header that's in doubt, and never writes" {
  var volume = van()
  volume.card().damage(slots[0], :weak)
  for slot in slots[1..] { volume.card().write(slot, photo(512)) }
  expect remounted(volume) fails :header_lost

  volume = Volume.mount_lossy(volume.unmount())
  writes = volume.card().writes
  expect volume.read(door) == photo(5000)
  expect volume.remove(door) fails :header_lost
  expect volume.card().writes == writes
}

test "a lossy mount of a sound card is an ordinary one" {
  var volume = Volume.mount_lossy(van().unmount())
  volume.remove(door)
  expect volume.check() == Findings {}
  expect Volume.mount_lossy(Card(128)) fails :not_formatted
}

test "a change that could tear the last sound header is refused" {
  var volume = van()
  damage(edit volume.card(), slots[1..], :weak)
  expect volume.remove(door) fails :worn_out
  volume = remounted(volume)
  expect volume.read(door) == photo(5000)
}

test "retiring headers has to leave two that work" {
  var volume = van()
  expect volume.retire(slots[each(0, 1)..]) fails :worn_out
  volume = remounted(volume)
  expect volume.owner_of(slots[7]) == :bookkeeping(:header)

  _ = volume.retire(slots[2..])
  volume.remove(door)
  expect volume.check() == Findings {}
}

test "whatever happens to the headers, a mount gives the latest file or fails" (seed: u32) {
  var rng = random.new(seed), volume = van(), size = 5000, retired = List<Int>()
  for _ in 0..30 {
    slot = slots[rng.below(slots.size)]
    action = rng.below(8)
    if action < 2 {
      volume.card().damage(slot, if action == 0 { :dead } else { :weak })
    }

    (changes, next_size) = (changes_saved(edit volume), rng.between(1, 2000))
    if rng.chance(0.3) { volume.card().cut_power_after(rng.below(25)) }
    is_done = {
      if action == 2 { _ = volume.retire([slot]) } else { volume.write(door, photo(next_size)) }
      true
    } catch :no_power | :worn_out {
      volume.card().restore_power()
      changes_saved(edit volume) > changes
    }

    if is_done {
      if action == 2 { retired.push(slot) } else { size = next_size }
    }

    // A change that was cut short may be in only one slot, until the next one begins.
    volume.card().restore_power()
    volume.rebuild_map(door) catch :worn_out {}

    card = card_with_dead(volume, rng.sample(slots, rng.below(9)))
    has_sound_slot = slots.any(left => card.is_sound(left) and not retired.has(left))
    var later = Volume.mount(card) catch :header_lost | :not_formatted {
      expect not has_sound_slot
      continue
    }

    expect later.read(door) == photo(size)
    for sector in retired { expect later.owner_of(sector) == :retired }
  }
}

// Sector 300 is retired, but the power went when only the first slot had the header that says so.
fn with_one_new_header() -> Volume {
  var volume = van(), finished = van()
  _ = finished.retire([300])
  volume.card().cut_power_after(finished.card().writes - volume.card().writes - 7)
  expect volume.retire([300]) fails :no_power
  volume.card().restore_power()
  volume
}

test "once a card is mounted after a power cut, one dead slot can't undo a retirement" {
  var volume = remounted(with_one_new_header())
  expect volume.owner_of(300) == :retired
  volume.card().damage(slots[0], :dead)
  volume = remounted(volume)
  expect volume.owner_of(300) == :retired
}

test "a mount writes only the headers that are missing" {
  var volume = with_one_new_header()
  writes = volume.card().writes
  expect remounted(remounted(volume)).card().writes == writes + 7

  _ = volume.retire([slots[1]])
  volume.card().damage(slots[2], each(Fault.all))
  volume.remove(door)
  expect remounted(volume).card().writes == volume.card().writes
}

test "a card whose headers can't be finished can still be read" {
  var volume = with_one_new_header()
  nodes = owned_by(edit volume, :bookkeeping(:reverse_map))
  damage(edit volume.card(), each(nodes[..], slots[..7]), each(Fault.all))
  volume = remounted(volume)
  expect volume.read(door) == photo(5000)
}

test "a mounted volume carries on when the only slot with its header dies" {
  var volume = with_one_new_header()
  volume.card().damage(slots[0], :dead)
  _ = volume.retire(volume.check().failing_sectors)
  volume = remounted(volume)
  expect volume.owner_of(300) == :retired and volume.check() == Findings {}
}

test "a format fails too if the power goes among its headers" {
  var volume = van()
  writes = Volume.format(volume.card()).card().writes - volume.card().writes
  volume.card().cut_power_after(writes - each(1..=8))
  expect Volume.format(volume.card()) fails :no_power
  expect Volume.format_lossy(volume.card()) fails :no_power
}

test "a card that was changed elsewhere is refused, even if a weak slot has the old header" {
  var volume = van()
  volume.card().damage(slots[0], :weak)
  var elsewhere = remounted(volume)
  rewrite_files(edit elsewhere, 2)
  volume.card() = elsewhere.unmount()
  expect volume.make_folder("/other") fails :wrong_card
  volume = remounted(volume)
  expect volume.read(door) == photo(601)
}

// Rewrites a file, perhaps with a power cut among the headers. Returns whether it was done.
fn rewrite_at_risk(edit volume: Volume, edit rng: Rng) -> Bool {
  var finished = copy volume
  finished.write(door, photo(600))
  volume.card().cut_power_after(finished.card().writes - volume.card().writes - rng.below(8))
  volume.write(door, photo(600)) catch :no_power {}
  volume.card().restore_power()
  changes_saved(edit volume) == changes_saved(edit finished)
}

fn expect_refused(take volume: Volume, card: Card) {
  volume.card() = card
  expect volume.remove(door) fails :wrong_card
  expect volume.card().writes == card.writes
}

test "a volume changes its own card, and never an earlier or a later one" (seed: u32) {
  var rng = random.new(seed), volume = van()
  for slot in slots[..6] {
    earlier = copy volume
    is_changed = rewrite_at_risk(edit volume, edit rng)
    if is_changed { expect_refused(earlier, volume.card()) }
    if rng.chance(0.8) { volume.card().damage(slot, Fault.all[rng.below(2)]) }
    if is_changed { expect_refused(volume, earlier.card()) }
  }

  volume.remove(door)
  expect remounted(volume).info(door) is none
}
