// Once a call has succeeded, the death of header slots never undoes it.

import sectorfs { Card, Fault, Problem, Volume }
import ./helpers { photo, remounted, slots }

// A new volume after a call that may have lost its power.
data Attempt { volume: Volume, has_succeeded: Bool }

// Cuts the power after each number of writes, up to all that the call makes, and restores it.
fn attempts(call: fn(edit Volume) fails Problem) -> List<Attempt> {
  var start = Volume.format(Card(1024)), finished = copy start, found = List<Attempt>()
  call(edit finished)
  for writes in 0..=finished.card().writes - start.card().writes {
    var attempt = Attempt { volume: start, has_succeeded: true }
    attempt.volume.card().cut_power_after(writes)
    call(edit attempt.volume) catch :no_power { attempt.has_succeeded = false }
    attempt.volume.card().restore_power()
    found.push(attempt)
  }

  expect found.any(attempt => attempt.has_succeeded)
  found
}

// Kills the slots whose bits are set, and mounts. That may only fail if the call did.
fn Attempt.mount_without(self, doomed: Int) -> Volume? {
  var card = copy @volume.card()
  for at, slot in slots {
    if (doomed >> at) & 1 == 1 { card.damage(slot, :dead) }
  }

  Volume.mount(card) catch _ {
    expect not @has_succeeded
    return none
  }
}

test "a sector that a call said was retired stays retired, whichever slots die" {
  set_time_limit(120s)
  for attempt in attempts(volume => { _ = volume.retire([40]) }) {
    for doomed in 0..0xff {
      var later = attempt.mount_without(doomed) else continue
      is_retired = later.owner_of(40) == :retired
      expect is_retired or (not attempt.has_succeeded and later.owner_of(40) is none)
      later.write("/next", photo(20_000)) catch :worn_out {}
      if is_retired { expect later.owner_of(40) == :retired }
    }
  }
}

test "a signature that a call said was written stays whole, whichever slots die" {
  set_time_limit(120s)
  for attempt in attempts(volume => volume.write("/sig", photo(3000))) {
    for doomed in 0..0xff {
      var later = attempt.mount_without(doomed) else continue
      if attempt.has_succeeded or later.info("/sig") is not none {
        expect later.read("/sig") == photo(3000)
      }
    }
  }
}

test "what a volume shows after a power cut is made final by its next change" {
  fault: Fault? = each(none, some(Fault.weak), some(Fault.dead))
  for attempt in attempts(volume => volume.write("/sig", photo(3000))) {
    var volume = copy attempt.volume
    if fault is some(kind) { volume.card().damage(slots[0], kind) }
    is_shown = volume.info("/sig") is not none
    expect is_shown or not attempt.has_succeeded
    volume.write("/next", "x")

    for kept in slots[1..] {
      var worn = copy volume
      for slot in slots[1..] {
        if slot != kept { worn.card().damage(slot, :dead) }
      }

      var later = remounted(worn)
      expect later.list("/") == volume.list("/") and (later.info("/sig") is not none) == is_shown
      if is_shown { expect later.read("/sig") == photo(3000) }
    }
  }
}
