// Once a call has succeeded, the death of header slots never undoes it.

import random
import sectorfs { Card, Fault, Problem, Volume }
import ./filing { remove }
import ./helpers { card_with_dead, numbers, photo, slots }

// A new volume after a call that may have lost its power.
data Attempt { volume: Volume, has_succeeded: Bool }

// Cuts the power after each number of writes, up to all that the call makes, and restores it.
fn attempts(call: fn(edit Volume) fails Problem) -> List<Attempt> {
  var start = Volume.format(Card(1024)), finished = copy start, found = List<Attempt>()
  call(edit finished)
  for writes in 0..=finished.card().writes - start.card().writes {
    var attempt = Attempt { volume: start, has_succeeded: true }
    attempt.volume.card().cut_power_after(writes)
    call(edit attempt.volume) catch :no_power { attempt.has_succeeded = false }
    attempt.volume.card().restore_power()
    found.push(attempt)
  }

  expect found.any(attempt => attempt.has_succeeded)
  found
}

// Returns the slots whose bits are set.
fn slots_in(bits: Int) -> List<Int> {
  numbers(0, slots.size).filter(at => (bits >> at) & 1 == 1).map(at => slots[at])
}

// The mount may only fail if the call did.
fn Attempt.mount_without(self, doomed: Int) -> Volume? {
  Volume.mount(card_with_dead(@volume, slots_in(doomed))) catch _ {
    expect not @has_succeeded
    return none
  }
}

test "a sector that a call said was retired stays retired, whichever slots die" {
  set_time_limit(120s)
  for attempt in attempts(volume => { _ = volume.retire([40]) }) {
    for doomed in 0..0xff {
      var later = attempt.mount_without(doomed) else continue
      is_retired = later.owner_of(40) == :retired
      expect is_retired or (not attempt.has_succeeded and later.owner_of(40) is none)
      later.write("/next", photo(20_000)) catch :worn_out {}
      if is_retired { expect later.owner_of(40) == :retired }
    }
  }
}

test "a signature that a call said was written stays whole, whichever slots die" {
  set_time_limit(120s)
  for attempt in attempts(volume => volume.write("/sig", photo(3000))) {
    for doomed in 0..0xff {
      var later = attempt.mount_without(doomed) else continue
      if attempt.has_succeeded or later.info("/sig") is not none {
        expect later.read("/sig") == photo(3000)
      }
    }
  }
}

test "what a volume shows after a power cut is made final by its next change" {
  fault: Fault? = each(none, some(Fault.weak), some(Fault.dead))
  for attempt in attempts(volume => volume.write("/sig", photo(3000))) {
    var volume = copy attempt.volume
    if fault is some(kind) { volume.card().damage(slots[0], kind) }
    is_shown = volume.info("/sig") is not none
    expect is_shown or not attempt.has_succeeded
    volume.write("/next", "x")

    for kept in slots[1..] {
      var later = Volume.mount(card_with_dead(volume, slots[1..].filter(slot => slot != kept)))
      expect later.list("/") == volume.list("/") and (later.info("/sig") is not none) == is_shown
      if is_shown { expect later.read("/sig") == photo(3000) }
    }
  }
}

// What a user can see: the size of the only file, if there is one, and which sectors are retired.
data State { size: Int? = none, retired: Set<Int> = Set() }

fn state_of(edit volume: Volume, candidates: [Int]) -> State {
  size = volume.info("/sig")?.size
  if size is some(bytes) { expect volume.read("/sig") == photo(bytes) }
  State { size, retired: Set.of(candidates.filter(sector => volume.owner_of(sector) == :retired)) }
}

type Call = retire | remove | write

fn make_call(edit volume: Volume, call: Call, sector: Int, size: Size) {
  match call {
    :retire => _ = volume.retire([sector])
    :remove => volume.remove("/sig")
    :write => volume.write("/sig", photo(size))
  }
}

test "a mount gives the last call that succeeded, or a later one, or fails" (seed: u32) {
  set_time_limit(120s)
  var rng = random.new(seed), volume = Volume.format(Card(1024))
  candidates = slots[..] + [1, 32, 33, 40]
  var allowed: List<State> = [State {}]
  for _ in 0..25 {
    if rng.chance(0.15) {
      volume.card().damage(slots[rng.below(8)], Fault.all[rng.below(2)])
    }

    call = [Call.retire, :remove, :write, :write, :write][rng.below(5)]
    sector = candidates[rng.below(candidates.size)]
    size = rng.between(1, 2000)
    var finished = copy volume
    make_call(edit finished, call, sector, size) catch :worn_out | :not_found(_) { continue }
    (before, after) = (state_of(edit volume, candidates), state_of(edit finished, candidates))

    // Most cuts fall among the headers, which are written last.
    writes = finished.card().writes - volume.card().writes
    volume.card().cut_power_after(max(writes - rng.below(if rng.chance(0.8) { 10 } else { 30 }), 0))
    var has_succeeded = true
    make_call(edit volume, call, sector, size) catch :no_power { has_succeeded = false }
    volume.card().restore_power()
    if has_succeeded { allowed.clear() }
    allowed.push(after)
    shown = state_of(edit volume, candidates)
    expect shown == after or (shown == before and not has_succeeded)

    for doomed in [0, 1, 3, rng.below(0x100), rng.below(0x100)] {
      card = card_with_dead(volume, slots_in(doomed))
      var later = Volume.mount(card) catch :header_lost | :not_formatted { continue }
      expect allowed.has(state_of(edit later, candidates))
    }

    if rng.chance(0.2) {
      volume = Volume.mount(volume.unmount()) catch :header_lost { return }
    }
  }
}
