// Makes an empty volume, and carries over which sectors are retired.

part of volume

// Makes an empty volume, in place of whatever the card held. Retired sectors stay retired. If the
// record of any may be lost, it fails with `:bookkeeping_lost` or `:header_lost`.
pub fn Volume.format(take card: Card) -> Volume fails Problem {
  var earlier = Volume.found_on(card)
  if earlier.is_in_doubt { fail :header_lost }
  retired = earlier.readable_retired()
  if retired.sum(sectors => sectors.size()) < earlier.saved.retired_sectors {
    fail :bookkeeping_lost(:reverse_map)
  }

  earlier.emptied(retired)
}

// Like `format`, but it forgets any retired sectors whose record is lost, as a last resort. Those
// that still fail are retired again when they refuse a write, and the rest will be used.
pub fn Volume.format_lossy(take card: Card) -> Volume fails Problem {
  var earlier = Volume.found_on(card)
  retired = earlier.readable_retired()
  earlier.emptied(retired)
}

// Opens the volume that a card holds. One that has none, or has another card's, gets a blank
// header.
fn Volume.found_on(take card: Card) -> Volume {
  found = header.search(edit card)
  if found.newest is some(saved) and saved.sector_count == card.sector_count {
    var volume = Volume.open(saved, card)
    volume.is_in_doubt = volume.may_have_newer_header(found)
    return volume
  }

  blank = Header.blank(card, found.newest?.generation else 0)
  Volume {
    ..Volume.open(blank, card),
    is_in_doubt: found.newest is none and found.has_cleared_slot,
  }
}

fn Volume.readable_retired(edit self) -> List<Range> {
  runs = @store.reverse_map.tree.salvage(edit @store.card)
  runs.filter(run => run.owner is :retired).map(run => run.sectors)
}

fn Volume.emptied(take self, retired: [Range]) -> Volume {
  // Carrying on from an earlier generation outranks any old header in a slot that can't be written.
  blank = Header.blank(@store.card, @saved.generation)
  var volume = Volume.open(blank, @unmount())
  edit store = volume.store
  store.begin()
  for slot in header.slots(store.card) { store.give_to_header(slot) }
  store.retire(retired)
  live_slots = volume.live_slots()
  header.require_two_sound(volume.store.card, live_slots)
  volume.commit(volume.save_trees(), live_slots)
  volume
}
