// Makes an empty volume, and carries over which sectors are retired.

part of volume

// Makes an empty volume, in place of whatever the card held. Retired sectors stay retired. If the
// record of any may be lost, it fails with `:bookkeeping_lost` or `:header_lost`.
pub fn Volume.format(take card: Card) -> Volume fails Problem {
  claim before Card.write(_, sector, _) {
    any Volume.readable_retired returned retired { not covers(retired, sector) }
  }

  claim if succeeds {
    any Volume.readable_retired returned retired {
      every sector: Int {
        if covers(retired, sector) { result.is_retired(sector) }
      }
    }
  }

  var volume = Volume.found_on(card)
  volume.erase_safely()
  volume
}

// A last resort for a card that `format` refuses. It forgets any retired sectors whose record is
// lost. If too few free sectors work, it writes over the old volume, so a power cut may leave that
// with wrong bytes.
pub fn Volume.format_lossy(take card: Card) -> Volume fails Problem {
  claim before Card.write(_, sector, _) {
    any Volume.readable_retired returned retired { not covers(retired, sector) }
  }

  claim if succeeds {
    any Volume.readable_retired returned retired {
      every sector: Int {
        if covers(retired, sector) { result.is_retired(sector) }
      }
    }
  }

  var volume = Volume.found_on(card)
  volume.erase_lossy()
  volume
}

// Opens the volume that a card holds. One that has none, or has another card's, gets a blank
// header.
fn Volume.found_on(take card: Card) -> Volume {
  found = header.search(edit card)
  if found.newest is some(saved) and saved.sector_count == card.sector_count {
    var volume = Volume.open(saved, card)
    volume.is_in_doubt = volume.may_have_newer_header(found)
    return volume
  }

  blank = Header.blank(card, found.newest?.generation else 0)
  Volume {
    ..Volume.open(blank, card),
    is_in_doubt: found.newest is none and found.has_cleared_slot,
  }
}

// Keeps every retired sector, and leaves the old volume whole until the new one is committed.
fn Volume.erase_safely(edit self) {
  if @is_in_doubt { fail Problem.header_lost }
  retired = @readable_retired()
  if retired.sum(sectors => sectors.size()) < @saved.retired_sectors {
    fail Problem.bookkeeping_lost(:reverse_map)
  }

  @erase_sparing(retired)
}

fn Volume.erase_lossy(edit self) {
  retired = @readable_retired()
  @erase_sparing(retired) catch :no_space { @erase(retired, []) }
}

// Commits an empty volume, without writing over anything that can be read of the old one.
fn Volume.erase_sparing(edit self, retired: [Range]) {
  // Copying a header that's in doubt to a sound slot would make a mount trust it.
  if @saved.reverse_map is not none and not @is_in_doubt {
    live_slots = @slots_outside(retired)
    header.require_two_sound(@store.card, live_slots)
    @saved.refresh(edit @store.card, live_slots)
  }

  @erase(retired, @readable_in_use())
}

// Commits an empty volume, without writing to the `spared` sectors.
fn Volume.erase(edit self, retired: [Range], spared: [Range]) {
  claim before Card.write(_, sector, _) { not covers(retired, sector) }
  claim if succeeds {
    every sector: Int {
      if covers(retired, sector) { @is_retired(sector) }
    }
  }

  // The commit would refuse a worn-out card too, but only after the new nodes had been written.
  header.require_two_sound(@store.card, @slots_outside(retired))

  replaced = @saved
  @open_blank()
  @store.begin()
  for slot in @live_slots() { @store.give_to_header(slot) }
  @store.retire(retired)
  @store.finish()  // These were retired before the format, and not by it.
  for sectors in spared { @store.withhold(sectors) }
  var next = @save_trees()
  @store.note_room_on_sides(edit next)
  @commit(replaced, next, [])
}

// Puts a volume with no trees in place of this one, so far only in memory. Carrying on from the old
// generation outranks any old header in a slot that can't be written.
fn Volume.open_blank(edit self) {
  @saved = Header.blank(@store.card, @saved.generation)
  @reopen_trees()
}

fn Volume.slots_outside(self, retired: [Range]) -> List<Int> {
  claim every slot in result { not covers(retired, slot) }

  header.slots(@store.card).filter(slot => not retired.any(sectors => sectors.has(slot)))
}

fn Volume.readable_retired(edit self) -> List<Range> {
  claim if succeeds {
    any Tree<Run>.salvage returned remains {
      every sector: Int { covers(result, sector) == retires(remains.records, sector) }
    }
  }

  runs = @store.reverse_map.tree.salvage(edit @store.card).records
  runs.filter(run => run.owner is :retired).map(run => run.sectors)
}

// A file can be read from its own map or rebuilt from the reverse map, so this looks at both.
fn Volume.readable_in_use(edit self) -> List<Range> {
  runs = @store.reverse_map.tree.salvage(edit @store.card)
  entries = @catalog.entries.salvage(edit @store.card)
  var nodes = @visit(ReachableNodes { nodes: runs.nodes + entries.nodes }).nodes

  var in_use = runs.records.filter(run => run.owner is :contents(_)).map(run => run.sectors)
  for entry in entries.records {
    var map = FileMap.open(entry)
    left = map.salvage(edit @store.card)
    nodes.append(left.nodes)
    in_use.append(left.extents.map(extent => extent.sectors))
  }

  merged(in_use + nodes.flat_map(node => node.sectors()).map(sector => Range.only(sector)))
}

// It's given the catalog's nodes, which were found along with its entries, and adds the others.
type ReachableNodes { nodes: List<Address> }

ReachableNodes is TreeJob {
  fn visit<R: Record>(edit self, edit store: Store, edit tree: Tree<R>, structure: Structure)
      fails Problem {
    if structure is not :catalog { @nodes.append(tree.salvage(edit store.card).nodes) }
  }
}
