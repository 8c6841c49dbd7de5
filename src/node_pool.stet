// Saves the reverse map, which has to record its own sectors.
//
// If it released a node's old sectors, that would change the leaves that record them. Releasing
// theirs would change more, and one small edit could rewrite much of the tree. So the reverse map
// keeps its old sectors as spares, and moves its nodes among them without changing any record.

part of store

// Writes the reverse map's changed nodes, and returns its root. Saving any other tree changes this
// one, so it comes last.
pub fn Store.save_reverse_map(edit self) -> Address? {
  @is_index_changed = true
  var places = [List<Int>(), List<Int>()]
  loop {
    @place_nodes(edit places)
    var pages = List<List<u8>>()
    @reverse_map.tree.write(page => {
      at = pages.size
      pages.push(page)
      Address(places[0][at], places[1][at], page)
    })

    refused = @write_pages(pages, places[0]) + @write_pages(pages, places[1])
    if refused.is_empty() {
      @node_count += pages.size
      return @reverse_map.tree.mark_saved()
    }

    for sector in refused { @retire_refused(sector) }
    for edit sectors in places { sectors.retain(sector => not refused.has(sector)) }
  }
}

spec fn Store.can_use(self, sectors: [Int]) -> Bool {
  every sector in sectors { not @space.is_retired(sector) }
}

// Returns the sectors that refused their pages.
fn Store.write_pages(edit self, pages: [List<u8>], sectors: [Int]) -> List<Int> {
  proved require @can_use(sectors)

  var refused = List<Int>()
  for at, page in pages {
    if not write_sector(edit @card, sectors[at], page) { refused.push(sectors[at]) }
  }

  refused
}

// Adjusts each list of places until it has exactly one sector for each changed node. Growing or
// shrinking the pool may itself change, split or merge nodes, so this goes round until nothing
// moves. It ends because a saved node goes stale only once, and a new record seldom splits one.
fn Store.place_nodes(edit self, edit places: [List<Int>; 2]) {
  proved require @can_use(places[0]) and @can_use(places[1])
  claim @can_use(places[0]) and @can_use(places[1])

  loop {
    invariant @can_use(places[0]) and @can_use(places[1])

    for address in @reverse_map.tree.take_stale() {
      @node_count -= 1
      kept = address.sectors().filter(sector => @space.is_in_service(sector))
      @space.vacate(kept)
    }

    needed = @reverse_map.tree.changed_count()
    if places.find_where(sectors => sectors.size != needed) is some(side) {
      while places[side].size < needed { places[side].push(@take_place(copy_placements[side])) }
      @space.vacate(places[side].split_off(needed))
    } else if @space.spare_count() > 2 * (@node_count + needed) {
      for sectors in @space.take_all_spares() { @release(sectors) }
    } else {
      return
    }
  }
}

// Takes a spare, unless it's in the other copy's half of the card and a free sector is better
// placed.
fn Store.take_place(edit self, placement: Placement) -> Int {
  claim if succeeds { not @space.is_retired(result) }

  card_size = @card.sector_count
  edge = if placement is :highest { card_size } else { 0 }
  if @space.spares.propose(1, placement) is some(spare) {
    distance = (spare.start - edge).abs()
    is_misplaced = distance > card_size / 2
      and @space.free.propose(1, placement) is some(free)
      and (free.start - edge).abs() < distance
    if not is_misplaced {
      @space.take_spare(spare.start)
      return spare.start
    }
  }

  @allocate_node(:bookkeeping(:reverse_map), placement)
}
