// Saves the reverse map, which has to record its own sectors.
//
// If it released a node's old sectors, that would change the leaves that record them. Releasing
// theirs would change more, and one small edit could rewrite much of the tree. So the reverse map
// keeps its old sectors as spares, and moves its nodes among them without changing any record.

part of store

// Writes the reverse map's changed nodes, and returns its root. Saving any other tree changes this
// one, so it comes last.
pub fn Store.save_reverse_map(edit self) -> Address? {
  @is_index_changed = true
  var places = [List<Int>(), List<Int>()]
  loop {
    @place_nodes(edit places)
    var refused = List<Int>(), written = 0
    @reverse_map.tree.write(page => {
      address = Address(places[0][written], places[1][written], page)
      written += 1
      for sector in address.sectors() {
        if not write_sector(edit @card, sector, page) { refused.push(sector) }
      }

      address
    })

    if refused.is_empty() {
      @node_count += written
      return @reverse_map.tree.mark_saved()
    }

    for sector in refused { @retire(Range.only(sector)) }
    for edit sectors in places { sectors.retain(sector => not refused.has(sector)) }
  }
}

// Adjusts each list of places until it has exactly one sector for each changed node. Growing or
// shrinking the pool may itself change, split or merge nodes, so this goes round until nothing
// moves. It ends because a saved node goes stale only once, and a new record seldom splits one.
fn Store.place_nodes(edit self, edit places: [List<Int>; 2]) {
  loop {
    for address in @reverse_map.tree.take_stale() {
      @node_count -= 1
      kept = address.sectors().filter(sector => @space.is_in_service(sector))
      @space.vacate(kept)
    }

    needed = @reverse_map.tree.changed_count()
    if places.find_where(sectors => sectors.size != needed) is some(side) {
      while places[side].size < needed { places[side].push(@take_place(copy_placements[side])) }
      @space.vacate(places[side].split_off(needed))
    } else if @space.spare_count() > 2 * (@node_count + needed) {
      for sectors in @space.take_all_spares() { @release(sectors) }
    } else {
      return
    }
  }
}

// Takes a spare, unless it's in the other copy's half of the card and a free sector is better
// placed.
fn Store.take_place(edit self, placement: Placement) -> Int {
  card_size = @card.sector_count
  edge = if placement is :highest { card_size } else { 0 }
  if @space.spares.propose(1, placement) is some(spare) {
    distance = (spare.start - edge).abs()
    is_misplaced = distance > card_size / 2
      and @space.free.propose(1, placement) is some(free)
      and (free.start - edge).abs() < distance
    if not is_misplaced {
      @space.take_spare(spare.start)
      return spare.start
    }
  }

  @allocate_node(:bookkeeping(:reverse_map), placement)
}
