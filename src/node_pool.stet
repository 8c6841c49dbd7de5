// Saves the reverse map, which has to record its own sectors.
//
// If it released a node's old sectors, that would change the leaves that record them. Releasing
// theirs would change more, and one small edit could rewrite much of the tree. So the reverse map
// keeps its old sectors as spares, and moves its nodes among them without changing any record.

part of store

// Writes the reverse map's changed nodes, and returns its root. Saving any other tree changes this
// one, so it comes last.
pub fn Store.save_reverse_map(edit self) -> Address? {
  @change.has_changed_index = true
  steady_size = @steady_size()
  var places = List<Places>()
  loop {
    @place_nodes(edit places, steady_size)
    var pages = List<List<u8>>()
    @reverse_map.tree.write(page => {
      at = pages.size
      pages.push(page)
      Address(places[at].low, places[at].high, page)
    })

    refused = @write_pages(pages, places)
    if refused.is_empty() {
      @node_count += pages.size
      return @reverse_map.tree.mark_saved()
    }

    for sector in refused { @retire_refused(sector) }
    for pair in places {
      if pair.sectors().filter(sector => not refused.has(sector)) is [survivor] {
        @space.return_spare(survivor)
      }
    }

    places.retain(pair => not refused.has(pair.low) and not refused.has(pair.high))
  }
}

spec fn Store.can_use(self, pair: Places) -> Bool {
  not @space.is_retired(pair.low) and not @space.is_retired(pair.high)
}

// Returns the sectors that refused their pages.
fn Store.write_pages(edit self, pages: [List<u8>], places: [Places]) -> Set<Int> {
  proved require every pair in places { @can_use(pair) }

  var refused = Set<Int>()
  for at, page in pages {
    for sector in places[at].sectors() {
      if not write_sector(edit @card, sector, page) { refused.add(sector) }
    }
  }

  refused
}

// Adjusts the list until it has exactly one pair of places for each changed node. Growing or
// shrinking the pool may itself change, split or merge nodes, so this goes round until nothing
// moves. It ends because a saved node goes stale only once, and a new record seldom splits one.
fn Store.place_nodes(edit self, edit places: List<Places>, steady_size: Int) {
  proved require every pair in places { @can_use(pair) }
  claim every pair in places { @can_use(pair) }

  loop {
    invariant every pair in places { @can_use(pair) }

    @vacate_stale_nodes()
    if @should_pack(places.size, steady_size) { @pack_reverse_map() }

    needed = @reverse_map.tree.changed_count()
    if places.size != needed {
      while places.size < needed { places.push(@take_places()) }
      for pair in places.split_off(needed) { @space.vacate(pair.sectors()) }
    } else if @has_too_many_spares(@node_count + needed) {
      for sectors in @space.take_all_spares() { @release(sectors) }
    } else {
      return
    }
  }
}

// The old nodes' sectors aren't kept as spares, since their records would make the map larger.
fn Store.pack_reverse_map(edit self) {
  @reverse_map.tree.pack_all(edit @card)
  @vacate_stale_nodes()
  for sectors in @space.take_vacated() { @release(sectors) }
  @reverse_map.tree.pack()
}

fn Store.vacate_stale_nodes(edit self) {
  for address in @reverse_map.tree.take_stale() {
    @node_count -= 1
    kept = address.sectors().filter(sector => @space.is_in_service(sector))
    @space.vacate(kept)
  }
}

// The other trees can't use spares, so those mustn't take up the room on either side.
fn Store.has_too_many_spares(self, nodes: Int) -> Bool {
  @space.spare_count() > 2 * nodes or Side.all.any(side => @space.spares_on(side) > nodes)
}

fn Store.take_places(edit self) -> Places {
  claim if succeeds { @can_use(result) and (old @space).propose_places() == result }

  pair = @space.propose_places() else fail Problem.no_space
  @take_place(pair.low)
  @take_place(pair.high)
  pair
}

fn Store.take_place(edit self, sector: Int) {
  claim if succeeds { not @space.is_retired(sector) }

  if @space.spares.has(sector) { return @space.take_spare(sector) }
  @space.take_free(sector)
  @assign(Range.only(sector), :bookkeeping(:reverse_map))
}
