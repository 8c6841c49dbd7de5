type Small = Int where 1 <= it <= 40
type Step = lowest(Small) | highest(Small) | starting_at(Small, Small) | give_back(Small)

test "allocating agrees with a flag for each sector" (steps: List<Step>) {
  var free = SectorSet(Sides(100)), is_free = List.filled(100, true), held = List<Range>()
  free.add(Range(0, 100))
  for step in steps {
    (wanted, placement) = match step {
      :lowest(size) => (size, Placement.lowest)
      :highest(size) => (size, Placement.highest)
      :starting_at(sector, size) => (size, Placement.starting_at(sector))
      :give_back(pick) => {
        if held.is_empty() { continue }
        run = held.remove(pick % held.size)
        free.add(run)
        is_free[run.start..run.end].fill(true)
        continue
      }
    }

    expected = take_from_flags(edit is_free, wanted, placement)
    expect free.allocate(wanted, placement) == expected
    expect free.count == is_free.count(flag => flag)
    expect free.count_on(:low) == is_free[..44].count(flag => flag)
    expect free.count_on(:high) == is_free[56..].count(flag => flag)
    if expected is some(run) { held.push(run) }
  }
}

fn take_from_flags(edit is_free: [Bool], wanted: Int, placement: Placement) -> Range? {
  var sector = try match placement {
    :lowest => is_free.find(true)
    :highest => is_free.find_last(true)
    :starting_at(first) => is_free[first..].find(true).map(at => first + at) else is_free.find(true)
  }

  var taken = Range.only(sector)
  for _ in 0..wanted {
    if is_free.get(sector) != true { break }
    is_free[sector] = false
    taken = Range(min(taken.start, sector), max(taken.end, sector + 1))
    sector += if placement is :highest { -1 } else { 1 }
  }

  taken
}
