// Keeps room on each side of the card, for that side's copies of the shared bookkeeping.
//
// New contents stay out of that room. But the bookkeeping grows on both sides, and removals may
// have made space on only one, so contents sometimes have to be moved off the other. This file
// moves them, and src/room.stet says when.

part of volume

// The most sectors that one change moves off a side, and the most unreadable runs that it tries, so
// that no call is held up for long.
const batch_sectors = 128

// Moves some contents off each side that's getting short. It's done early, since this change has
// yet to save its own bookkeeping.
fn Volume.balance_sides(edit self, purpose: Purpose) -> Moves {
  // Only a rescue has so many unsaved nodes that the usual margin isn't enough.
  goal = @store.side_goal(if purpose is :rescue { @unsaved_node_count() } else { 0 })
  unmoved = @store.steady_headroom()
  var was_hindered = false
  for side in Side.all {
    if not @store.is_getting_short(side, goal) { continue }
    if not @move_off(@store.space.sides.get(side), min(goal.share, batch_sectors)) {
      was_hindered = true
    }
  }

  Moves { cost: unmoved - @store.steady_headroom(), was_hindered }
}

// Moves up to `wanted` sectors of contents. Returns false if it met unreadable ones, and moved
// fewer. Each map is saved just once, since the sectors of one that's replaced aren't free until
// the commit.
fn Volume.move_off(edit self, side: Range, wanted: Int) -> Bool {
  var files = Map<FileId, OpenFile>()
  is_unhindered = @move_runs(side, wanted, edit files)
  for _, file in files { @save_file(file) }
  is_unhindered
}

// Each change starts its search in another place, so that it seldom goes through the records that
// earlier ones have.
fn Volume.move_runs(
  edit self,
  side: Range,
  wanted: Int,
  edit files: Map<FileId, OpenFile>,
) -> Bool {
  stretches = side.size().ceil_div(batch_sectors)
  var left = wanted, unreadable = 0
  for step in 0..stretches {
    start = side.start + (Int(@saved.generation) + step) % stretches * batch_sectors
    for run in @runs_in([Range(start, min(start + batch_sectors, side.end))]) {
      :contents(first) = run.owner else continue
      count = min(run.sectors.size(), left)
      if @move_contents(first, count, edit files) { left -= count } else { unreadable += 1 }
      if left == 0 or unreadable == batch_sectors { return left == 0 }
    }
  }

  unreadable == 0
}

// Writes sectors of a file again, and adds it to `files`. Returns false if they can't be read, and
// leaves them to `retire`.
fn Volume.move_contents(
  edit self,
  first: FilePosition,
  count: Int,
  edit files: Map<FileId, OpenFile>,
) -> Bool {
  require count <= batch_sectors

  entry = @catalog.entry(edit @store.card, first.file) catch :bookkeeping_lost(_) { return false }
  edit file = files.get_or_insert(first.file, OpenFile(entry))
  covered = Range(first.offset, first.offset + count * sector_size)
  if not file.map.can_replace(edit @store, covered) { return false }

  bytes = @read_sectors(edit file, covered) catch :dead_sector(_) { return false }
  file.map.write(edit @store, covered.start, bytes)
  true
}
