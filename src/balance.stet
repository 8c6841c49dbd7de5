// Keeps room on each side of the card, for that side's copies of the shared bookkeeping.
//
// New contents stay out of that room. But the bookkeeping grows on both sides, and removals may
// have made space on only one, so contents sometimes have to be moved off the other.

part of volume

// The most sectors that one change moves off a side, and the most unreadable runs that it tries, so
// that no call is held up for long.
const batch_sectors = 128

// Moves some contents off a side that has less than a quarter of the card's headroom, once that
// side is getting short. It's done early, since this change has yet to save its own bookkeeping.
// Returns false if unreadable contents were in the way.
fn Volume.balance_sides(edit self, purpose: Purpose) -> Bool {
  upcoming = if purpose is :rescue { @room_for_unsaved_nodes() } else { 0 }
  share = (@store.space.available_count() - @store.removal_room() - 2 * upcoming) / 4
  plenty = 16 + @reserve() / 4
  var is_unhindered = true
  for side in Side.all {
    if share <= 0 or @store.headroom_on(side) - upcoming >= min(share, plenty) { continue }
    if not @move_off(@store.space.sides.get(side), min(share, batch_sectors)) {
      is_unhindered = false
    }
  }

  is_unhindered
}

// What this change's nodes will take of each side's headroom: a sector each, and room to remove
// them. Only a rescue has so many that the usual margin isn't enough.
fn Volume.room_for_unsaved_nodes(edit self) -> Int { cost_of(@unsaved_node_count()) }

// Moves up to `wanted` sectors of contents. Returns false if it met unreadable ones, and moved
// fewer. Each map is saved just once, since the sectors of one that's replaced aren't free until
// the commit.
fn Volume.move_off(edit self, side: Range, wanted: Int) -> Bool {
  var files = Map<FileId, OpenFile>()
  is_unhindered = @move_runs(side, wanted, edit files)
  for _, file in files { @save_file(file) }
  is_unhindered
}

// Each change starts its search in another place, so that it seldom goes through the records that
// earlier ones have.
fn Volume.move_runs(
  edit self,
  side: Range,
  wanted: Int,
  edit files: Map<FileId, OpenFile>,
) -> Bool {
  stretches = side.size().ceil_div(batch_sectors)
  var left = wanted, unreadable = 0
  for step in 0..stretches {
    start = side.start + (Int(@saved.generation) + step) % stretches * batch_sectors
    for run in @runs_in([Range(start, min(start + batch_sectors, side.end))]) {
      :contents(first) = run.owner else continue
      count = min(run.sectors.size(), left)
      if @move_contents(first, count, edit files) { left -= count } else { unreadable += 1 }
      if left == 0 or unreadable == batch_sectors { return left == 0 }
    }
  }

  unreadable == 0
}

// Writes sectors of a file again, and adds it to `files`. Returns false if they can't be read, and
// leaves them to `retire`.
fn Volume.move_contents(
  edit self,
  first: FilePosition,
  count: Int,
  edit files: Map<FileId, OpenFile>,
) -> Bool {
  require count <= batch_sectors

  entry = @catalog.entry(edit @store.card, first.file) catch :bookkeeping_lost(_) { return false }
  edit file = files.get_or_insert(first.file, OpenFile(entry))
  covered = Range(first.offset, first.offset + count * sector_size)
  if not file.map.can_replace(edit @store, covered) { return false }

  bytes = @read_sectors(edit file, covered) catch :dead_sector(_) { return false }
  file.map.write(edit @store, covered.start, bytes)
  true
}

fn Volume.side_headrooms(self) -> List<Int> { Side.all.map(side => @store.headroom_on(side)) }

// Whether this change has taken room that a removal may need on one side, or has used up the free
// sectors there, so that a copy may have gone elsewhere. That's only held against it if neither bad
// sectors nor an earlier version's files can be the cause.
fn Volume.has_crowded_a_side(self, headrooms_before: [Int]) -> Bool {
  if @store.reverse_map.retired_sectors > 0 or not @saved.has_had_room { return false }
  Side.all.any(side => {
    is_short = @store.headroom_on(side) < min(0, headrooms_before[Int(side)])
    is_short or @store.space.free.count_on(side) == 0
  })
}
