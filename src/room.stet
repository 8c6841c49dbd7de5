// Decides whether a change has left enough of the card unused.
//
// The reverse map's size depends on how full its nodes happen to be, and a drop may split them all.
// So the room that a drop frees is reckoned as if the map had its steady size, which depends only
// on how many records it has. That room is promised to new data, and until it has been used, the
// map is packed whenever it would get in the way.

part of volume

// What a change is for, which decides how much room it has to leave. A drop has its size in bytes.
type Purpose = growth | rescue | repair | removal | drop(Int)

// Whether it has to leave room on each side of the card too.
fn Purpose.adds_data(self) -> Bool { self is :growth | :rescue }

// How many sectors are unused beyond those that a removal may need, as they are, and as they would
// be if the reverse map had its steady size.
data Headroom { actual: Int, steady: Int }

fn Volume.headroom(self) -> Headroom {
  Headroom { actual: @store.headroom(), steady: @store.steady_headroom() }
}

// The headroom that new data leaves. A full card still needs somewhere to move failing sectors, and
// a drop may need all the room for removals, even when some has gone bad.
fn Volume.reserve(self) -> Int { 16 + @store.card.sector_count / 28 }

// The room that's left for new files and their bookkeeping.
pub fn Volume.free_bytes(edit self) -> Int fails Problem {
  @store.begin()
  now = @headroom()
  max(min(now.actual, now.steady) - @reserve(), @saved.promised_sectors) * sector_size
}

// Whether a change that has saved its trees may be committed.
fn Volume.has_left_room(self, purpose: Purpose, before: Headroom) -> Bool {
  now = @headroom()
  leaves_removal_room = now.actual >= min(0, before.actual)
  promised = @saved.promised_sectors
  match purpose {
    :growth if promised > 0 and before.steady - now.steady <= promised => leaves_removal_room
    :growth =>
      now.actual >= min(@reserve(), before.actual) and now.steady >= min(@reserve(), before.steady)
    // A rescue has to fit all that a full card held.
    :rescue => leaves_removal_room
    // So it may have left no room for repairs. The room for removals has a few sectors to spare,
    // which are enough for the repair of a card's first bad one.
    :repair => leaves_removal_room or @store.reverse_map.retired_sectors <= 1
    :removal | :drop(_) => true
  }
}

// How many sectors will be promised to new data after this change.
fn Volume.promised_after(self, purpose: Purpose, before: Headroom) -> Int {
  earlier = Int(@saved.promised_sectors)
  gained = @store.steady_headroom() - before.steady
  beyond_reserve = @store.steady_headroom() - @reserve()
  promised = match purpose {
    :growth | :rescue => if earlier > 0 { earlier + gained } else { 0 }
    :repair | :removal => earlier
    // A rescue or an earlier version may have used the reserve. It's then made up only from the
    // bookkeeping that a drop frees, and the contents' own sectors are promised all the same.
    :drop(size) =>
      max(earlier + min(gained, size / sector_size), min(earlier + gained, beyond_reserve))
  }

  // Once a card has begun to wear, its repairs come first.
  is_worn = @store.reverse_map.retired_sectors > 0
  max(if is_worn { min(promised, beyond_reserve) } else { promised }, 0)
}

// Has the reverse map packed when it's saved, if it would take the room that's promised.
fn Volume.protect_promise(edit self, purpose: Purpose, before: Headroom) {
  if purpose is :drop(_) or (purpose is :growth and @saved.promised_sectors > 0) {
    @store.keep_headroom(@reserve() + @promised_after(purpose, before))
  }
}
