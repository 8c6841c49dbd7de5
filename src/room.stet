// Decides when the card is full: how much of it has to stay unused, and whether a change has left
// that much.
//
// Every change leaves room for a removal, half of it on each side. The unused sectors beyond that
// are the headroom, and new data also leaves some of those in reserve for repairs.
//
// The reverse map's size depends on how full its nodes happen to be, and a drop may split them all.
// So the room that a drop frees is reckoned as if the map had its steady size, which depends only
// on how many records it has. That room is promised to new data, and until it has been used, the
// map is packed whenever it would get in the way.

part of store

// A leaf of the reverse map holds 30 records, and a branch 21 links. If they're four fifths full,
// that's about 22 records for each node, branches included. Two of them are for the node's own two
// sectors, which leaves 10 others for each sector.
const steady_records_per_sector = 10

// Removing a scattered file may rewrite nearly all of the shared bookkeeping, and split some of it.
fn room_to_rewrite(bookkeeping: Int) -> Int { bookkeeping * 5 / 4 }

fn room_to_remove(bookkeeping: Int) -> Int { room_to_rewrite(bookkeeping) + 8 }

// The headroom that new sectors of bookkeeping take: themselves, and the room to remove them.
fn cost_of(sectors: Int) -> Int { sectors + room_to_rewrite(sectors) }

// How many sectors the shared bookkeeping has in use.
fn Store.bookkeeping_count(self) -> Int { @reverse_map.bookkeeping_sectors - @space.spare_count() }

fn Store.removal_room(self) -> Int { room_to_remove(@bookkeeping_count()) }

fn Store.removal_room_per_side(self) -> Int { @removal_room() / 2 }

fn Store.headroom(self) -> Int { @space.unused_count() - @removal_room() }

pub fn Store.headroom_on(self, side: Side) -> Int {
  @space.unused_on(side) - @removal_room_per_side()
}

// What the headroom would be if the reverse map had its steady size.
pub fn Store.steady_headroom(self) -> Int {
  extra = @steady_size() - 2 * @node_count
  @space.unused_count() - extra - room_to_remove(@bookkeeping_count() + extra)
}

// How many sectors the reverse map would have with its nodes about four fifths full. That's more
// than it has when it's packed, so many nodes can split before it has to be packed again. The
// records of its own sectors are allowed for, and not counted, since they come and go. The smallest
// map is one node, in two sectors.
fn Store.steady_size(self) -> Int {
  own_sectors = 2 * @node_count + @space.spare_count()
  records = @saved_run_count + @reverse_map.tree.added_records() - own_sectors
  2 + records / steady_records_per_sector
}

// The headroom that new data leaves. A full card still needs somewhere to move failing sectors, and
// a drop may need all the room for removals, even when some has gone bad.
fn Store.reserve(self) -> Int { 16 + @card.sector_count / 28 }

// Whether more sectors than this have been retired, counting those that this change retires.
fn Store.is_worn(self, beyond: Int = 0) -> Bool { @reverse_map.retired_sectors > beyond }

// How much room there is between two changes.
pub type Room {
  headroom: Int,
  steady_headroom: Int,
  side_headrooms: List<Int>,
  // These two come from the header.
  promised: Int,
  has_had_room: Bool,
}

pub fn Store.room(self, saved: Header) -> Room {
  Room {
    headroom: @headroom(),
    steady_headroom: @steady_headroom(),
    side_headrooms: Side.all.map(side => @headroom_on(side)),
    promised: saved.promised_sectors,
    has_had_room: saved.has_had_room,
  }
}

// The room that's left for new files and their bookkeeping.
pub fn Store.free_sectors(self, saved: Header) -> Int {
  max(min(@headroom(), @steady_headroom()) - @reserve(), saved.promised_sectors)
}

// What a change is for, which decides how much room it has to leave.
pub type Purpose =
  | growth
  | rescue
  | repair
  | removal
  // It has its size in bytes.
  | drop(Int)
  // A drop that doesn't pack the reverse map to keep the room that it frees, and so promises none.
  | drop_without_packing

// Whether it has to leave room on each side of the card too.
pub fn Purpose.adds_data(self) -> Bool { self is :growth | :rescue }

// What came of moving contents off the sides.
pub data Moves {
  // The steady headroom that it took, since moving contents may scatter them.
  cost: Int = 0,
  // Whether unreadable contents were in the way.
  was_hindered: Bool = false,
}

// All that decides how much room one change has to leave.
pub data Budget { purpose: Purpose, before: Room, moves: Moves }

// Has the reverse map packed when it's saved, if it would take the room that's promised. A drop may
// split many leaves and free nothing, again and again.
pub fn Budget.protect_promise(self, edit store: Store) {
  if @purpose is :drop(_) or (@purpose is :growth and @before.promised > 0) {
    store.change.wanted_headroom = store.reserve() + @promised_after(store)
  }
}

// Fails if a change that has saved its trees has taken too much room. Otherwise it puts what later
// changes need to know of the room in the header that will commit this one.
pub fn Budget.settle(self, store: Store, edit next: Header) {
  if not @has_left_room(store) or @has_crowded_a_side(store) { fail Problem.no_space }
  next.promised_sectors = u32(@promised_after(store))
  store.note_room_on_sides(edit next)
}

// Once a volume has had room on both sides, new data has to keep it.
pub fn Store.note_room_on_sides(self, edit next: Header) {
  if Side.all.all(side => @headroom_on(side) >= 0) { next.has_had_room = true }
}

// The steady headroom that the change is measured from. What the moves took doesn't come out of a
// promise.
fn Budget.steady_start(self) -> Int {
  @before.steady_headroom - if @before.promised > 0 { @moves.cost } else { 0 }
}

fn Budget.has_left_room(self, store: Store) -> Bool {
  (headroom, steady) = (store.headroom(), store.steady_headroom())
  leaves_removal_room = headroom >= min(0, @before.headroom)
  match @purpose {
    :growth if @before.promised > 0 and @steady_start() - steady <= @before.promised =>
      leaves_removal_room
    :growth => headroom >= min(store.reserve(), @before.headroom)
      and steady >= min(store.reserve(), @steady_start())
    // A rescue has to fit all that a full card held.
    :rescue => leaves_removal_room
    // So it may have left no room for repairs. The room for removals has a few sectors to spare,
    // which are enough for the repair of a card's first bad one.
    :repair => leaves_removal_room or not store.is_worn(beyond: 1)
    :removal | :drop(_) | :drop_without_packing => true
  }
}

// Whether new data has taken room that a removal may need on one side, or has used up the free
// sectors there, so that a copy may have gone elsewhere. That's only held against it if neither bad
// sectors nor an earlier version's files can be the cause.
fn Budget.has_crowded_a_side(self, store: Store) -> Bool {
  is_excused = @moves.was_hindered or store.is_worn() or not @before.has_had_room
  if not @purpose.adds_data() or is_excused { return false }
  Side.all.any(side => {
    is_short = store.headroom_on(side) < min(0, @before.side_headrooms[Int(side)])
    is_short or store.space.free.count_on(side) == 0
  })
}

// How many sectors will be promised to new data after this change.
fn Budget.promised_after(self, store: Store) -> Int {
  earlier = @before.promised
  gained = store.steady_headroom() - @steady_start()
  beyond_reserve = store.steady_headroom() - store.reserve()
  promised = match @purpose {
    :growth | :rescue => if earlier > 0 { earlier + gained } else { 0 }
    :repair | :removal | :drop_without_packing => earlier
    // A rescue or an earlier version may have used the reserve. It's then made up only from the
    // bookkeeping that a drop frees, and the contents' own sectors are promised all the same.
    :drop(size) =>
      max(earlier + min(gained, size / sector_size), min(earlier + gained, beyond_reserve))
  }

  // Once a card has begun to wear, its repairs come first.
  max(if store.is_worn() { min(promised, beyond_reserve) } else { promised }, 0)
}

// Whether the reverse map's changed nodes that have no places yet can't be written, or would take
// room that this change has to keep. That's the wanted headroom if the map is larger than its
// steady size, and the room for removals at any size.
fn Store.should_pack(self, placed: Int, steady_size: Int) -> Bool {
  changed = @reverse_map.tree.changed_count()
  unplaced = changed - placed
  if 2 * unplaced > @space.available_count() { return true }

  wanted = @change.wanted_headroom else return false
  is_loose = 2 * (@node_count + changed) > steady_size
  if @headroom() - cost_of(2 * unplaced) < (if is_loose { wanted } else { 0 }) { return true }

  // Bad sectors may keep a side short for good, and packing at every change would be slow.
  not @is_worn() and Side.all.any(side => @headroom_on(side) < cost_of(unplaced))
}

// Has files of about this many sectors leave the same room on both sides. A change that adds many
// needs that, since their bookkeeping isn't counted until it's saved.
pub fn Store.plan_for(edit self, sectors: Int) {
  @change.planned_room = max(@space.available_count() - sectors, 0) / 2
}

// How many sectors a file's contents and map leave on each side, while they can.
fn Store.room_kept_from_files(self) -> Int {
  @change.planned_room else (@removal_room_per_side() + @card.sector_count / 8)
}

// The headroom that each side should have, before a change saves its trees.
pub type SideGoal {
  // A quarter of the card's headroom.
  pub readonly share: Int,
  // What the unsaved nodes will take on each side.
  upcoming: Int,
}

pub fn Store.side_goal(self, unsaved_nodes: Int) -> SideGoal {
  upcoming = cost_of(unsaved_nodes)
  SideGoal { share: (@space.available_count() - @removal_room() - 2 * upcoming) / 4, upcoming }
}

// Whether contents should be moved off a side, since it has neither its share nor plenty.
pub fn Store.is_getting_short(self, side: Side, goal: SideGoal) -> Bool {
  plenty = 16 + @reserve() / 4
  goal.share > 0 and @headroom_on(side) - goal.upcoming < min(goal.share, plenty)
}
