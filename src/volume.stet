// A file system on a card. Each call that changes it is saved before it returns, and one that fails
// changes nothing, except that one which loses its power may be wholly done.

part shared_trees, format, folders, files, assess, repair, rescue, check, balance

import ./card { Card, sector_size }
import ./catalog { Catalog, Child, Entry, Kind }
import ./file_map { Extent, FileMap, max_file_size }
import ./header { Header, Search }
import ./loss_list { Loss, LossList }
import ./owner { FileId, FilePosition, Owner, Structure }
import ./problem { Problem }
import ./range { Range, covers, merged, split_at_sectors, whole_sectors }
import ./reverse_map { ReverseMap, Run }
import ./salvage { Item, Salvage }
import ./sector_io { read_sector, write_sector }
import ./sides { Side }
import ./store { Budget, Moves, Purpose, Room, Store, retires }
import ./tree/tree { Address, Record, Tree }

// Even the calls that only read take `edit self`, since they keep the nodes that they've read.
pub type Volume {
  store: Store,
  catalog: Catalog,
  losses: LossList,
  saved: Header,
  // Whether `saved` may be out of date, in which case nothing can be changed.
  is_in_doubt: Bool = false,
  last_commit: Commit? = none,
}
  // A retired sector stays retired and is never written, whether a call succeeds or fails.
  // `change` is covered as a part of each call that uses it.
  claim every method except [card, change] { @store.space.keeps_retired(old @store.space) }
  claim every method except [card, change, erase, erase_safely, erase_lossy, erase_sparing] {
    before Card.write(_, sector, _) { not (old self).is_retired(sector) }
  }
  // That goes for the sectors that the call itself has just found in the reverse map too.
  claim every pub method except [card] {
    before Card.write(_, sector, _) { is_known_unretired(sector) }
  }
  // A call only succeeds if its commit did, which has then tried every slot.
  claim every pub method except [card] {
    if succeeds { Volume.commit never failed }
  }
  // A call that fails has committed nothing, unless the power went among its headers. No call
  // commits twice.
  claim every pub method except [card] {
    if fails problem {
      (Header.commit never returned _ and @saved == old @saved)
        or (problem is :no_power and any Header.commit returned written { written.is_cut_short })
    }
  }
  claim every pub method except [card] { Header.commit.calls.size <= 1 }

spec fn Volume.is_retired(self, sector: Int) -> Bool { @store.space.is_retired(sector) }

// Whether this call has had the index loaded, and the sector isn't retired there.
spec fn is_known_unretired(sector: Int) -> Bool {
  any Store.begin(store) returned _ { not store.space.is_retired(sector) }
}

// The header that a commit replaced, and the first slot to get the new one. After a power cut, that
// may be the only slot that has it.
type Commit { replaced: Header, first_slot: Int }

// Opens a card's volume, and writes any copies of its header that a power cut left out. Fails with
// `:header_lost` if the newest header that can be read may be out of date.
pub fn Volume.mount(take card: Card) -> Volume fails Problem {
  claim before Card.write(_, sector, _) { is_known_unretired(sector) }

  volume = Volume.mount_lossy(card)
  if volume.is_in_doubt { fail :header_lost }
  volume
}

// Like `mount`, but it accepts a header that may be out of date, as a last resort. The volume can
// then only be read, and a read may return bytes that the file never held.
pub fn Volume.mount_lossy(take card: Card) -> Volume fails Problem {
  claim before Card.write(_, sector, _) { is_known_unretired(sector) }

  found = header.search(edit card)
  saved = found.newest else fail if found.has_cleared_slot { :header_lost } else { :not_formatted }

  // The header slots depend on the card's size, so on another card they'd overwrite files.
  if saved.sector_count != card.sector_count { fail :wrong_card }
  var volume = Volume.open(saved, card)
  volume.is_in_doubt = volume.may_have_newer_header(found)

  // A volume that can't be changed can still be read.
  volume.finish_headers(found) catch :header_lost | :worn_out | :bookkeeping_lost(_) {}
  volume
}

// Until every slot has the header, losing the few that do would undo a change that was cut short.
fn Volume.finish_headers(edit self, found: Search) {
  card = @store.card
  behind =
    header.slots(card).filter(slot => card.is_sound(slot) and found.by_slot.get(slot) != @saved)
  if behind.any(slot => @store.owner_of(slot) != :retired) { _ = @begin_change() }
}

fn Volume.may_have_newer_header(edit self, found: Search) -> Bool {
  if found.is_confirmed { return false }
  without_header = header.slots(@store.card).filter(slot => not found.by_slot.has(slot))
  without_header.any(slot => @store.owner_of(slot) != :retired) catch :bookkeeping_lost(_) { true }
}

pub fn Volume.unmount(take self) -> Card { take @store.card }

// The card in its slot, where a simulation can damage it.
pub fn Volume.card(self) -> edit Card { @store.card }

// Finds a sector's owner, by one search of the reverse map. Returns none if the sector is free.
pub fn Volume.owner_of(edit self, sector: Int) -> Owner? fails Problem {
  claim Tree.floor.calls.size <= 1
  claim Tree.scan never called and Tree.salvage never called and Tree.addresses never called
  claim if succeeds {
    any Tree<Run>.floor(_, _, key) returned found {
      key.position == sector
        and result
          == if found is some(run) and run.sectors.has(sector) {
            run.owner_at(sector)
          } else {
            none
          }
    }
  }

  if not @store.card.has_sector(sector) { fail :no_such_sector(sector) }
  @store.owner_of(sector)
}

// The room that's left for new files and their bookkeeping.
pub fn Volume.free_bytes(edit self) -> Int fails Problem {
  @store.begin()
  @store.free_sectors(@saved) * sector_size
}

fn Volume.open(saved: Header, take card: Card) -> Volume {
  Volume {
    store: Store(card, saved_reverse_map(saved)),
    catalog: saved_catalog(saved),
    losses: LossList.open(saved.loss_list),
    saved,
  }
}

fn saved_reverse_map(saved: Header) -> ReverseMap {
  ReverseMap.open(saved.reverse_map, saved.bookkeeping_sectors, saved.retired_sectors)
}

fn saved_catalog(saved: Header) -> Catalog {
  Catalog {
    entries: Tree<Entry>.open(saved.catalog),
    children: Tree<Child>.open(saved.name_index),
    last_id: saved.last_id,
  }
}

// Runs `work` and commits what it did, or else undoes all of it.
fn Volume.change<T>(edit self, purpose: Purpose, work: fn(edit Volume) -> T fails Problem) -> T {
  live_slots = @begin_change()
  replaced = @saved
  room = @store.room(@saved)
  {
    outcome = work(edit self)
    @commit(replaced, @save_change(purpose, room), live_slots)
    outcome
  } catch problem {
    if @saved == replaced { @undo() }
    fail problem
  }
}

// Writes all of a change but its header, which it returns. It fails if the change hasn't left as
// much room as its purpose has to.
fn Volume.save_change(edit self, purpose: Purpose, before: Room) -> Header {
  moves = if purpose.adds_data() { @balance_sides(purpose) } else { Moves {} }
  budget = Budget { purpose, before, moves }
  budget.protect_promise(edit @store)
  var next = @save_trees()
  budget.settle(@store, edit next)
  next
}

// Returns the header slots that are in service.
fn Volume.begin_change(edit self) -> List<Int> {
  claim if succeeds {
    every slot in result { not @is_retired(slot) }
  }

  if @is_in_doubt { fail Problem.header_lost }
  @store.begin()
  live_slots = @live_slots()
  header.require_two_sound(@store.card, live_slots)
  if not @has_own_card() { fail Problem.wrong_card }
  @saved.refresh(edit @store.card, live_slots)
  live_slots
}

// Whether the card's newest header is this volume's, or is the one before because that one died.
fn Volume.has_own_card(edit self) -> Bool {
  found = header.search(edit @store.card)
  if found.newest == @saved { return true }

  last = @last_commit else return false
  has_died = not @store.card.is_sound(last.first_slot) and not found.by_slot.has(last.first_slot)
  has_died and found.newest == last.replaced
}

// `earlier_slots` are the ones that were live when the change began.
fn Volume.commit(edit self, replaced: Header, next: Header, earlier_slots: [Int]) {
  proved require every slot in earlier_slots { not @is_retired(slot) }
  claim if succeeds {
    every sector: Int {
      if (old @store.space).is_retiring(sector) { @is_retired(sector) }
    }
  }

  // A change that had no room hasn't begun to commit, and can be tried again.
  claim if fails problem { problem is :no_power | :worn_out }

  // Success leaves no slot behind that could have been written, so no dead slot can undo it.
  claim if succeeds {
    any Volume.live_slots returned live {
      every slot in live { write_sector(sector: slot) returned _ }
    }
  }

  live_slots = @live_slots()
  header.require_two_sound(@store.card, live_slots)
  header.clear(edit @store.card, earlier_slots.filter(slot => not live_slots.has(slot)))
  written = next.commit(edit @store.card, live_slots)
  @last_commit = Commit { replaced, first_slot: written.first_slot }
  @saved = next
  @finish_trees()

  // The death of the few slots that have the header would undo the change, so the call fails. But
  // the volume keeps the change, since a slot that goes weak could never be rid of that header.
  if written.is_cut_short { fail Problem.no_power }
}

// The change has only written to unused sectors, so the saved header still leads to all that was.
fn Volume.undo(edit self) { @reopen_trees() }

fn Volume.live_slots(self) -> List<Int> {
  claim every slot in result { not @is_retired(slot) }
  claim every slot in header.slots(@store.card) {
    result.has(slot) or @is_retired(slot) or @store.space.is_retiring(slot)
  }

  header.slots(@store.card).filter(slot => @store.space.is_in_service(slot))
}
