// The header leads to everything else on the card, so writing one is what commits a change. It has
// to be found without a map, so it has a copy in each of several fixed slots.
//
// An old header leads to sectors that may have been reused. A slot that's sound never has one like
// that: if a power cut leaves it behind, it catches up before anything is reused, and it's cleared
// when it's retired.

import crc
import cursor
import ./card { Card, sector_size }
import ./owner { FileId, Structure }
import ./problem { Problem }
import ./sector_io { read_sector, write_sector }
import ./tree/tree { Address, decode_address, encode_address }

const magic = "sectorfs1"
const cleared_mark = "sectorfs: cleared"
const slot_count = 8
const checksum_at = sector_size - 4

pub data Header {
  // Counts the changes, to tell which copy is the newest.
  generation: u64,
  sector_count: u32,
  bookkeeping_sectors: u32 = 0,
  reverse_map: Address? = none,
  last_id: FileId = 0,
  catalog: Address? = none,
  name_index: Address? = none,
  loss_list: Address? = none,
  // This tells a format whether a lost part of the reverse map recorded any retired sectors.
  retired_sectors: u32 = 0,
  // Whether the volume has ever had room on both sides. An earlier version may have left it none.
  has_had_room: Bool = false,
  // How much of the room that drops have freed is still to be used.
  promised_sectors: u32 = 0,
}

// A header with no trees.
pub fn Header.blank(card: Card, generation: u64) -> Header {
  Header { generation, sector_count: u32(card.sector_count) }
}

// Returns the root of one of the shared trees, or none if that tree is empty.
pub fn Header.root_of(self, tree: Structure) -> Address? {
  match tree {
    :header => panic("the header isn't a tree")
    :reverse_map => @reverse_map
    :catalog => @catalog
    :name_index => @name_index
    :loss_list => @loss_list
  }
}

pub fn slots(card: Card) -> List<Int> {
  List.filled_by(slot_count, slot => slot * card.sector_count / slot_count)
}

// What the slots hold.
pub data Search {
  newest: Header? = none,
  // Whether a sound slot has a header. If so, nothing that `newest` leads to has been reused.
  is_confirmed: Bool = false,
  has_cleared_slot: Bool = false,
  by_slot: Map<Int, Header> = Map(),
}

pub fn search(edit card: Card) -> Search {
  var found = Search {}, page = [u8(0); sector_size]
  for slot in slots(card) {
    if not read_sector(edit card, slot, edit page) { continue }
    if decode(page) is some(header) {
      found.by_slot[slot] = header
      if card.is_sound(slot) { found.is_confirmed = true }
      if header.generation > (found.newest?.generation else 0) { found.newest = header }
    } else if page.starts_with(cleared_mark) {
      found.has_cleared_slot = true
    }
  }

  found
}

// With only one sound slot, a power cut while it's being written would leave no header to trust.
pub fn require_two_sound(card: Card, live_slots: [Int]) {
  if live_slots.count(slot => card.is_sound(slot)) < 2 { fail Problem.worn_out }
}

// Removes the headers from slots that are about to be retired.
pub fn clear(edit card: Card, leaving_slots: [Int]) {
  claim before Card.write(_, sector, _) { leaving_slots.has(sector) }
  claim if fails problem { problem is :no_power }

  var page = copy cleared_mark.bytes
  page.grow_to(sector_size, 0)
  for slot in leaving_slots { _ = write_sector(edit card, slot, page) }
}

// Brings any slot that a power cut left behind up to date. That has to come before a change, which
// may reuse the sectors that an older header leads to.
pub fn Header.refresh(self, edit card: Card, live_slots: [Int]) {
  claim before Card.write(_, sector, _) { live_slots.has(sector) }

  expected = @encode()
  var page = [u8(0); sector_size]
  behind =
    live_slots.filter(slot => not read_sector(edit card, slot, edit page) or page != expected)
  for slot in behind { _ = write_sector(edit card, slot, expected) }
}

// The first slot that got a header, and whether the power went before the rest had.
pub data Written { first_slot: Int, is_cut_short: Bool }

// The change is committed as soon as one slot has the header, since a mount may then find it.
pub fn Header.commit(self, edit card: Card, live_slots: [Int]) -> Written {
  claim before Card.write(_, sector, _) { live_slots.has(sector) }
  claim succeeds == (write_sector returned true)
  claim if fails problem { problem is :no_power | :worn_out }

  // Only a power cut keeps it from trying every slot.
  claim write_sector failed _ or every slot in live_slots { write_sector(sector: slot) returned _ }
  claim if succeeds { result.is_cut_short == (write_sector failed _) }

  page = @encode()
  var first_slot: Int? = none
  for slot in live_slots {
    invariant (first_slot is not none) == (write_sector returned true)

    is_written = write_sector(edit card, slot, page) catch problem {
      return Written { first_slot: first_slot else fail problem, is_cut_short: true }
    }

    if is_written and first_slot is none { first_slot = slot }
  }

  Written { first_slot: first_slot else fail Problem.worn_out, is_cut_short: false }
}

fn Header.encode(self) -> List<u8> {
  var page = copy magic.bytes
  page.put_le64(@generation)
  page.put_le32(@sector_count)
  page.put_le32(@bookkeeping_sectors)
  encode_address(@reverse_map, edit page)
  page.put_le32(@last_id)
  encode_address(@catalog, edit page)
  encode_address(@name_index, edit page)
  encode_address(@loss_list, edit page)
  page.put_le32(@retired_sectors)
  page.push(u8(Int(@has_had_room)))
  page.put_le32(@promised_sectors)
  page.grow_to(checksum_at, 0)
  page.put_le32(crc.crc32c(0, page))
  page
}

fn decode(page: [u8; sector_size]) -> Header? {
  if crc.crc32c(0, page[..checksum_at]) != page.load_le32(checksum_at) { return none }
  decode_fields(try page.strip_prefix(magic)) catch _ { panic("a header fits in a sector") }
}

fn decode_fields(fields: [u8]) -> Header {
  var input = cursor.new(fields)
  Header {
    generation: input.le64(),
    sector_count: input.le32(),
    bookkeeping_sectors: input.le32(),
    reverse_map: decode_address(edit input),
    last_id: input.le32(),
    catalog: decode_address(edit input),
    name_index: decode_address(edit input),
    loss_list: decode_address(edit input),
    retired_sectors: input.le32(),
    has_had_room: input.u8() != 0,
    promised_sectors: input.le32(),
  }
}
