// The header leads to everything else on the card, so writing one is what commits a change. It has
// to be found without a map, so it has a copy in each of several fixed slots.

import crc
import cursor
import ./card { Card, sector_size }
import ./owner { FileId }
import ./problem { Problem }
import ./sector_io { read_sector, write_sector }
import ./tree { Address, decode_address, encode_address }

const magic = "sectorfs1"
const slot_count = 8
const checksum_at = sector_size - 4

pub data Header {
  // Counts the changes, to tell which copy is the newest.
  generation: u64,
  sector_count: u32,
  bookkeeping_sectors: u32 = 0,
  reverse_map: Address? = none,
  last_id: FileId = 0,
  catalog: Address? = none,
  name_index: Address? = none,
  loss_list: Address? = none,
}

// A header with no trees.
pub fn Header.blank(card: Card, generation: u64) -> Header {
  Header { generation, sector_count: u32(card.sector_count) }
}

pub fn slots(card: Card) -> List<Int> {
  List.filled_by(slot_count, slot => slot * card.sector_count / slot_count)
}

pub fn read_newest(edit card: Card) -> Header? {
  var found = List<Header>(), page = [u8(0); sector_size]
  for slot in slots(card) {
    if not read_sector(edit card, slot, edit page) { continue }
    header = decode(page) catch _ { panic("a header fits in a sector") }
    found.push(header else continue)
  }

  found.max_by(header => header.generation)
}

// Brings any slot that a power cut left behind up to date. That has to come before a change, which
// may reuse the sectors that an older header leads to.
pub fn Header.refresh(self, edit card: Card, live_slots: [Int]) {
  expected = @encode()
  var page = [u8(0); sector_size]
  behind =
    live_slots.filter(slot => not read_sector(edit card, slot, edit page) or page != expected)
  if behind.size == live_slots.size { fail Problem.wrong_card }
  failed = behind.count(slot => not write_sector(edit card, slot, expected))

  // With only one copy, a power cut while it's being replaced would lose the whole volume.
  if live_slots.size - failed < 2 { fail Problem.worn_out }
}

// The change is committed as soon as one slot has the header, whatever happens to the others.
pub fn Header.commit(self, edit card: Card, live_slots: [Int]) {
  page = @encode()
  var is_committed = false
  for slot in live_slots {
    is_written = write_sector(edit card, slot, page) catch problem {
      if is_committed { return }
      fail problem
    }

    if is_written { is_committed = true }
  }

  if not is_committed { fail Problem.worn_out }
}

fn Header.encode(self) -> List<u8> {
  var page = copy magic.bytes
  page.put_le64(@generation)
  page.put_le32(@sector_count)
  page.put_le32(@bookkeeping_sectors)
  encode_address(@reverse_map, edit page)
  page.put_le32(@last_id)
  encode_address(@catalog, edit page)
  encode_address(@name_index, edit page)
  encode_address(@loss_list, edit page)
  page.grow_to(checksum_at, 0)
  page.put_le32(crc.crc32c(0, page))
  page
}

fn decode(page: [u8; sector_size]) -> Header? {
  if crc.crc32c(0, page[..checksum_at]) != page.load_le32(checksum_at) { return none }
  var input = cursor.new(try page.strip_prefix(magic))
  Header {
    generation: input.le64(),
    sector_count: input.le32(),
    bookkeeping_sectors: input.le32(),
    reverse_map: decode_address(edit input),
    last_id: input.le32(),
    catalog: decode_address(edit input),
    name_index: decode_address(edit input),
    loss_list: decode_address(edit input),
  }
}
