// The nodes of a B+ tree, and how one is laid out in a sector: a byte for its level, a byte for the
// number of entries, and then the entries. Numbers are little-endian.

part of tree

const capacity = sector_size - 2
const link_size = 24

pub data TreeKey { group: u32, position: Int }

TreeKey is Ordered

// What a tree's leaves hold.
pub trait Record: Owned + Copy {
  // How a call fails if it needs a node of this tree that can't be read.
  const if_lost: Problem

  key(self) -> TreeKey uses nothing
  encoded_size(self) -> Int uses nothing
  encode(self, edit out: List<u8>) uses nothing
  decode(edit input: Cursor) -> Self? fails cursor.Error uses nothing
}

// Where a node's copies are. If it has only one, `second` is the same as `first`. The checksum is
// kept here and not in the node, so a sector that holds an older node isn't mistaken for this one.
pub data Address { first: u32, second: u32, checksum: u32 }

pub fn Address.new(first: Int, second: Int, page: [u8]) -> Address {
  Address { first: u32(first), second: u32(second), checksum: crc.crc32c(0, page) }
}

pub fn Address.sectors(self) -> List<Int> {
  if @first == @second { [@first] } else { [@first, @second] }
}

// Sector 0 never holds a node, so it stands for none.
pub fn encode_address(address: Address?, edit out: List<u8>) {
  known = address else Address { first: 0, second: 0, checksum: 0 }
  out.put_le32(known.first)
  out.put_le32(known.second)
  out.put_le32(known.checksum)
}

pub fn decode_address(edit input: Cursor) -> Address? {
  address = Address { first: input.le32(), second: input.le32(), checksum: input.le32() }
  if address.first == 0 { none } else { address }
}

// A leaf is at level 0 and has only records. A branch has only links. Neither is saved empty.
data Node<R: Record> { level: u8, records: List<R> = [], links: List<Link<R>> = [] }

// Leads to a node, and keeps that node in memory once it has been read.
data Link<R: Record> {
  // Exactly the least key below this link, so a search never has to back up to an earlier leaf.
  key: TreeKey,
  address: Address? = none,
  node: Node<R>? = none,
  is_changed: Bool = false,
}

fn Node.is_leaf(self) -> Bool { @level == 0 }

fn Node.entry_count(self) -> Int { @records.size + @links.size }

fn Node.least_key(self) -> TreeKey {
  if @is_leaf() { @records[0].key() } else { @links[0].key }
}

fn Node.used_bytes(self) -> Int {
  @records.sum(record => record.encoded_size()) + @links.size * link_size
}

fn Node.encode(self) -> List<u8> {
  require @used_bytes() <= capacity

  var page = List<u8>()
  page.reserve(sector_size)
  page.push(@level)
  page.push(u8(@entry_count()))
  for record in @records { record.encode(edit page) }
  for link in @links {
    page.put_le32(link.key.group)
    page.put_le64(u64(link.key.position))
    encode_address(link.address, edit page)
  }

  page.grow_to(sector_size, 0)
  page
}

// Returns none if the page isn't a node of this kind of tree.
fn decode_node<R: Record>(page: [u8]) -> Node<R>? {
  var input = cursor.new(page)
  decode_fields<R>(edit input) catch cursor.Error(_) { none }
}

fn decode_fields<R: Record>(edit input: Cursor) -> Node<R>? {
  var node = Node<R> { level: input.u8() }
  for _ in 0..input.u8() {
    if node.is_leaf() {
      node.records.push(try R.decode(edit input))
    } else {
      key = TreeKey { group: input.le32(), position: try Int.of(input.le64()) }
      node.links.push(Link { key, address: try decode_address(edit input) })
    }
  }

  if node.entry_count() == 0 { none } else { node }
}

// Returns false if the sector is dead, or doesn't hold this node.
fn Address.read_copy(self, edit card: Card, sector: Int, edit page: [u8]) -> Bool {
  read_sector(edit card, sector, edit page) and crc.crc32c(0, page) == @checksum
}

pub fn Address.bad_copies(self, edit card: Card) -> List<Int> {
  var page = [u8(0); sector_size]
  @sectors().filter(sector => not @read_copy(edit card, sector, edit page))
}

fn read_node<R: Record>(edit card: Card, address: Address) -> Node<R> {
  var page = [u8(0); sector_size]
  is_read = address.sectors().any(sector => address.read_copy(edit card, sector, edit page))
  if not is_read { fail R.if_lost }
  decode_node<R>(page) else fail R.if_lost
}
