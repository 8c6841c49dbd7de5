import ./sample_record { Sample, key_of }

const samples = [Sample { number: 1, padding: 255 }, Sample { number: 2, padding: 249 }]

test "a node is read from whichever copy is good" {
  page = Node { level: 0, records: samples.list() }.encode()
  address = Address(3, 90, page)
  var card = Card(128)
  for sector in address.sectors() { card.write(sector, page) }

  (garbled, dead) = each((3, 90), (90, 3))
  card.write(garbled, Node { level: 0, records: [samples[0]] }.encode())
  expect read_node<Sample>(edit card, address).records == samples

  card.damage(dead, :dead)
  expect read_node<Sample>(edit card, address) fails :map_destroyed
}

test "a branch reads back as it was written" (position: Size, checksum: u32) {
  link = Link<Sample> { key: key_of(position), address: Address { first: 1, second: 2, checksum } }
  node = Node { level: 3, links: List.filled(capacity / link_size, link) }
  expect decode_node<Sample>(node.encode()) == node
}

test "a page that's empty or overfull isn't a node, even with the right checksum" {
  page = [each(u8(0), 0xff); sector_size]
  var card = Card(128)
  card.write(1, page)
  expect read_node<Sample>(edit card, Address(1, 1, page)) fails :map_destroyed
}

test "a loss of power isn't reported as damage" {
  page = [u8(0); sector_size]
  var card = Card(128)
  card.cut_power_after(0)
  expect card.write(1, page) fails :no_power
  expect read_node<Sample>(edit card, Address(1, 1, page)) fails :no_power
}
