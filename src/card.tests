const zeros = [u8(0); sector_size]
const ones = [u8(1); sector_size]
const twos = [u8(2); sector_size]

fn Card.contents(edit self, sector: Int) -> [u8; sector_size] {
  var bytes = [u8(9); sector_size]
  @read(sector, edit bytes)
  bytes
}

test "a sector holds what was last written, or else zeros" {
  var card = Card.new(0xffff_ffff)
  sector = each(0, 127, 128, 0xffff_fffd)
  card.write(sector, ones)
  card.write(sector, twos)
  expect card.contents(sector) == twos
  expect card.contents(sector + 1) == zeros
  expect card.reads == 2 and card.writes == 2
}

test "a sector that the card doesn't have is refused" {
  var card = Card.new(128)
  sector = each(-1, 128)
  expect card.contents(sector) fails :bad_sector
  expect card.write(sector, ones) fails :bad_sector
}

test "a weak sector can only be read, and a dead one stays dead" {
  var card = Card.new(128)
  card.write(5, ones)
  card.damage(5, :weak)
  expect card.write(5, twos) fails :bad_sector
  expect card.contents(5) == ones

  card.damage(5, :dead)
  card.damage(5, :weak)
  card.damage(2, :weak)
  expect card.contents(5) fails :bad_sector
  expect card.failing_sectors() == [2, 5]
}

test "a power cut ruins the sector that's being written, and stops the rest" {
  var card = Card.new(128)
  card.cut_power_after(1)
  card.write(0, ones)
  expect card.write(1, ones) fails :no_power
  expect card.write(2, ones) fails :no_power
  expect card.contents(0) fails :no_power

  card.restore_power()
  expect card.contents(0) == ones
  expect card.contents(1) == [u8(0xff); sector_size]
  expect card.contents(2) == zeros
}
