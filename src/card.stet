// A simulated memory card, whose sectors can be made to fail and whose power can be cut.

pub const sector_size = 512

// The card's memory is allocated a chunk at a time, when that chunk is first written.
const chunk_sectors = 128

// Sector numbers take 32 bits, as on an SD card. A smaller card couldn't hold a useful volume.
pub type SectorCount = Int where 128 <= it <= 0xffff_ffff

// A weak sector can still be read, and a dead one can't. Neither can be written.
pub type Fault = weak | dead

pub type CardError = bad_sector | no_power

pub type Card {
  pub readonly sector_count: SectorCount,
  // How many reads and writes of a sector have been tried.
  pub readonly reads: Int = 0,
  pub readonly writes: Int = 0,
  chunks: Map<Int, List<u8>> = Map(),
  faults: Map<Int, Fault> = Map(),
  power: Power = :on,
}

type Power = on | cut_after(Size) | off

pub fn Card.new(sector_count: SectorCount) -> Card { Card { sector_count } }

pub fn Card.has_sector(self, sector: Int) -> Bool { 0 <= sector < @sector_count }

// A sector that was never written holds zeros. One that the card doesn't have counts as bad.
pub fn Card.read(edit self, sector: Int, edit bytes: [u8]) fails CardError {
  require bytes.size == sector_size

  if @power is :off { fail :no_power }
  @reads += 1
  if not @has_sector(sector) or @faults.get(sector) is some(:dead) { fail :bad_sector }

  chunk = @chunks.get(sector / chunk_sectors) else return bytes.fill(0)
  bytes.copy_from(chunk.chunk(sector % chunk_sectors, sector_size))
}

pub fn Card.write(edit self, sector: Int, bytes: [u8]) fails CardError {
  require bytes.size == sector_size

  match @power {
    :on => {}
    :off => fail :no_power
    :cut_after(left) => @power = if left == 0 { :off } else { :cut_after(left - 1) }
  }

  @writes += 1
  is_torn = @power is :off
  if not @has_sector(sector) or @faults.has(sector) {
    fail if is_torn { :no_power } else { :bad_sector }
  }

  edit chunk = @chunks.get_or_insert_by(sector / chunk_sectors, blank_chunk)
  edit stored = chunk.chunk(sector % chunk_sectors, sector_size)
  if is_torn {
    stored.fill(0xff)
    fail :no_power
  }

  stored.copy_from(bytes)
}

fn blank_chunk() -> List<u8> { List.filled(chunk_sectors * sector_size, u8(0)) }

// Makes a sector fail from now on. A dead sector stays dead.
pub fn Card.damage(edit self, sector: Int, fault: Fault) {
  require @has_sector(sector)

  if @faults.get(sector) is not some(:dead) { @faults[sector] = fault }
}

// Whether the sector is neither weak nor dead.
pub fn Card.is_sound(self, sector: Int) -> Bool { @has_sector(sector) and not @faults.has(sector) }

// The card's health report: its weak and dead sectors, in order.
pub fn Card.failing_sectors(self) -> List<Int> { @faults.keys().sorted() }

// Lets this many more writes through. The next one leaves its sector erased, and after that every
// read and write fails until the power is restored.
pub fn Card.cut_power_after(edit self, writes: Size) { @power = :cut_after(writes) }

pub fn Card.restore_power(edit self) { @power = :on }
