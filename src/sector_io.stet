// The file system's only ways to the card. A bad sector is something to work around, while a loss
// of power ends the call, and must never be mistaken for damage.

import ./card { Card }
import ./problem { Problem }

// Returns false if the sector is dead.
pub fn read_sector(edit card: Card, sector: Int, edit bytes: [u8]) -> Bool {
  card.read(sector, edit bytes) catch error {
    if error is :no_power { fail Problem.no_power }
    return false
  }

  true
}

// Returns false if the sector refuses the write.
pub fn write_sector(edit card: Card, sector: Int, bytes: [u8]) -> Bool {
  card.write(sector, bytes) catch error {
    if error is :no_power { fail Problem.no_power }
    return false
  }

  true
}
