// A file system for cards that develop bad sectors. It knows who owns every sector, so it can name
// what a bad one damaged, move what's still readable, and rebuild a file's map.

pub module

import ./src/card

pub const sector_size = card.sector_size

pub type Card = card.Card
pub type CardError = card.CardError
pub type Fault = card.Fault
pub type SectorCount = card.SectorCount
