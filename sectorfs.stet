// A file system for cards that develop bad sectors. It knows who owns every sector, so it can name
// what a bad one damaged, move what's still readable, and rebuild a file's map.

pub module

import ./src/card
import ./src/catalog
import ./src/file_map
import ./src/owner
import ./src/problem
import ./src/range
import ./src/volume

pub const sector_size = card.sector_size
pub const max_file_size = file_map.max_file_size
pub const max_read_size = volume.max_read_size

pub type Volume = volume.Volume
pub type Problem = problem.Problem
pub type Range = range.Range
pub type Info = volume.Info
pub type Kind = catalog.Kind

pub type FileRange = volume.FileRange
pub type Impact = volume.Impact
pub type Repair = volume.Repair
pub type Rescue = volume.Rescue
pub type Findings = volume.Findings

pub type Owner = owner.Owner
pub type FileId = owner.FileId
pub type FilePosition = owner.FilePosition
pub type Structure = owner.Structure

pub type Card = card.Card
pub type CardError = card.CardError
pub type Fault = card.Fault
pub type SectorCount = card.SectorCount
