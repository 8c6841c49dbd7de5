// Copying what's left of a failing card to another.

import sectorfs { Card, FileRange, Owner, Range, Rescue, SectorCount, Structure, Volume }
import ./helpers { photo, remounted, sectors_of, sectors_where, slots, van }

fn blank(sector_count: SectorCount = 1024) -> Volume { Volume.format(Card(sector_count)) }

// Returns a new mount of the card, on which the sectors are dead.
fn without(take volume: Volume, sectors: [Int]) -> Volume {
  for sector in sectors { volume.card().damage(sector, :dead) }
  Volume.mount_lossy(volume.unmount())
}

fn owned_by(edit volume: Volume, wanted: Owner) -> List<Int> {
  sectors_where(edit volume, owner => owner == wanted)
}

fn holding(edit volume: Volume, offset: Int) -> List<Int> {
  sectors_where(edit volume, owner => owner is :contents(position) and position.offset == offset)
}

fn without_all(take volume: Volume, structure: Structure) -> Volume {
  sectors = owned_by(edit volume, :bookkeeping(structure))
  without(volume, sectors)
}

// Kills and retires the sector that holds this byte of the only file.
fn lose(edit volume: Volume, offset: Int) {
  sectors = holding(edit volume, offset)
  volume = without(volume, sectors)
  _ = volume.retire(sectors)
}

fn losses(path: Str, ranges: [Range]) -> List<FileRange> {
  ranges.map(bytes => FileRange { path, bytes })
}

// A read-only card, whose file has old losses, dead sectors and no map.
fn worn_out() -> Volume {
  var volume = blank()
  volume.write("/a", photo(5000))
  lose(edit volume, 512)
  volume.write_at("/a", 600, "xy")
  dead = holding(edit volume, 1024) + holding(edit volume, 4608)
  for sector in 0..1024 { volume.card().damage(sector, :weak) }
  maps = owned_by(edit volume, :file_map(1))
  without(volume, dead + maps)
}

const worn_losses = [Range(512, 600), Range(602, 1536), Range(4608, 5000)]

test "old losses and dead sectors are reported together, from a card that can only be read" {
  var source = worn_out()
  expect source.preview_rescue() == Rescue { file_count: 1, lost: losses("/a", worn_losses) }
}

// Two files end in gaps, and the second has no map.
fn without_a_map() -> Volume {
  var volume = blank()
  for path in ["/a", "/b"] { volume.write(path, photo(1024)) }
  for path in ["/a", "/b"] { volume.resize(path, 4096) }
  maps = owned_by(edit volume, :file_map(2))
  without(volume, maps)
}

test "the reverse map stands in for a file's map, gaps and all" {
  var source = without_a_map()
  expect source.preview_rescue() == Rescue { file_count: 2 }
}

test "a file that neither map is left for is all lost" {
  var source = without_all(without_a_map(), :reverse_map)
  expect source.preview_rescue() == Rescue { file_count: 2, lost: losses("/b", [Range(0, 4096)]) }
}

test "losses are in order of path, and then of offset" {
  var source = van()
  source.write("/van.txt", "x")
  dead = sectors_of(edit source, 3) + holding(edit source, 0) + holding(edit source, 2048)
  source = without(source, dead)
  expect source.preview_rescue().lost.map(range => "{range}") == [
    "/van.txt bytes 0..1",
    "/van/door.jpg bytes 0..512",
    "/van/door.jpg bytes 2048..2560",
    "/van/name.sig bytes 0..700",
  ]
}

fn without_loss_list() -> Volume {
  var volume = blank()
  volume.write("/a", photo(2048))
  lose(edit volume, 512)
  volume.resize("/a", 4096)
  without_all(volume, :loss_list)
}

fn in_doubt() -> Volume {
  var volume = van()
  volume.card().damage(slots[0], :weak)
  without(volume, slots[1..])
}

test "a rescue is refused if the list of losses is unreadable" {
  var source = without_loss_list()
  expect source.preview_rescue() fails :bookkeeping_lost(:loss_list)
}

test "a rescue is refused if the header is in doubt" {
  var source = in_doubt()
  expect source.preview_rescue() fails :header_lost
}

test "a card with no power isn't taken for a damaged one, even if it has no contents to read" {
  var source = each(van(), blank())
  source.card().cut_power_after(0)
  expect source.card().write(1000, photo(512)) fails :no_power
  expect source.preview_rescue() fails :no_power
}

test "a card that was changed elsewhere isn't read through the old volume's maps" {
  var source = van(), elsewhere = remounted(source)
  elsewhere.remove("/van/door.jpg")
  elsewhere.write("/other", photo(9000))
  source.card() = elsewhere.unmount()
  expect source.preview_rescue() fails :wrong_card
}
