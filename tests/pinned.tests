// Exact answers, which a change that's meant to keep the behavior must leave as they are.

import sectorfs { Card, FileRange, Findings, Range, Repair, Rescue, SectorCount, Volume }
import ./helpers {
  counting, damage, fill_log, fill_with_files, owned_by, photo, remounted, sectors_where, slots,
  with_full_log, with_log,
}

test "a new card holds exactly so many photos or signatures" {
  set_time_limit(120s)
  (sector_count, size, count) =
    each<(SectorCount, Size, Int)>((65_536, 200_000, 160), (8192, 3000, 900))
  var volume = Volume.format(Card(sector_count))
  expect fill_with_files(edit volume, photo(size)) == count
}

test "a full log has exactly so many bytes, and a drop gives exactly so many back" {
  set_time_limit(120s)
  var volume = with_full_log(8192)
  expect volume.info("/log")?.size == 3_305_400
  volume.drop_start("/log", 65_536)
  expect volume.free_bytes() == 339_456
  expect volume.write("/big", photo(1_000_000)) fails :no_space
  expect volume.free_bytes() == 339_456

  volume = remounted(volume)
  expect volume.free_bytes() == 339_456
  expect fill_log(edit volume).size == 296_400
}

test "a format forgets the room that a drop promised" {
  set_time_limit(120s)
  var volume = with_full_log(8192), fresh = Volume.format(Card(8192))
  volume.drop_start("/log", 65_536)
  volume = Volume.format(volume.unmount())
  expect volume.list("/").is_empty() and volume.free_bytes() == fresh.free_bytes()
}

test "a drop checks its number before it finds that the card is worn out" {
  var volume = with_log(5000)
  damage(edit volume.card(), slots[1..], :weak)
  volume.drop_start("/log", 0)
  expect volume.drop_start("/log", 100) fails :not_whole_sectors
  expect volume.drop_start("/log", 512) fails :worn_out
  expect volume.read("/log") == counting(5000)
}

fn only_map_sector(edit volume: Volume) -> Int {
  [sector] = owned_by(edit volume, :file_map(1)) else panic("the log's map is one sector")
  sector
}

test "a rebuild after a drop keeps a sound map where it is, and moves a weak one" {
  var volume = with_log(5000)
  volume.drop_start("/log", 1024)
  map = only_map_sector(edit volume)
  volume.rebuild_map("/log")
  expect only_map_sector(edit volume) == map

  volume.card().damage(map, :weak)
  volume.rebuild_map("/log")
  expect only_map_sector(edit volume) != map and volume.owner_of(map) is none
  volume = remounted(volume)
  expect volume.read("/log") == counting(5000)[1024..]
  expect volume.check() == Findings { failing_sectors: [map] }
}

test "a log whose map dies after a drop is named by a check, and can be removed" {
  var volume = with_log(5000)
  volume.drop_start("/log", 1024)
  map = only_map_sector(edit volume)
  volume.card().damage(map, :dead)
  expect volume.check() == Findings { failing_sectors: [map], destroyed_maps: ["/log"] }

  volume.remove("/log")
  expect sectors_where(edit volume, owner => owner.file() is not none).is_empty()
  expect volume.check() == Findings { failing_sectors: [map] }
}

test "a catalog that dies while it's mounted stops a check, but can be mended" {
  var volume = with_log(5000)
  catalog = owned_by(edit volume, :bookkeeping(:catalog))
  expect catalog.size == 2
  damage(edit volume.card(), catalog, :dead)
  expect volume.check() fails :bookkeeping_lost(:catalog)
  expect volume.retire(catalog) == Repair {}

  volume = remounted(volume)
  expect volume.check() == Findings {} and volume.read("/log") == counting(5000)
}

test "a rescue by the file's own map gives losses and gaps at their offsets after a drop" {
  var source = with_log(5000), target = Volume.format(Card(1024))
  source.resize("/log", 8192)
  source.drop_start("/log", 1024)
  dead = sectors_where(edit source, owner => {
    (owner is :contents(at) and at.offset == 512) or owner == :bookkeeping(:reverse_map)
  })

  damage(edit source.card(), dead, :dead)
  source = remounted(source)
  lost = FileRange { path: "/log", bytes: Range(512, 1024) }
  expect target.rescue_from(edit source, "/") == Rescue { file_count: 1, lost: [lost] }
  expect target.info("/log")?.size == 7168
  expect target.read_at("/log", 0, 512) == counting(5000)[1024..1536]
  expect target.read_at("/log", 1024, 9999) == counting(5000)[2048..] + List.filled(3192, u8(0))
}
