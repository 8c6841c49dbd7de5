import sectorfs { Fault, Findings, Impact, Range, Repair, Volume }
import ./helpers {
  damage, door, door_bytes, fill_with_files, owned_by, photo, remounted, sectors_of, sectors_where,
  van, with_loss,
}

fn damage_and_retire(edit volume: Volume, sectors: [Int], fault: Fault) -> Repair {
  damage(edit volume.card(), sectors, fault)
  volume = remounted(volume)
  repair = volume.retire(sectors)
  volume = remounted(volume)
  expect volume.check() == Findings {}
  for sector in sectors { expect volume.owner_of(sector) == :retired }
  repair
}

test "weak sectors are moved, and dead ones are reported as lost" {
  var volume = van()
  sectors = sectors_of(edit volume, 2)
  damage(edit volume.card(), [sectors[1], sectors[9]], :dead)
  expect volume.read(door) fails :dead_sector(_)
  expect damage_and_retire(edit volume, sectors, :weak) == Repair {
    moved: [door_bytes(0, 512), door_bytes(1024, 4608)],
    lost: [door_bytes(512, 1024), door_bytes(4608, 5000)],
  }

  expect volume.read_at(door, 1024, 3584) == photo(5000)[1024..4608]
  expect volume.retire(sectors) == Repair {} and volume.assess(sectors) == Impact {}
}

test "dead sectors in a row are lost as one range" {
  var volume = van()
  sectors = sectors_of(edit volume, 2)
  expect damage_and_retire(edit volume, sectors[2..4], :dead).lost == [door_bytes(1024, 2048)]
}

test "exactly the lost bytes give an error, even after the map is rebuilt" {
  var volume = remounted(with_loss())
  if each(false, true) { volume.rebuild_map(door) }
  expect volume.lost_ranges(door) == [Range(1024, 2048)]
  expect volume.read(door) fails :lost(Range { start: 1024, end: 2048 })
  expect volume.read_at(door, each(1024, 2047), 1) fails :lost(Range { start: 1024, end: 2048 })
  expect volume.read_at(door, 0, 1024) == photo(5000)[..1024]
  expect volume.read_at(door, 2048, 9999) == photo(5000)[2048..]
}

test "writing over lost bytes mends just those bytes" {
  var volume = remounted(with_loss())
  volume.write_at(door, 1100, "new")
  expect volume.lost_ranges(door) == [Range(1024, 1100), Range(1103, 2048)]
  expect volume.read_at(door, 1100, 3) == "new".bytes

  patched = sectors_where(edit volume, owner => owner is :contents(at) and at.offset == 1024)
  expect damage_and_retire(edit volume, patched, :dead).lost == [door_bytes(1100, 1103)]
  expect volume.lost_ranges(door) == [Range(1024, 2048)]
}

test "lost bytes go when they're cut off or replaced" {
  var volume = remounted(with_loss())
  volume.resize(door, 1500)
  volume.resize(door, 3000)
  expect volume.lost_ranges(door) == [Range(1024, 1500)]
  volume.write(door, photo(4000))
  expect volume.read(door) == photo(4000)
}

test "any one sector of bookkeeping can die, and nothing is lost" {
  var intact = remounted(with_loss())
  for sector in sectors_where(edit intact, owner => owner is :bookkeeping(_) | :file_map(_)) {
    var volume = copy intact
    repair = damage_and_retire(edit volume, [sector], :dead)
    expect repair == Repair { rebuilt_maps: intact.assess([sector]).file_maps }
    expect volume.read("/van/name.sig") == photo(700)
    expect volume.read_at(door, 2048, 9999) == photo(5000)[2048..]
    expect volume.lost_ranges(door) == [Range(1024, 2048)]
  }
}

test "contents can be moved even if the file's map is destroyed" {
  var volume = van()
  map = owned_by(edit volume, :file_map(2))
  volume.card().write(map[0], photo(512))
  sectors = sectors_of(edit volume, 2)
  expect damage_and_retire(edit volume, sectors[..1], :weak).rebuilt_maps == [door]
  expect volume.read(door) == photo(5000)
}

test "without its reverse map, a volume can be read but not changed" {
  var volume = van()
  nodes = owned_by(edit volume, :bookkeeping(:reverse_map))
  damage(edit volume.card(), nodes, :dead)
  volume = remounted(volume)
  expect volume.read(door) == photo(5000)
  expect volume.retire(nodes) fails :bookkeeping_lost(:reverse_map)
  expect volume.write("/new", "x") fails :bookkeeping_lost(:reverse_map)
}

test "a full card still has room to move a few weak sectors" {
  var volume = van()
  _ = fill_with_files(edit volume, photo(2000))
  sectors = sectors_of(edit volume, 2)
  expect damage_and_retire(edit volume, sectors, :weak).moved == [door_bytes(0, 5000)]
  expect volume.read(door) == photo(5000)
}

test "a retired sector isn't used again, even by a card that's filled after a format" {
  var volume = van(), page = [u8(0); 512]
  sectors = sectors_of(edit volume, 2) + [0, 1, 300, 1023]
  _ = volume.retire(sectors)
  for sector in sectors { volume.card().write(sector, photo(512)) }

  volume.remove(door)
  if each(false, true) { volume = Volume.format(volume.unmount()) }
  _ = fill_with_files(edit volume, photo(9000))
  expect volume.write("/tries every free sector", photo(1024 * 512)) fails :no_space
  for sector in sectors {
    volume.card().read(sector, edit page)
    expect volume.owner_of(sector) == :retired and page == photo(512)
  }
}
