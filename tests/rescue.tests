// Copying what's left of a failing card to another.

import sectorfs {
  Card, FileRange, Findings, Info, Range, Rescue, SectorCount, Structure, Volume, max_file_size,
}
import ./helpers {
  card_with_dead, damage, names_in, numbers, owned_by, photo, remounted, sectors_of, sectors_where,
  slots, van,
}

fn blank(sector_count: SectorCount = 1024) -> Volume { Volume.format(Card(sector_count)) }

// Returns a new mount of the card, on which the sectors are dead.
fn mount_with_dead(volume: Volume, sectors: [Int]) -> Volume {
  Volume.mount_lossy(card_with_dead(volume, sectors))
}

fn holding(edit volume: Volume, offset: Int) -> List<Int> {
  sectors_where(edit volume, owner => owner is :contents(position) and position.offset == offset)
}

fn mount_with_lost(take volume: Volume, structure: Structure) -> Volume {
  sectors = owned_by(edit volume, :bookkeeping(structure))
  mount_with_dead(volume, sectors)
}

// Kills and retires the sector that holds this byte of the only file.
fn lose(edit volume: Volume, offset: Int) {
  sectors = holding(edit volume, offset)
  volume = mount_with_dead(volume, sectors)
  _ = volume.retire(sectors)
}

fn losses(path: Str, ranges: [Range]) -> List<FileRange> {
  ranges.map(bytes => FileRange { path, bytes })
}

// Rescues into a folder, and checks all that has to hold of any rescue.
fn rescue(edit source: Volume, edit target: Volume, folder: Str = "/") -> Rescue {
  writes = source.card().writes
  preview = source.preview_rescue()
  expect source.preview_rescue_lossy() == preview
  expect target.rescue_from(edit source, folder) == preview
  expect source.card().writes == writes
  expect_healthy(edit target)
  preview
}

fn rescue_lossy(edit source: Volume, edit target: Volume) -> Rescue {
  writes = source.card().writes
  preview = source.preview_rescue_lossy()
  expect target.rescue_from_lossy(edit source, "/") == preview
  expect source.card().writes == writes
  expect_healthy(edit target)
  preview
}

fn expect_healthy(edit volume: Volume) {
  expect volume.check() == Findings {}
  volume = Volume.mount(volume.unmount())
  expect volume.check() == Findings {}
}

test "folders and files keep their names, sizes and bytes, and gaps take no room" {
  var source = blank(8192), target = blank()
  for folder in ["/van", "/empty"] { source.make_folder(folder) }
  source.write("/van/door.jpg", photo(200_000))
  source.write("/none", "")
  source.write("/big", "abc")
  source.resize("/big", max_file_size)
  source = remounted(source)
  target.write("/keep", photo(900))
  target.make_folder("/old")

  expect rescue(edit source, edit target, "/old") == Rescue { file_count: 3 }
  expect target.list("/old") == source.list("/") and target.list("/old").size == 4
  expect target.list("/old/van") == source.list("/van") and target.list("/old/empty").is_empty()
  expect target.read("/old/van/door.jpg") == photo(200_000) and target.read("/old/none").is_empty()
  expect target.read_at("/old/big", 0, 5) == ['a', 'b', 'c', 0, 0]
  expect target.read_at("/old/big", max_file_size - 2, 5) == [0, 0]
  expect names_in(edit target, "/") == ["keep", "old"] and target.read("/keep") == photo(900)
  expect target.rescue_from(edit source, "/old") fails :not_empty("/old")
}

test "a rescue needs an empty folder" {
  var source = van(), target = van()
  writes = target.card().writes
  expect target.rescue_from(edit source, "/") fails :not_empty("/")
  expect target.rescue_from(edit source, "/old") fails :not_found("/old")
  expect target.rescue_from(edit source, "/van/name.sig") fails :not_a_folder("/van/name.sig")
  expect target.rescue_from(edit source, "/van/..") fails :bad_path("/van/..")
  expect target.card().writes == writes
}

test "a file of several megabytes is copied whole, with its last bytes at the 2 TiB limit" {
  var source = blank(32_768), target = blank(32_768)
  bytes = photo(5_000_000)
  source.write("/a", bytes)
  source.write_at("/a", max_file_size - 3, "end")
  expect rescue(edit source, edit target) == Rescue { file_count: 1 }
  expect target.read_at("/a", 0, bytes.size) == bytes
  expect target.read_at("/a", max_file_size - 4, 9) == [0, 'e', 'n', 'd']
}

test "the two cards can be of any sizes" {
  var source = blank(each(128, 0xffff_ffff)), target = blank(each(128, 0xffff_ffff))
  source.write("/a", photo(5000))
  expect rescue(edit source, edit target) == Rescue { file_count: 1 }
  expect target.read("/a") == photo(5000)
}

test "retired sectors belong to their own card" {
  var source = van(), target = blank()
  _ = source.retire([40, 41, 700])
  _ = target.retire([33, 500])
  expect rescue(edit source, edit target) == Rescue { file_count: 2 }
  expect owned_by(edit target, :retired) == [33, 500]
}

// A read-only card, whose file has old losses, dead sectors and no map.
fn worn_out() -> Volume {
  var volume = blank()
  volume.write("/a", photo(5000))
  lose(edit volume, 512)
  volume.write_at("/a", 600, "xy")
  dead = holding(edit volume, 1024) + holding(edit volume, 4608)
  damage(edit volume.card(), numbers(0, 1024), :weak)
  maps = owned_by(edit volume, :file_map(1))
  mount_with_dead(volume, dead + maps)
}

const worn_losses = [Range(512, 600), Range(602, 1536), Range(4608, 5000)]

test "old losses and dead sectors are reported together, from a card that can only be read" {
  var source = worn_out(), target = blank()
  expect rescue(edit source, edit target)
    == Rescue { file_count: 1, lost: losses("/a", worn_losses) }
  expect_worn_copy(edit target)

  target.write_at("/a", 0, photo(5000))
  expect target.lost_ranges("/a").is_empty() and target.read("/a") == photo(5000)
}

fn expect_worn_copy(edit volume: Volume) {
  expect volume.list("/") == [Info { name: "a", kind: :file, size: 5000 }]
  expect volume.lost_ranges("/a") == worn_losses
  expect volume.read_at("/a", 700, 1) fails :lost(Range { start: 602, end: 1536 })
  expect volume.read_at("/a", 0, 512) == photo(5000)[..512]
  expect volume.read_at("/a", 600, 2) == "xy".bytes
  expect volume.read_at("/a", 1536, 3072) == photo(5000)[1536..4608]
}

test "a power cut at any write leaves the new volume empty, or with the whole copy" {
  var source = worn_out(), start = blank(), finished = blank(), not_begun = 0
  _ = finished.rescue_from(edit source, "/")
  all_writes = finished.card().writes - start.card().writes
  for writes in 0..all_writes {
    var target = copy start
    target.card().cut_power_after(writes)
    expect target.rescue_from(edit source, "/") fails :no_power
    target.card().restore_power()
    var mounted = remounted(target)
    expect mounted.check() == Findings {}
    if mounted.list("/").is_empty() {
      not_begun += 1
      _ = rescue(edit source, edit target)
    } else {
      expect_worn_copy(edit mounted)
    }

    expect_worn_copy(edit target)
  }

  expect 0 < not_begun < all_writes
}

test "a card whose ends are dead is rescued whole, but only where there's room" {
  var source = blank(65_536), target = blank(65_536), small = blank(8192)
  pixels = photo(200_060)
  for number in 0..60 {
    source.write("/{number}.jpg", pixels[number..number + 200_000])
    source.write("/{number}.sig", pixels[number..number + 3000])
  }

  source = mount_with_dead(source, List.filled_by(32, at => if at < 16 { at } else { 65_504 + at }))
  expect rescue(edit source, edit target) == Rescue { file_count: 120 }
  for number in 0..60 {
    expect target.read("/{number}.jpg") == pixels[number..number + 200_000]
    expect target.read("/{number}.sig") == pixels[number..number + 3000]
  }

  expect small.rescue_from(edit source, "/") fails :no_space
  var mounted = remounted(small)
  expect small.list("/").is_empty() and mounted.list("/").is_empty()
  expect small.check() == Findings {} and small.free_bytes() == mounted.free_bytes()
}

// Two files end in gaps, and the second has no map.
fn without_a_map() -> Volume {
  var volume = blank()
  for path in ["/a", "/b"] { volume.write(path, photo(1024)) }
  for path in ["/a", "/b"] { volume.resize(path, 4096) }
  maps = owned_by(edit volume, :file_map(2))
  mount_with_dead(volume, maps)
}

test "the reverse map stands in for a file's map, gaps and all" {
  var source = without_a_map(), target = blank()
  expect rescue(edit source, edit target) == Rescue { file_count: 2 }
  for path in ["/a", "/b"] {
    expect target.read(path) == photo(1024) + List.filled(3072, u8(0))
  }
}

test "a file that neither map is left for is all lost" {
  var source = mount_with_lost(without_a_map(), :reverse_map), target = blank()
  all = Range(0, 4096)
  expect rescue(edit source, edit target) == Rescue { file_count: 2, lost: losses("/b", [all]) }
  expect target.read("/a") == photo(1024) + List.filled(3072, u8(0))
  expect target.info("/b")?.size == 4096 and target.lost_ranges("/b") == [all]
}

test "losses are in order of path, and then of offset" {
  var source = van()
  source.write("/van.txt", "x")
  dead = sectors_of(edit source, 3) + holding(edit source, 0) + holding(edit source, 2048)
  source = mount_with_dead(source, dead)
  expect source.preview_rescue().lost.map(range => "{range}") == [
    "/van.txt bytes 0..1",
    "/van/door.jpg bytes 0..512",
    "/van/door.jpg bytes 2048..2560",
    "/van/name.sig bytes 0..700",
  ]
}

fn small_van() -> Volume {
  var volume = blank()
  volume.make_folder("/van")
  volume.write("/van/a", photo(1000))
  volume.write("/van/none", "")
  volume
}

test "losing the name index costs nothing" {
  var source = mount_with_lost(small_van(), :name_index), target = blank()
  expect rescue(edit source, edit target) == Rescue { file_count: 2 }
  expect names_in(edit target, "/") == ["van"] and names_in(edit target, "/van") == ["a", "none"]
  expect target.read("/van/a") == photo(1000) and target.read("/van/none").is_empty()
}

test "a file that has lost its name is found by the reverse map, and ends with its last sector" {
  var source = mount_with_lost(small_van(), :catalog), target = blank()
  expect rescue(edit source, edit target)
    == Rescue { file_count: 1, nameless: ["/lost+found/2"], has_lost_names: true }
  expect names_in(edit target, "/") == ["lost+found"]
  expect target.list("/lost+found") == [Info { name: "2", kind: :file, size: 1024 }]
  expect target.read("/lost+found/2").starts_with(photo(1000))
}

test "names can be lost with nothing to put in lost+found" {
  var source = blank(), target = blank()
  source.write("/none", "")
  source = mount_with_lost(source, :catalog)
  expect rescue(edit source, edit target) == Rescue { has_lost_names: true }
  expect target.list("/").is_empty()
}

test "a file that has lost its name keeps its gaps and its losses" {
  var source = blank(), target = blank()
  source.write("/a", photo(1536))
  source.write_at("/a", 2048, photo(1024))
  for offset in [512, 2560] { lose(edit source, offset) }
  source = mount_with_lost(source, :catalog)
  expect rescue(edit source, edit target).lost
    == losses("/lost+found/1", [Range(512, 1024), Range(2560, 3072)])
  expect target.info("/lost+found/1")?.size == 3072
  expect target.read_at("/lost+found/1", 1024, 1536)
    == concat([photo(1536)[1024..], [u8(0); 512], photo(1024)[..512]])
}

test "a file that has lost its name and its end doesn't look whole" {
  var source = blank(), target = blank()
  source.write("/a", photo(1000))
  lose(edit source, 512)
  source = mount_with_lost(source, :catalog)
  (path, end) = ("/lost+found/1", Range(512, 1000))
  expect rescue(edit source, edit target)
    == Rescue { file_count: 1, lost: losses(path, [end]), nameless: [path], has_lost_names: true }
  expect target.info(path)?.size == 1000 and target.lost_ranges(path) == [end]
  expect target.read(path) fails :lost(Range { start: 512, end: 1000 })
  expect target.read_at(path, 0, 512) == photo(1000)[..512]
}

test "a file that has lost its name and all its sectors isn't copied" {
  var source = blank(), target = blank()
  source.write("/a", photo(500))
  lose(edit source, 0)
  source = mount_with_lost(source, :catalog)
  expect rescue(edit source, edit target) == Rescue { has_lost_names: true }
}

test "a mounted volume still has the names that it read before they died" {
  var source = small_van(), target = blank()
  nodes = owned_by(edit source, :bookkeeping(:catalog))
  damage(edit source.card(), nodes, :dead)

  expect rescue(edit source, edit target) == Rescue { file_count: 2 }
}

// The names of `/van` and of its first six files are in sectors 22 and 8190.
fn signatures() -> Volume {
  var volume = blank(8192)
  volume.make_folder("/van")
  for number in 0..40 {
    volume.write("/van/{number}.sig", photo(1040)[number..number + 1000])
  }

  volume.make_folder("/lost+found")
  volume
}

test "a folder that has lost its name keeps what's named in it" {
  var source = mount_with_dead(signatures(), [22, 8190]), target = blank()
  nameless = List.filled_by(7, at => "/lost+found.1/{at + 1}")
  expect rescue(edit source, edit target)
    == Rescue { file_count: 40, nameless, has_lost_names: true }
  expect names_in(edit target, "/") == ["lost+found", "lost+found.1"]
  expect target.list("/lost+found").is_empty()
  expect target.list("/lost+found.1").size == 7 and target.list("/lost+found.1/1").size == 34
  for number in 0..40 {
    bytes = photo(1040)[number..number + 1000]
    if number < 6 {
      padded = target.read("/lost+found.1/{number + 2}")
      expect padded.size == 1024 and padded.starts_with(bytes)
    } else {
      expect target.read("/lost+found.1/1/{number}.sig") == bytes
    }
  }
}

test "the folder for lost names takes the first name that's free in the copy" {
  var source = blank(), target = blank()
  for number in 0..12 { source.write("/{number}" + "x".repeat(200), "x") }
  for name in ["lost+found", "lost+found.1", "lost+found.3"] { source.write(name, "") }
  first_leaves = owned_by(edit source, :bookkeeping(:catalog)).filter(sector => {
    var page = [u8(0); 512]
    source.card().read(sector, edit page)
    page.contains("xxx") and not page.contains("lost+found")
  })

  source = mount_with_dead(source, first_leaves)
  for folder in ["/lost+found.2", "/old"] { target.make_folder(folder) }
  nameless = rescue(edit source, edit target, "/old").nameless
  expect nameless.starts_with(["/lost+found.2/1", "/lost+found.2/10"]) and nameless.is_sorted()
}

fn without_loss_list() -> Volume {
  var volume = blank()
  volume.write("/a", photo(2048))
  lose(edit volume, 512)
  volume.resize("/a", 4096)
  mount_with_lost(volume, :loss_list)
}

fn in_doubt() -> Volume {
  var volume = van()
  volume.card().damage(slots[0], :weak)
  mount_with_dead(volume, slots[1..])
}

test "only the last resort goes ahead without the list of losses, and then gaps are lost" {
  var source = without_loss_list(), target = blank()
  expect source.preview_rescue() fails :bookkeeping_lost(:loss_list)
  expect target.rescue_from(edit source, "/") fails :bookkeeping_lost(:loss_list)
  expect target.list("/").is_empty()

  lost = [Range(512, 1024), Range(2048, 4096)]
  expect rescue_lossy(edit source, edit target)
    == Rescue { file_count: 1, lost: losses("/a", lost) }
  expect target.lost_ranges("/a") == lost
  expect target.read_at("/a", 0, 512) == photo(2048)[..512]
  expect target.read_at("/a", 1024, 1024) == photo(2048)[1024..]
}

test "the last resort keeps the gaps that the missing part of the list can't have covered" {
  var source = blank(), target = blank()
  for number in 1..=30 {
    source.write("/{number}", "x")
    lose(edit source, 0)
    source.resize("/{number}", 1024)
  }

  // Thirty losses take two leaves, and the first has those of files 1 to 13.
  first_leaf = owned_by(edit source, :bookkeeping(:loss_list)).filter(sector => {
    var page = [u8(0); 512]
    source.card().read(sector, edit page)
    page.starts_with([0, 13])
  })

  source = mount_with_dead(source, first_leaf)
  expect source.preview_rescue() fails :bookkeeping_lost(:loss_list)
  expect rescue_lossy(edit source, edit target).lost.size == 30
  for number in 1..=30 {
    expect target.lost_ranges("/{number}") == [Range(0, if number <= 13 { 1024 } else { 1 })]
  }
}

test "the last resort gives zeros for lost bytes whose sector was partly written again" {
  var source = blank(), target = blank()
  source.write("/a", photo(512))
  lose(edit source, 0)
  source.write_at("/a", 1, "xy")
  source = mount_with_lost(source, :loss_list)
  expect rescue_lossy(edit source, edit target) == Rescue { file_count: 1 }
  expect target.read_at("/a", 0, 4) == [0, 'x', 'y', 0]
}

test "only the last resort goes ahead if the header is in doubt" {
  var source = in_doubt(), target = blank()
  expect source.preview_rescue() fails :header_lost
  expect target.rescue_from(edit source, "/") fails :header_lost
  expect target.list("/").is_empty()

  expect rescue_lossy(edit source, edit target) == Rescue { file_count: 2 }
  expect target.read("/van/door.jpg") == photo(5000)
}

test "a card with no power isn't taken for a damaged one, even if it has no contents to read" {
  var source = each(van(), blank()), target = blank()
  source.card().cut_power_after(0)
  expect source.card().write(1000, photo(512)) fails :no_power
  expect source.preview_rescue() fails :no_power
  expect source.preview_rescue_lossy() fails :no_power
  expect target.rescue_from(edit source, "/") fails :no_power
  expect target.rescue_from_lossy(edit source, "/") fails :no_power

  source.card().restore_power()
  expect rescue(edit source, edit target).lost.is_empty()
}

test "a card that was changed elsewhere isn't read through the old volume's maps" {
  var source = van(), elsewhere = remounted(source)
  elsewhere.remove("/van/door.jpg")
  elsewhere.write("/other", photo(9000))
  source.card() = elsewhere.unmount()
  expect source.preview_rescue() fails :wrong_card
}
