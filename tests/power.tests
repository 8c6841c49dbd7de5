import sectorfs { Info, Problem, Range, Volume, sector_size }
import ./filing { remove }
import ./helpers {
  changes_saved, damage, door, door_bytes, owned_by, photo, remounted, sectors_of, sectors_where,
  slots, van, with_loss,
}

type Call =
  | create
  | replace
  | patch
  | shrink
  | grow
  | drop_start
  | make_folder
  | rename
  | remove
  | rebuild
  | retire

fn make(edit volume: Volume, call: Call, sectors: [Int]) {
  match call {
    :create => volume.write("/van/new.jpg", photo(1500))
    :replace => volume.write(door, photo(1500))
    :patch => volume.write_at(door, 100, photo(1500))
    :shrink => volume.resize(door, 1500)
    :grow => volume.resize(door, 9000)
    :drop_start => volume.drop_start(door, 1536)
    :make_folder => volume.make_folder("/van/monday")
    :rename => volume.rename(door, "/van/gate.jpg")
    :remove => volume.remove(door)
    :rebuild => volume.rebuild_map(door)
    :retire => _ = volume.retire(sectors)
  }
}

// All that a user can see of a volume.
data View { files: List<FileView>, retired: List<Int> }
data FileView { info: Info, lost: List<Range> = [], sectors: List<Reading> = [] }
type Reading = bytes(List<u8>) | refused(Problem)

fn view(edit volume: Volume) -> View {
  expect volume.check().disagreements.is_empty()
  View {
    files: volume.list("/van").map(info => file_view(edit volume, info)),
    retired: sectors_where(edit volume, owner => owner is :retired),
  }
}

fn file_view(edit volume: Volume, info: Info) -> FileView {
  if info.kind is :folder { return FileView { info } }
  path = "/van/{info.name}"
  var file = FileView { info, lost: volume.lost_ranges(path) }
  for offset in 0..info.size by sector_size {
    reading = Reading.bytes(volume.read_at(path, offset, sector_size)) catch problem {
      Reading.refused(problem)
    }

    file.sectors.push(reading)
  }

  file
}

fn saved_view(volume: Volume) -> View {
  var saved = remounted(volume)
  view(edit saved)
}

// Mounts the card from each header slot in turn, with the other seven dead.
fn expect_every_slot_gives(volume: Volume, expected: View) {
  for kept in slots {
    if expected.retired.has(kept) { continue }
    var worn = copy volume
    damage(edit worn.card(), slots.filter(slot => slot != kept), :dead)
    expect saved_view(worn) == expected
  }
}

// Cuts the power at each of the call's writes. A call that wasn't begun has to work when it's
// repeated.
fn expect_all_or_nothing(start: Volume, call: Call, sectors: [Int]) {
  var finished = copy start
  make(edit finished, call, sectors)
  (before, after) = (saved_view(start), saved_view(finished))
  var not_begun = 0
  for writes in 0..finished.card().writes - start.card().writes {
    var volume = copy start
    changes = changes_saved(edit volume)
    volume.card().cut_power_after(writes)
    expect make(edit volume, call, sectors) fails :no_power
    volume.card().restore_power()
    if changes_saved(edit volume) == changes {
      not_begun += 1
      expect saved_view(volume) == before and view(edit volume) == before
      make(edit volume, call, sectors)
    }

    expect saved_view(volume) == after and view(edit volume) == after
    expect_every_slot_gives(remounted(volume), after)
  }

  expect not_begun > 0
}

test "a power cut at any write leaves a call either done or not begun" {
  set_time_limit(120s)
  var start = if each(false, true) { with_loss() } else { van() }
  sectors = sectors_of(edit start, 2)
  expect_all_or_nothing(start, each(Call.all), sectors)
}

test "a power cut while a loss is recorded never turns lost bytes into zeros" {
  var start = with_loss()
  contents = sectors_of(edit start, 2)
  others = sectors_where(edit start, owner => owner is :file_map(2) | :bookkeeping(:loss_list))
  var failing = [contents[2], contents[7]].list()
  if each(false, true) { failing.extend(others[..2]) }
  damage(edit start.card(), failing, :dead)
  start.card().damage(contents[0], :weak)
  failing.push(contents[0])

  expect_all_or_nothing(remounted(start), :retire, failing)
  expect start.retire(failing).lost == [door_bytes(2048, 2560), door_bytes(4608, 5000)]
  expect start.lost_ranges(door) == [Range(1024, 2560), Range(4608, 5000)]
}

test "a power cut while headers are retired leaves enough of them" {
  expect_all_or_nothing(van(), :retire, [0, 128, 384, 512, 768, 896])
}

test "a power cut while a destroyed map is rebuilt leaves it destroyed or whole" {
  var start = with_loss()
  maps = owned_by(edit start, :file_map(2))
  damage(edit start.card(), maps, :dead)

  expect_all_or_nothing(start, each(Call.rebuild, :remove), [])
}

test "headers that a power cut left behind never lead to reused sectors" {
  var start = van(), finished = van()
  before = saved_view(start)
  finished.remove("/van/door.jpg")

  // Of the eight headers, only the first gets written.
  writes = finished.card().writes - start.card().writes - 7
  start.card().cut_power_after(writes)
  expect start.remove("/van/door.jpg") fails :no_power
  start.card().restore_power()

  is_remounted = each(false, true)
  var volume = if is_remounted { remounted(start) } else { start }
  later_writes = each(0..20)
  volume.card().cut_power_after(later_writes)
  expect volume.write("/van/new.jpg", photo(20 * 512)) fails :no_power
  volume.card().restore_power()
  volume.card().damage(0, :dead)
  is_copied = is_remounted or later_writes > 0
  expect saved_view(volume) == if is_copied { saved_view(finished) } else { before }
}
