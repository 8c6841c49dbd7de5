import sectorfs { Volume }
import ./helpers { photo, remounted, sectors_of, van }

type Call = create | replace | patch | rename | remove | rebuild | retire

fn make(edit volume: Volume, call: Call, sectors: [Int]) {
  match call {
    :create => volume.write("/van/new.jpg", photo(1500))
    :replace => volume.write("/van/door.jpg", photo(1500))
    :patch => volume.write_at("/van/door.jpg", 100, photo(1500))
    :rename => volume.rename("/van/door.jpg", "/van/gate.jpg")
    :remove => volume.remove("/van/door.jpg")
    :rebuild => volume.rebuild_map("/van/door.jpg")
    :retire => _ = volume.retire(sectors)
  }
}

fn saved_files(volume: Volume) -> List<(Text, List<u8>)> {
  var saved = remounted(volume)
  expect saved.check().disagreements.is_empty()
  saved.list("/van").map(info => (info.name, saved.read("/van/{info.name}")))
}

test "a power cut at any write leaves a call either done or not begun" {
  call = each(Call.all)
  var start = van(), finished = van()
  sectors = sectors_of(edit start, 2)
  make(edit finished, call, sectors)
  for writes in 0..finished.card().writes - start.card().writes {
    var volume = copy start, expected = saved_files(finished)
    volume.card().cut_power_after(writes)
    make(edit volume, call, sectors) catch :no_power { expected = saved_files(start) }
    volume.card().restore_power()
    expect saved_files(volume) == expected
  }
}

test "headers that a power cut left behind never lead to reused sectors" {
  var start = van(), finished = van()
  before = saved_files(start)
  finished.remove("/van/door.jpg")

  // Of the eight headers, only the first gets written.
  writes = finished.card().writes - start.card().writes - 7
  start.card().cut_power_after(writes)
  start.remove("/van/door.jpg")
  start.card().restore_power()

  var volume = remounted(start)
  later_writes = each(0..20)
  volume.card().cut_power_after(later_writes)
  expect volume.write("/van/new.jpg", photo(20 * 512)) fails :no_power
  volume.card().restore_power()
  volume.card().damage(0, :dead)
  expect saved_files(volume) == if later_writes == 0 { before } else { saved_files(finished) }
}
