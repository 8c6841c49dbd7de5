// A volume can still use the nodes that it read before they died. A call that fails doesn't change
// that, or anything else.

import sectorfs { Card, Rescue, Volume }
import ./helpers { photo, remounted, sectors_where }

test "a refused call doesn't lose the files of a catalog that died while it was mounted" {
  var volume = Volume.format(Card(1024)), fresh = copy volume
  volume.make_folder("/van")
  volume.write("/van/door.jpg", photo(5000))
  dead = sectors_where(edit volume, owner => owner == :bookkeeping(:catalog))
  for sector in dead { volume.card().damage(sector, :dead) }

  for call in each([0][..], [1][..], [2][..], [0, 1, 2][..]) {
    match call {
      0 => expect volume.make_folder("/van") fails :already_exists(_)
      1 => expect volume.write("/big", photo(1_000_000)) fails :no_space
      else => expect volume.retire(List.filled_by(900, at => 100 + at)) fails :no_space
    }

    expect volume.read("/van/door.jpg") == photo(5000)
    expect volume.preview_rescue() == Rescue { file_count: 1 }
  }

  expect fresh.rescue_from(edit volume, "/") == Rescue { file_count: 1 }
  expect fresh.read("/van/door.jpg") == photo(5000)
  _ = volume.retire(dead)
  volume = remounted(volume)
  expect volume.read("/van/door.jpg") == photo(5000)
}
