import sectorfs { Findings, Volume }
import ./helpers { owned_by, photo, remounted, sectors_where, van }

// Writes every other sector, so that the file has gaps, and its map has several nodes.
fn with_scattered_file() -> Volume {
  var volume = van()
  for block in reverse 0..50 {
    volume.write_at("/van/door.jpg", block * 1024, photo(400 + block))
  }

  volume
}

test "a destroyed map is rebuilt, and gives back the same file" {
  var volume = with_scattered_file()
  contents = volume.read("/van/door.jpg")
  nodes = owned_by(edit volume, :file_map(2))
  expect nodes.size == 3

  is_dead = each(true, false)
  destroyed = each(nodes[..], nodes[..1], nodes[1..2], nodes[2..])
  for sector in destroyed {
    if is_dead {
      volume.card().damage(sector, :dead)
    } else {
      volume.card().write(sector, photo(512))
    }
  }

  expect volume.read("/van/door.jpg") fails :map_destroyed
  expect volume.write_at("/van/door.jpg", 0, contents) fails :map_destroyed
  expect volume.read("/van/name.sig") == photo(700)

  volume.rebuild_map("/van/door.jpg")
  volume = remounted(volume)
  expect volume.read("/van/door.jpg") == contents
  findings = volume.check()
  expect findings.destroyed_maps.is_empty() and findings.disagreements.is_empty()
}

test "rebuilding a sound map, or an empty file's, does no harm" {
  var volume = van()
  contents = photo(each(0, 3000))
  volume.write("/other", contents)
  free = volume.free_bytes()
  volume.rebuild_map("/other")
  expect volume.read("/other") == contents
  expect volume.check() == Findings {} and volume.free_bytes() == free
  expect volume.rebuild_map("/van") fails :not_a_file(_)
}

test "a file can be removed without its map" {
  var volume = with_scattered_file()
  for sector in owned_by(edit volume, :file_map(2)) { volume.card().write(sector, photo(512)) }

  volume.remove("/van/door.jpg")
  expect sectors_where(edit volume, owner => owner.file() == 2).is_empty()
  expect volume.check() == Findings {}
}
