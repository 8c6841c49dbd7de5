import crc
import sectorfs { Card, Volume }
import ./helpers { names_in }

fn with_folders(paths: [Str]) -> Volume {
  var volume = Volume.format(Card(4096))
  for path in paths { volume.make_folder(path) }
  Volume.mount(volume.unmount())
}

test "folders nest, and are listed by name" {
  var volume = with_folders(["/van2", "van1", "/van1/tue/", "/van1//mon"])
  expect names_in(edit volume, "/") == ["van1", "van2"]
  expect names_in(edit volume, "/van1") == ["mon", "tue"]
  expect volume.info("/van1/mon")?.kind == :folder
  expect volume.info("/van2/mon") is none
  expect volume.path_of(4) == "/van1/mon" and volume.path_of(5) is none
}

test "a path that can't be used is refused" {
  var volume = with_folders(["/a", "/a/b"])
  expect volume.make_folder(each("/", "/a")) fails :already_exists(_)
  expect volume.make_folder("/x/y") fails :not_found("/x")
  expect volume.make_folder("/a/..") fails :bad_path(_)
  expect volume.make_folder("n".repeat(256)) fails :bad_path(_)
  expect volume.remove("/") fails :bad_path(_)
  expect volume.remove("/a") fails :not_empty("/a")
  expect volume.rename("/a/b", "/a") fails :already_exists(_)
  expect volume.rename(each("/", "/a"), "/a/b/c") fails :inside_itself(_)
  expect names_in(edit volume, "/") == ["a"]
}

test "a folder takes what's in it when it moves" {
  var volume = with_folders(["/a", "/a/b", "/c"])
  volume.rename("/a", "/c/d")
  expect names_in(edit volume, "/") == ["c"]
  expect volume.path_of(2) == "/c/d/b"
}

test "names with the same hash are told apart" {
  (first, second) = ("agfadnnr", "obbnltik")
  expect crc.crc32c(0, first) == crc.crc32c(0, second)
  var volume = with_folders([first, second])
  expect volume.info(second)?.name == second
  volume.remove(first)
  expect volume.info(first) is none and names_in(edit volume, "/") == [second]
}

test "names of every size can be stored, and removing them gives the space back" {
  var volume = with_folders([])
  free = volume.free_bytes()
  all_names = List.filled_by(85, at => "n".repeat(255 - at * 37 % 85 * 3))
  for name in all_names { volume.make_folder(name) }

  volume = Volume.mount(volume.unmount())
  expect names_in(edit volume, "/") == all_names.sorted()
  for name in all_names { volume.remove(name) }
  expect volume.free_bytes() == free
}
