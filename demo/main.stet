// A bad week for the card in van 2.

import sectorfs { Card, Volume }

const photo = "/van2/14-mill-lane.jpg"
const signature = "/van2/14-mill-lane.sig"

fn main() {
  var volume = Volume.format(Card(8192))  // 4 MiB
  volume.make_folder("/van2")
  volume.write(photo, "doorstep".repeat(25_000))
  volume.write(signature, "Signed for by A. Okafor")

  lose_some_sectors(edit volume)
  lose_a_file_map(edit volume)
  Console.print("The maps agree: {volume.check().disagreements.is_empty()}")
}

fn lose_some_sectors(edit volume: Volume) {
  volume.card().damage(300, :dead)
  for sector in 301..304 { volume.card().damage(sector, :weak) }

  failing = volume.check().failing_sectors
  Console.print("Sectors {failing} are failing.")
  for range in volume.assess(failing).contents { Console.print("  at risk: {range}") }

  repair = volume.retire(failing)
  for range in repair.moved { Console.print("  moved:   {range}") }
  for range in repair.lost { Console.print("  lost:    {range}") }

  show_read(edit volume, photo)
  for lost in volume.lost_ranges(photo) {
    before = volume.read_at(photo, 0, lost.start)
    after = volume.read_at(photo, lost.end, sectorfs.max_file_size)
    Console.print("  The {before.size} bytes before and the {after.size} after are still there.")
  }
}

fn lose_a_file_map(edit volume: Volume) {
  for sector in 0..volume.card().sector_count {
    if volume.owner_of(sector) is some(:file_map(file)) and volume.path_of(file) == signature {
      Console.print("Sector {sector}, which holds the signature's map, is wiped.")
      volume.card().write(sector, [u8(0); sectorfs.sector_size])
    }
  }

  show_read(edit volume, signature)
  volume.rebuild_map(signature)
  Console.print("  It's rebuilt from the reverse map.")
  show_read(edit volume, signature)
}

fn show_read(edit volume: Volume, path: Str) {
  outcome = "{volume.read(path).size} bytes" catch problem { "{problem}" }
  Console.print("  Reading {path}: {outcome}")
}
