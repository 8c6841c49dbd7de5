// Rescues what's too large for the other tests: a file that's more than one read can return, and
// folders that are nested more deeply than a recursion could follow.

import random
import sectorfs { Card, FileRange, Findings, Range, Rescue, Volume, max_read_size, sector_size }

const piece_size = 1 << 24
const depth = 100_000

fn main() {
  rescue_a_large_file()
  rescue_deep_folders()
}

fn rescue_a_large_file() {
  pieces = max_read_size / piece_size + 1
  var source = Volume.format(Card((pieces + 4) * piece_size / sector_size))
  var target = copy source, rng = random.new(1)
  pixels = rng.bytes(piece_size + pieces)
  source.write("/film", "")
  for at in 0..pieces {
    source.write_at("/film", at * piece_size, pixels[at..at + piece_size])
  }

  if target.rescue_from(edit source, "/") != Rescue { file_count: 1 } { panic("wrong report") }
  if target.check() != Findings {} { panic("the copy isn't healthy") }
  for at in 0..pieces {
    bytes = target.read_at("/film", at * piece_size, piece_size)
    if bytes != pixels[at..at + piece_size] { panic("wrong bytes") }
  }
}

fn rescue_deep_folders() {
  var source = Volume.format(Card(1 << 18)), target = copy source
  source.write("/a", "x")
  for sector in 0..source.card().sector_count {
    if source.owner_of(sector) is some(:contents(_)) { source.card().damage(sector, :dead) }
  }

  for _ in 0..depth {
    source.make_folder("/b")
    source.rename("/a", "/b/a")
    source.rename("/b", "/a")
  }

  lost = FileRange { path: "/a".repeat(depth + 1), bytes: Range(0, 1) }
  if target.rescue_from(edit source, "/").lost != [lost] { panic("wrong losses") }
  if target.lost_ranges(lost.path) != [lost.bytes] { panic("the copy has other losses") }
}
