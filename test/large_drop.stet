// Drops from a log that fills a card, and is in as many pieces as it can be. The argument is the
// card's size in MiB.

import sectorfs { Card, Findings, Volume, max_file_size, sector_size }

// A gap and then a sector.
const piece_size = 2 * sector_size

fn main() {
  mebibytes = Env.args().first()?.to_int() else 64
  var volume = Volume.format(Card((mebibytes << 20) / sector_size)), pieces = 0
  volume.write("/log", "")
  loop {
    volume.write_at("/log", pieces * piece_size + sector_size, label(pieces)) catch :no_space {
      break
    }

    pieces += 1
  }

  // The first drops free the least, and the last frees the most.
  var dropped = 0
  for count in [1, 1, 1, pieces / 2] {
    start = Clock.monotonic()
    volume.drop_start("/log", count * piece_size)
    dropped += count
    Console.print("{pieces - dropped} pieces stay: {(Clock.monotonic() - start).ms()} ms")
  }

  volume.write_at("/log", max_file_size - 3, "end")
  volume = Volume.mount(volume.unmount())
  if volume.check() != Findings {} { panic("the volume isn't healthy") }
  for piece in dropped..pieces {
    offset = (piece - dropped) * piece_size + sector_size
    if volume.read_at("/log", offset, 4) != label(piece) { panic("wrong bytes") }
  }
}

fn label(piece: Int) -> [u8; 4] { u32(piece).le_bytes() }
