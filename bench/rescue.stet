// Fills a card with deliveries, kills 1% of its sectors, and times a rescue. The argument is the
// card's size in GiB, and the two simulated cards take twice that much memory.

import random
import sectorfs { Card, Findings, Volume, sector_size }

fn main() {
  gibibytes = Env.args().first()?.to_int() else 1
  var source = Volume.format(Card((gibibytes << 30) / sector_size)), target = copy source
  var rng = random.new(1), deliveries = 0
  pixels = rng.bytes(400_000)
  while source.free_bytes() > 2 * pixels.size {
    source.write("/{deliveries}.jpg", pixels[..rng.between(100_000, pixels.size)])
    source.write("/{deliveries}.sig", pixels[..rng.between(1000, 5000)])
    deliveries += 1
  }

  sector_count = source.card().sector_count
  for _ in 0..sector_count / 100 { source.card().damage(rng.below(sector_count), :dead) }
  source = Volume.mount(source.unmount())

  start = Clock.monotonic()
  _ = source.preview_rescue()
  previewed = Clock.monotonic()
  report = target.rescue_from(edit source, "/")
  rescued = Clock.monotonic()
  if target.check() != Findings {} { panic("the copy isn't sound") }

  Console.print(
    "{report.file_count} of {2 * deliveries} files, with {report.lost.size} lost ranges"
  )
  Console.print("preview: {(previewed - start).ms()} ms, rescue: {(rescued - previewed).ms()} ms")
}
