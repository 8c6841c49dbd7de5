// Fills a card with deliveries, and times each kind of call. The argument is the card's size in
// GiB, and the simulated card takes that much memory.

import random
import sectorfs { Card, Findings, Volume, sector_size }

const per_day = 200

fn main() {
  gibibytes = Env.args().first()?.to_int() else 1
  var volume = Volume.format(Card((gibibytes << 30) / sector_size)), rng = random.new(1)
  sector_count = volume.card().sector_count
  pixels = rng.bytes(400_000)

  var deliveries = 0
  timed("write", () => {
    while volume.free_bytes() > 2 * pixels.size {
      if deliveries % per_day == 0 { volume.make_folder(folder_for(deliveries)) }
      volume.write(photo_for(deliveries), pixels[..rng.between(100_000, pixels.size)])
      volume.write("{photo_for(deliveries)}.sig", pixels[..rng.between(1000, 5000)])
      deliveries += 1
    }

    2 * deliveries
  })

  timed("mount, and index the free space", () => {
    volume = Volume.mount(replace(edit volume.card(), Card(128)))
    _ = volume.free_bytes()
    1
  })

  timed("owner_of", () => {
    for _ in 0..1_000_000 { _ = volume.owner_of(rng.below(sector_count)) }
    1_000_000
  })

  timed("read a photo", () => {
    for delivery in 0..deliveries { _ = volume.read(photo_for(delivery)) }
    deliveries
  })

  failing = List.filled_by(2000, _ => rng.below(sector_count))
  for at, sector in failing {
    volume.card().damage(sector, if at % 2 == 0 { :dead } else { :weak })
  }

  once("assess 2000 sectors", () => { _ = volume.assess(failing) })
  once("retire 2000 sectors", () => { _ = volume.retire(failing) })
  once("rebuild_map", () => volume.rebuild_map(photo_for(0)))
  once("check", () => if volume.check() != Findings {} { panic("the volume isn't sound") })
  timed("remove", () => {
    for delivery in 0..deliveries { volume.remove(photo_for(delivery)) }
    deliveries
  })
}

fn folder_for(delivery: Int) -> Text { "/day-{delivery / per_day}" }

fn photo_for(delivery: Int) -> Text { "{folder_for(delivery)}/{delivery}.jpg" }

// `work` returns how many calls it made.
fn timed<E>(title: Str, work: fn() -> Int fails E) fails E {
  start = Clock.monotonic()
  calls = work()
  elapsed = Clock.monotonic() - start
  Console.print("{title}: {calls} in {elapsed.ms()} ms, {elapsed.micros() * 1000 / calls} ns each")
}

fn once<E>(title: Str, work: fn() fails E) fails E {
  timed(title, () => {
    work()
    1
  })
}
