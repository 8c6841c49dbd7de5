import random
import /tests/helpers { damage, repeat_until_full }
import ./sides { Sides }

const high_side = Sides(1024).high

fn contents(seed: Int, sectors: Int) -> List<u8> {
  var rng = random.new(seed)
  rng.bytes(sectors * sector_size)
}

// Makes a file in these very sectors, which is named and filled after the first of them.
fn Volume.plant(edit self, sectors: Range) {
  entry = @catalog.create(edit @store.card, "/{sectors.start}", :file)
  bytes = contents(sectors.start, sectors.size())
  for at in 0..sectors.size() {
    @store.card.write(sectors.start + at, bytes.chunk(at, sector_size)) catch _ {
      panic("no write")
    }
  }

  run = Run { sectors, owner: :contents(FilePosition { file: entry.id, offset: 0 }) }
  @store.reverse_map.assign(edit @store.card, run)
  var file = OpenFile(Entry { ..entry, size: bytes.size })
  file.map.rebuild(edit @store, [run])
  @save_file(file)
}

// A card as an earlier version may have left it. Files have taken every free sector of its high
// side, and its header says nothing of room.
fn lopsided() -> Volume {
  var volume = Volume.format(Card(1024))
  runs = volume.store.space.free.ranges().filter_map(run => run.overlap(high_side))
  volume.change(:removal, changed => {
    changed.store.withhold(high_side)
    for run in runs { changed.plant(run) }
  })

  earlier = Header { ..volume.saved, has_had_room: false }
  _ = earlier.commit(edit volume.store.card, volume.live_slots())
  volume = Volume.mount(volume.unmount())
  expect volume.check() == Findings {} and volume.free_bytes() > 472 * sector_size
  expect volume.store.headroom_on(:high) < 0
  volume
}

fn Volume.expect_planted(edit self, paths: [Text]) {
  for path in paths {
    bytes = @read(path)
    expect bytes == contents(try path[1..].to_int(), bytes.size / sector_size)
  }

  expect @check().disagreements.is_empty()
}

const planted: List<Text> = ["/576", "/641", "/769", "/897"]

test "a card that was filled on one side takes new files, and gets its room back" {
  var volume = lopsided()
  volume.write("/new", "x")
  expect volume.saved.has_had_room and volume.store.headroom_on(:high) > 0
  volume.write("/next", "x")
  for root in [volume.saved.reverse_map, volume.saved.catalog, volume.saved.name_index] {
    expect high_side.has((try root).second) and not high_side.has((try root).first)
  }

  volume.expect_planted(planted)
}

test "a removal or a repair goes ahead on such a card, and moves nothing else" {
  var volume = lopsided()
  others = List.filled_by(300, at => 700 + at)
  before = volume.assess(others).contents
  volume.rebuild_map("/576")
  volume.resize("/576", 60 * sector_size)
  expect volume.retire([600]).moved.size == 1
  expect volume.assess(others).contents == before
  volume.remove("/641")
  volume.expect_planted(["/576", "/769", "/897"])
}

test "contents that can't be read are left for a repair, and don't stop a write" {
  var volume = lopsided()
  maps = planted.map(path => Int((volume.entry_at(path).map else panic("no map")).first))
  dead = each(maps, List.filled_by(400, at => 600 + at))
  damage(edit volume.card(), dead, :dead)
  hit = volume.assess(dead)
  for number in 0..20 { volume.write("/new{number}", contents(number, 4)) }

  expect volume.assess(dead) == hit
  expect volume.retire(dead).lost == hit.contents
  expect volume.check() == Findings {}
}

test "bytes that were lost are still lost after their neighbors are moved" {
  var volume = lopsided()
  dead = [600, 700, 800, 900]
  damage(edit volume.card(), dead, :dead)
  lost = volume.retire(dead).lost
  volume.write("/new", "x")
  for range in lost {
    expect volume.lost_ranges(range.path) == [range.bytes]
    expected = contents(try range.path[1..].to_int(), range.bytes.start / sector_size)
    expect volume.read_at(range.path, 0, range.bytes.start) == expected
  }

  expect lost.size == 4 and volume.store.headroom_on(:high) > 50
}

test "a power cut while contents are moved loses none of them" {
  set_time_limit(120s)
  var start = lopsided(), finished = copy start
  finished.write("/new", "x")
  for writes in 0..finished.card().writes - start.card().writes {
    var volume = copy start
    volume.card().cut_power_after(writes)
    volume.write("/new", "x") catch :no_power {}
    volume.card().restore_power()
    volume.expect_planted(planted)
    volume = Volume.mount(volume.unmount())
    volume.expect_planted(planted)
  }
}

test "bookkeeping can't grow into the room that a removal needs on either side" {
  var volume = Volume.format(Card(512))
  _ = repeat_until_full(number => volume.make_folder("/{number}"))
  expect volume.free_bytes() > 0
  expect Side.all.all(side => 0 <= volume.store.headroom_on(side) < 16)
}
