// However a sound card is filled and emptied, no run of an eighth of it holds both copies of a
// node.

import random { Rng }
import sectorfs { Card, Findings, Rescue, SectorCount, Volume }
import ./helpers { damage, expect_far_apart, numbers, photo, repeat_until_full }

// Returns false if there's no room.
fn try_write(edit volume: Volume, path: Str, bytes: [u8]) -> Bool {
  volume.write(path, bytes) catch :no_space { return false }
  expect_far_apart(edit volume)
  true
}

fn remove(edit volume: Volume, path: Str) {
  volume.remove(path)
  expect_far_apart(edit volume)
}

// Returns how many files fit.
fn fill(edit volume: Volume, prefix: Str, bytes: [u8]) -> Int {
  repeat_until_full(number => {
    volume.write("{prefix}{number}", bytes)
    expect_far_apart(edit volume)
  })
}

test "copies stay apart while photos and signatures push out the oldest files" {
  set_time_limit(120s)
  var volume = Volume.format(Card(65_536)), rng = random.new(1), oldest = 0
  pixels = photo(300_000)
  for number in 0..3000 {
    size = if number % 2 == 0 { rng.between(100_000, 300_000) } else { rng.between(1000, 5000) }
    while not try_write(edit volume, "/{number}", pixels[..size]) {
      remove(edit volume, "/{oldest}")
      oldest += 1
    }
  }
}

test "copies stay apart on a card that's full of signatures" {
  set_time_limit(120s)
  var volume = Volume.format(Card(8192))
  signature = photo(3000)
  count = fill(edit volume, "/", signature)
  expect count >= 860
  for oldest in 0..200 {
    remove(edit volume, "/{oldest}")
    _ = try_write(edit volume, "/{count + oldest}", signature)
  }

  expect volume.list("/").size >= 860
}

test "copies stay apart around the largest file that fits" {
  var volume = Volume.format(Card(8192)), size = 8192 * 512
  bytes = photo(size)
  while not try_write(edit volume, "/a", bytes[..size]) { size -= 512 }
  expect size >= 4_132_864 * 95 / 100
}

// Each number is how many signatures fitted when copies could be side by side.
test "the room that photos leave can be filled with signatures, wherever it is" {
  set_time_limit(120s)
  var volume = Volume.format(Card(8192))
  (door, signature) = (photo(24_576), photo(3000))
  (first, end, fitted) =
    each((0, 77, 441), (77, 154, 442), (0, 15, 89), (63, 77, 82), (139, 154, 88))
  photos = fill(edit volume, "/photo", door)
  for number in first..end { remove(edit volume, "/photo{number}") }
  expect fill(edit volume, "/", signature) >= fitted * 95 / 100

  expect volume.list("/").count(info => info.size == door.size) == photos - (end - first)
  for info in volume.list("/") {
    expect volume.read(info.name) == if info.size == door.size { door } else { signature }
  }

  expect volume.check() == Findings {}
}

test "a card that's full of nothing but bookkeeping refuses more, and can be emptied" {
  var volume = Volume.format(Card(512))
  count = fill(edit volume, "/", [])
  expect count > 400
  for number in 0..count { remove(edit volume, "/{number}") }
}

test "copies stay apart on a full card that has a few retired sectors" {
  var volume = Volume.format(Card(1024))
  _ = volume.retire([1, 300, 700, 1023])
  count = fill(edit volume, "/", photo(3000))
  for oldest in 0..count {
    remove(edit volume, "/{oldest}")
    _ = try_write(edit volume, "/{count + oldest}", photo(3000))
  }
}

test "calls go ahead when bad sectors have taken a whole side" {
  var volume = Volume.format(Card(1024)), count = 0
  first = each(0, 512)
  damage(edit volume.card(), numbers(first, first + 512), :weak)
  _ = volume.retire(volume.check().failing_sectors)
  while volume.free_bytes() > 20 * 512 {
    volume.write("/{count}", photo(3000))
    count += 1
  }

  expect count > 40
  for number in 0..count { volume.remove("/{number}") }
  expect volume.check() == Findings {}
}

type Addition = create | replace | scatter | rename | rebuild

type Filing { rng: Rng, volume: Volume, paths: List<Text> = [], named: Int = 0 }

test "copies stay apart however a card is filled and emptied" (seed: u32) {
  set_time_limit(120s)
  var rng = random.new(seed)
  sizes: List<SectorCount> = [128, 135, 256, 500]
  volume = Volume.format(Card(sizes[rng.below(sizes.size)]))
  var filing = Filing { rng, volume }
  for _ in 0..4 {
    filing.add_many()
    filing.remove_many()
    if filing.rng.chance(0.3) { filing.volume = Volume.mount(filing.volume.unmount()) }
  }

  expect filing.volume.check() == Findings {}
  filing.add_many()
  var formatted = Volume.format(filing.volume.card())
  expect_far_apart(edit formatted)
}

// Makes calls that are mostly of one kind and size, until several have been refused.
fn Filing.add_many(edit self) {
  largest = [0, 1000, 5000, 30_000, 200_000][@rng.below(5)]
  usual: Addition = if @rng.chance(0.8) { :create } else { :scatter }
  padding = "x".repeat(if @rng.chance(0.3) { 240 } else { 30 })
  var refusals = 0
  for _ in 0..400 {
    addition = if @rng.chance(0.8) { usual } else { Addition.all[@rng.below(Addition.all.size)] }
    size = @rng.between(largest / 2, largest)
    @add(addition, List.filled(size, u8(1)), padding) catch :no_space { refusals += 1 }
    expect_far_apart(edit @volume)
    if refusals == 5 { return }
  }
}

fn Filing.add(edit self, addition: Addition, bytes: [u8], padding: Str) {
  @named += 1
  new_path = "/{@named}{padding}"
  if addition is :create or @paths.is_empty() {
    @volume.write(new_path, bytes)
    return @paths.push(new_path)
  }

  at = @rng.below(@paths.size)
  if addition is :replace {
    @volume.write(@paths[at], bytes)
  } else if addition is :scatter {
    @volume.write_at(@paths[at], @rng.below(1000) * 512, "x")
  } else if addition is :rename {
    @volume.rename(@paths[at], new_path)
    @paths[at] = new_path
  } else {
    @volume.rebuild_map(@paths[at])
  }
}

// Removes or shortens the oldest files, the newest or any. None of that may be refused.
fn Filing.remove_many(edit self) {
  order = @rng.below(3)
  for _ in 0..@rng.below(@paths.size + 1) {
    at = [0, @paths.size - 1, @rng.below(@paths.size)][order]
    if @rng.chance(0.3) {
      half = (@volume.info(@paths[at])?.size else 0) / 2
      if @rng.chance(0.5) {
        @volume.resize(@paths[at], half)
      } else {
        @volume.drop_start(@paths[at], half.round_up(512))
      }

      expect_far_apart(edit @volume)
    } else {
      remove(edit @volume, @paths.remove(at))
    }
  }
}

test "a full card is rescued onto a new one of its size, with its copies apart" {
  set_time_limit(120s)
  (sector_count, size, least) =
    each<(SectorCount, Size, Int)>((65_536, 200_000, 157), (8192, 3000, 880))
  var source = Volume.format(Card(sector_count)), target = Volume.format(Card(sector_count))
  bytes = photo(size)
  fitted = fill(edit source, "/", bytes)
  expect fitted >= least

  source = Volume.mount(source.unmount())
  writes = source.card().writes
  expect source.preview_rescue() == Rescue { file_count: fitted }
  expect target.rescue_from(edit source, "/") == Rescue { file_count: fitted }
  expect source.card().writes == writes and target.check() == Findings {}

  target = Volume.mount(target.unmount())
  expect_far_apart(edit target)
  expect target.check() == Findings {}
  for number in 0..fitted {
    expect target.read("/{number}") == bytes
    remove(edit target, "/{number}")
  }
}

// Removals merge nodes, so its trees are fuller than if the same files had just been written.
test "a card that has been full for a long time fits on a new one of its size too" (seed: u32) {
  set_time_limit(120s)
  var rng = random.new(seed), source = Volume.format(Card(1024)), target = copy source
  size = [1, 600, 1500, 3000, 20_000][rng.below(5)]
  for round in 0..4 {
    for info in source.list("/") {
      if rng.chance(0.3) { source.remove(info.name) }
    }

    _ = repeat_until_full(number => {
      source.write("/{round}-{number}", List.filled(rng.between(size / 2, size), u8(1)))
    })
  }

  _ = target.rescue_from(edit source, "/")
  expect target.list("/") == source.list("/")
  expect_far_apart(edit target)
}

test "a rescue that only just fits keeps its copies apart, and can be removed" (seed: u32) {
  set_time_limit(120s)
  var rng = random.new(seed), filing = Filing { rng, volume: Volume.format(Card(400)) }
  filing.add_many()
  for sector_count in 128..512 by 3 {
    var target = Volume.format(Card(sector_count))
    _ = target.rescue_from(edit filing.volume, "/") catch :no_space { continue }
    expect_far_apart(edit target)
    rng.shuffle(edit filing.paths)
    for path in filing.paths { remove(edit target, path) }
    return
  }

  panic("the files fit on no card")
}

test "a rescue makes room for its bookkeeping on a card that was emptied on one side" {
  set_time_limit(120s)
  var source = Volume.format(Card(16_384)), target = Volume.format(Card(65_536))
  (door, signature) = (photo(200_000), photo(3000))
  photos = fill(edit target, "/", door)
  for number in 0..20 { target.remove("/{number}") }
  target.make_folder("/old")
  for number in 0..850 { source.write("/{number}", signature) }

  expect target.rescue_from(edit source, "/old") == Rescue { file_count: 850 }
  expect_far_apart(edit target)
  expect target.check() == Findings {}
  for number in 20..photos { expect target.read("/{number}") == door }
  for number in 0..850 { expect target.read("/old/{number}") == signature }
}
