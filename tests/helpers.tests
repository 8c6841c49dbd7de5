import random { Rng }
import sectorfs { Card, Fault, FileRange, Owner, Problem, Range, SectorCount, Volume }
import /src/catalog { Child, Entry }
import /src/header
import /src/loss_list { Loss }
import /src/reverse_map { Run }
import /src/tree/tree { Tree }

// Where a card of 1024 sectors has its headers.
pub const slots = [0, 128, 256, 384, 512, 640, 768, 896]

// The photo in `van`.
pub const door = "/van/door.jpg"

// The numbers from `start` up to `end`, which isn't included.
pub fn numbers(start: Int, end: Int) -> List<Int> { List.filled_by(end - start, at => start + at) }

// Bytes that differ from sector to sector, and from one size to another.
pub fn photo(size: Size) -> List<u8> {
  var rng = random.new(size)
  rng.bytes(size)
}

// Returns a volume with a file of 5000 bytes and one of 700, whose ids are 2 and 3.
pub fn van() -> Volume {
  var volume = Volume.format(Card(1024))
  volume.make_folder("/van")
  volume.write("/van/door.jpg", photo(5000))
  volume.write("/van/name.sig", photo(700))
  volume
}

// The same, but bytes 1024..2048 of the photo are lost.
pub fn with_loss() -> Volume {
  var volume = van()
  dead = copy sectors_of(edit volume, 2)[2..4]
  damage(edit volume.card(), dead, :dead)
  _ = volume.retire(dead)
  volume
}

pub fn counting(size: Size) -> List<u8> { List.filled_by(size, at => u8(at % 251)) }

// Returns a volume with only `/log`, whose id is 1.
pub fn with_log(size: Size = 2000) -> Volume {
  var volume = Volume.format(Card(1024))
  volume.write("/log", counting(size))
  volume
}

// Makes a call with 0, 1, 2 and so on, until the card is full. Returns how many succeeded.
pub fn repeat_until_full(call: fn(Int) fails Problem) -> Int {
  var count = 0
  loop {
    call(count) catch :no_space { return count }
    count += 1
  }
}

// Writes `/0`, `/1` and so on, and returns how many fit.
pub fn fill_with_files(edit volume: Volume, bytes: [u8]) -> Int {
  repeat_until_full(number => volume.write("/{number}", bytes))
}

// Adds lines to `/log` until one doesn't fit, and returns them. No two are alike.
pub fn fill_log(edit volume: Volume, line_size: Size = 300) -> List<u8> {
  start = volume.info("/log")?.size else panic("the log exists")
  var rng = random.new(volume.card().writes), added = List<u8>()
  _ = repeat_until_full(_ => {
    line = rng.bytes(line_size)
    volume.write_at("/log", start + added.size, line)
    added.extend(line)
  })

  added
}

// Adds a gap of one sector and then some sectors, so that no two pieces share a record in either
// map. Returns false if there's no room.
pub fn add_piece(edit volume: Volume, path: Str, sectors: Int = 1) -> Bool {
  end = volume.info(path)?.size else panic("the file exists")
  offset = end.round_up(512) + 512
  var rng = random.new(offset)
  volume.write_at(path, offset, rng.bytes(sectors * 512)) catch :no_space { return false }
  true
}

// Returns a new card that's full of `/log`, whose id is 1.
pub fn with_full_log(sector_count: SectorCount, line_size: Size = 300) -> Volume {
  var volume = Volume.format(Card(sector_count))
  volume.write("/log", "")
  _ = fill_log(edit volume, line_size)
  volume
}

// A rescue packs every tree, and may use the room for repairs.
pub fn on_smallest_card(edit source: Volume) -> Volume {
  var too_small = 127, enough = 2 * source.card().sector_count, smallest: Volume? = none
  while enough - too_small > 1 {
    tried = (too_small + enough) / 2
    var target = Volume.format(Card(tried))
    _ = target.rescue_from(edit source, "/") catch :no_space {
      too_small = tried
      continue
    }

    (enough, smallest) = (tried, target)
  }

  smallest else panic("the files fit on no card")
}

// Mounts a copy of the card, so that only what was saved is seen.
pub fn remounted(volume: Volume) -> Volume { Volume.mount(volume.card()) }

pub fn damage(edit card: Card, sectors: [Int], fault: Fault) {
  for sector in sectors { card.damage(sector, fault) }
}

// Returns a copy of the volume's card, on which the sectors are dead.
pub fn card_with_dead(volume: Volume, sectors: [Int]) -> Card {
  var card = copy volume.card()
  damage(edit card, sectors, :dead)
  card
}

pub fn names_in(edit volume: Volume, folder: Str) -> List<Text> {
  volume.list(folder).map(info => info.name)
}

// How many changes the card has had. This tells whether a call that lost its power was done.
pub fn changes_saved(edit volume: Volume) -> u64 {
  header.search(edit volume.card()).newest?.generation else 0
}

// Checks the distance between each node's copies. It goes by what's on the card, and not by what
// the volume remembers.
pub fn expect_far_apart(edit volume: Volume) {
  edit card = volume.card()
  saved = header.search(edit card).newest else panic("the card has a header")
  var runs = Tree<Run>.open(saved.reverse_map), entries = Tree<Entry>.open(saved.catalog)
  var children = Tree<Child>.open(saved.name_index), losses = Tree<Loss>.open(saved.loss_list)
  var nodes = runs.addresses(edit card) + entries.addresses(edit card)
  nodes.append(children.addresses(edit card) + losses.addresses(edit card))
  for node in nodes {
    expect (Int(node.second) - node.first).abs() >= card.sector_count / 8
  }
}

// Returns the sector that has the root of the log's map.
pub fn root_of_log(edit volume: Volume) -> Int {
  saved = header.search(edit volume.card()).newest else panic("the card has a header")
  var entries = Tree<Entry>.open(saved.catalog)
  log = entries.records(edit volume.card()).first_where(entry => entry.name == "log")
  log?.map?.first else panic("the log has a map")
}

pub fn sectors_where(edit volume: Volume, matches: fn(Owner) -> Bool) -> List<Int> {
  var found = List<Int>()
  for sector in 0..volume.card().sector_count {
    if volume.owner_of(sector) is some(owner) and matches(owner) { found.push(sector) }
  }

  found
}

pub fn owned_by(edit volume: Volume, wanted: Owner) -> List<Int> {
  sectors_where(edit volume, owner => owner == wanted)
}

// Returns the sectors that hold a file's contents, in the card's order.
pub fn sectors_of(edit volume: Volume, file: Int) -> List<Int> {
  sectors_where(edit volume, owner => owner is :contents(position) and position.file == file)
}

pub fn door_bytes(start: Int, end: Int) -> FileRange {
  FileRange { path: door, bytes: Range(start, end) }
}

pub fn ranges_where<T>(items: [T], matches: fn(T) -> Bool) -> List<Range> {
  var ranges = List<Range>()
  for at, item in items {
    if not matches(item) { continue }
    if edit ranges.last() is some(last) and last.end == at {
      last.end += 1
    } else {
      ranges.push(Range { start: at, end: at + 1 })
    }
  }

  ranges
}

// Returns a sound card that `/log` has filled, beside other files and after any drops.
pub fn some_full_card(edit rng: Rng) -> Volume {
  sizes: List<SectorCount> = [700, 1024, 2048, 4096]
  var volume = Volume.format(Card(sizes[rng.below(sizes.size)]))
  volume.write("/log", photo([0, 0, 100_000][rng.below(3)]))
  other_size = [600, 3000, 20_000][rng.below(3)]
  for number in 0..rng.below(volume.free_bytes() / (other_size + 2000) / 2) {
    volume.write("/{number}", photo(other_size))
  }

  for round in 0..rng.between(1, 4) {
    if round > 0 { volume.drop_start("/log", [512, 4096, 65_536][rng.below(3)]) }
    for info in volume.list("/") {
      if info.name != "log" and rng.chance(0.2) { volume.remove(info.name) }
    }

    if rng.chance(0.4) {
      while add_piece(edit volume, "/log") {}
    }

    _ = fill_log(edit volume, [300, 1000, 4096][rng.below(3)])
  }

  volume
}
