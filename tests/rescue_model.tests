// Rescues randomly damaged cards, and compares each copy with a plain model. The model works a byte
// at a time. To learn whether a record survives, it searches for it on the damaged card.

import random { Rng }
import sectorfs { Card, FileId, FileRange, Findings, Range, Rescue, Volume }
import /src/catalog { Entry }
import /src/file_map { Extent }
import /src/header { Header }
import /src/loss_list { Loss }
import /src/tree/tree { Address, Record, Tree, TreeKey }
import ./helpers { damage, numbers, ranges_where, sectors_where }

// A lost byte is none. A folder has no bytes.
data Original { entry: Entry, bytes: List<u8?> = [], sector_by_offset: Map<Int, Int> = Map() }

type World {
  rng: Rng,
  volume: Volume,
  saved: Header,
  originals: Map<FileId, Original> = Map(),
  first_loss: TreeKey? = none,
  dead: Set<Int> = Set(),
}

// Has enough names, pieces and losses that no tree fits in one node.
fn deep_volume(edit rng: Rng) -> Volume {
  var volume = Volume.format(Card(1024)), folders: List<Text> = [""]
  for number in 0..30 {
    path = "{folders[rng.below(folders.size)]}/f{number}" + "x".repeat(rng.below(100))
    if rng.chance(0.25) {
      volume.make_folder(path)
      folders.push(path)
      continue
    }

    volume.write(path, rng.bytes(rng.below(4) * rng.below(600)))
    if rng.chance(0.3) { volume.resize(path, rng.below(3000)) }
  }

  volume.write("/scattered", "")
  for piece in 1..=70 {
    volume.write_at("/scattered", piece * 1024, rng.bytes(rng.between(1, 512)))
  }

  lost = sectors_where(edit volume, owner => owner is :contents(_) and rng.chance(0.25))
  damage(edit volume.card(), lost, :dead)
  _ = volume.retire(lost)
  for _ in 0..10 { volume.write_at("/scattered", rng.below(72_000), "xy") }
  volume.drop_start("/scattered", rng.below(4) * 1536)

  // A folder can be newer than what's in it.
  volume.make_folder("/lost+found")
  volume.rename("/scattered", "/lost+found/scattered")
  volume
}

fn World.new(seed: u32) -> World {
  var rng = random.new(seed), volume = deep_volume(edit rng)
  saved = header.search(edit volume.card()).newest else panic("the card has a header")
  var world = World { rng, volume, saved }
  var entries = Tree<Entry>.open(saved.catalog), losses = Tree<Loss>.open(saved.loss_list)
  world.first_loss = losses.records(edit world.volume.card()).first()?.key()
  for entry in entries.records(edit world.volume.card()) {
    path = world.volume.path_of(entry.id) else panic("the entry has a path")
    bytes = if entry.kind is :file { bytes_of(edit world.volume, path) } else { [] }
    world.originals[entry.id] = Original { entry, bytes }
  }

  for sector in 0..1024 {
    :contents(position) = (world.volume.owner_of(sector) else continue) else continue
    world.originals[position.file].sector_by_offset[position.offset] = sector
  }

  world
}

fn bytes_of(edit volume: Volume, path: Str) -> List<u8?> {
  var bytes = List<u8?>()
  for lost in volume.lost_ranges(path) {
    bytes.append(volume.read_at(path, bytes.size, lost.start - bytes.size).map(byte => some(byte)))
    expect volume.read_at(path, lost.end - 1, 1) fails :lost(_)
    bytes.grow_to(lost.end, none)
  }

  bytes + volume.read_at(path, bytes.size, 1 << 20).map(byte => some(byte))
}

// Kills sectors at random. It spares one header slot, for the mount.
fn World.kill_sectors(edit self) {
  rate = [0.02, 0.15, 0.3, 0.5][@rng.below(4)]
  for sector in 1..1024 {
    if not @rng.chance(rate) { continue }
    @volume.card().damage(sector, :dead)
    @dead.add(sector)
  }

  @volume = Volume.mount(@volume.unmount())
}

// Whether the part of a tree that's in charge of the key can be read.
fn World.can_tell<R: Record>(edit self, edit tree: Tree<R>, key: TreeKey) -> Bool {
  _ = tree.floor(edit @volume.card(), key) catch _ { return false }
  true
}

fn World.survives(self, node: Address?) -> Bool {
  node is none or (node is some(address) and not address.sectors().all(sector => @dead.has(sector)))
}

fn World.has_name(edit self, id: FileId) -> Bool {
  var entries = Tree<Entry>.open(@saved.catalog)
  @can_tell(edit entries, TreeKey { group: id, position: 0 })
}

fn World.is_in_reverse_map(edit self, sector: Int) -> Bool {
  _ = @volume.owner_of(sector) catch :bookkeeping_lost(_) { return false }
  true
}

// Whether the part of the file's own map that's in charge of this offset can be read. The root is
// enough to show that nothing comes before the first key.
fn World.is_in_own_map(edit self, original: Original, offset: Int) -> Bool {
  if not @has_name(original.entry.id) { return false }
  if original.sector_by_offset.all((held, _) => offset < held) {
    return @survives(original.entry.map)
  }

  var map = Tree<Extent>.open(original.entry.map)
  @can_tell(edit map, TreeKey { group: 0, position: offset + original.entry.map_shift })
}

// The same, of the list of losses.
fn World.is_in_loss_list(edit self, edit losses: Tree<Loss>, key: TreeKey) -> Bool {
  if @first_loss is some(first) and key < first { return @survives(@saved.loss_list) }
  @can_tell(edit losses, key)
}

// Returns none if nothing is left of it.
fn World.size_of_copy(edit self, original: Original) -> Int? {
  if @has_name(original.entry.id) { return original.entry.size }
  if original.entry.kind is :folder {
    inside = @originals.filter_map((id, other) => {
      if other.entry.parent == original.entry.id { id } else { none }
    })

    return if inside.any(id => @has_name(id)) { 0 } else { none }
  }

  pieces = original.sector_by_offset.entry_list().filter(piece => @is_in_reverse_map(piece.value))
  var size = try pieces.map(piece => piece.key + 512).max()
  var losses = Tree<Loss>.open(@saved.loss_list)
  for offset, byte in original.bytes {
    key = TreeKey { group: original.entry.id, position: offset }
    if byte is none and @is_in_loss_list(edit losses, key) { size = max(size, offset + 1) }
  }

  size
}

fn World.path_of_copy(edit self, id: FileId, lost_and_found: Str) -> Text {
  if id == 0 { return "" }
  if not @has_name(id) { return "{lost_and_found}/{id}" }
  entry = @originals[id].entry
  "{@path_of_copy(entry.parent, lost_and_found)}/{entry.name}"
}

// Expects the copy of a file to have the right bytes, and returns those that should be lost.
fn World.compare(
  edit self,
  original: Original,
  copied: [u8?],
  has_reverse_map: Bool,
) -> List<Range> {
  var is_lost = List<Bool>(), losses = Tree<Loss>.open(@saved.loss_list)
  for start in 0..copied.size by 512 {
    sector = original.sector_by_offset.get(start)
    is_mapped = @is_in_own_map(original, start)
    is_found = sector is some(held) and (is_mapped or @is_in_reverse_map(held))
    is_dead = is_found and sector is some(held) and @dead.has(held)
    for offset in start..min(start + 512, copied.size) {
      key = TreeKey { group: original.entry.id, position: offset }
      is_listed = @is_in_loss_list(edit losses, key)
      is_padding = offset >= original.bytes.size
      was_lost = not is_padding and original.bytes[offset] is none
      is_gap = not is_found and (is_mapped or has_reverse_map) and is_listed
      is_lost.push(is_dead or (was_lost and is_listed) or not (is_found or is_gap))
      expect (copied[offset] is none) == is_lost[offset]

      // Only the last resort may give a byte that the original didn't have.
      is_excused = is_padding or (was_lost and is_found and not is_listed)
      expect copied[offset] is none or is_excused or copied[offset] == original.bytes[offset]
    }
  }

  ranges_where(is_lost, flag => flag)
}

fn paths_in(edit volume: Volume, folder: Str) -> List<Text> {
  volume.list(folder).flat_map(info => {
    path = "{folder}/{info.name}"
    [path] + if info.kind is :folder { paths_in(edit volume, path) } else { [] }
  })
}

fn World.expect_copy(edit self, edit target: Volume, report: Rescue) {
  has_reverse_map = numbers(0, 1024).all(sector => @is_in_reverse_map(sector))
  is_taken = @has_name(@saved.last_id)  // The last thing to be made was `/lost+found`.
  lost_and_found = if is_taken { "/lost+found.1" } else { "/lost+found" }
  var expected = Rescue {}, paths = List<Text>()
  for id, original in copy @originals {
    if not @has_name(id) { expected.has_lost_names = true }
    size = @size_of_copy(original) else continue
    path = @path_of_copy(id, lost_and_found)
    paths.push(path)
    if not @has_name(id) { expected.nameless.push(path) }
    info = target.info(path)
    expect info?.kind == original.entry.kind and info?.size == size
    if original.entry.kind is :folder { continue }

    expected.file_count += 1
    for bytes in @compare(original, bytes_of(edit target, path), has_reverse_map) {
      expected.lost.push(FileRange { path, bytes })
    }
  }

  if not expected.nameless.is_empty() { paths.push(lost_and_found) }
  expect paths_in(edit target, "").sorted() == paths.sorted()
  expected.nameless.sort()
  expected.lost.sort_by(range => (range.path[..], range.bytes.start))
  expect report == expected
}

fn World.has_loss_list(edit self) -> Bool {
  var losses = Tree<Loss>.open(@saved.loss_list)
  _ = losses.records(edit @volume.card()) catch :bookkeeping_lost(_) { return false }
  true
}

fn World.rescue(edit self) {
  var target = Volume.format(Card(512))
  for _ in 0..@rng.below(10) { target.card().damage(@rng.between(1, 511), :weak) }
  writes = @volume.card().writes
  preview = @volume.preview_rescue_lossy()
  if @has_loss_list() {
    expect @volume.preview_rescue() == preview
    expect target.rescue_from(edit @volume, "/") == preview
  } else {
    expect target.rescue_from(edit @volume, "/") fails :bookkeeping_lost(:loss_list)
    expect target.rescue_from_lossy(edit @volume, "/") == preview
  }

  expect @volume.card().writes == writes
  target = Volume.mount(target.unmount())
  findings = target.check()
  expect findings == Findings { failing_sectors: findings.failing_sectors }
  @expect_copy(edit target, preview)
}

test "a rescue saves just what the surviving bookkeeping leads to" (seed: u32) {
  set_time_limit(120s)
  var world = World(seed)
  world.kill_sectors()
  world.rescue()
}
