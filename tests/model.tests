// Runs random calls, bad sectors and power cuts against a plain model, in which a file is a list of
// bytes and a lost byte is none.

import random { Rng }
import sectorfs { Card, Fault, FileRange, Problem, Repair, SectorCount, Structure, Volume }
import ./helpers { changes_saved, damage, owned_by, ranges_where, sectors_of, sectors_where }

type World {
  rng: Rng,
  volume: Volume,
  folders: List<Text>,
  // The paths that a step picks from. One that's repeated is picked more often.
  paths: List<Text>,
  files: Map<Text, List<u8?>> = Map(),
  // Each sector that has been seen to be retired, and what it held then.
  retired: Map<Int, List<u8>?> = Map(),
}

test "a volume agrees with a plain model, whatever goes wrong" (seed: u32) {
  set_time_limit(120s)
  var world = World {
    rng: random.new(seed),
    volume: Volume.format(Card(192)),  // Three files can fill this card.
    folders: [""],
    paths: ["/a", "/b", "/c"],
  }

  world.run(30)
}

test "a volume with deep trees agrees with the model too" (seed: u32) {
  set_time_limit(120s)
  var world = deep_world(seed)
  world.run(20)
}

// Has enough names, pieces and losses that no tree fits in one node.
fn deep_world(seed: u32) -> World {
  var world = World {
    rng: random.new(seed),
    volume: Volume.format(Card(1536)),
    folders: ["", "/van", "/van/day"],
    paths: List.filled(40, "/van/scattered"),
  }

  for folder in world.folders[1..] { world.volume.make_folder(folder) }
  for number in 0..60 {
    path = "{world.folders[number % 3]}/{number}" + "x".repeat(number * 4)
    world.paths.push(path)
    if number < 50 { world.create(path, number * 20) }
  }

  world.create("/van/scattered", 100 * 512 - 9)
  scattered_id = world.folders.size - 1 + world.files.size
  dead = sectors_of(edit world.volume, scattered_id).filter(sector => sector % 2 == 0)
  for sector in dead {
    :contents(position) = (world.volume.owner_of(sector) else continue) else continue
    edit file = world.files["/van/scattered"]
    file[position.offset..min(position.offset + 512, file.size)].fill(none)
    world.volume.card().damage(sector, :dead)
  }

  _ = world.volume.retire(dead)
  for structure in [Structure.reverse_map, :catalog, :name_index, :loss_list] {
    expect owned_by(edit world.volume, :bookkeeping(structure)).size >= 6
  }

  expect world.maps_of(["/van/scattered"]).size >= 3
  world
}

fn World.create(edit self, path: Str, size: Size) {
  bytes = @rng.bytes(size)
  @volume.write(path, bytes)
  @files[path] = bytes.map(byte => some(byte))
}

fn World.card_size(self) -> SectorCount { @volume.card().sector_count }

fn World.run(edit self, steps: Int) {
  for _ in 0..steps {
    @step()
    @maybe_remount()
    @expect_same_files()
    @expect_true_owners()
    @expect_retired_untouched()
    findings = @volume.check()
    expect findings.disagreements.is_empty() and findings.destroyed_maps.is_empty()
  }

  @format_and_fill()
  @expect_retired_untouched()
}

fn World.step(edit self) {
  path = @some_path()
  size = @some_size()
  bytes = @rng.bytes(size)
  offset = if @rng.chance(0.5) {
    @some_size()
  } else {
    @rng.below((@files.get(path)?.size else 0) + 1)
  }

  match if @files.has(path) { @rng.below(14) } else { 0 } {
    0 => if @attempt(size, volume => volume.write(path, bytes)) {
      @files[path] = bytes.map(byte => some(byte))
    }
    1..=3 => if @attempt(size, volume => volume.write_at(path, offset, bytes)) and size > 0 {
      edit file = @files[path]
      file.grow_to(offset + size, 0)
      for at, byte in bytes { file[offset + at] = byte }
    }
    4 => if @attempt(0, volume => volume.resize(path, size)) {
      @files[path].truncate(size)
      @files[path].grow_to(size, 0)
    }
    5 => if @attempt(none, volume => volume.remove(path)) { @files.swap_remove(path) }
    6 => if @vacant_path() is some(vacant) {
      if @attempt(0, volume => volume.rename(path, vacant)) {
        @files[vacant] = @files[path]
        @files.swap_remove(path)
      }
    }
    7 => @destroy_and_rebuild_maps(path)
    8 => {
      sector = @some_sector()
      @volume.card().damage(sector, :weak)  // The volume isn't told of this one.
    }
    9 | 10 => @drop_start(path, if @rng.chance(0.8) { offset / 2048 * 512 + 512 } else { offset })
    else => @damage_and_retire()
  }
}

// Like a removal, it's never refused for want of room.
fn World.drop_start(edit self, path: Str, size: Size) {
  if size % 512 != 0 {
    expect @volume.drop_start(path, size) fails :not_whole_sectors
  } else if @attempt(none, volume => volume.drop_start(path, size)) {
    edit file = @files[path]
    file.remove_range(0, min(size, file.size))
  }
}

fn World.some_path(edit self) -> Text {
  at = @rng.below(@paths.size)
  @paths[at]
}

fn World.vacant_path(self) -> Text? { @paths.first_where(path => not @files.has(path)) }

fn World.some_size(edit self) -> Size {
  match @rng.below(12) {
    0 => @rng.below(50_000)
    1..=4 => @rng.below(6) * 512
    5..=7 => @rng.below(40)
    else => @rng.below(3000)
  }
}

// Favors sectors that are in use. It spares two header slots, which a volume needs to be changed.
fn World.some_sector(edit self) -> Int {
  card_size = @card_size()
  loop {
    sector = @rng.below(card_size)
    is_in_use = @volume.owner_of(sector) is some(owner) and owner is not :retired
    if sector % (card_size / 2) != 0 and (is_in_use or @rng.chance(0.05)) { return sector }
  }
}

// Makes a call, perhaps with a power cut, and returns whether it was done. If it needs room for
// some bytes, it may also be refused, but only when the card is about that full.
fn World.attempt(edit self, room: Int?, call: fn(edit Volume) fails Problem) -> Bool {
  is_tight = room is some(size) and @volume.free_bytes() < size + 16 * 512
  is_cut = @rng.chance(0.2)
  changes = changes_saved(edit @volume)
  if is_cut { @cut_power_soon() }
  is_done = {
    call(edit @volume)
    true
  } catch problem {
    expect (is_cut and problem is :no_power) or (is_tight and problem is :no_space)
    @volume.card().restore_power()
    problem is :no_power and changes_saved(edit @volume) > changes
  }

  @volume.card().restore_power()
  is_done
}

// Makes a repair, perhaps with a power cut. One that's cut is either wholly done, or leaves no
// trace and is made again.
fn World.repair<T: Copy>(edit self, call: fn(edit Volume) -> T fails Problem) -> T {
  if @rng.chance(0.5) {
    retired = sectors_where(edit @volume, owner => owner is :retired)
    var uncut = copy @volume
    @cut_power_soon()
    outcome = some(call(edit @volume)) catch problem {
      expect problem is :no_power | :no_space
      @volume.card().restore_power()
      is_done = problem is :no_power and changes_saved(edit @volume) > changes_saved(edit uncut)
      if is_done { some(call(edit uncut)) } else { none }
    }

    @volume.card().restore_power()
    if outcome is some(done) { return done }
    @maybe_remount()
    expect sectors_where(edit @volume, owner => owner is :retired) == retired
    for path, file in @files {
      expect @volume.lost_ranges(path) == ranges_where(file, byte => byte is none)
    }
  }

  call(edit @volume)
}

fn World.cut_power_soon(edit self) {
  writes = @rng.below(if @rng.chance(0.5) { 25 } else { 60 })
  @volume.card().cut_power_after(writes)
}

fn World.maybe_remount(edit self) {
  if @rng.chance(0.3) { @volume = Volume.mount(@volume.unmount()) }
}

// Destroys the maps of up to three files at once.
fn World.destroy_and_rebuild_maps(edit self, path: Str) {
  others = @files.keys().filter(other => other != path)
  victims = others.last_items(2).list() + [path]
  maps = @maps_of(victims)
  damage(edit @volume.card(), maps, :dead)
  for victim in victims {
    @repair(volume => volume.rebuild_map(victim)) catch :no_space { return @empty_full_card() }
  }
}

fn World.maps_of(edit self, paths: [Text]) -> List<Int> {
  maps = sectors_where(edit @volume, owner => owner is :file_map(_))
  maps.filter(sector => @volume.assess([sector]).file_maps.any(path => paths.has(path)))
}

// Retires a dead sector, a weak one and a sound one. Only a sound one could be written by mistake.
fn World.damage_and_retire(edit self) {
  sectors = Set.of([@some_sector(), @some_sector(), @some_sector()]).keys()
  (all, lost, moved) = (@held_by(sectors), @held_by(sectors[..1]), @held_by(sectors[1..]))
  for at, fault in [Fault.dead, :weak].first_items(sectors.size) {
    @volume.card().damage(sectors[at], fault)
  }

  if @retired.has(sectors[0]) { @retired[sectors[0]] = none }  // It can't be read any more.

  expect @volume.assess(sectors).contents == all
  repair = @repair(volume => volume.retire(sectors)) catch :no_space {
    @empty_full_card()
    expect @volume.retire(sectors) == Repair {}
    return
  }

  expect repair.lost == lost and repair.moved == moved
  for range in lost {
    @files[range.path][range.bytes.start..range.bytes.end].fill(none)
  }

  for sector in sectors { expect @volume.owner_of(sector) == :retired }
}

// Bad sectors can use up the room that's kept for repairs. Removing files must still work then.
fn World.empty_full_card(edit self) {
  expect @volume.free_bytes() == 0
  for path, _ in @files { @volume.remove(path) }
  @files.clear()
}

fn World.format_and_fill(edit self) {
  @volume = Volume.format(@volume.unmount())
  expect @volume.list("/").is_empty()
  too_large = List.filled(@card_size() * 512, u8(7))
  expect @volume.write("/a", too_large) fails :no_space
}

// Finds which bytes the sectors hold without using the reverse map: it inverts each sector on a
// copy of the card, and sees which bytes of the files change.
fn World.held_by(self, sectors: [Int]) -> List<FileRange> {
  var card = copy @volume.card(), found = List<FileRange>()
  var volumes = sectors.map(sector => Volume.mount(with_inverted(edit card, sector)))
  for path in @files.keys().sorted() {
    file = @files[path]
    readable = ranges_where(file, byte => byte is not none)
    var is_held = List.filled(file.size, false)
    for edit volume in volumes {
      for range in readable {
        bytes = volume.read_at(path, range.start, range.size()) catch :map_destroyed { break }
        for at, byte in bytes {
          if file[range.start + at] != byte { is_held[range.start + at] = true }
        }
      }
    }

    for bytes in ranges_where(is_held, flag => flag) { found.push(FileRange { path, bytes }) }
  }

  found
}

// Copies what can be read to a new card, since the sector may be too weak to write on this one.
fn with_inverted(edit card: Card, inverted: Int) -> Card {
  var image = Card(card.sector_count)
  for sector in 0..card.sector_count {
    bytes = raw_sector(edit card, sector) else continue
    image.write(sector, if sector == inverted { bytes.map(byte => ~byte) } else { bytes })
  }

  image
}

fn World.expect_same_files(edit self) {
  listed = @folders.flat_map(folder => @volume.list(folder).map(info => "{folder}/{info.name}"))
  expect listed.sorted() == (@files.keys() + @folders[1..]).sorted()
  for path, file in @files {
    expect @volume.info(path)?.size == file.size
    for range in ranges_where(file, byte => byte is not none) {
      bytes = @volume.read_at(path, range.start, range.size())
      expect bytes == file[range.start..range.end].filter_map(byte => byte)
    }

    lost = ranges_where(file, byte => byte is none)
    expect @volume.lost_ranges(path) == lost
    for range in lost {
      for offset in [range.start, range.end - 1] {
        _ = @volume.read_at(path, offset, 1) catch problem {
          expect problem == :lost(range)
          continue
        }

        panic("a lost byte was read")
      }
    }
  }
}

// Compares the reverse map with the model, so that it doesn't rest on `check` alone. Putting each
// sector where its owner says has to give back the files.
fn World.expect_true_owners(edit self) {
  var pieces = Map<(Text, Int), List<u8>>()
  for sector in 0..@card_size() {
    :contents(position) = (@volume.owner_of(sector) else continue) else continue
    path = @volume.path_of(position.file) else panic("a removed file owns a sector")
    expect position.offset < @files[path].size
    piece = raw_sector(edit @volume.card(), sector) else panic("a file has a dead sector")
    expect pieces.put((path, position.offset), piece) is none
  }

  zeros = List.filled(512, u8(0))
  for path, file in @files {
    for offset in 0..file.size by 512 {
      piece = pieces.get((path, offset)) else zeros
      for at, byte in file[offset..].first_items(512) { expect byte is none or byte == piece[at] }
    }
  }
}

fn World.expect_retired_untouched(edit self) {
  retired = sectors_where(edit @volume, owner => owner is :retired)
  for sector in retired {
    bytes = raw_sector(edit @volume.card(), sector)
    expect @retired.get_or_insert(sector, bytes) == bytes
  }

  expect @retired.size == retired.size
}

fn raw_sector(edit card: Card, sector: Int) -> List<u8>? {
  var bytes = List.filled(512, u8(0))
  card.read(sector, edit bytes) catch :bad_sector { return none }
  bytes
}
