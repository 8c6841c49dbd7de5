// Helpers that fill and empty a sound card, and check after each call that every node's copies are
// far apart.

import random { Rng }
import sectorfs { Volume }
import ./helpers { expect_far_apart, repeat_until_full }

// Returns false if there's no room.
pub fn try_write(edit volume: Volume, path: Str, bytes: [u8]) -> Bool {
  volume.write(path, bytes) catch :no_space { return false }
  expect_far_apart(edit volume)
  true
}

pub fn remove(edit volume: Volume, path: Str) {
  volume.remove(path)
  expect_far_apart(edit volume)
}

// Returns how many files fit.
pub fn fill(edit volume: Volume, prefix: Str, bytes: [u8]) -> Int {
  repeat_until_full(number => {
    volume.write("{prefix}{number}", bytes)
    expect_far_apart(edit volume)
  })
}

type Addition = create | replace | scatter | rename | rebuild

pub data Filing { rng: Rng, volume: Volume, paths: List<Text> = [], named: Int = 0 }

// Makes calls that are mostly of one kind and size, until several have been refused.
pub fn Filing.add_many(edit self) {
  largest = [0, 1000, 5000, 30_000, 200_000][@rng.below(5)]
  usual: Addition = if @rng.chance(0.8) { :create } else { :scatter }
  padding = "x".repeat(if @rng.chance(0.3) { 240 } else { 30 })
  var refusals = 0
  for _ in 0..400 {
    addition = if @rng.chance(0.8) { usual } else { Addition.all[@rng.below(Addition.all.size)] }
    size = @rng.between(largest / 2, largest)
    @add(addition, List.filled(size, u8(1)), padding) catch :no_space { refusals += 1 }
    expect_far_apart(edit @volume)
    if refusals == 5 { return }
  }
}

fn Filing.add(edit self, addition: Addition, bytes: [u8], padding: Str) {
  @named += 1
  new_path = "/{@named}{padding}"
  if addition is :create or @paths.is_empty() {
    @volume.write(new_path, bytes)
    return @paths.push(new_path)
  }

  at = @rng.below(@paths.size)
  if addition is :replace {
    @volume.write(@paths[at], bytes)
  } else if addition is :scatter {
    @volume.write_at(@paths[at], @rng.below(1000) * 512, "x")
  } else if addition is :rename {
    @volume.rename(@paths[at], new_path)
    @paths[at] = new_path
  } else {
    @volume.rebuild_map(@paths[at])
  }
}

// Removes or shortens the oldest files, the newest or any. None of that may be refused.
pub fn Filing.remove_many(edit self) {
  order = @rng.below(3)
  for _ in 0..@rng.below(@paths.size + 1) {
    at = [0, @paths.size - 1, @rng.below(@paths.size)][order]
    if @rng.chance(0.3) {
      half = (@volume.info(@paths[at])?.size else 0) / 2
      if @rng.chance(0.5) {
        @volume.resize(@paths[at], half)
      } else {
        @volume.drop_start(@paths[at], half.round_up(512))
      }

      expect_far_apart(edit @volume)
    } else {
      remove(edit @volume, @paths.remove(at))
    }
  }
}
