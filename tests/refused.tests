// A volume can still use the nodes that it read before they died. A call that fails doesn't change
// that, or anything else.

import random { Rng }
import sectorfs { Card, Info, Owner, Problem, Repair, Rescue, Volume }
import ./filing { remove }
import ./helpers { damage, numbers, owned_by, photo, remounted, sectors_where, van }

type Refusal = already_exists | no_space | worn_out

test "a refused call doesn't lose the files of a catalog that died while it was mounted" {
  var volume = Volume.format(Card(1024)), fresh = copy volume
  volume.make_folder("/van")
  volume.write("/van/door.jpg", photo(5000))
  dead = owned_by(edit volume, :bookkeeping(:catalog))
  damage(edit volume.card(), dead, :dead)

  for refusal in each<List<Refusal>>([:already_exists], [:no_space], [:worn_out], Refusal.all) {
    match refusal {
      :already_exists => expect volume.make_folder("/van") fails :already_exists(_)
      :no_space => expect volume.write("/big", photo(1_000_000)) fails :no_space
      :worn_out => expect volume.retire(numbers(100, 1000)) fails :worn_out
    }

    expect volume.read("/van/door.jpg") == photo(5000)
    expect volume.preview_rescue() == Rescue { file_count: 1 }
  }

  expect fresh.rescue_from(edit volume, "/") == Rescue { file_count: 1 }
  expect fresh.read("/van/door.jpg") == photo(5000)
  _ = volume.retire(dead)
  volume = remounted(volume)
  expect volume.read("/van/door.jpg") == photo(5000)
}

const file_count = 60

fn path_for(number: Int) -> Text { "/van/{number}" + "x".repeat(number) }

// Returns a full card, none of whose trees fits in one node.
fn with_deep_trees() -> Volume {
  var volume = Volume.format(Card(768))
  for folder in ["/van", "/empty"] { volume.make_folder(folder) }
  for number in 0..file_count { volume.write(path_for(number), photo(1500 + number)) }
  dead = sectors_where(edit volume, owner => owner is :contents(at) and at.offset == 512)
  damage(edit volume.card(), dead, :dead)
  _ = volume.retire(dead)
  volume.write("/filler", photo(volume.free_bytes() - 4096))
  volume
}

type Call = make_folder | replace | create | patch | rename | remove | drop_start | retire | rescue

// Most of these fail, some at once and some after they've written all but the header.
fn some_call(edit volume: Volume, edit rng: Rng) {
  path = path_for(rng.below(file_count))
  size = [3000, 6000, 12_000, 400_000][rng.below(4)]
  match Call.all[rng.below(Call.all.size)] {
    :make_folder => volume.make_folder(path)
    :replace => volume.write(path, photo(size))
    :create => volume.write("/van/new", photo(size))
    :patch => volume.write_at(path, 700, photo(size))
    :rename => volume.rename(path, path_for(rng.below(2 * file_count)))
    :remove => volume.remove(if rng.chance(0.5) { path } else { "/van" })
    :drop_start => volume.drop_start(path, 512)
    :retire => _ = volume.retire(numbers(100, 100 + min(size / 100, 600)))
    :rescue => {
      var source = van()
      _ = volume.rescue_from(edit source, "/empty")
    }
  }
}

type Answer =
  | listed(List<Info>)
  | contents(List<u8>)
  | owned(Owner?)
  | rescued(Rescue)
  | repaired(Repair)
  | refused(Problem)

fn answer(call: fn() -> Answer fails Problem) -> Answer {
  call() catch problem { :refused(problem) }
}

fn all_that_reads(edit volume: Volume) -> List<Answer> {
  var answers: List<Answer> = [answer(() => :listed(volume.list("/van")))]
  for number in 0..file_count {
    for offset in [0, 512] {
      answers.push(answer(() => :contents(volume.read_at(path_for(number), offset, 512))))
    }
  }

  for sector in 0..768 by 4 { answers.push(answer(() => :owned(volume.owner_of(sector)))) }
  answers
}

// What can be read and rescued, and then what a repair makes of the card.
fn all_answers(take volume: Volume, dead: [Int]) -> List<Answer> {
  var answers = all_that_reads(edit volume)
  answers.push(answer(() => :rescued(volume.preview_rescue_lossy())))
  volume.remove("/filler") catch :bookkeeping_lost(_) {}
  answers.push(answer(() => :repaired(volume.retire(dead))))
  var later = remounted(volume)
  answers + all_that_reads(edit later)
}

test "a call that fails changes nothing that could be read, repaired or rescued" (seed: u32) {
  set_time_limit(120s)
  var rng = random.new(seed), volume = with_deep_trees()
  nodes = sectors_where(edit volume, owner => owner is :bookkeeping(kind) and kind != :header)
  if rng.chance(0.5) {
    volume = remounted(volume)
    _ = volume.free_bytes()
    for _ in 0..rng.below(20) { _ = volume.lost_ranges(path_for(rng.below(file_count))) }
  }

  share = [0.3, 0.7, 1.0][rng.below(3)]
  dead = nodes.filter(_ => rng.chance(share))
  damage(edit volume.card(), dead, :dead)
  for _ in 0..4 {
    untouched = copy volume
    some_call(edit volume, edit rng) catch _ {
      expect all_answers(volume, dead) == all_answers(untouched, dead)
    }
  }
}
