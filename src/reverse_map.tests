type Start = Int where 0 <= it < 50
type Length = Int where 1 <= it <= 10
type Action = give_to_file(Bool) | give_to_file_map | give_to(Structure) | release | retire

fn contents(file: u32, block: Int) -> Owner {
  :contents(FilePosition { file, offset: block * 512 })
}

test "the reverse map agrees with an owner for each sector" (steps: List<(Action, Start, Length)>) {
  var card = Card(128), map = ReverseMap.open(none, 0, 0), owners = List<Owner?>.filled(60, none)
  for (action, start, length) in steps {
    sectors = Range(start, start + length)
    if action is :release {
      released = map.release(edit card, sectors)
      for sector, edit owner in owners {
        is_freed = sectors.has(sector) and owner is some(held) and held is not :retired
        expect released.any(range => range.has(sector)) == is_freed
        if is_freed { owner = none }
      }
    } else if action is :retire {
      map.retire(edit card, sectors)
      owners[start..sectors.end].fill(:retired)
    } else if owners[start..sectors.end].all(owner => owner is none) {
      for sector in start..sectors.end {
        owners[sector] = match action {
          :give_to_file(is_other) => contents(u32(Int(is_other)), sector + 7)
          :give_to(structure) => :bookkeeping(structure)
          else => :file_map(1)
        }
      }

      map.assign(edit card, Run { sectors, owner: try owners[start] })
    }

    for sector, owner in owners { expect map.owner_of(edit card, sector) == owner }
    expect map.bookkeeping_sectors == owners.count(owner => owner is some(:bookkeeping(_)))
    expect map.retired_sectors == owners.count(owner => owner is some(:retired))
  }
}

test "runs are joined only where both the sectors and the file's bytes carry on" {
  var card = Card(128), map = ReverseMap.open(none, 0, 0)
  for (sector, file, block) in [(10, 1, 0), (12, 1, 2), (11, 1, 1), (13, 1, 4), (14, 2, 5)] {
    map.assign(edit card, Run { sectors: Range.only(sector), owner: contents(u32(file), block) })
  }

  runs = map.tree.records(edit card)
  expect runs.map(run => run.sectors) == [Range(10, 13), Range(13, 14), Range(14, 15)]
}

test "a run reads back as it was written" (id: u32, block: u32, structure: Structure) {
  for owner in [contents(id, block), :file_map(id), :bookkeeping(structure), :retired] {
    run = Run { sectors: Range(5, 0xffff_ffff), owner }
    var bytes = List<u8>()
    run.encode(edit bytes)
    var input = cursor.new(bytes)
    expect Run.decode(edit input) == run and bytes.size == run.encoded_size()
  }
}
