import /tests/helpers { damage, remounted }

test "a new volume knows who owns its own sectors" {
  var volume = remounted(Volume.format(Card(each(128, 1000, 0xffff_ffff))))
  last = volume.card().sector_count - 1
  expect volume.owner_of(0) == :bookkeeping(:header)
  expect volume.owner_of(1) == :bookkeeping(:reverse_map)
  expect volume.owner_of(last) == :bookkeeping(:reverse_map)
  expect volume.owner_of(2) is none
  expect volume.owner_of(last + 1) fails :no_such_sector(_)
  expect volume.owner_of(-1) fails :no_such_sector(-1)
  expect volume.free_bytes() > last * sector_size / 2
}

test "a blank card can't be mounted" { expect Volume.mount(Card(128)) fails :not_formatted }

test "any one header is enough to mount, but a change needs two" {
  var card = Volume.format(Card(128)).unmount()
  kept = each(0..8) * 16
  damage(edit card, header.slots(card).filter(slot => slot != kept), :dead)
  var volume = Volume.mount(card)
  expect volume.change(:growth, _ => ()) fails :worn_out
}

test "a garbled header is ignored, and mended by a mount or the next change" {
  var card = Volume.format(Card(128)).unmount(), page = [u8(0); sector_size]
  card.read(0, edit page)
  page[12] = 0xff
  card.write(0, page)

  var volume = Volume.mount(card)
  expect volume.saved.generation == 1 and header.search(edit volume.card()).by_slot.size == 8
  volume.card().write(0, page)
  volume.change(:growth, _ => ())
  damage(edit volume.card(), header.slots(card)[1..], :dead)
  expect remounted(volume).saved.generation == 2
}

test "formatting outranks an old header that can't be overwritten" {
  var volume = Volume.format(Card(128))
  volume.change(:growth, _ => ())
  volume.card().damage(0, :weak)
  formatted = Volume.format(volume.unmount())
  expect remounted(formatted).saved == formatted.saved
}

test "a volume that's copied to a card of another size is refused, and can be formatted over" {
  var original = Volume.format(Card(256)).unmount(), page = [u8(0); sector_size]
  var other = Card(each(128, 512))
  for sector in 0..min(other.sector_count, 256) {
    original.read(sector, edit page)
    other.write(sector, page)
  }

  expect Volume.mount(other) fails :wrong_card
  expect Volume.mount(Volume.format(other).unmount()) succeeds
}

test "nothing is written to a card that's swapped in under a volume" {
  var volume = Volume.format(Card(128))
  volume.card() = Card(128)
  expect volume.write("/a", "x") fails :wrong_card
  expect volume.card().writes == 0
}

test "a change fails if no header can be written" {
  var volume = Volume.format(Card(128))
  slots = header.slots(volume.card())
  damage(edit volume.card(), slots, :weak)
  expect volume.write("/a", "x") fails :worn_out
  expect volume.info("/a") is none and volume.check().disagreements.is_empty()
}

test "every kind of shared tree is saved, counted, checked, spared by a format and undone" {
  var volume = Volume.format(Card(1024))
  volume.write("/a", List.filled(1000, u8(1)))
  volume.card().damage(32, :dead)
  _ = volume.retire([32])
  trees = Structure.all.filter(structure => structure is not :header)
  in_use = volume.readable_in_use()
  for tree in trees {
    root = Int((try volume.saved.root_of(tree)).first)
    expect volume.owner_of(root) == :bookkeeping(tree) and in_use.any(run => run.has(root))

    var changed = copy volume
    changed.move_bookkeeping(changed.runs_in([Range.only(root)]))
    expect changed.unsaved_node_count() == 1
    changed.undo()
    expect changed.unsaved_node_count() == 0

    changed.card().write(root, [u8(0); sector_size])
    expect changed.check() == Findings { failing_sectors: [root] }
  }
}
