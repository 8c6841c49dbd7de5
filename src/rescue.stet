// Copies what's left of a failing volume to another.

part of volume

// What a rescue copies. Its paths treat the folder that's filled as the top.
pub data Rescue {
  file_count: Int = 0,
  // Every lost range, old or new, by path and then offset. Ranges that touch are joined.
  lost: List<FileRange> = [],
}

// Returns the report that a rescue from this volume would give, and writes nothing.
pub fn Volume.preview_rescue(edit self) -> Rescue fails Problem { report_on(@salvage()) }

fn Volume.salvage(edit self) -> Salvage {
  // All that's needed may be in memory, so this is also what finds that the card has no power.
  is_confirmed = header.search(edit @store.card).is_confirmed
  if is_confirmed and not @has_own_card() { fail Problem.wrong_card }
  if @is_in_doubt { fail Problem.header_lost }

  edit card = @store.card
  losses = @losses.tree.salvage(edit card)
  if not losses.is_whole() { fail Problem.bookkeeping_lost(:loss_list) }

  entries = @catalog.entries.salvage(edit card)
  runs = @store.reverse_map.tree.salvage(edit card)
  Salvage(edit card, entries, runs, losses)
}

fn report_on(salvage: Salvage) -> Rescue {
  var lost = List<FileRange>()
  for item in salvage.items {
    if item.lost.is_empty() { continue }
    path = salvage.path_of(item)
    for bytes in item.lost { lost.push(FileRange { path, bytes }) }
  }

  Rescue {
    file_count: salvage.items.count(item => item.kind is :file),
    lost: lost.sorted_by(range => range.path[..]),
  }
}
