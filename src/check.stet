// Audits a volume, by working out every sector's owner from the forward side.

part of volume

// All three lists are empty on a healthy volume.
pub data Findings {
  // Sectors that should be retired: weak or dead ones, and those whose bookkeeping is garbled.
  failing_sectors: List<Int> = [],
  // The paths of files whose maps have to be rebuilt.
  destroyed_maps: List<Text> = [],
  // Runs of sectors that the forward and reverse maps don't record alike. Only a bug causes one.
  disagreements: List<Range> = [],
}

// Reads every copy of the bookkeeping from the card, and compares the maps. It changes nothing.
pub fn Volume.check(edit self) -> Findings fails Problem {
  claim Card.write never called

  var catalog = saved_catalog(@saved), reverse_map = saved_reverse_map(@saved)
  var losses = LossList.open(@saved.loss_list)
  var survey = Survey { failing: @store.card.failing_sectors() }
  survey.visit(edit @store, edit reverse_map.tree, :reverse_map)
  visit_trees(edit survey, edit @store, edit catalog, edit losses)

  edit card = @store.card
  for slot in header.slots(card) {
    if reverse_map.owner_of(edit card, slot) == :retired { continue }
    survey.runs.push(Run { sectors: Range.only(slot), owner: :bookkeeping(:header) })
  }

  var destroyed = Set<FileId>()
  for entry in catalog.entries.records(edit card) {
    survey.add_file(edit card, entry) catch :map_destroyed { destroyed.add(entry.id) }
  }

  // Retired sectors have no forward side. Nor do the reverse map's spares, or a file whose map is
  // destroyed.
  used = Set.of(survey.runs.map(run => run.sectors.start))
  var recorded = reverse_map.tree.records(edit card)
  recorded.retain(run => run.owner is not :retired)
  recorded.retain(run => run.owner != :bookkeeping(:reverse_map) or used.has(run.sectors.start))
  recorded.retain(run => not (run.owner.file() is some(file) and destroyed.has(file)))

  failing = Set.of(survey.failing).keys().sorted()
  Findings {
    failing_sectors: failing.filter(sector => reverse_map.owner_of(edit card, sector) != :retired),
    destroyed_maps: destroyed.map(file => catalog.path_of(edit card, file)).sorted(),
    disagreements: unmatched(survey.runs, recorded),
  }
}

// What the forward side holds, and which sectors are failing.
type Survey { runs: List<Run> = [], failing: List<Int> }

Survey is TreeJob {
  fn visit<R: Record>(edit self, edit store: Store, edit tree: Tree<R>, structure: Structure)
      fails Problem {
    @add_nodes(edit store.card, tree.addresses(edit store.card), :bookkeeping(structure))
  }
}

fn Survey.add_nodes(edit self, edit card: Card, nodes: [Address], owner: Owner) {
  for address in nodes {
    for sector in address.sectors() { @runs.push(Run { sectors: Range.only(sector), owner }) }
    @failing.append(address.bad_copies(edit card))
  }
}

fn Survey.add_file(edit self, edit card: Card, entry: Entry) {
  var map = FileMap.open(entry)
  @add_nodes(edit card, map.nodes(edit card), :file_map(entry.id))
  @runs.append(map.runs(edit card))
}

// Both maps join their records by the same rule, so if they agree, they do so record for record.
fn unmatched(forward: [Run], recorded: [Run]) -> List<Range> {
  var balance = Map<Run, Int>()
  for run in forward { balance.get_or_insert(run, 0) += 1 }
  for run in recorded { balance.get_or_insert(run, 0) -= 1 }
  balance.filter_map((run, count) => if count == 0 { none } else { run.sectors })
}
