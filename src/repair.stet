// Mends a volume, from what its reverse map knows.

part of volume

// Gives a file a new map, built from the reverse map alone, so it doesn't matter what's left of the
// old one. It reads the whole reverse map.
pub fn Volume.rebuild_map(edit self, path: Str) fails Problem {
  id = @open_file(path).entry.id
  @change(:repair, volume => volume.rebuild_maps(Set.of([id])))
}

fn Volume.rebuild_maps(edit self, files: Set<FileId>) {
  var runs_by_file = Map.of(files.keys(), file => (file, List<Run>()))
  for run in @store.all_runs() {
    file = run.owner.file() else continue
    if edit runs_by_file.get(file) is some(runs) { runs.push(run) }
  }

  for file, runs in runs_by_file {
    entry = @catalog.entry(edit @store.card, file)
    @save_file(OpenFile { entry, map: FileMap.rebuild(edit @store, file, runs) })
  }
}
