// The calls that deal in names.

part of volume

// A folder's size is 0.
pub data Info { name: Text, kind: Kind, size: Int }

// Returns none if there's nothing at the path.
pub fn Volume.info(edit self, path: Str) -> Info? fails Problem {
  info_of(try @catalog.find(edit @store.card, path))
}

// Returns what's in a folder, sorted by name.
pub fn Volume.list(edit self, path: Str) -> List<Info> fails Problem {
  folder = @folder_at(path)
  @catalog.list(edit @store.card, folder.id).map(info_of).sorted_by(info => info.name[..])
}

// Returns the path for an id from `owner_of`, or none if that file has since been removed.
pub fn Volume.path_of(edit self, file: FileId) -> Text? fails Problem {
  entry = try @catalog.get(edit @store.card, file)
  @catalog.path_of(edit @store.card, entry.id)
}

// Makes a folder, inside one that exists.
pub fn Volume.make_folder(edit self, path: Str) fails Problem {
  _ = @change(:growth, volume => volume.catalog.create(edit volume.store.card, path, :folder))
}

// Moves a file or a folder to a path that isn't in use.
pub fn Volume.rename(edit self, path: Str, new_path: Str) fails Problem {
  entry = @entry_at(path)
  @change(:growth, volume => volume.catalog.move(edit volume.store.card, entry, new_path))
}

// Removes a file or an empty folder. It works on a file whose map is destroyed, since a full card
// may have no room for a new map until something is removed.
pub fn Volume.remove(edit self, path: Str) fails Problem {
  var file = OpenFile(@entry_at(path))
  id = file.entry.id
  @change(:removal, volume => {
    volume.catalog.remove(edit volume.store.card, file.entry)
    if file.map.is_destroyed(edit volume.store) {
      runs = volume.runs_of([id])
      file.map.rebuild(edit volume.store, runs[id])
    }

    volume.shrink(edit file, 0)
    file.map.save(edit volume.store, edit file.entry)  // This releases the map's own sectors.
  })
}

fn Volume.entry_at(edit self, path: Str) -> Entry {
  @catalog.find(edit @store.card, path) else fail Problem.not_found(path)
}

fn Volume.folder_at(edit self, path: Str) -> Entry {
  entry = @entry_at(path)
  if entry.kind is not :folder { fail Problem.not_a_folder(path) }
  entry
}

fn info_of(entry: Entry) -> Info {
  Info { name: entry.name, kind: entry.kind, size: entry.size }
}
