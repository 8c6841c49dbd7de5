// The files and folders. One tree has them by id, each with its name and parent, so that an owner
// from the reverse map leads to a path. A second tree finds them by name.

import crc
import cursor { Cursor }
import ./card { Card, sector_size }
import ./owner { FileId }
import ./problem { Problem }
import ./tree/tree { Address, Record, Tree, TreeKey, decode_address, encode_address }

// A name's size is stored in a byte.
const max_name_size = 255

pub type Kind = folder | file

pub data Entry {
  id: FileId,
  parent: FileId,
  name: Text,
  kind: Kind,
  size: Int = 0,
  // The root of a file's map, if it has any sectors.
  map: Address? = none,
  // How far ahead of the file's offsets its map's are. It's 0 if there's no map.
  map_shift: Int = 0,
}

// Marks the kind of an entry that has a shift, so a version that doesn't know of shifts refuses it.
// The shift is stored in place of the map's second copy, which it doesn't have. So no entry grows.
const shifted_mark: u8 = 0x80

// The top folder has no record, since nothing about it can change.
pub const top_folder = Entry { id: 0, parent: 0, name: "", kind: :folder }

pub Entry is Record {
  if_lost = :bookkeeping_lost(:catalog)

  fn key(self) -> TreeKey { key_of(@id) }

  fn encoded_size(self) -> Int { 30 + @name.size }

  fn encode(self, edit out: List<u8>) {
    out.put_le32(@id)
    out.put_le32(@parent)
    out.push(u8(@name.size))
    out.extend(@name)
    out.push(u8(Int(@kind)) | if @map_shift > 0 { shifted_mark } else { 0 })
    out.put_le64(u64(@size))
    var stored = @map
    if @map_shift > 0 and edit stored is some(root) { root.second = u32(@map_shift / sector_size) }
    encode_address(stored, edit out)
  }

  fn decode(edit input: Cursor) -> Entry? {
    (id, parent, name_size) = (input.le32(), input.le32(), input.u8())
    name = try input.bytes(name_size).utf8()
    marked_kind = input.u8()
    kind = try Kind.all.get(marked_kind & ~shifted_mark)
    size = try Int.of(input.le64())
    var map = decode_address(edit input), map_shift = 0
    if (marked_kind & shifted_mark) != 0 {
      edit root = try map
      map_shift = Int(root.second) * sector_size
      root.second = root.first
    }

    Entry { id, parent, name, kind, size, map, map_shift }
  }
}

fn key_of(id: FileId) -> TreeKey { TreeKey { group: id, position: 0 } }

// Says that a folder has a child whose name has this hash. The child's id is part of the key, so
// names with the same hash just sit side by side.
pub data Child { parent: FileId, hash: u32, id: FileId }

pub Child is Record {
  if_lost = :bookkeeping_lost(:name_index)

  fn key(self) -> TreeKey {
    TreeKey { group: @parent, position: (Int(@hash) << 32) | @id }
  }

  fn encoded_size(self) -> Int { 12 }

  fn encode(self, edit out: List<u8>) {
    for number in [@parent, @hash, @id] { out.put_le32(number) }
  }

  fn decode(edit input: Cursor) -> Child? {
    child = Child { parent: input.le32(), hash: input.le32(), id: input.le32() }
    if child.hash < hash_limit { child } else { none }
  }
}

// A hash and an id have to fit in a key's position together.
const hash_limit: u32 = 1 << 30

fn hash_of(name: Str) -> u32 { crc.crc32c(0, name) % hash_limit }

fn Entry.as_child(self) -> Child { Child { parent: @parent, hash: hash_of(@name), id: @id } }

pub data Catalog { entries: Tree<Entry>, children: Tree<Child>, last_id: FileId }

// The id has to come from the volume's own records.
pub fn Catalog.entry(edit self, edit card: Card, id: FileId) -> Entry {
  @get(edit card, id) else panic("every id that's recorded has an entry")
}

pub fn Catalog.get(edit self, edit card: Card, id: FileId) -> Entry? {
  if id == top_folder.id { top_folder } else { @entries.get(edit card, key_of(id)) }
}

pub fn Catalog.find(edit self, edit card: Card, path: Str) -> Entry? {
  @follow(edit card, names_in(path))
}

pub fn Catalog.path_of(edit self, edit card: Card, id: FileId) -> Text {
  names = @lineage(edit card, id).map(entry => entry.name)
  "/" + names.reversed().join("/")
}

pub fn Catalog.create(edit self, edit card: Card, path: Str, kind: Kind) -> Entry {
  (parent, name) = @vacancy(edit card, path)
  @add(edit card, parent, name, kind)
}

// The folder mustn't have the name already.
pub fn Catalog.add(edit self, edit card: Card, parent: FileId, name: Str, kind: Kind) -> Entry {
  @last_id = @last_id.checked_add(1) else fail Problem.out_of_ids
  entry = Entry { id: @last_id, parent, name, kind }
  @entries.put(edit card, entry)
  @children.put(edit card, entry.as_child())
  entry
}

pub fn Catalog.move(edit self, edit card: Card, entry: Entry, path: Str) {
  (parent, name) = @vacancy(edit card, path)
  if entry.id == top_folder.id or @lineage(edit card, parent).any(above => above.id == entry.id) {
    fail Problem.inside_itself(path)
  }

  moved = Entry { ..entry, parent, name }
  @children.remove(edit card, entry.as_child().key())
  @children.put(edit card, moved.as_child())
  @entries.put(edit card, moved)
}

pub fn Catalog.remove(edit self, edit card: Card, entry: Entry) {
  if entry.id == top_folder.id { fail Problem.bad_path("/") }
  @require_empty(edit card, entry.id)
  @children.remove(edit card, entry.as_child().key())
  @entries.remove(edit card, entry.key())
}

pub fn Catalog.require_empty(edit self, edit card: Card, folder: FileId) {
  last_child = @children.floor(edit card, Child { parent: folder, hash: hash_limit, id: 0 }.key())
  if last_child?.parent == folder { fail Problem.not_empty(@path_of(edit card, folder)) }
}

// Returns what's in a folder, in no particular order.
pub fn Catalog.list(edit self, edit card: Card, folder: FileId) -> List<Entry> {
  @with_hashes(edit card, folder, 0, hash_limit)
}

// Returns the children whose hashes are from `low` up to but not including `high`.
fn Catalog.with_hashes(
  edit self,
  edit card: Card,
  parent: FileId,
  low: u32,
  high: u32,
) -> List<Entry> {
  first = Child { parent, hash: low, id: 0 }.key()
  found = @children.scan(edit card, first, Child { parent, hash: high, id: 0 }.key())
  found.filter(child => child.key() >= first).map(child => @entry(edit card, child.id))
}

fn Catalog.child(edit self, edit card: Card, parent: FileId, name: Str) -> Entry? {
  hash = hash_of(name)
  @with_hashes(edit card, parent, hash, hash + 1).first_where(entry => entry.name == name)
}

fn Catalog.follow(edit self, edit card: Card, names: [Str]) -> Entry? {
  var entry = top_folder
  for name in names { entry = try @child(edit card, entry.id, name) }
  entry
}

// Returns the folder and the name for a path that isn't in use yet.
fn Catalog.vacancy(edit self, edit card: Card, path: Str) -> (FileId, Text) {
  var names = names_in(path)
  name = names.pop() else fail Problem.already_exists(path)
  folder = @follow(edit card, names) else fail Problem.not_found("/" + names.join("/"))
  if folder.kind is not :folder { fail Problem.not_a_folder("/" + names.join("/")) }
  if @child(edit card, folder.id, name) is not none { fail Problem.already_exists(path) }
  (folder.id, name)
}

// Returns an entry and then each folder above it, apart from the top one.
fn Catalog.lineage(edit self, edit card: Card, id: FileId) -> List<Entry> {
  var found = List<Entry>(), next = id
  while next != top_folder.id {
    entry = @entry(edit card, next)
    next = entry.parent
    found.push(entry)
  }

  found
}

fn names_in(path: Str) -> List<Str> {
  names = path.split('/').filter(name => not name.is_empty())
  if names.any(name => name.size > max_name_size or name is "." | "..") {
    fail Problem.bad_path(path)
  }

  names
}
