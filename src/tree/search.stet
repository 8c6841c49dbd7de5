// Finds a tree's records. A search fails if it needs a node that's lost.

part of tree

// Returns the record with the greatest key up to `key`. It reads one node on each level.
pub fn Tree.floor(edit self, edit card: Card, key: TreeKey) -> R? {
  edit root = try @root
  root.floor(edit card, key)
}

// allow(may-not-terminate): It goes down one level with each call.
fn Link.floor(edit self, edit card: Card, key: TreeKey) -> R? {
  @load(edit card)
  edit node = @loaded()
  if node.is_leaf() { return node.records.get(node.count_up_to(key) - 1) }
  node.links[node.child_for(key)].floor(edit card, key)
}

pub fn Tree.get(edit self, edit card: Card, key: TreeKey) -> R? {
  record = try @floor(edit card, key)
  if record.key() == key { record } else { none }
}

pub fn Tree.records(edit self, edit card: Card) -> List<R> {
  @scan(edit card, lowest_key, beyond_all_keys)
}

// Returns the records from the floor of `low`, up to but not including `high`.
pub fn Tree.scan(edit self, edit card: Card, low: TreeKey, high: TreeKey) -> List<R> {
  var found = List<R>()
  if edit @root is some(root) { root.scan(edit card, low, high, edit found) }
  found
}

// allow(may-not-terminate): It goes down one level with each call.
fn Link.scan(edit self, edit card: Card, low: TreeKey, high: TreeKey, edit found: List<R>) {
  @load(edit card)
  edit node = @loaded()
  if node.is_leaf() {
    for record in node.records[max(node.count_up_to(low) - 1, 0)..] {
      if record.key() >= high { break }
      found.push(record)
    }
  } else {
    for at in node.child_for(low)..node.links.size {
      if node.links[at].key >= high { break }
      node.links[at].scan(edit card, low, high, edit found)
    }
  }
}

// A key below the whole tree belongs in the first child.
fn Node.child_for(self, key: TreeKey) -> Int {
  @links[1..].partition_point(link => link.key <= key)
}

fn Node.count_up_to(self, key: TreeKey) -> Int {
  @records.partition_point(record => record.key() <= key)
}
