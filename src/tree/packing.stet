// Makes a tree take fewer nodes, without changing its records.

part of tree

// Fits the changed nodes' entries into fewer nodes. Adding records in order leaves each half empty.
pub fn Tree.pack(edit self) {
  edit root = @root else return
  root.pack()
  root.skip_lone_links()
}

// allow(may-not-terminate): It goes down one level with each call.
fn Link.pack(edit self) {
  if not @is_changed { return }

  // Packing first brings more grandchildren together, and packing those then leaves room again.
  edit node = @loaded()
  node.pack_children()
  for edit link in node.links { link.pack() }
  node.pack_children()
}

// Tops up each changed child from the changed ones after it, and drops any that are left empty.
fn Node.pack_children(edit self) {
  for link in @links.take() {
    var next = link
    if edit @links.last() is some(last) and last.is_changed and next.is_changed {
      last.loaded().top_up(edit next.loaded())
      if next.loaded().entry_count() == 0 { continue }
      next.key = next.loaded().least_key()
    }

    @links.push(next)
  }
}

fn Node.top_up(edit self, edit next: Node<R>) {
  while next.records.first() is some(first) and @used_bytes() + first.encoded_size() <= capacity {
    @records.push(next.records.remove(0))
  }

  while not next.links.is_empty() and @used_bytes() + link_size <= capacity {
    @links.push(next.links.remove(0))
  }
}

// Changes and packs every node. Packing just a few, time after time, leaves many nearly empty.
pub fn Tree.pack_all(edit self, edit card: Card) {
  if edit @root is some(root) { root.change_all(edit card, edit @journal) }
  @pack()
}

// allow(may-not-terminate): It goes down one level with each call.
fn Link.change_all(edit self, edit card: Card, edit journal: Journal<R>) {
  @begin_change(edit card, edit journal)
  for edit link in @loaded().links { link.change_all(edit card, edit journal) }
}
