// Goes through the trees that the whole volume shares.
//
// `visit_trees` lists them, apart from the reverse map. That records the sectors of all the others,
// so it belongs to the store, which saves, finishes and undoes it.

part of volume

// Something to do to each tree. A closure can't, since each has its own kind of record.
trait TreeJob {
  type Failure

  visit<R: Record>(edit self, edit store: Store, edit tree: Tree<R>, structure: Structure)
    fails Self.Failure
}

// A new kind of bookkeeping won't compile until it's added here, and then every job covers it.
fn visit_trees<Job: TreeJob>(
  edit job: Job,
  edit store: Store,
  edit catalog: Catalog,
  edit losses: LossList,
) fails Job.Failure {
  for structure in Structure.all {
    match structure {
      :header | :reverse_map => {}
      :catalog => job.visit(edit store, edit catalog.entries, structure)
      :name_index => job.visit(edit store, edit catalog.children, structure)
      :loss_list => job.visit(edit store, edit losses.tree, structure)
    }
  }
}

// Does a job to this volume's trees, and returns it with whatever it has gathered.
fn Volume.visit<Job: TreeJob>(edit self, take job: Job) -> Job fails Job.Failure {
  visit_trees(edit job, edit @store, edit @catalog, edit @losses)
  job
}

// Writes the changed nodes, and returns the header that would commit them. It isn't a job, since
// the store's claims on writes can only be proved for a known kind of record. So it has a match of
// its own, which can't leave a tree out either.
fn Volume.save_trees(edit self) -> Header {
  var next = Header { ..@saved, generation: @saved.generation + 1, last_id: @catalog.last_id }
  for structure in Structure.all {
    owner = Owner.bookkeeping(structure)
    match structure {
      :header | :reverse_map => {}
      :catalog => next.catalog = @store.save_tree(edit @catalog.entries, owner)
      :name_index => next.name_index = @store.save_tree(edit @catalog.children, owner)
      :loss_list => next.loss_list = @store.save_tree(edit @losses.tree, owner)
    }
  }

  next.reverse_map = @store.save_reverse_map()
  next.bookkeeping_sectors = u32(@store.reverse_map.bookkeeping_sectors)
  next.retired_sectors = u32(@store.reverse_map.retired_sectors)
  next
}

// Makes a change final, once it has been committed.
fn Volume.finish_trees(edit self) {
  @store.finish()
  _ = @visit(Finishing {})
}

type Finishing {}

Finishing is TreeJob {
  fn visit<R: Record>(edit self, edit _store: Store, edit tree: Tree<R>, _structure: Structure) {
    tree.finish()
  }
}

// Opens the trees that the saved header leads to, in place of whatever the volume had. They keep
// any of their nodes that are in memory.
fn Volume.reopen_trees(edit self) {
  @store.undo(saved_reverse_map(@saved))
  @catalog.last_id = @saved.last_id
  _ = @visit(Reopening { header: @saved })
}

type Reopening { header: Header }

Reopening is TreeJob {
  fn visit<R: Record>(edit self, edit _store: Store, edit tree: Tree<R>, structure: Structure) {
    var abandoned = replace(edit tree, Tree<R>.open(@header.root_of(structure)))
    tree.recover_from(edit abandoned)
  }
}

// Fits the changed nodes' entries into fewer nodes.
fn Volume.pack_trees(edit self) {
  @store.reverse_map.tree.pack()
  _ = @visit(Packing {})
}

type Packing {}

Packing is TreeJob {
  fn visit<R: Record>(edit self, edit _store: Store, edit tree: Tree<R>, _structure: Structure) {
    tree.pack()
  }
}

fn Volume.unsaved_node_count(edit self) -> Int {
  @store.reverse_map.tree.changed_count() + @visit(Counting {}).nodes
}

type Counting { nodes: Int = 0 }

Counting is TreeJob {
  fn visit<R: Record>(edit self, edit _store: Store, edit tree: Tree<R>, _structure: Structure) {
    @nodes += tree.changed_count()
  }
}
