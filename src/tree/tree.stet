// A copy-on-write B+ tree on the card. Edits stay in memory until the changed nodes are written to
// new sectors, so the saved tree is never disturbed. The caller finds those sectors.
//
// A link has its child's checksum, so damage can't make a cycle for a walk to get stuck in.
//
// This file opens a tree and loads its nodes. Each of its parts does one job with them.

part node, search, editing, packing, saving, undo, remains, reuse

import crc
import cursor { Cursor }
import ../card { Card, sector_size }
import ../problem { Problem }
import ../range { Range }
import ../sector_io { read_sector }

pub type Tree<R: Record> { root: Link<R>?, journal: Journal<R> }

const lowest_key = TreeKey { group: 0, position: 0 }
const beyond_all_keys = TreeKey { group: u32.max_value(), position: Int.max_value() }

// An empty tree has no root.
pub fn Tree.open(root: Address?) -> Tree<R> {
  Tree { root: root.map(address => Link<R> { key: lowest_key, address }), journal: Journal {} }
}

fn link_to<R: Record>(take node: Node<R>) -> Link<R> {
  Link { key: node.least_key(), node, is_changed: true }
}

fn Link.saved_address(self) -> Address { @address else panic("an unchanged node has an address") }

fn Link.loaded(self) -> edit Node<R> { @node else panic("the node has been loaded") }

fn Link.load(edit self, edit card: Card) {
  if @node is none { @node = read_node<R>(edit card, @saved_address()) }
}

// Returns false if the node is lost.
fn Link.try_load(edit self, edit card: Card) -> Bool {
  @load(edit card) catch problem {
    if problem != R.if_lost { fail problem }
    return false
  }

  true
}

// Loads the node, and notes that its saved form is about to be out of date.
fn Link.begin_change(edit self, edit card: Card, edit journal: Journal<R>) {
  @load(edit card)
  if not @is_changed { journal.note(@saved_address(), @loaded()) }
  @is_changed = true
}
