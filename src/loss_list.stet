// The bytes of files that went with dead sectors. They're kept apart from the file maps, so that
// they're still known to be lost after a map is rebuilt.

import cursor { Cursor }
import ./card { Card }
import ./owner { FileId }
import ./range { Range, gaps }
import ./spans { Span }
import ./tree/tree { Address, Record, Tree, TreeKey }

pub data Loss { file: FileId, bytes: Range }

// Whether any of these bytes of a file are in this loss.
spec fn Loss.hits(self, file: FileId, bytes: Range) -> Bool {
  @file == file and max(@bytes.start, bytes.start) < min(@bytes.end, bytes.end)
}

pub Loss is Record {
  if_lost = :bookkeeping_lost(:loss_list)

  fn key(self) -> TreeKey { TreeKey { group: @file, position: @bytes.start } }

  fn encoded_size(self) -> Int { 20 }

  fn encode(self, edit out: List<u8>) {
    out.put_le32(@file)
    out.put_le64(u64(@bytes.start))
    out.put_le64(u64(@bytes.end))
  }

  fn decode(edit input: Cursor) -> Loss? {
    Loss { file: input.le32(), bytes: Range(try Int.of(input.le64()), try Int.of(input.le64())) }
  }
}

pub Loss is Span {
  fn range(self) -> Range { @bytes }

  fn part(self, range: Range) -> Loss { Loss { ..self, bytes: range } }

  fn joined(self, next: Loss) -> Loss? {
    Loss { ..self, bytes: Range(@bytes.start, next.bytes.end) }
  }
}

pub data LossList { tree: Tree<Loss> }

pub fn LossList.open(root: Address?) -> LossList { LossList { tree: Tree<Loss>.open(root) } }

// Returns the whole of each lost range that has any of these bytes, in order.
pub fn LossList.overlapping(edit self, edit card: Card, file: FileId, bytes: Range) -> List<Range> {
  claim if succeeds {
    any Tree<Loss>.scan(_, _, low, high) returned losses {
      low == TreeKey { group: file, position: bytes.start }
        and high == TreeKey { group: file, position: bytes.end }
        and (every loss in losses {
          if loss.hits(file, bytes) { result.has(loss.bytes) }
        })
        and every lost in result {
          any loss in losses { loss.bytes == lost and loss.hits(file, bytes) }
        }
    }
  }

  spans.overlapping(edit @tree, edit card, file, bytes).map(loss => loss.bytes)
}

// Returns the parts of a range that aren't lost.
pub fn LossList.intact(edit self, edit card: Card, file: FileId, bytes: Range) -> List<Range> {
  gaps(bytes, spans.inside(edit @tree, edit card, file, bytes).map(loss => loss.bytes))
}

// Some of the bytes may be lost already.
pub fn LossList.add(edit self, edit card: Card, file: FileId, bytes: Range) {
  claim before spans.cut<Loss>(_, _, group, range) { group == file and range == bytes }
  claim before spans.add<Loss>(_, _, loss) { loss == Loss { file, bytes } }
  claim if succeeds {
    after spans.cut<Loss> returned _ { spans.add<Loss> returned _ }
  }

  claim if succeeds { spans.add<Loss> returned _ }

  @forget(edit card, file, bytes)
  spans.add(edit @tree, edit card, Loss { file, bytes })
}

// Forgets the losses in a file's first `size` bytes, and moves the rest to the front.
pub fn LossList.drop_start(edit self, edit card: Card, file: FileId, size: Size) {
  // Each loss that stays is put back at its new offset.
  claim if succeeds {
    any spans.cut<Loss>(_, _, group, range) returned kept {
      group == file and range == Range(size, Int.max_value()) and were_moved(kept, size)
    }
  }

  @forget(edit card, file, Range(0, size))
  kept = spans.cut(edit @tree, edit card, file, Range(size, Int.max_value()))
  for at, loss in kept {
    invariant were_moved(kept[..at], size)

    @tree.put(edit card, Loss { ..loss, bytes: loss.bytes.moved_by(-size) })
  }

  @tree.pack()  // A full card has no room for more nodes than these losses had before.
}

spec fn were_moved(losses: [Loss], distance: Int) -> Bool {
  every loss in losses {
    any Tree<Loss>.put(_, _, moved) returned _ {
      moved.file == loss.file
        and moved.bytes.start == loss.bytes.start - distance
        and moved.bytes.end == loss.bytes.end - distance
    }
  }
}

pub fn LossList.forget(edit self, edit card: Card, file: FileId, bytes: Range) {
  _ = spans.cut(edit @tree, edit card, file, bytes)
}
