// A record of any size, for testing nodes and trees.

import cursor { Cursor }
import ./tree { Record, TreeKey }

pub data Sample { number: u16, padding: u8 }

pub Sample is Record {
  if_lost = :map_destroyed

  fn key(self) -> TreeKey { key_of(@number) }

  fn encoded_size(self) -> Int { 3 + Int(@padding) }

  fn encode(self, edit out: List<u8>) {
    out.put_le16(@number)
    out.push(@padding)
    out.grow_by(@padding, 0)
  }

  fn decode(edit input: Cursor) -> Sample? {
    sample = Sample { number: input.le16(), padding: input.u8() }
    _ = input.bytes(sample.padding)
    sample
  }
}

pub fn key_of(number: Int) -> TreeKey { TreeKey { group: 0, position: number } }
