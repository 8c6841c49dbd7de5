// The ways that a call on a volume can fail.

import ./owner { Structure }

pub type Problem = no_space | no_power | map_destroyed | bookkeeping_lost(Structure)

Problem is Shown {
  fn text(self) -> Text {
    match self {
      :no_space => "the card is full"
      :no_power => "the card has no power"
      :map_destroyed => "the file's map is destroyed, and has to be rebuilt"
      :bookkeeping_lost(structure) => "no copy is left of a part of the {structure.title}"
    }
  }
}
