// The ways that a call on a volume can fail.

import ./owner { Structure }

pub type Problem =
  | not_formatted
  | no_such_sector(Int)
  | no_space
  | worn_out
  | no_power
  | map_destroyed
  | bookkeeping_lost(Structure)

Problem is Shown {
  fn text(self) -> Text {
    match self {
      :not_formatted => "the card has no readable header"
      :no_such_sector(sector) => "the card has no sector {sector}"
      :no_space => "the card is full"
      :worn_out => "too few of the card's headers still work, so it can only be read"
      :no_power => "the card has no power"
      :map_destroyed => "the file's map is destroyed, and has to be rebuilt"
      :bookkeeping_lost(structure) => "no copy is left of a part of the {structure.title}"
    }
  }
}
