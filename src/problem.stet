// The ways that a call on a volume can fail.

import ./owner { Structure }
import ./range { Range }

pub type Problem =
  | not_formatted
  | wrong_card
  // A slot that can't be read may have had a newer header than any that's left.
  | header_lost
  | no_such_sector(Int)
  | bad_path(Text)
  | not_found(Text)
  | already_exists(Text)
  | not_a_file(Text)
  | not_a_folder(Text)
  | not_empty(Text)
  | inside_itself(Text)
  | too_large
  | read_too_large
  | not_whole_sectors
  | out_of_ids
  | no_space
  | worn_out
  // The call may be wholly done, or not begun.
  | no_power
  // The whole of the first lost range that the read touched.
  | lost(Range)
  // The call had to read this sector. Retire it to learn what was lost.
  | dead_sector(Int)
  | map_destroyed
  | bookkeeping_lost(Structure)

Problem is Shown {
  fn text(self) -> Text {
    match self {
      :not_formatted => "the card has no readable header"
      :wrong_card => "this isn't the card that the volume was made on"
      :header_lost => "the card's newest header may be lost"
      :no_such_sector(sector) => "the card has no sector {sector}"
      :bad_path(path) => "{path} isn't a path that a file or a folder can have"
      :not_found(path) => "{path} doesn't exist"
      :already_exists(path) => "{path} already exists"
      :not_a_file(path) => "{path} isn't a file"
      :not_a_folder(path) => "{path} isn't a folder"
      :not_empty(path) => "{path} isn't empty"
      :inside_itself(path) => "{path} is inside the folder that's being moved"
      :too_large => "a file can't be larger than 2 TiB"
      :read_too_large => "a read can't return more than 1 GiB, so read the file in parts"
      :not_whole_sectors => "the number of bytes to drop has to be a multiple of 512"
      :out_of_ids => "the volume has used all of its file ids"
      :no_space => "the card is full"
      :worn_out => "too few of the card's headers still work, so it can only be read"
      :no_power => "the card has no power"
      :lost(bytes) => "bytes {bytes} of the file are lost"
      :dead_sector(sector) => "sector {sector} can't be read, and hasn't been retired"
      :map_destroyed => "the file's map is destroyed, and has to be rebuilt"
      :bookkeeping_lost(structure) => "no copy is left of a part of the {structure.title}"
    }
  }
}
