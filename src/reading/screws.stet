// Tells a line that's about screws from one that's about a piece.
import ../names { Names }
import ../parts { Screw }
import ../puzzle { Puzzle }
import ./pieces
import ./words { is_small, means_screws, mentions_screws, without_small }

pub type Subject = nothing | screws(Screw) | piece

// Words are about a size of screw if that's all that they name. With nothing to describe it, "the
// screw" is the leftover.
pub fn subject_of(words: [Text], puzzle: Puzzle) -> Subject {
  at = words.find_where(word => not is_small(word)) else {
    return if mentions_screws(words) { :screws(puzzle.leftover) } else { :nothing }
  }

  size = size_called(words[at], puzzle) else return :piece
  if words[at + 1..].all(word => is_small(word)) { :screws(size) } else { :piece }
}

fn size_called(word: Str, puzzle: Puzzle) -> Screw? {
  if word is "leftover" | "spare" { return puzzle.leftover }
  puzzle.names.sizes().first_where(size => word == puzzle.names.screw(size))
}

// "The short screw" isn't about "the short plank". So in a line about screws, part of a name only
// counts where it plainly says which piece they're in, as in "the screws in the short one".
pub fn could_describe_screws(words: [Text], names: Names) -> Bool {
  at = words.find_last_where(word => means_screws(word)) else return false
  says_where = words.first_items(at + 2).all(word => is_small(word))
  not says_where and pieces.named_in_full(without_small(words), names) is none
}
