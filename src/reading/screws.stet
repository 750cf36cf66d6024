// Tells a line that's about screws from one that's about a piece.
import ../names { Names }
import ../parts { Screw }
import ../puzzle { Puzzle }
import ./pieces
import ./words { is_small, means_screws, mentions_screws }

// Returns the size of screw that the words name, if that's all that they name. With nothing to
// describe it, "the screw" is the leftover.
pub fn size_named(words: [Text], puzzle: Puzzle) -> Screw? {
  at = words.find_where(word => not is_small(word)) else {
    return if mentions_screws(words) { puzzle.leftover } else { none }
  }

  if not words[at + 1..].all(word => is_small(word)) { return none }
  if words[at] is "leftover" | "spare" { return puzzle.leftover }
  puzzle.names.sizes().first_where(size => words[at] == puzzle.names.screw(size))
}

// "The short screw" isn't about "the short plank". So in a line about screws, part of a name only
// counts where it plainly says which piece they're in, as in "the screws in the short one".
pub fn could_be_described(words: [Text], names: Names) -> Bool {
  at = words.find_last_where(word => means_screws(word)) else return false
  says_where = words.first_items(at + 2).all(word => is_small(word))
  not says_where and pieces.named_in_full(words, names) is none
}
