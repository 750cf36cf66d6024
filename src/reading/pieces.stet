// Finds the piece that a request names.
import ../names { Names }
import ../parts { Part }
import ./unclear { Unclear }
import ./words { is_small, mentions_screws, without_small, words_of }

pub type Named = by_his_name(Part) | by_the_manual(Part)

// It first picks the name that the words are closest to, and only then asks if they say it
// properly. So a muddled line is never taken for some other name that it happens to fit.
pub fn find(words: [Text], names: Names) -> Named {
  phrase = name_phrase(words)
  named = closest_name(phrase, names)
  if has_stray_one(phrase, named.name(names)) { fail stray_one_hint(words) }

  // He objects to a manual's name however it's put, so these two rules are only for his own.
  if named is :by_his_name(_) {
    if not is_cut_from(phrase, named.name(names)) { fail Unclear.unknown_name }
    if only_points(phrase) { fail Unclear.needs_piece }
  }

  named
}

fn Named.name(self, names: Names) -> Str {
  match self {
    :by_his_name(part) => names.piece(part)
    :by_the_manual(part) => part.title
  }
}

// Returns the stretch of a line that should be a name, by dropping the small words at each end. It
// keeps a "one" in front, since some of his names begin with that.
pub fn name_phrase(words: [Text]) -> [Text] {
  last = words.find_last_where(word => not is_small(word)) else return words[..0]
  first = words[..last].find_where(word => word == "one" or not is_small(word)) else last
  words[first..last + 1]
}

// Goes by the words that aren't small. The whole of one of his names comes first, then the only one
// of his that has them all, and then the first of the manual's that does.
fn closest_name(phrase: [Text], names: Names) -> Named {
  wanted = without_small(phrase)
  if named_in_full(wanted, names) is some(part) { return :by_his_name(part) }

  his = names.parts().filter(part => has_all(names.piece(part), wanted))
  if his.size > 1 { fail Unclear.ambiguous(his) }
  if his.first() is some(part) { return :by_his_name(part) }

  titled = Part.all.first_where(part => has_all(part.title, wanted)) else fail Unclear.unknown_name
  :by_the_manual(titled)
}

// Finds the piece whose name is just these words, once its small ones are dropped.
pub fn named_in_full(wanted: [Text], names: Names) -> Part? {
  names.parts().first_where(part => without_small(words_of(names.piece(part))) == wanted)
}

fn has_all(name: Str, words: [Text]) -> Bool {
  own = words_of(name)
  words.all(word => own.has(word))
}

// Whether the phrase is the name, with none or some of its words left out.
fn is_cut_from(phrase: [Text], name: Str) -> Bool {
  var matched = 0
  for own in words_of(name) {
    if phrase.get(matched) == own { matched += 1 }
  }

  matched == phrase.size
}

// These point at a piece that the player has in mind, though they're in two of his names too.
fn only_points(phrase: [Text]) -> Bool { phrase is ["that", ..] | ["other"] }

// A "one" that comes before a name and isn't part of it is something other than that piece.
fn has_stray_one(phrase: [Text], name: Str) -> Bool {
  phrase is ["one", ..] and not is_cut_from(phrase, name)
}

// It's a screw in "take one off Gerald", and another piece in "the one on the sword".
fn stray_one_hint(words: [Text]) -> Unclear {
  is_screw = words.first_where(word => word is "the" | "one") == "one" or mentions_screws(words)
  if is_screw { :about_screws } else { :needs_piece }
}

// "Back" is a small word in "put it back", but "the back" is a part. If "panel" follows, that's the
// manual's name for it, and is read like any other.
pub fn says_the_back(words: [Text]) -> Bool {
  for at in 0..words.size {
    if words[at..] is ["the", "back", ..] and words.get(at + 2) != "panel" { return true }
  }

  false
}
