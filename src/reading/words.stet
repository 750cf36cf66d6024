// Splits a line into words, and tells the kinds of word apart.

// Some pairs of words mean something that neither does alone, so they're joined.
pub fn words_in_line(line: Str) -> List<Text> {
  joined = words_of(line).join(" ").replace("hang up", "hangup").replace("left over", "leftover")
  joined.words().map(word => Text(word))
}

// Returns the words in lower case, without the marks around them.
pub fn words_of(text: Str) -> List<Text> {
  text.lower_ascii().words().map(word => copy without_punctuation(word)).filter(word => word != "")
}

fn is_punctuation(char: Char) -> Bool {
  char is '.' | ',' | '!' | '?' | ';' | ':' | '…' | '(' | ')' | '[' | ']'
    or char is '"' | '\'' | '`' | '‘' | '’' | '“' | '”'
}

// Drops the marks at each end of a word. `trim_chars` only knows ASCII.
fn without_punctuation(word: Str) -> Str {
  var kept = word, rest = word
  while rest.next_char() is some(char) and is_punctuation(char) { kept = rest }
  rest = kept
  while rest.next_back() is some(char) and is_punctuation(char) { kept = rest }
  kept
}

// The small words, which a request can mostly do without.
pub fn is_small(word: Str) -> Bool {
  word is "the" | "a" | "at" | "on" | "off" | "in" | "into" | "to" | "of" | "from" | "back"
    or word is "round" | "around" | "over" | "down" | "up" | "step" | "one" | "please"
    or means_screws(word)
}

pub fn without_small(words: [Text]) -> List<Text> { words.filter(word => not is_small(word)) }

pub fn means_screws(word: Str) -> Bool { word is "screw" | "screws" | "ones" }

pub fn mentions_screws(words: [Text]) -> Bool { words.any(word => means_screws(word)) }

pub fn is_whole_number(word: Str) -> Bool {
  digits = word.strip_prefix("-") else word.trim_prefix("+")
  not digits.is_empty() and digits.bytes.all(byte => byte.is_digit())
}
