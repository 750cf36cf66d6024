// How a line is split into words: which marks are ignored, and which aren't.
import ../game { Game }
import ../helpers/line_checks { check_hint, check_spent, understood, verbs }
import ../helpers/printed { unwrapped }
import ../helpers/samples { puzzle_for }
import ../helpers/typing { reply_to }
import ../screen
import ./commands

test "a question gets the same answer with its question mark, and one by itself gets help" {
  var asked = Game.endless(77), told = Game.endless(77)
  expect asked.handle("look elbow?") == told.handle("look elbow")
  expect asked.call.patience == 29
  expect asked.handle("?") == screen.help
}

test "Gerald is still Gerald in brackets or curly quotes, and a number keeps its sign" {
  var game = Game.endless(4258)
  for line in [
    "push Gerald;", "push (Gerald)", "push “Gerald”", "push: Gerald", "push [‘Gerald’]…",
  ] {
    reply = unwrapped(game.handle(line))
    expect (line, reply.contains("on tight") and reply.contains("sway")) == (line, true)
  }

  check_hint(game, "blame (-3)", "Give a step from 1 to 14.")
  check_hint(game, "(3)", "To tell him where he went wrong, say \"blame STEP\".")
  check_spent(game, patience: 25, moves: 0)
}

// Returns the line with a mark at each place where it could start or end a word, or stand alone.
fn with_mark(line: Str, mark: Str) -> List<Text> {
  words = line.words().map(word => Text(word))
  var lines = List<Text>()
  for at, word in words {
    for marked in ["{word}{mark}", "{mark}{word}", "{word} {mark}", "{mark} {word}"] {
      lines.push((words[..at] + [marked] + words[at + 1..]).join(" "))
    }
  }

  lines
}

const marks: List<Text> = [
  ".", ",", "!", "?", ";", ":", "…", "(", ")", "[", "]", "\"", "'", "`", "‘", "’", "“", "”",
]

test "no punctuation around a word changes the answer to a line" {
  game = Game.endless(77)
  mark = each(marks + ["??", "?!", ".?\""])
  endings: List<Text> = ["", "elbow", "the elbow at 3", "up", "3", "left over", "giraffe"]
  for verb in verbs.filter(verb => verb != "?") + ["3", "dance"] {
    for ending in endings {
      plain = reply_to(game, "{verb} {ending}")
      for line in with_mark("{verb} {ending}", mark) {
        expect (line, reply_to(game, line)) == (line, plain)
      }
    }
  }
}

// Takes `picks` as a run of marks.
fn run_of(picks: [u8]) -> Text { picks.map(pick => marks[Int(pick) % marks.size]).join("") }

test "any run of marks does what a full stop would, wherever it is" (picks: List<u8>, first: u8) {
  game = Game.endless(77)
  run = run_of([first]) + run_of(picks)
  for line in [
    "_push_ _the_ _elbow_",
    "push el_bow",
    "push_elbow",
    "push _ elbow",
    "push _élbow_",
    "_hang_ up_",
    "blame _-3_",
    "blame _+3_",
    "blame -_3",
    "blame 1_0",
    "_3_",
    "_-3_",
    "_?",
    "look left_ _over",
  ] {
    marked = line.replace("_", run)
    expect (marked, reply_to(game, marked)) == (marked, reply_to(game, line.replace("_", ".")))
  }
}

test "a character that isn't one of those marks stays part of its word" {
  puzzle = Game.endless(77).call.puzzle
  other = each("-", "+", "*", "_", "/", "\{", "<", "é", "–", "•", "«", "„")
  for line in ["push {other}elbow", "push elbow{other}", "push “{other}elbow{other}”"] {
    expect (line, understood(line, puzzle)) == (line, none)
  }
}

test "punctuation with no words says nothing, unless it's one question mark" {
  puzzle = puzzle_for(0)
  for line in ["?", " ?\t"] { expect commands.parse(line, puzzle) == :desk(:help) }
  for line in [".", "...", "??", "? ?", "?!"] { expect commands.parse(line, puzzle) == :nothing }
}
