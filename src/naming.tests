// How a line names its piece, played out in calls where it matters.
import ./shift { Shift }

// Returns his reply to a line, as if it hadn't been wrapped.
fn Shift.reply(edit self, line: Str) -> Text { @handle(line).words().list().join(" ") }

// Checks that the line gets this hint, and changes nothing at all.
fn check_hint(shift: Shift, line: Str, hint: Str) {
  var after = copy shift
  expect (line, after.reply(line)) == (line, hint)
  expect after == shift
}

fn check_spent(shift: Shift, patience: Int, moves: Int) {
  expect shift.call.patience == patience and shift.call.moves_made == moves
}

const which_piece = "Say which piece, by his name for it."

test "\"that\" isn't the one that bit me" {
  var shift = Shift(4247)
  for line in ["remove floppy", "look paving slab"] { _ = shift.handle(line) }
  for line in ["turn that round", "turn that bit round", "push that one", "push that bit me"] {
    check_hint(shift, line, which_piece)
  }

  for line in ["push the one that bit me", "push bit me"] {
    expect shift.reply(line).contains("Solid")
  }

  check_spent(shift, patience: 26, moves: 1)
}

test "\"the other one\" isn't the other long plank" {
  check_hint(Shift(each(4258, 4261)), each("push the other one", "push other"), which_piece)
}

const about_screws =
  "For a piece's screws, say \"count PIECE\", \"unscrew PIECE\" or \"screw PIECE\"."

test "the one on the sword isn't the sword" {
  var shift = Shift(4242)
  for line in ["push the one on the sword", "push the one on the one I dropped"] {
    check_hint(shift, line, which_piece)
  }

  for line in ["look at the one I dropped", "look at the dropped one"] {
    expect shift.reply(line).starts_with("Clive: The one I dropped? It's")
  }

  for line in ["look at the one the cat likes", "look cat"] {
    expect shift.reply(line).starts_with("Clive: The one the cat likes? It's")
  }

  check_spent(shift, patience: 26, moves: 0)
}

test "one of Gerald's screws isn't Gerald, though \"a screw\" is all of them" {
  var shift = Shift(4258)
  for line in ["take one off Gerald", "unscrew one screw from Gerald"] {
    check_hint(shift, line, about_screws)
  }

  for line in ["push the one on the paving slab", "push the other one"] {
    check_hint(shift, line, which_piece)
  }

  for line in ["look at one of the posh ones", "look at the one left over"] {
    expect shift.reply(line).contains("The posh ones? They're about as long as a paperclip.")
  }

  expect shift.reply("unscrew a screw from Gerald").contains("That's 2 pointy ones back")
  check_spent(shift, patience: 27, moves: 1)
}

test "unscrewing the back from the raft doesn't unscrew the raft" {
  var shift = Shift(4244)
  _ = shift.handle("remove wand")
  check_hint(shift, "unscrew the back from the raft", which_piece)
  expect shift.reply("count raft").contains("It's got 2 greasy ones in it.")
  expect shift.reply("put the wand back on").contains("It's on.")
  check_spent(shift, patience: 27, moves: 2)
}

test "\"the back\" is no small word, but \"back\" still is" {
  var shift = Shift(4246)
  for line in [
    "take the back off the elbow",
    "look at the screws in the back",
    "count the screws in the back",
  ] {
    check_hint(shift, line, which_piece)
  }

  check_hint(shift, "blame the back at step 3", "Give a step from 1 to 12.")
  expect shift.reply("count the screws in the back panel").contains("Don't get technical")
  _ = shift.handle("remove sail")
  check_hint(shift, "put the back on the elbow", which_piece)
  expect shift.reply("put back the sail").contains("It's on.")
  check_spent(shift, patience: 27, moves: 2)
}

test "a line that names both long planks is about neither" {
  var shift = Shift(4261)
  his_names = shift.reply("push giraffe")
  expect his_names.starts_with("His names are:")
  for line in [
    "take the long plank off the other long plank",
    "take the long plank off the other one",
    "take the other one off the long plank",
  ] {
    check_hint(shift, line, his_names)
  }

  check_hint(shift, "push other", which_piece)
  for line in ["look other plank", "look at the other long one"] {
    expect shift.reply(line).starts_with("Barry: The other long plank? It's")
  }

  expect shift.reply("take the long plank off").contains("It's off, and 3 brassy ones came out")
  expect shift.call.cabinet.floor.map(part => shift.call.puzzle.names.piece(part))
    == ["the long plank"]
  check_spent(shift, patience: 27, moves: 1)
}

test "Gerald is still Gerald in brackets or curly quotes, and a number keeps its sign" {
  var shift = Shift(4258)
  for line in [
    "push Gerald;", "push (Gerald)", "push “Gerald”", "push: Gerald", "push [‘Gerald’]…",
  ] {
    reply = shift.reply(line)
    expect (line, reply.contains("on tight") and reply.contains("sway")) == (line, true)
  }

  check_hint(shift, "blame (-3)", "Give a step from 1 to 14.")
  check_hint(shift, "(3)", "To tell him where he went wrong, say \"blame STEP\".")
  check_spent(shift, patience: 25, moves: 0)
}

test "a manual's name costs patience, even in part, or for a part that this cabinet lacks" {
  var shift = Shift(4258)
  expect not shift.call.puzzle.names.parts().has(:door)
  expect shift.reply("look door").contains("The \"door\"? Don't get technical")
  expect shift.reply("push right").contains("\"right side\"")
  expect shift.reply("push the right one").contains("\"Right side\"")
  expect shift.reply("push side, right").contains("\"right side\"")
  check_hint(shift, "push the one on the right", which_piece)
  check_spent(shift, patience: 26, moves: 0)
}
