// How a line names its piece, played out in calls where it matters.
import ./game { Game }
import ./helpers/printed { unwrapped }
import ./helpers/typing { after, reply_to }

// Checks that the line gets this hint, and changes nothing at all.
fn check_hint(game: Game, line: Str, hint: Str) {
  expect (line, unwrapped(reply_to(game, line))) == (line, hint)
  expect after(game, [line]) == game
}

fn check_spent(game: Game, patience: Int, moves: Int) {
  expect game.call.patience == patience and game.call.moves_made == moves
}

const which_piece = "Say which piece, by his name for it."

test "\"that\" isn't the one that bit me" {
  var game = after(Game.endless(4247), ["remove floppy", "look paving slab"])
  for line in ["turn that round", "turn that bit round", "push that one", "push that bit me"] {
    check_hint(game, line, which_piece)
  }

  for line in ["push the one that bit me", "push bit me"] {
    expect unwrapped(game.handle(line)).contains("Solid")
  }

  check_spent(game, patience: 26, moves: 1)
}

test "\"the other one\" isn't the other long plank" {
  check_hint(Game.endless(each(4258, 4261)), each("push the other one", "push other"), which_piece)
}

const about_screws =
  "For a piece's screws, say \"count PIECE\", \"unscrew PIECE\" or \"screw PIECE\"."

test "the one on the sword isn't the sword" {
  var game = Game.endless(4242)
  for line in ["push the one on the sword", "push the one on the one I dropped"] {
    check_hint(game, line, which_piece)
  }

  for line in ["look at the one I dropped", "look at the dropped one"] {
    expect unwrapped(game.handle(line)).starts_with("Clive: The one I dropped? It's")
  }

  for line in ["look at the one the cat likes", "look cat"] {
    expect unwrapped(game.handle(line)).starts_with("Clive: The one the cat likes? It's")
  }

  check_spent(game, patience: 26, moves: 0)
}

test "one of Gerald's screws isn't Gerald, though \"a screw\" is all of them" {
  var game = Game.endless(4258)
  for line in ["take one off Gerald", "unscrew one screw from Gerald"] {
    check_hint(game, line, about_screws)
  }

  for line in ["push the one on the paving slab", "push the other one"] {
    check_hint(game, line, which_piece)
  }

  for line in ["look at one of the posh ones", "look at the one left over"] {
    expect unwrapped(game.handle(line))
      .contains("The posh ones? They're about as long as a paperclip.")
  }

  expect unwrapped(game.handle("unscrew a screw from Gerald")).contains("That's 2 pointy ones back")
  check_spent(game, patience: 27, moves: 1)
}

test "unscrewing the back from the raft doesn't unscrew the raft" {
  var game = Game.endless(4244)
  _ = game.handle("remove wand")
  check_hint(game, "unscrew the back from the raft", which_piece)
  expect unwrapped(game.handle("count raft")).contains("It's got 2 greasy ones in it.")
  expect unwrapped(game.handle("put the wand back on")).contains("It's on.")
  check_spent(game, patience: 27, moves: 2)
}

test "\"the back\" is no small word, but \"back\" still is" {
  var game = Game.endless(4246)
  for line in [
    "take the back off the elbow",
    "look at the screws in the back",
    "count the screws in the back",
  ] {
    check_hint(game, line, which_piece)
  }

  check_hint(game, "blame the back at step 3", "Give a step from 1 to 12.")
  expect unwrapped(game.handle("count the screws in the back panel"))
    .contains("Don't get technical")
  _ = game.handle("remove sail")
  check_hint(game, "put the back on the elbow", which_piece)
  expect unwrapped(game.handle("put back the sail")).contains("It's on.")
  check_spent(game, patience: 27, moves: 2)
}

test "a line that names both long planks is about neither" {
  var game = Game.endless(4261)
  his_names = unwrapped(game.handle("push giraffe"))
  expect his_names.starts_with("His names are:")
  for line in [
    "take the long plank off the other long plank",
    "take the long plank off the other one",
    "take the other one off the long plank",
  ] {
    check_hint(game, line, his_names)
  }

  check_hint(game, "push other", which_piece)
  for line in ["look other plank", "look at the other long one"] {
    expect unwrapped(game.handle(line)).starts_with("Barry: The other long plank? It's")
  }

  expect unwrapped(game.handle("take the long plank off"))
    .contains("It's off, and 3 brassy ones came out")
  expect game.call.cabinet.floor.map(part => game.call.puzzle.names.piece(part))
    == ["the long plank"]
  check_spent(game, patience: 27, moves: 1)
}

test "Gerald is still Gerald in brackets or curly quotes, and a number keeps its sign" {
  var game = Game.endless(4258)
  for line in [
    "push Gerald;", "push (Gerald)", "push “Gerald”", "push: Gerald", "push [‘Gerald’]…",
  ] {
    reply = unwrapped(game.handle(line))
    expect (line, reply.contains("on tight") and reply.contains("sway")) == (line, true)
  }

  check_hint(game, "blame (-3)", "Give a step from 1 to 14.")
  check_hint(game, "(3)", "To tell him where he went wrong, say \"blame STEP\".")
  check_spent(game, patience: 25, moves: 0)
}

test "a manual's name costs patience, even in part, or for a part that this cabinet lacks" {
  var game = Game.endless(4258)
  expect not game.call.puzzle.names.parts().has(:door)
  expect unwrapped(game.handle("look door")).contains("The \"door\"? Don't get technical")
  expect unwrapped(game.handle("push right")).contains("\"right side\"")
  expect unwrapped(game.handle("push the right one")).contains("\"Right side\"")
  expect unwrapped(game.handle("push side, right")).contains("\"right side\"")
  check_hint(game, "push the one on the right", which_piece)
  check_spent(game, patience: 26, moves: 0)
}
