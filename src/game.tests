import ./helpers/printed { printed_repair, unwrapped }
import ./helpers/typing { type_in }

// For a test that needs a call which no number deals.
pub fn taking(take call: Call) -> Game { Game { call, schedule: :endless } }

test "only what the caller hears costs patience" {
  var game = Game.endless(7)
  for line in ["", "help", "manual", "notes", "dance", "push giraffe", "push", "blame 99"] {
    _ = game.handle(line)
  }

  expect game.call.patience == 30
  expect game.handle("push the left side").contains("Don't get technical")
  expect game.call.patience == 29
}

test "an endless game goes from call to call, and scores each once" {
  var game = Game.endless(u32.max_value())
  expect game.handle("next").contains("isn't over")
  _ = type_in(edit game, ["blame {game.call.puzzle.mistake.at + 1}", "hang up", "hang up"])
  expect game.handle("count").starts_with("The line is dead.")
  expect game.handle("next").starts_with("==== Call 0 ====")
  expect type_in(edit game, List.filled(30, "count")).contains("Call 0 is over")
  expect game.handle("quit") == "You take off the headset. 1 star from 2 calls."
  expect game.has_ended
}

test "the notes start blank, and keep up with what he has said" {
  var game = Game.endless(7)
  expect game.handle("notes").count(" ?\n") == 14
  name = copy game.call.puzzle.names.piece(:kick_board)
  asked = type_in(edit game, ["look {name}", "push {name}", "notes"])
  expect asked.contains("solid; wooden bar; along the front") and asked.count(" ?\n") == 13
  moved = type_in(edit game, ["remove {name}", "turn {name}", "notes"])
  expect moved.contains("OFF; wooden bar; rough side showing") and not moved.contains("solid")
}

test "a stray number costs no patience and no star" {
  var game = Game.endless(4242)
  for line in ["3", "7", "99"] {
    expect game.handle(line) == "To tell him where he went wrong, say \"blame STEP\"."
  }

  repair: List<Text> = [
    "remove boomerang", "remove trough", "screw cat", "fit trough", "fit boomerang",
  ]
  expect type_in(edit game, repair).ends_with(log_question) and game.call.patience == 25
  expect game.handle("7").contains("3 stars from 1 call.")
}

test "no whole number changes anything while he's on the line" (number: Int) {
  var before = Game.endless(4242)
  _ = before.handle(each("", "remove boomerang", "blame 7"))
  lines: List<Text> = ["{number}", "{number}{"9".repeat(20)}", "0", "-3", "+3", "007", " 3. ", "3?"]
  for line in lines {
    var game = copy before
    expect game.handle(line) == blame_hint and game == before
  }
}

test "a number that isn't a step doesn't use up the call log, and none reaches a dead line" {
  var game = Game.endless(4242)
  _ = type_in(edit game, printed_repair(game))
  for ending in ["3 stars from 1 call.", "The line is dead."] {
    for line in ["0", "-1", "17"] { expect game.handle(line) == "Give a step from 1 to 16." }
    expect game.handle("9".repeat(20)) == "That isn't a command. Try \"help\"."
    expect game.handle("7").contains(ending)
  }
}

test "the help names the four kinds of mistake, and says what the leftover shows" {
  var game = Game.endless(7)
  expect unwrapped(game.handle("help")).contains(
    each(
      "skipped a screw",
      "put a piece on backwards",
      "mixed up two pieces",
      "used a screw that's too short",
      "The leftover is always the size that the wrong step takes.",
    )
  )
}
