// Plays shifts of five calls, by typing lines.
import ./game { Game }
import ./helpers/printed { note_on, printed_repair, unwrapped }
import ./helpers/typing { type_in }
import ./troubles { Trouble }

// Shift 4255 at the start of a call, with the earlier ones hung up.
fn at_call(position: Int) -> Game {
  var game = Game.shift(4255)
  for _ in 1..position { _ = type_in(edit game, ["hang up", "next"]) }
  game
}

fn headings(number: u32) -> List<Text> {
  var game = Game.shift(number)
  var openings: List<Text> = [game.opening()]
  for _ in 0..4 { openings.push(type_in(edit game, ["hang up", "next"])) }
  openings.map(opening => Text(opening.lines()[0]))
}

test "a shift is the next five calls that suit their rows" {
  calls = each(
    [u32(4242), 4244, 4245, 4246, 4252],
    [u32(4255), 4256, 4257, 4258, 4261],
    [u32(4294967295), 0, 1, 4, 35],
  )
  expect headings(calls[0]) == List.filled_by(5, at => "==== Call {calls[at]} ({at + 1} of 5) ====")
}

test "each call announces its row's troubles, in order" {
  expected: List<List<Trouble>> = [[], [:hurry], [:plaster], [:fright], [:hurry, :fright, :checked]]
  row = each(0..5)
  game = at_call(row + 1)
  (said, _) = unwrapped(game.opening()).cut_text(" Try \"look")
  paragraphs = said.split_text(" {game.call.caller.first_name}: ").map(words => Text(words))
  expect paragraphs[2..] == expected[row].map(trouble => Text(trouble.announcement))
  expect game.call.patience == [30, 20, 30, 30, 20][row]
}

test "the second caller is in a hurry" {
  var game = at_call(2)
  expect game.handle("push long plank").contains("loose right at its own screws")
  expect game.call.patience == 19
  _ = game.handle("blame 3")
  expect game.call.patience == 20
}

test "the third caller can only push a piece whose screws he can see" {
  var game = at_call(3)
  expect game.handle("push elbow") == """
    Derek: I can't get my arm in. The floppy bit is in the way.
    [patience #############################. 29, moves 0]
    """
  expect note_on(game, :corner_brace) == "?"
  expect game.handle("push floppy").contains("Solid")
  expect type_in(edit game, ["remove floppy", "push elbow"])
    .contains("loose right at its own screws")
  expect type_in(edit game, ["screw elbow", "fit floppy"]).contains(" 24, moves 3]")
  expect game.handle("4")
    .ends_with("3 stars from 3 calls. Type \"next\" for another call, or \"quit\".")
}

test "the fourth caller will only push a piece that's on the carpet" {
  var game = at_call(4)
  expect game.handle("push Gerald").contains(": I told you, I'm not pushing it.\n")
  expect type_in(edit game, ["look screw", "notes"])
    .ends_with("\nHe calls the screws greasy, pointy, posh (paperclip). The leftover was posh.")
  expect type_in(edit game, ["remove Gerald", "push Gerald"]).contains("along the carpet")
  expect game.handle("push paving slab").contains(": I told you, I'm not pushing it.\n")
  expect game.call.patience == 25 and game.call.moves_made == 1
}

const fifth_repair: List<Text> = [
  "remove boomerang", "remove trough", "unscrew surfboard", "screw surfboard", "fit trough",
  "fit boomerang",
]

test "the fifth call's report is followed by a rank, and not a tally" {
  var game = at_call(5)
  expect game.handle("count boomerang").contains("1 dark one in it. And 1 empty hole")
  expect game.call.patience == 19
  _ = game.handle("blame 2")
  expect game.call.patience == 20
  expect type_in(edit game, fifth_repair).ends_with("""
    [*] Found the shortest repair

    ==== Shift 4255 is over ====
    3 stars out of 15. Moved to the warehouse.
    """)
  expect game.call.patience == 14 and game.has_ended
}

test "quitting earns no rank, even at the fifth call's log" {
  var logging = at_call(5), talking = at_call(5)
  expect type_in(edit logging, fifth_repair + ["quit"])
    == "You take off the headset. 2 stars from 5 calls."
  expect talking.handle("quit") == "You take off the headset. 0 stars from 4 calls."
  expect logging.has_ended and talking.has_ended
}

test "the rank comes however the fifth call ends" {
  (lines, earned) = each(
    (fifth_repair + ["2"], 3),
    (fifth_repair + ["1"], 2),
    (fifth_repair + ["hang up"], 2),
    (List.filled(20, Text("count")), 0),
  )
  var game = at_call(5)
  expect type_in(edit game, lines).ends_with("\n{earned} stars out of 15. Moved to the warehouse.")
  expect game.has_ended
}

// Plays the call for this many stars, and returns the last reply.
fn earn(edit game: Game, stars: Int) -> Text {
  moves = printed_repair(game)
  blame = "blame {game.call.puzzle.mistake.at + 1}"
  ways: List<List<Text>> = [["hang up"], [blame, "hang up"], moves + ["hang up"], [blame] + moves]
  type_in(edit game, ways[stars])
}

test "the stars of all five calls decide the rank" {
  (total, verdict) = each(
    (15, "15 stars out of 15. Employee of the month."),
    (14, "14 stars out of 15. Senior adviser."),
    (11, "11 stars out of 15. Senior adviser."),
    (10, "10 stars out of 15. Kept on."),
    (6, "6 stars out of 15. Kept on."),
    (5, "5 stars out of 15. Moved to the warehouse."),
    (1, "1 star out of 15. Moved to the warehouse."),
  )
  var game = Game.shift(4255)
  for done in 0..4 {
    _ = earn(edit game, (total + done) / 5)
    expect not game.has_ended
    _ = game.handle("next")
  }

  expect earn(edit game, (total + 4) / 5).ends_with("==== Shift 4255 is over ====\n{verdict}")
}
