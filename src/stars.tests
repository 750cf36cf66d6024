// What earns and loses each of a call's three stars.
import ./game { Game }
import ./helpers/printed { answer_in, printed_repair }
import ./helpers/typing { type_in }

const log_question = "For the call log: which step did he first get wrong? Type its number."

test "the printed repair can be typed in, and with the step it earns three stars" (number: u32) {
  var game = Game.endless(number)
  expect type_in(edit game, printed_repair(game)).ends_with(log_question)
  expect game.handle("count") == log_question
  page = game.handle("{game.call.puzzle.mistake.at + 1}")
  expect page.count("[*]") == 3 and page.contains("3 stars from 1 call.")
}

test "a wasted move and a wrong step each lose a star" {
  var game = Game.endless(7)
  kick_board = copy game.call.puzzle.names.piece(:kick_board)
  _ = type_in(edit game, ["unscrew {kick_board}", "screw {kick_board}"] + printed_repair(game))
  page = game.handle("13")
  expect page.contains("[*] Fixed")
    and page.count("[ ]") == 2
    and page.contains("It can be done in")
}

test "one move too many loses the star" {
  number = u32(each(0..40))
  var game = Game.endless(number), lines = printed_repair(game)
  if game.call.puzzle.mistake.slip != :skipped_screw { return }
  at = lines.find_where(line => line.starts_with("  screw ")) else panic("it needs a screw")
  lines.insert(at, "un{lines[at].trim()}")
  page = type_in(edit game, lines + ["hang up"])
  expect page.contains("[*] Fixed") and page.contains("[ ] Found the shortest")
}

test "a false accusation loses the star, even if the right step follows" {
  var game = Game.endless(7)
  _ = type_in(edit game, ["blame 13", "blame {game.call.puzzle.mistake.at + 1}"])
  page = type_in(edit game, printed_repair(game))
  expect page.contains("[ ] Named") and page.count("[*]") == 2
}

test "the step in the report is the only one that the call log accepts" {
  number = u32(each(0..60))
  var lost = Game.endless(number), fixed = Game.endless(number)
  (_, some(story)) = lost.handle("hang up").cut_text("At step ") else panic("it names a step")
  (reported, _) = story.cut(',')
  _ = type_in(edit fixed, printed_repair(fixed))
  for step in 1..=fixed.call.cabinet.places.size {
    var logged = copy fixed
    expect logged.handle("{step}").contains("[*] Named") == ("{step}" == reported)
  }
}

test "a cabinet that's back together but still wrong earns nothing" {
  var game = Game.endless(7)
  kick_board = copy game.call.puzzle.names.piece(:kick_board)
  reply = type_in(edit game, ["count", "remove {kick_board}", "fit {kick_board}"])
  expect reply.ends_with("[patience {"#".repeat(27)}... 27, moves 2]")
  page = game.handle("hang up")
  expect page.count("[ ]") == 3 and page.contains("0 stars from 1 call.")
}

test "quitting at the call log keeps the stars for the repair" {
  var game = Game.endless(7)
  expect type_in(edit game, printed_repair(game) + ["quit"]).ends_with("2 stars from 1 call.")
}

test "quitting during a repair leaves the call unscored" {
  var game = Game.endless(7)
  lines: List<Text> = ["blame {game.call.puzzle.mistake.at + 1}", "quit"]
  expect type_in(edit game, lines).ends_with("0 stars from 0 calls.")
}

test "blaming a step that the mistake spoiled, or the right one again, costs 1 and no star" {
  var game = Game.endless(4261)
  expect answer_in(game.handle("blame 14"))
    == "That one did put up a fight. But things felt funny before I ever got to it."
  expect game.call.patience == 29
  _ = game.handle("blame 2")
  expect game.call.patience == 30
  expect answer_in(game.handle("blame 2")) == "Yes, all right. No need to go on about it."
  expect game.call.patience == 29

  page = type_in(edit game, [
    "remove boomerang", "remove trough", "unscrew surfboard", "screw surfboard", "fit trough",
    "fit boomerang",
  ])
  expect page.count("[*]") == 3 and page.contains("3 stars from 1 call.")
  expect game.call.patience == 23 and game.call.moves_made == 6
}
