import random
import ./design { pick }
import ./helpers/printed { printed_repair, unwrapped }
import ./helpers/samples { manual_for, some_work }
import ./helpers/truth { is_hidden }
import ./helpers/typing { type_in }
import ./mistakes
import ./puzzle { Puzzle }
import ./symptoms

test "only what the caller hears costs patience" {
  var game = Game.endless(7)
  for line in ["", "help", "manual", "notes", "dance", "push giraffe", "push", "blame 99"] {
    _ = game.handle(line)
  }

  expect game.call.patience == 30
  expect game.handle("push the left side").contains("Don't get technical")
  expect game.call.patience == 29
}

test "the printed repair can be typed in, and with the step it earns three stars" (number: u32) {
  var game = Game.endless(number)
  expect type_in(edit game, printed_repair(game)).ends_with(log_question)
  expect game.handle("count") == log_question
  page = game.handle("{game.call.puzzle.mistake.at + 1}")
  expect page.count("[*]") == 3 and page.contains("3 stars from 1 call.")
}

test "a wasted move and a wrong step each lose a star" {
  var game = Game.endless(7)
  kick_board = copy game.call.puzzle.names.piece(:kick_board)
  _ = type_in(edit game, ["unscrew {kick_board}", "screw {kick_board}"] + printed_repair(game))
  page = game.handle("13")
  expect page.contains("[*] Fixed")
    and page.count("[ ]") == 2
    and page.contains("It can be done in")
}

test "a false accusation loses the star, even if the right step follows" {
  var game = Game.endless(7)
  _ = type_in(edit game, ["blame 13", "blame {game.call.puzzle.mistake.at + 1}"])
  page = type_in(edit game, printed_repair(game))
  expect page.contains("[ ] Named") and page.count("[*]") == 2
}

test "an endless game goes from call to call, and scores each once" {
  var game = Game.endless(u32.max_value())
  expect game.handle("next").contains("isn't over")
  _ = type_in(edit game, ["blame {game.call.puzzle.mistake.at + 1}", "hang up", "hang up"])
  expect game.handle("count").starts_with("The line is dead.")
  expect game.handle("next").starts_with("==== Call 0 ====")
  expect type_in(edit game, List.filled(30, "count")).contains("Call 0 is over")
  expect game.handle("quit") == "You take off the headset. 1 star from 2 calls."
  expect game.has_ended
}

test "the notes start blank, and keep up with what he has said" {
  var game = Game.endless(7)
  expect game.handle("notes").count(" ?\n") == 14
  name = copy game.call.puzzle.names.piece(:kick_board)
  asked = type_in(edit game, ["look {name}", "push {name}", "notes"])
  expect asked.contains("solid; wooden bar; along the front") and asked.count(" ?\n") == 13
  moved = type_in(edit game, ["remove {name}", "turn {name}", "notes"])
  expect moved.contains("OFF; wooden bar; rough side showing") and not moved.contains("solid")
}

test "quitting at the call log keeps the stars for the repair" {
  var game = Game.endless(7)
  expect type_in(edit game, printed_repair(game) + ["quit"]).ends_with("2 stars from 1 call.")
}

// Whether two callers have the same names and saucers, and cabinets that differ only out of sight.
fn look_alike(a: Call, b: Call) -> Bool {
  a.puzzle.names == b.puzzle.names
    and a.cabinet.saucer.sorted_by(screw => Int(screw))
      == b.cabinet.saucer.sorted_by(screw => Int(screw))
    and a.cabinet.backwards == b.cabinet.backwards
    and List
      .filled_by(a.cabinet.places.size, at => {
        (first, second) = (a.cabinet.places[at], b.cabinet.places[at])
        first == second or (first.part == second.part and is_hidden(a.cabinet, at))
      })
      .all(is_alike => is_alike)
}

// Returns two desks whose callers made different mistakes in the same cabinet, both out of sight.
fn two_worlds(seed: Int) -> (Game, Game) {
  var rng = random.new(seed)
  manual = manual_for(seed)
  var calls = mistakes.possible(manual).map(mistake => {
    var same = random.new(seed)
    Call.about(Puzzle(edit same, manual, mistake), 0, :derek)
  })

  rng.shuffle(edit calls)
  for at, first in calls {
    if calls[..at].first_where(other => look_alike(first, other)) is some(second) {
      return (Game { call: first }, Game { call: second })
    }
  }

  panic("no two mistakes look alike")
}

// The replies to everything that the player could ask next, and the notes after each.
fn all_replies(game: Game, pushed: [Text]) -> List<Text> {
  names = game.call.puzzle.names
  var lines: List<Text> = ["count", "look screw", "manual"] + pushed.map(name => "push {name}")
  for part in names.parts() {
    for verb in ["look", "count", "remove", "fit", "turn", "unscrew", "screw"] {
      lines.push("{verb} {names.piece(part)}")
    }
  }

  lines.map(line => {
    var asked = copy game
    reply = asked.handle(line)
    "> {line}\n{reply}\n{asked.handle("notes")}"
  })
}

test "until a joint is uncovered, only a push or a blame tells what's wrong in it" {
  seed = each(0..40)
  var rng = random.new(seed)
  (first, second) = two_worlds(seed)
  var a = first, b = second
  names = copy a.call.puzzle.names
  for round in 0..6 {
    if not look_alike(a.call, b.call) { break }
    feel_alike = names.parts().filter(part => {
      a.call.cabinet.find(part) is some(at)
        and symptoms.push(a.call.cabinet, at) == symptoms.push(b.call.cabinet, at)
    })

    pushed = feel_alike.map(part => Text(names.piece(part)))
    expect all_replies(a, pushed) == all_replies(b, pushed)

    // These give the moves some notes to keep or drop.
    if round == 0 {
      for name in pushed { expect a.handle("push {name}") == b.handle("push {name}") }
    }

    noted = "look {names.piece(pick(edit rng, names.parts()))}"
    for line in [noted, some_work(edit rng, a.call.cabinet, names)] {
      expect a.handle(line) == b.handle(line)
    }
  }
}

test "the step in the report is the only one that the call log accepts" {
  number = u32(each(0..60))
  var lost = Game.endless(number), fixed = Game.endless(number)
  (_, some(story)) = lost.handle("hang up").cut_text("At step ") else panic("it names a step")
  (reported, _) = story.cut(',')
  _ = type_in(edit fixed, printed_repair(fixed))
  for step in 1..=fixed.call.cabinet.places.size {
    var logged = copy fixed
    expect logged.handle("{step}").contains("[*] Named") == ("{step}" == reported)
  }
}

test "one move too many loses the star" {
  number = u32(each(0..40))
  var game = Game.endless(number), lines = printed_repair(game)
  if game.call.puzzle.mistake.slip != :skipped_screw { return }
  at = lines.find_where(line => line.starts_with("  screw ")) else panic("it needs a screw")
  lines.insert(at, "un{lines[at].trim()}")
  page = type_in(edit game, lines + ["hang up"])
  expect page.contains("[*] Fixed") and page.contains("[ ] Found the shortest")
}

test "a cabinet that's back together but still wrong earns nothing" {
  var game = Game.endless(7)
  kick_board = copy game.call.puzzle.names.piece(:kick_board)
  reply = type_in(edit game, ["count", "remove {kick_board}", "fit {kick_board}"])
  expect reply.ends_with("[patience {"#".repeat(27)}... 27, moves 2]")
  page = game.handle("hang up")
  expect page.count("[ ]") == 3 and page.contains("0 stars from 1 call.")
}

test "quitting during a repair leaves the call unscored" {
  var game = Game.endless(7)
  lines: List<Text> = ["blame {game.call.puzzle.mistake.at + 1}", "quit"]
  expect type_in(edit game, lines).ends_with("0 stars from 0 calls.")
}

test "a name that's unclear doesn't give away the manual's" {
  var game = Game.endless(7)
  expect game.handle("push plank") == "That could be the long plank or the other long plank."
}

test "asking him to hang on, or to quit fiddling, ends nothing" {
  var game = Game.endless(4242)
  _ = game.handle(each("hang on", "hang the surfboard back on", "quit fiddling"))
  expect game.call.stage == :talking and not game.has_ended
}

test "he doesn't take a piece off when he's asked for its screws, or refit one that's put down" {
  var game = Game.endless(4242)
  _ = game.handle("remove the screws from the boomerang")
  expect game.call.cabinet.floor.is_empty()
  _ = type_in(edit game, ["remove the boomerang", "put the boomerang down"])
  expect game.call.cabinet.floor == [:handle]
}

test "the left over screw isn't the left side, and the short screw isn't the short plank" {
  var game = Game.endless(4242)
  expect game.handle("look at the left over screw").contains("The dark ones?")
  _ = game.handle("unscrew the short screw")
  expect game.call.patience == 29
}

test "a question gets the same answer with its question mark, and one by itself gets help" {
  var asked = Game.endless(77), told = Game.endless(77)
  expect asked.handle("look elbow?") == told.handle("look elbow")
  expect asked.call.patience == 29
  expect asked.handle("?") == screen.help
}

test "a stray number costs no patience and no star" {
  var game = Game.endless(4242)
  for line in ["3", "7", "99"] {
    expect game.handle(line) == "To tell him where he went wrong, say \"blame STEP\"."
  }

  repair: List<Text> = [
    "remove boomerang", "remove trough", "screw cat", "fit trough", "fit boomerang",
  ]
  expect type_in(edit game, repair).ends_with(log_question) and game.call.patience == 25
  expect game.handle("7").contains("3 stars from 1 call.")
}

test "no whole number changes anything while he's on the line" (number: Int) {
  var before = Game.endless(4242)
  _ = before.handle(each("", "remove boomerang", "blame 7"))
  lines: List<Text> = ["{number}", "{number}{"9".repeat(20)}", "0", "-3", "+3", "007", " 3. ", "3?"]
  for line in lines {
    var game = copy before
    expect game.handle(line) == blame_hint and game == before
  }
}

test "a number that isn't a step doesn't use up the call log, and none reaches a dead line" {
  var game = Game.endless(4242)
  _ = type_in(edit game, printed_repair(game))
  for ending in ["3 stars from 1 call.", "The line is dead."] {
    for line in ["0", "-1", "17"] { expect game.handle(line) == "Give a step from 1 to 16." }
    expect game.handle("9".repeat(20)) == "That isn't a command. Try \"help\"."
    expect game.handle("7").contains(ending)
  }
}

test "the help names the four kinds of mistake, and says what the leftover shows" {
  var game = Game.endless(7)
  expect unwrapped(game.handle("help")).contains(
    each(
      "skipped a screw",
      "put a piece on backwards",
      "mixed up two pieces",
      "used a screw that's too short",
      "The leftover is always the size that the wrong step takes.",
    )
  )
}
