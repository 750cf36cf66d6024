// Turns pieces that are on the cabinet, by typing lines.
import random
import ./call { Call }
import ./callers { remark }
import ./chance { pick }
import ./game { Game }
import ./helpers/printed { answer_in, note_on, paragraphs_in, unwrapped }
import ./helpers/samples { some_work }
import ./helpers/typing { after, type_in }
import ./screen
import ./troubles { Trouble }

fn patience_and_moves(game: Game) -> (Int, Int) { (game.call.patience, game.call.moves_made) }

const gerald_turned: Text = "Off, round and back on. The rough side is showing. Rustic, I call it. "
  + "It's got 1 pointy one in it. And 1 hole that lines up with nothing."

test "he turns a piece in one move, and a second turn puts it back" {
  var game = Game.endless(4258)
  expect paragraphs_in(game.handle("turn Gerald")) == [gerald_turned]
  expect patience_and_moves(game) == (29, 1)
  expect answer_in(game.handle("push Gerald")).contains("loose right at its own screws")
  expect paragraphs_in(game.handle("flip Gerald")) == [
    "Off, round and back on. The smooth side is showing. It's got 2 pointy ones in it.",
    "So that's every piece on, and I've still got 1 posh one in the saucer.",
  ]
  expect patience_and_moves(game) == (27, 2)
}

test "the notes lose its push and the whole count, and gain its count" {
  var game = Game.endless(4258)
  _ = type_in(edit game, ["push poking", "look Gerald", "push Gerald", "count", "turn Gerald"])
  expect note_on(game, :cornice)
    == "wooden bar; perched right at the very peak; rough side showing; "
      + "counted 1 pointy, 1 hole that lines up with nothing"
  expect note_on(game, :kick_board) == "solid"
  expect not game.handle("notes").contains("In view")
}

test "he won't turn a piece that's held or covered" {
  var game = Game.endless(4258)
  expect paragraphs_in(game.handle("turn paving slab"))
    == ["It won't come. Gerald is holding it in place."]
  expect paragraphs_in(game.handle("turn bent thing"))
    == ["I can't get the screwdriver in. The floppy bit is in the way."]
  expect patience_and_moves(game) == (28, 0)
  expect game.call.puzzle.names.parts().all(part => note_on(game, part) == "?")
}

test "a piece that's turned on the carpet stays there" {
  var game = Game.endless(4258)
  expect paragraphs_in(type_in(edit game, ["remove Gerald", "turn Gerald"]))
    == ["Turned. The rough side is showing. Rustic, I call it."]
  expect game.call.cabinet.floor == [:cornice] and patience_and_moves(game) == (28, 2)
}

test "a piece that was unscrewed is screwed down again" {
  var game = Game.endless(4258)
  expect answer_in(type_in(edit game, ["unscrew poking", "turn poking"]))
    .ends_with("It's got 3 greasy ones in it. And 1 hole that lines up with nothing.")
  expect patience_and_moves(game) == (28, 2)
  expect answer_in(game.handle("count"))
    .ends_with("In the saucer, I've got 1 greasy one and 1 posh one.")
  expect patience_and_moves(game) == (27, 2)
}

test "a hole stays empty if the saucer has no screw for it" {
  var game = Game.endless(4261)
  expect answer_in(game.handle("turn boomerang"))
    == "Off, round and back on. The writing on it is upside down. Foreign, I suppose. "
      + "It's got 1 dark one in it. And 1 hole that lines up with nothing."
  expect answer_in(game.handle("turn boomerang"))
    == "Off, round and back on. The writing on it is the right way up. "
      + "It's got 1 dark one in it. And 1 empty hole, for ventilation I assume."
}

test "a twin goes back in the place that it was in, though that's the other's" {
  var game = Game.endless(4246)
  expect answer_in(type_in(edit game, ["remove sail", "turn tea tray"]))
    .ends_with("It's got 1 pointy one in it. And 1 hole that lines up with nothing.")
  [seen] = paragraphs_in(game.handle("look tea tray"))[..] else panic("he has no remark to make")
  expect seen.contains("at belt height") and seen.contains("The rough side is showing.")
  expect patience_and_moves(game) == (27, 2)
}

test "he turns a piece in a hurry, and after a fright" {
  var game = Game.shift(4255)
  _ = type_in(edit game, ["hang up", "next", "turn cricket stump"])
  expect patience_and_moves(game) == (19, 1)
  expect paragraphs_in(type_in(edit game, ["hang up", "next", "hang up", "next", "turn Gerald"]))
    == [gerald_turned]
}

test "no trouble stops him" {
  var call = Call(4258, [each(Trouble.all)])
  expect call.hear(:turn(:cornice)) == gerald_turned
}

test "each word for it does the same" {
  var game = Game.endless(4258)
  line = each("t Gerald", "flip Gerald", "turn Gerald round", "flip Gerald over, please")
  expect game.handle(line).starts_with(screen.spoken(game.call, gerald_turned))
}

test "his mood comes after any remark on the job" {
  var game = Game.endless(4258)
  _ = type_in(edit game, List.filled(8, Text("count")) + ["turn Gerald"])
  expect paragraphs_in(game.handle("turn Gerald"))[1..] == [
    "So that's every piece on, and I've still got 1 posh one in the saucer.",
    remark(game.call.caller, :restless),
  ]
}

// A call after a few moves, with some looks, pushes and counts in the notes.
fn under_way(number: u32) -> Game {
  var game = Game.endless(number), rng = random.new(number)
  names = copy game.call.puzzle.names
  verbs: List<Text> = ["look", "push", "count"]
  for _ in 0..number % 8 {
    if game.call.stage != :talking { return Game.endless(number) }
    _ = game.handle(some_work(edit rng, game.call.cabinet, names))
    _ = game.handle("{pick(edit rng, verbs)} {names.piece(pick(edit rng, names.parts()))}")
  }

  game
}

test "a turn leaves the cabinet and the notes just as remove, turn and fit would" {
  start = under_way(u32(each(0..300)))
  for part in start.call.cabinet.places.filter_map(place => place.part) {
    piece = start.call.puzzle.names.piece(part)
    var quick = after(start, ["look {piece}", "push {piece}", "count {piece}", "count"])
    var slow = copy quick
    _ = quick.handle("turn {piece}")
    _ = slow.handle("remove {piece}")
    if slow.call.cabinet.floor.has(part) { _ = type_in(edit slow, ["turn {piece}", "fit {piece}"]) }
    expect quick.call.cabinet == slow.call.cabinet and quick.call.notepad == slow.call.notepad
    expect quick.handle("notes") == slow.handle("notes")
  }
}

test "the shortest repair turns a piece in one move, so taking it off first misses that star" {
  var lost = Game.endless(7), quick = Game.endless(7), slow = Game.endless(7)
  expect lost.handle("hang up").contains("""
    It can be done in 3 moves:
      remove the whatsit
      turn the little coffin
      fit the whatsit
    """)

  _ = type_in(edit quick, ["remove whatsit", "turn coffin", "fit whatsit"])
  expect quick.handle("11").contains("3 stars from 1 call.")

  _ = type_in(edit slow, [
    "remove whatsit", "remove coffin", "turn coffin", "fit coffin", "fit whatsit",
  ])
  page = slow.handle("11")
  expect page.contains("[ ] Found the shortest repair") and page.contains("2 stars from 1 call.")
}

test "the help gives both uses" {
  help = unwrapped(screen.help)
  expect help.contains("If it's on the cabinet, he takes it off, turns it and fits it back")
  expect help.contains("If it's on the carpet, it stays there")
}
