// Checks what the player reads against the cabinet as it stands, whole or partly apart. The truth
// is worked out from the places alone, and not by the code that the caller uses.
import random
import ./cabinet { Cabinet }
import ./game { Game }
import ./helpers/printed { answer_in, note_on, unwrapped }
import ./helpers/samples { some_work }
import ./helpers/truth { is_hidden, is_loose, is_wobbly, part_at }
import ./helpers/typing { after, reply_to, type_in }
import ./names { screw_names }
import ./parts { Part, Screw, Shape }

// A call after a few moves.
fn each_room() -> Game {
  number = u32(each(0..300))
  var game = Game.endless(number), rng = random.new(number)
  for _ in 0..number % 12 {
    _ = game.handle(some_work(edit rng, game.call.cabinet, game.call.puzzle.names))
    if game.call.stage != :talking { return Game.endless(number) }
  }

  game
}

fn name(game: Game, part: Part) -> Text { game.call.puzzle.names.piece(part) }

fn pieces_in(game: Game, said: Str) -> Set<Part> {
  Set.of(Part.all.filter(part => {
    game.call.puzzle.names.parts().has(part)
      and said.lower_ascii().contains(name(game, part).lower_ascii())
  }))
}

// Reads the number before each of his names for a screw, in the order of `Screw.all`.
fn screws_in(game: Game, said: Str) -> List<Int> {
  names = game.call.puzzle.names
  Screw.all.map(size => if names.sizes().has(size) {
    number_before(said, names.screw(size))
  } else {
    0
  })
}

fn number_before(said: Str, words: Str) -> Int {
  (before, some(_)) = said.cut_text(" {words}") else return 0
  (before.words().last() else "").to_int() else panic("no number before \"{words}\" in: {said}")
}

fn sizes_of(screws: [Screw]) -> List<Int> {
  Screw.all.map(size => screws.count(screw => screw == size))
}

fn place_of(cabinet: Cabinet, part: Part) -> Size? {
  cabinet.places.find_where(place => place.part == part)
}

fn holes_of(cabinet: Cabinet, part: Part) -> Int {
  cabinet.manual.steps.filter(step => step.part == part)[0].holes
}

// Expects that he has said just the phrases that are true.
fn check_says(said: Str, phrases: [(Str, Bool)]) {
  for (phrase, is_true) in phrases {
    expect (said, phrase, said.contains(phrase)) == (said, phrase, is_true)
  }
}

fn check_finish(said: Str, cabinet: Cabinet, part: Part) {
  is_metal = part.shape is :metal_strip | :bent_metal
  is_backwards = cabinet.backwards.has(part)
  check_says(said, [
    ("smooth side", not is_metal and not is_backwards),
    ("rough side", not is_metal and is_backwards),
    ("right way up", is_metal and not is_backwards),
    ("upside down", is_metal and is_backwards),
  ])
}

// Expects that he names one piece, which is one of those that hide this joint.
fn check_names_a_cover(game: Game, said: Str, at: Size) {
  cabinet = game.call.cabinet
  [cover] = pieces_in(game, said).keys()[..] else panic("he should name one piece: {said}")
  expect said.contains("is in the way") and is_hidden(cabinet, at)
  expect cabinet.manual.steps[at].behind.any(behind => cabinet.places[behind].part == cover)
}

fn check_open_joint(game: Game, said: Str, at: Size) {
  cabinet = game.call.cabinet
  part = part_at(cabinet, at)
  screws = cabinet.places[at].screws
  blind = max(holes_of(cabinet, part) - cabinet.manual.steps[at].holes, 0)
    + Int(cabinet.backwards.has(part))
  expect screws_in(game, said) == sizes_of(screws)
  expect number_before(said, "hole that lines up with nothing")
      + number_before(said, "holes that line up with nothing")
    == blind
  expect number_before(said, "empty hole") == holes_of(cabinet, part) - blind - screws.size
}

table length_of(millimeters: Int) -> Str? {
  15   => "my fingernail"
  30   => "a paperclip"
  50   => "my whole thumb"
  else => none
}

table description(shape: Shape) -> Str {
  :frame       => "in a square"
  :tall_board  => "tall bit of wood"
  :flat_board  => "flat bit of wood"
  :sheet       => "big and thin"
  :stick       => "skinny length of wood"
  :metal_strip => "straight bit of metal"
  :bent_metal  => "metal with a kink"
  :box         => "crate with no lid"
}

test "his complaint names the screw that's in the saucer, and pieces that wobble" {
  game = Game.endless(u32(each(0..300)))
  (cabinet, names) = (game.call.cabinet, game.call.puzzle.names)
  (_, some(rest)) = unwrapped(game.opening()).cut_text("Hello?") else panic("he speaks")
  (said, _) = rest.cut_text("Try \"look")
  expect names.sizes().filter(size => said.contains(names.screw(size))) == cabinet.saucer
  expect reply_to(game, "notes").ends_with("The leftover was {names.screw(cabinet.saucer[0])}.")
  expect answer_in(reply_to(game, "look screw"))
    == answer_in(reply_to(game, "look {names.screw(cabinet.saucer[0])}"))

  expect pieces_in(game, said) == Set.of(game.call.puzzle.wobbles)
  for part in pieces_in(game, said) {
    expect place_of(cabinet, part) is some(at) and is_wobbly(cabinet, at)
  }
}

test "each of his replies is printed under his own name" {
  game = each_room()
  piece = name(game, :kick_board)
  for verb in ["look", "push", "count", "remove", "fit", "turn", "unscrew", "screw"] {
    expect reply_to(game, "{verb} {piece}").starts_with("{game.call.caller.first_name}: ")
  }
}

test "he gives each screw its real length" (number: u32) {
  game = Game.endless(number)
  for size in game.call.puzzle.names.sizes() {
    called = game.call.puzzle.names.screw(size)
    length = length_of(size.millimeters) else panic("it's a new size")
    expect answer_in(reply_to(game, "look {called}"))
      == "The {called} ones? They're about as long as {length}."
  }
}

test "he describes each piece as it is, where it is" {
  game = each_room()
  cabinet = game.call.cabinet
  for own in cabinet.manual.steps {
    part = own.part
    said = answer_in(reply_to(game, "look {name(game, part)}"))
    at = place_of(cabinet, part)
    check_says(said, Shape.all.map(shape => (description(shape), shape == part.shape)))
    for mark in parts.Mark.all {
      check_says(said, [("with a {mark.words}", own.mark == mark)])
    }

    for other, step in cabinet.manual.steps {
      check_says(said, [(step.part.position, at == other)])
    }

    check_says(said, [("on the carpet", at is none)])
    check_finish(said, cabinet, part)

    fixed_to = if at is some(place) { copy cabinet.manual.steps[place].fixed_to } else { [] }
    expect pieces_in(game, said) == Set.of([part] + fixed_to.map(under => part_at(cabinet, under)))
  }
}

test "he feels each wobble that's there, and no other" {
  game = each_room()
  cabinet = game.call.cabinet
  for part in game.call.puzzle.names.parts() {
    said = answer_in(reply_to(game, "push {name(game, part)}"))
    at = place_of(cabinet, part) else {
      expect said.contains("along the carpet")
      continue
    }

    check_says(said, [
      ("Solid", not is_wobbly(cabinet, at)),
      ("loose right at its own screws", is_loose(cabinet, at)),
      ("Something it's fixed to", is_wobbly(cabinet, at) and not is_loose(cabinet, at)),
    ])
  }
}

test "he counts the screws, empty holes and blind holes of each piece that he can see" {
  game = each_room()
  cabinet = game.call.cabinet
  for part in game.call.puzzle.names.parts() {
    said = answer_in(reply_to(game, "count {name(game, part)}"))
    match place_of(cabinet, part) {
      none =>
        expect said.starts_with("It's got {holes_of(cabinet, part)} holes, and nothing in them.")
      some(at) if is_hidden(cabinet, at) => check_names_a_cover(game, said, at)
      some(at) => check_open_joint(game, said, at)
    }
  }
}

test "he counts the screws in view, and those in the saucer" {
  game = each_room()
  cabinet = game.call.cabinet
  var in_view = List<Screw>()
  for at, place in cabinet.places {
    if not is_hidden(cabinet, at) { in_view.extend(place.screws) }
  }

  said = answer_in(reply_to(game, "count"))
  (seen, some(saucer)) = said.cut_text("In the saucer") else panic("he has a saucer")
  expect screws_in(game, seen) == sizes_of(in_view)
  expect screws_in(game, saucer) == sizes_of(cabinet.saucer)
}

test "a piece that has been turned isn't said to be as it came off" {
  var game = Game.endless(7)
  piece = name(game, :kick_board)
  _ = type_in(edit game, ["remove {piece}", "turn {piece}"])
  check_says(answer_in(reply_to(game, "look {piece}")), [
    ("rough side", true),
    ("as it came off", false),
  ])
}

// Expects that he refuses the line in these words, and that nothing moves.
fn check_refuses(game: Game, line: Str, words: Str) {
  check_says(answer_in(reply_to(game, line)), [(words, true)])
  next = after(game, [line]).call
  expect next.cabinet == game.call.cabinet and next.moves_made == game.call.moves_made
}

// Expects that he makes the move, and is honest about whether that has finished the job.
fn check_obeys(game: Game, line: Str) -> Game {
  next = after(game, [line])
  cabinet = next.call.cabinet
  expect next.call.moves_made == game.call.moves_made + 1

  said = unwrapped(reply_to(game, line))
  is_fixed = cabinet.floor.is_empty() and cabinet.saucer.is_empty()
  check_says(said, [("wobbl", is_fixed)])
  if said.cut_text("every piece on") is (_, some(rest)) {
    expect cabinet.floor.is_empty() and screws_in(next, rest) == sizes_of(cabinet.saucer)
  }

  next
}

test "he takes off just the pieces that are free, and names what's really in the way" {
  game = each_room()
  cabinet = game.call.cabinet
  for at, place in cabinet.places {
    line = "remove {name(game, place.part else continue)}"
    said = answer_in(reply_to(game, line))
    var holders = Set<Part>()
    for other, step in cabinet.manual.steps {
      if step.fixed_to.has(at) and cabinet.places[other].part is some(holder) {
        holders.add(holder)
      }
    }

    if not holders.is_empty() {
      check_refuses(game, line, "is holding it in place")
      expect pieces_in(game, said).size == 1 and holders.has_all(pieces_in(game, said))
    } else if is_hidden(cabinet, at) {
      check_refuses(game, line, "can't get the screwdriver in")
      check_names_a_cover(game, said, at)
    } else {
      expect check_obeys(game, line).call.cabinet.places[at].part is none
      expect screws_in(game, said) == sizes_of(place.screws)
    }
  }
}

test "he works on just the screws that he can reach, and says what happened" {
  game = each_room()
  cabinet = game.call.cabinet
  for at, place in cabinet.places {
    part = place.part else continue
    (unscrew, screw) = ("unscrew {name(game, part)}", "screw {name(game, part)}")
    if is_hidden(cabinet, at) {
      for line in [unscrew, screw] {
        check_refuses(game, line, "can't get the screwdriver in")
        check_names_a_cover(game, answer_in(reply_to(game, line)), at)
      }

      continue
    }

    if place.screws.is_empty() {
      check_refuses(game, unscrew, "There aren't any screws in it")
    } else {
      expect check_obeys(game, unscrew).call.cabinet.places[at].screws.is_empty()
      expect screws_in(game, answer_in(reply_to(game, unscrew))) == sizes_of(place.screws)
    }

    if not answer_in(reply_to(game, "count {name(game, part)}")).contains("empty hole") {
      check_refuses(game, screw, "Every hole that lines up is full")
    } else if not cabinet.saucer.has(cabinet.manual.steps[at].screw) {
      check_refuses(game, screw, "nothing in the saucer is the right size")
    } else {
      check_open_joint(check_obeys(game, screw), answer_in(reply_to(game, screw)), at)
    }
  }
}

test "he turns a piece that's on just if he could take it off, and says how it is now" {
  game = each_room()
  cabinet = game.call.cabinet
  for at, place in cabinet.places {
    part = place.part else continue
    (turn, remove) = ("turn {name(game, part)}", "remove {name(game, part)}")
    if after(game, [remove]).call.cabinet.places[at].part is not none {
      check_refuses(game, turn, answer_in(reply_to(game, remove)))
      expect reply_to(game, turn) == reply_to(game, remove)
      continue
    }

    turned = check_obeys(game, turn)
    expect turned.call.cabinet.places[at].part == part
    expect turned.call.cabinet.backwards.has(part) != cabinet.backwards.has(part)
    check_finish(answer_in(reply_to(game, turn)), turned.call.cabinet, part)
    check_open_joint(turned, answer_in(reply_to(game, turn)), at)
  }
}

test "he turns a piece that's off, and fits just those that are off, where they can go" {
  game = each_room()
  cabinet = game.call.cabinet
  for part in game.call.puzzle.names.parts() {
    piece = name(game, part)
    if not cabinet.floor.has(part) {
      check_refuses(game, "fit {piece}", "take it off first")
      continue
    }

    for verb in ["remove", "unscrew", "screw"] {
      check_refuses(game, "{verb} {piece}", "here on the carpet")
    }

    turned = check_obeys(game, "turn {piece}")
    check_finish(answer_in(reply_to(game, "turn {piece}")), turned.call.cabinet, part)

    for at, step in cabinet.manual.steps {
      line = "fit {piece} at {at + 1}"
      if step.part != part and step.part.twin() != part {
        check_refuses(game, line, "It doesn't go there")
      } else if cabinet.places[at].part is some(other) {
        check_refuses(game, line, "There's no room")
        expect pieces_in(game, answer_in(reply_to(game, line))) == Set.of([other])
      } else if step.fixed_to.any(under => cabinet.places[under].part is none) {
        check_refuses(game, line, "Something else has to go on first")
      } else if is_hidden(cabinet, at) {
        check_refuses(game, line, "can't get the screwdriver in")
        check_names_a_cover(game, answer_in(reply_to(game, line)), at)
      } else {
        fitted = check_obeys(game, line)
        expect fitted.call.cabinet.places[at].part == part
        check_open_joint(fitted, answer_in(reply_to(game, line)), at)
      }
    }
  }
}

fn true_push(cabinet: Cabinet, at: Size) -> Text {
  if is_loose(cabinet, at) { return "LOOSE at its own screws" }
  if is_wobbly(cabinet, at) { "sways with something else" } else { "solid" }
}

// Expects that any count on a piece is true, and returns the rest of its note. A fit or a screw
// leaves a count, and notepad.tests checks which pieces have one.
fn note_before_count(game: Game, part: Part) -> Text {
  note = note_on(game, part)
  (rest, some(count)) = note.cut_text("counted") else return note
  check_open_joint(game, count, place_of(game.call.cabinet, part) else panic("it's on"))
  if rest.is_empty() { "?" } else { rest.trim_suffix("; ") }
}

// A piece that's short of screws can be turned around, and end up with as many as it had.
fn has_changed(before: Cabinet, now: Cabinet, at: Size) -> Bool {
  before.places[at] != now.places[at]
    or (now.places[at].part is some(part) and before.backwards.has(part) != now.backwards.has(part))
}

// Whether anything differs in this place, or in one that it rests on.
fn has_changed_below(before: Cabinet, now: Cabinet, at: Size) -> Bool {
  has_changed(before, now, at)
    or now.manual.steps[at].fixed_to.any(under => has_changed_below(before, now, under))
}

test "the notes have just what he has said, and forget a push that a move could change" {
  game = each_room()
  cabinet = game.call.cabinet
  for own in cabinet.manual.steps {
    part = own.part
    at = place_of(cabinet, part)
    expect note_before_count(game, part) == if at is none { "OFF" } else { "?" }

    looked = after(game, ["look {name(game, part)}"])
    position = if at is some(place) { cabinet.manual.steps[place].part.position } else { "OFF" }
    note = note_on(looked, part)
    check_says(note, [(own.looks(), true), (position, true)])
    expect (note.contains("rough side") or note.contains("upside down"))
      == cabinet.backwards.has(part)

    place = at else continue
    pushed = after(game, ["push {name(game, part)}"])
    expect note_before_count(pushed, part) == true_push(cabinet, place)

    var rng = random.new(place)
    moved = after(pushed, [some_work(edit rng, cabinet, game.call.puzzle.names)])
    now = moved.call.cabinet
    is_dropped = has_changed(cabinet, now, place)
      or (not is_loose(cabinet, place) and has_changed_below(cabinet, now, place))
    blank = if now.floor.has(part) { "OFF" } else { "?" }
    expect note_before_count(moved, part) == if is_dropped { blank } else { true_push(now, place) }
  }
}

test "he can't measure a 30 mm screw when the box has none" {
  game = Game.endless(2)
  expect reply_to(game, "manual").contains(" 0 x 30 mm")
  expect not reply_to(game, "look twirly").contains("paperclip")
}

test "he talks of just the kinds of screw that he has" {
  game = each_room()
  cabinet = game.call.cabinet
  in_room = cabinet.places.flat_map(place => place.screws) + cabinet.saucer
  lengths = Set.of(in_room.map(size => Text(length_of(size.millimeters) else panic("it's new"))))

  var known = Set<Text>(), measured = Set<Text>()
  for called in screw_names {
    (_, some(rest)) = reply_to(game, "look {called}").cut_text("as long as ") else continue
    known.add(called)
    measured.add(rest.cut('.').0)
  }

  expect measured == lengths and known.size == lengths.size
  for line in ["notes", "count"] {
    check_says(reply_to(game, line), screw_names.map(called => (called[..], known.has(called))))
  }
}
