import random { Rng }
import ./chance { pick }
import ./game { Game }
import ./helpers/printed { note_on, unwrapped }
import ./helpers/samples { some_work }
import ./helpers/truth { part_at }
import ./helpers/typing { after }

// Returns the note on the one piece whose name has these words.
fn note(game: Game, words: Str) -> Text {
  names = game.call.puzzle.names
  [part] = names.parts().filter(part => names.piece(part).contains(words))[..]
    else panic("one piece should be called {words}")
  note_on(game, part)
}

test "the notes follow the slack joint through a repair" {
  game = after(Game.endless(4242), [
    "push cat", "push sword", "push trough", "count cat", "remove boomerang",
  ])
  expect note(game, "cat") == "LOOSE at its own screws"
  expect note(game, "sword") == "solid"
  expect note(game, "trough") == "sways with something else"
  expect note(game, "boomerang") == "OFF"

  opened = after(game, ["remove trough", "count cat"])
  expect note(opened, "trough") == "OFF"
  expect note(opened, "cat") == "LOOSE at its own screws; counted 1 dark, 1 empty hole"

  var closed = after(opened, ["screw cat", "fit trough"])
  expect closed.handle("count cat").contains("I can't see its screws.")
  expect note(closed, "cat") == "counted 2 dark"
  expect note(closed, "trough") == "counted 3 dark"
  expect note(closed, "sword") == "solid"
}

test "a move drops the pushes of its piece and of what's fixed to it" {
  game = after(Game.endless(4242), ["push Gerald", "push plank", "remove wand"])
  expect note(game, "Gerald") == "solid" and note(game, "short plank") == "solid"

  unscrewed = after(game, ["unscrew floppy"])
  expect note(unscrewed, "Gerald") == "solid"
  expect note(unscrewed, "short plank") == "?" and note(unscrewed, "floppy") == "?"
  expect note(after(unscrewed, ["screw floppy"]), "short plank") == "?"
}

test "a piece stays loose in the notes when the one that it's fixed to is worked on" {
  game = after(Game.endless(67), ["push bathtub", "push elbow", "count bathtub"])
  expect note(game, "bathtub") == "LOOSE at its own screws; counted 1 greasy, 2 shiny"

  unscrewed = after(game, ["unscrew bathtub"])
  expect note(unscrewed, "bathtub") == "?"
  expect note(unscrewed, "elbow") == "LOOSE at its own screws"
}

test "a count is a piece's last fact, whenever it was asked" {
  expect note(after(Game.endless(7), ["count coffin", "look coffin", "push coffin"]), "coffin")
    == "LOOSE at its own screws; open box; sliding in and out at the front; rough side showing; "
      + "counted 2 brassy, 1 hole that lines up with nothing"
}

test "a piece with no screws is counted on the cabinet, but not on the carpet" {
  game = after(Game.endless(4242), ["remove wand", "count wand", "unscrew floppy", "count floppy"])
  expect note(game, "floppy") == "counted no screws, 2 empty holes"
  expect note(game, "wand") == "OFF"
}

test "a twin's notes stay with it in the other's place" {
  opened = after(Game.endless(4242), ["remove boomerang", "remove trough", "push cat", "count cat"])
  swapped = after(opened, ["remove cat", "remove sword", "turn sword", "fit sword at 7"])
  expect note(swapped, "cat") == "OFF"
  expect note(swapped, "sword") == "counted 1 dark, 2 holes that line up with nothing"
  expect note(after(swapped, ["unscrew sword", "count sword"]), "sword")
    == "counted no screws, 1 empty hole, 2 holes that line up with nothing"
}

test "the whole count ends the notes until he makes a move" {
  var game = Game.endless(4242)
  blank = game.handle("notes")
  for line in ["count", "remove trough"] {
    _ = game.handle(line)
    expect game.handle("notes")
      == "{blank}\nIn view: 12 brassy, 6 dark, 0 shiny. In the saucer: 1 dark."
  }

  _ = game.handle("remove boomerang")
  expect game.handle("notes").ends_with("The leftover was dark.")
}

test "a whole count that's too long for the screen is wrapped" {
  var game = Game.endless(4242)
  names = copy game.call.puzzle.names
  for step in game.call.cabinet.manual.steps.reversed() {
    _ = game.handle("remove {names.piece(step.part)}")
  }

  _ = game.handle("count")
  expect game.handle("notes")
    .ends_with("\nIn view: 0 brassy, 0 dark, 0 shiny. In the saucer: 20 brassy, 18 dark, 8\nshiny.")
}

test "a screw's length stays in the notes for the rest of the call, and wraps" {
  var game = after(Game.endless(4257), ["look twirly", "look dark", "remove floppy"])
  expect game.handle("notes").ends_with(
    "\nHe calls the screws dark (fingernail), greasy, twirly (thumb). The leftover\nwas dark."
  )

  game = after(game, ["hang up", "next"])
  expect not game.handle("notes").contains("(")
}

test "the notes give just the length that he told, for the screw that he was asked about" {
  var game = Game.endless(u32(each(0..40)))
  names = copy game.call.puzzle.names
  for told, size in names.sizes() {
    expect game.handle("notes").count("(") == told
    said = unwrapped(game.handle("look {names.screw(size)}"))
    length = (between(said, "as long as ", ".") else panic("he measures it")).words().last()
    notes = game.handle("notes").replace("\n", " ")
    expect between(notes, "{names.screw(size)} (", ")") == length
  }
}

// The notes that a player would keep by hand, from the caller's words and the rules in NOTES.md.
// It never reads a screw from the cabinet.
type Paper { pushes: Map<Part, Text> = Map(), counts: Map<Part, Text> = Map(), total: Text? = none }

const loose = "LOOSE at its own screws"

fn Paper.cross_out(edit self, moved: Part, cabinet: Cabinet) {
  @total = none
  _ = @pushes.swap_remove(moved)
  @pushes.retain((part, push) => push == loose or not is_fixed_to(cabinet, part, moved))
}

fn is_fixed_to(cabinet: Cabinet, part: Part, other: Part) -> Bool {
  at = cabinet.find(part) else return false
  supports = cabinet.manual.steps[at].fixed_to.map(under => part_at(cabinet, under))
  supports.any(support => support == other or is_fixed_to(cabinet, support, other))
}

fn Paper.write_down(edit self, part: Part, said: Str) {
  if said.contains("Solid") { @pushes[part] = "solid" }
  if said.contains("loose right at its own screws") { @pushes[part] = loose }
  if said.contains("Something it's fixed to") { @pushes[part] = "sways with something else" }
  if said.contains("came out of it") or said.contains("back in the saucer") {
    _ = @counts.swap_remove(part)
  }

  if between(said, "I can see ", ".") is some(seen) {
    saucer = between(said, "In the saucer, I've got ", ".") else panic("he has a saucer")
    @total = "{shortened(seen)}. In the saucer: {shortened(saucer)}."
  }

  screws = between(said, "It's got ", " in it.") else return
  var count = "counted {shortened(screws)}"
  for sentence in said.split_text(". ") {
    if sentence.strip_prefix("And ") is some(holes) and holes.contains("hole") {
      count += ", {holes.trim_suffix(", for ventilation I assume")}"
    }
  }

  @counts[part] = count
}

fn between(said: Str, start: Str, end: Str) -> Text? {
  (_, some(rest)) = said.cut_text(start) else return none
  (words, some(_)) = rest.cut_text(end) else return none
  words
}

fn shortened(screws: Str) -> Text {
  screws.replace(" ones", "").replace(" one", "").replace(" and ", ", ")
}

fn Paper.about(self, part: Part, cabinet: Cabinet) -> Text {
  var facts = List<Text>()
  if cabinet.floor.has(part) { facts.push("OFF") }
  if @pushes.get(part) is some(push) { facts.push(push) }
  if @counts.get(part) is some(count) { facts.push(count) }
  if facts.is_empty() { "?" } else { facts.join("; ") }
}

// Returns a line, which he may well refuse, and the piece that it names if it names any.
fn some_request(edit rng: Rng, game: Game) -> (Text, Part) {
  names = game.call.puzzle.names
  verbs: List<Text> = [
    "push", "push", "push", "push", "count", "count", "remove", "fit", "turn", "unscrew", "screw",
  ]
  line = if rng.chance(0.35) {
    some_work(edit rng, game.call.cabinet, names)
  } else {
    "{pick(edit rng, verbs)} {names.piece(pick(edit rng, names.parts()))}"
  }

  piece = names.parts().filter(part => line.contains(names.piece(part)))[0]
  (if rng.chance(0.1) { "count" } else { line }, piece)
}

test "the notes are those that a player would keep on paper" {
  number = u32(each(0..300))
  var game = Game.endless(number), paper = Paper {}, rng = random.new(number)
  while game.call.stage == :talking {
    (line, piece) = some_request(edit rng, game)
    moves_before = game.call.moves_made
    said = unwrapped(game.handle(line))
    if game.call.moves_made > moves_before { paper.cross_out(piece, game.call.cabinet) }
    paper.write_down(piece, said)

    for part in game.call.puzzle.names.parts() {
      expect (line, note_on(game, part)) == (line, paper.about(part, game.call.cabinet))
    }

    notes = game.handle("notes").replace("\n", " ")
    expect notes.cut_text("In view: ").1 == paper.total
  }
}
