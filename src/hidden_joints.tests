// Plays two calls that differ only in a covered joint, and compares what's on the screen.
import random
import ./call { Call }
import ./chance { pick }
import ./game { Game }
import ./helpers/samples { manual_for, some_work }
import ./helpers/truth { is_hidden }
import ./mistakes
import ./puzzle { Puzzle }
import ./symptoms

// Whether two callers have the same names and saucers, and cabinets that differ only out of sight.
fn look_alike(a: Call, b: Call) -> Bool {
  a.puzzle.names == b.puzzle.names
    and a.cabinet.saucer.sorted_by(screw => Int(screw))
      == b.cabinet.saucer.sorted_by(screw => Int(screw))
    and a.cabinet.backwards == b.cabinet.backwards
    and List
      .filled_by(a.cabinet.places.size, at => {
        (first, second) = (a.cabinet.places[at], b.cabinet.places[at])
        first == second or (first.part == second.part and is_hidden(a.cabinet, at))
      })
      .all(is_alike => is_alike)
}

// Returns two games whose callers made different mistakes in the same cabinet, both out of sight.
fn two_worlds(seed: Int) -> (Game, Game) {
  var rng = random.new(seed)
  manual = manual_for(seed)
  var calls = mistakes.possible(manual).map(mistake => {
    var same = random.new(seed)
    Call.about(Puzzle(edit same, manual, mistake), 0, :derek)
  })

  rng.shuffle(edit calls)
  for at, first in calls {
    if calls[..at].first_where(other => look_alike(first, other)) is some(second) {
      return (game.taking(first), game.taking(second))
    }
  }

  panic("no two mistakes look alike")
}

// The replies to everything that the player could ask next, and the notes after each.
fn all_replies(game: Game, pushed: [Text]) -> List<Text> {
  names = game.call.puzzle.names
  var lines: List<Text> = ["count", "look screw", "manual"] + pushed.map(name => "push {name}")
  for part in names.parts() {
    for verb in ["look", "count", "remove", "fit", "turn", "unscrew", "screw"] {
      lines.push("{verb} {names.piece(part)}")
    }
  }

  lines.map(line => {
    var asked = copy game
    reply = asked.handle(line)
    "> {line}\n{reply}\n{asked.handle("notes")}"
  })
}

test "until a joint is uncovered, only a push or a blame tells what's wrong in it" {
  seed = each(0..40)
  var rng = random.new(seed)
  (first, second) = two_worlds(seed)
  var a = first, b = second
  names = copy a.call.puzzle.names
  for round in 0..6 {
    if not look_alike(a.call, b.call) { break }
    feel_alike = names.parts().filter(part => {
      a.call.cabinet.find(part) is some(at)
        and symptoms.push(a.call.cabinet, at) == symptoms.push(b.call.cabinet, at)
    })

    pushed = feel_alike.map(part => Text(names.piece(part)))
    expect all_replies(a, pushed) == all_replies(b, pushed)

    // These give the moves some notes to keep or drop.
    if round == 0 {
      for name in pushed { expect a.handle("push {name}") == b.handle("push {name}") }
    }

    noted = "look {names.piece(pick(edit rng, names.parts()))}"
    for line in [noted, some_work(edit rng, a.call.cabinet, names)] {
      expect a.handle(line) == b.handle(line)
    }
  }
}
