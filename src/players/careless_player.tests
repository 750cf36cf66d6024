// A player who says anything at all, to check the rules from outside the code that keeps them.
import random
import ../cabinet { Cabinet }
import ../chance { pick }
import ../game { Game }
import ../parts { Screw }

const verbs: List<Text> = [
  "remove", "remove", "remove", "fit", "fit", "turn", "unscrew", "screw", "look", "push", "count",
]

fn check_inventory(cabinet: Cabinet) {
  pieces = cabinet.places.filter_map(place => place.part) + cabinet.floor
  expect pieces.sorted_by(part => Int(part)) == cabinet.manual.steps.map(step => step.part)
  screws = cabinet.places.flat_map(place => place.screws) + cabinet.saucer
  for size in Screw.all {
    expect screws.count(screw => screw == size) == cabinet.manual.screw_count(size)
  }
}

// However bad it has got, he could still take it all apart and start again.
fn check_not_stuck(take cabinet: Cabinet) {
  for at in reverse 0..cabinet.places.size {
    if cabinet.is_on(at) { cabinet.apply(:remove(at)) }
  }

  for part in cabinet.backwards.keys() { cabinet.apply(:turn(part)) }
  for at, step in copy cabinet.manual.steps { cabinet.apply(:fit(step.part, at)) }
  expect cabinet.is_right()
}

fn check_screen(reply: Str) { expect reply.lines().all(line => line.size < 80) }

test "no run of requests loses a part, jams the cabinet or overflows the screen" (number: u32) {
  var game = Game.endless(number), rng = random.new(number)
  names = copy game.call.puzzle.names
  while game.call.stage == :talking {
    verb = pick(edit rng, verbs)
    loose = game.call.cabinet.floor
    part = pick(edit rng, if loose.is_empty() or rng.chance(0.6) { names.parts() } else { loose })
    place = if verb == "fit" and rng.chance(0.3) { " at {rng.between(1, 11)}" } else { "" }
    check_screen(game.handle("{verb} {names.piece(part)}{place}"))

    cabinet = game.call.cabinet
    check_inventory(cabinet)
    check_not_stuck(cabinet)
    expect cabinet.is_right() == (cabinet.floor.is_empty() and cabinet.saucer.is_empty())
  }

  for line in ["notes", "help", "hang up", "next"] { check_screen(game.handle(line)) }
}

test "any text after any command gets an answer" (text: Text) {
  var game = Game.endless(7)
  for verb in ["", "look ", "fit ", "blame ", "count "] {
    line = "{verb}{text}"
    reply = game.handle(line)
    check_screen(reply)
    expect verb == "" or not reply.is_empty()
  }
}
