// What's really so of a cabinet, for tests to hold the game against. These work from the places and
// the manual alone. They must not call the game's own code, or one slip there would change both.
import ../cabinet { Cabinet }
import ../parts { Part }

pub fn part_at(cabinet: Cabinet, at: Size) -> Part { cabinet.places[at].part else panic("it's on") }

pub fn is_hidden(cabinet: Cabinet, at: Size) -> Bool {
  behind = cabinet.manual.steps[at].behind
  behind.size > 0 and behind.all(cover => cabinet.places[cover].part is not none)
}

pub fn is_loose(cabinet: Cabinet, at: Size) -> Bool {
  step = cabinet.manual.steps[at]
  cabinet.places[at].screws != List.filled(step.holes, step.screw)
}

pub fn is_wobbly(cabinet: Cabinet, at: Size) -> Bool {
  is_loose(cabinet, at) or cabinet.manual.steps[at].fixed_to.any(under => is_wobbly(cabinet, under))
}
