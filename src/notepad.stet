// The player's notepad. It has only what the caller has already said.
import ./cabinet { Cabinet, Move }
import ./manual { StepIndex }
import ./parts { Part }
import ./symptoms { Push }

// `place_of` is the part whose place it was seen in, if it was on the cabinet.
type Sighting { place_of: Part?, is_backwards: Bool }

// A push is filed under the piece's place, since it goes when the piece comes off.
pub type Notepad { seen: Map<Part, Sighting>, felt: Map<StepIndex, Push> }

pub fn Notepad.new() -> Notepad { Notepad { seen: Map(), felt: Map() } }

pub fn Notepad.note_look(edit self, part: Part, cabinet: Cabinet) {
  place_of = cabinet.find(part).map(at => cabinet.manual.steps[at].part)
  @seen[part] = Sighting { place_of, is_backwards: cabinet.backwards.has(part) }
}

pub fn Notepad.note_push(edit self, part: Part, cabinet: Cabinet) {
  if cabinet.find(part) is some(at) { @felt[at] = symptoms.push(cabinet, at) }
}

// Drops what the move could have changed. To check what it did change would give away covered
// joints. A piece that has been turned or refitted is noted as it is now, if it was noted at all.
pub fn Notepad.note_move(edit self, move: Move, cabinet: Cabinet) {
  for part in @seen.keys() { @note_look(part, cabinet) }

  moved = move.place() else return
  @felt.retain((at, push) => {
    if push is :slack { at != moved } else { not symptoms.rides_on(cabinet, at, moved) }
  })
}

pub fn Notepad.about(self, part: Part, cabinet: Cabinet) -> Text {
  var facts = List<Text>()
  if cabinet.floor.has(part) { facts.push("OFF") }
  if cabinet.find(part) is some(at) and @felt.get(at) is some(push) { facts.push(push_words(push)) }
  if @seen.get(part) is some(sighting) {
    facts.push(cabinet.manual.step_for(part).looks())
    if sighting.place_of is some(place) { facts.push(place.position) }
    if sighting.is_backwards {
      facts.push(if part.shape.is_metal { "writing upside down" } else { "rough side showing" })
    }
  }

  if facts.is_empty() { "?" } else { facts.join("; ") }
}

table push_words(push: Push) -> Str {
  :firm    => "solid"
  :slack   => "LOOSE at its own screws"
  :carried => "sways with something else"
}
