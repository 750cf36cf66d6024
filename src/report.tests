import ./cabinet { Cabinet }
import ./helpers/printed { unwrapped }
import ./helpers/truth

fn named(call: Call, part: Part) -> Text {
  "the {part.title} (\"{call.puzzle.names.piece(part)}\")"
}

// Works out what he did from the cabinet alone, without looking at the mistake that was dealt.
fn first_fault(call: Call, cabinet: Cabinet) -> Text {
  for at, step in cabinet.manual.steps {
    screws = cabinet.places[at].screws
    piece = named(call, step.part)
    deed = if truth.part_at(cabinet, at) != step.part {
      "mixed up {piece} with {named(call, truth.part_at(cabinet, at))}"
    } else if cabinet.backwards.has(step.part) {
      "put {piece} on backwards, so one hole didn't line up"
    } else if screws.first_where(screw => screw != step.screw) is some(odd) {
      "put a {odd.millimeters} mm screw in {piece}, which takes {step.screw.millimeters} mm, "
        + "and so he ran out of them later"
    } else if screws.size < step.holes {
      "left a screw out of {piece}"
    } else {
      continue
    }

    return "At step {at + 1}, he {deed}."
  }

  panic("he made a mistake")
}

test "the report tells what he really did, at the step that the manual gives it" {
  var call = Call(u32(each(0..300)))
  call.hang_up()
  said = unwrapped(page(call))
  expect said.contains("==== {first_fault(call, call.cabinet)} [ ]")
}

test "the report's repair has as many moves as it says" (number: u32) {
  lines = page(Call(number)).lines().map(line => Text(line))
  heading = lines.find_where(line => line.starts_with("It can be")) else panic("he needs a repair")
  expect lines[heading] == "It can be done in {lines.size - heading - 1} moves:"
}
