// Players pass numbers on, so each has to go on dealing what it always has. These checksums were
// taken before a piece could be turned on the cabinet. If one changes, mend the code.
import codec
import sha256 { sha256 }
import ./call { Call }
import ./game { Game }

fn what_is_dealt(call: Call) -> Text {
  puzzle = call.puzzle
  pieces = puzzle.as_built.manual.steps.map(step => Text(puzzle.names.piece(step.part)))
  screws = puzzle.names.sizes().map(size => (size, Text(puzzle.names.screw(size))))
  """
    {call.number} {call.caller} {call.troubles} {puzzle.mistake} {puzzle.wobbles}
    {puzzle.as_built.manual} {pieces} {screws}
    """
}

fn checksum(calls: [Call]) -> Text {
  codec.hex(sha256(calls.map(call => what_is_dealt(call)).join("\n"))[..8])
}

fn calls_of_shift(number: u32) -> List<Call> {
  var game = Game.shift(number), calls = List<Call>()
  for _ in 0..5 {
    calls.push(game.call)
    _ = game.handle("hang up")
    if not game.has_ended { _ = game.handle("next") }
  }

  calls
}

test "a call's number deals what it always has" {
  (first, expected) = each((u32(0), "eb76db512a8d4ca8"), (u32(4_000_000_000), "1a9a3bab357fcee9"))
  expect checksum(List.filled_by(300, at => Call(first + u32(at)))) == expected
}

test "a shift's number deals what it always has" {
  (first, expected) = each((u32(0), "709bb712d0c092e1"), (u32(4_000_000_000), "b77b586a44d2f7f3"))
  expect checksum(List.filled_by(50, at => calls_of_shift(first + u32(3 * at))).join([]))
    == expected
}
