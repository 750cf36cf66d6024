test "only what the caller hears costs patience" {
  var shift = Shift(7)
  for line in ["", "help", "manual", "notes", "dance", "push giraffe", "push", "blame 99"] {
    _ = shift.handle(line)
  }

  expect shift.call.patience == 30
  expect shift.handle("push the left side").contains("Don't get technical")
  expect shift.call.patience == 29
}

// Gives up on a call, and reads the repair off the report.
fn printed_repair(number: u32) -> List<Text> {
  var shift = Shift(number)
  page = shift.handle("hang up")
  (_, some(moves)) = page.cut_text(" moves:\n") else panic("the report has a repair")
  moves.lines().filter(line => line.starts_with("  ")).map(line => copy line)
}

fn type_all(edit shift: Shift, lines: [Text]) -> Text {
  var reply = ""
  for line in lines { reply = shift.handle(line) }
  reply
}

test "the printed repair can be typed in, and with the step it earns three stars" (number: u32) {
  var shift = Shift(number)
  expect type_all(edit shift, printed_repair(number)).ends_with(log_question)
  expect shift.handle("count") == log_question
  page = shift.handle("{shift.call.puzzle.mistake.at + 1}")
  expect page.count("[*]") == 3 and page.contains("3 stars from 1 call.")
}

test "a wasted move and a wrong step each lose a star" {
  var shift = Shift(7)
  kick_board = copy shift.call.puzzle.names.piece(:kick_board)
  _ = type_all(edit shift, ["unscrew {kick_board}", "screw {kick_board}"] + printed_repair(7))
  page = shift.handle("13")
  expect page.contains("[*] Fixed")
    and page.count("[ ]") == 2
    and page.contains("It can be done in")
}

test "a false accusation loses the star, even if the right step follows" {
  var shift = Shift(7)
  _ = type_all(edit shift, ["blame 13", "blame {shift.call.puzzle.mistake.at + 1}"])
  page = type_all(edit shift, printed_repair(7))
  expect page.contains("[ ] Named") and page.count("[*]") == 2
}

test "a shift goes from call to call, and scores each once" {
  var shift = Shift(u32.max_value())
  expect shift.handle("next").contains("isn't over")
  _ = type_all(edit shift, ["blame {shift.call.puzzle.mistake.at + 1}", "hang up", "hang up"])
  expect shift.handle("count").starts_with("The line is dead.")
  expect shift.handle("next").starts_with("==== Call 0 ====")
  expect type_all(edit shift, List.filled(30, "count")).contains("Call 0 is over")
  expect shift.handle("quit") == "You take off the headset. 1 star from 2 calls."
  expect shift.has_ended
}

test "the notes start blank, and keep up with what he has said" {
  var shift = Shift(7)
  expect shift.handle("notes").count(" ?\n") == 14
  name = copy shift.call.puzzle.names.piece(:kick_board)
  asked = type_all(edit shift, ["look {name}", "push {name}", "notes"])
  expect asked.contains("solid; wooden bar; along the front") and asked.count(" ?\n") == 13
  moved = type_all(edit shift, ["remove {name}", "turn {name}", "notes"])
  expect moved.contains("OFF; wooden bar; rough side showing") and not moved.contains("solid")
}

test "quitting at the call log keeps the stars for the repair" {
  var shift = Shift(7)
  expect type_all(edit shift, printed_repair(7) + ["quit"]).ends_with("2 stars from 1 call.")
}
