// What the player reads, apart from the manual and the caller's own words.
import unicode/wrapping
import ./call { Call, blame_stake, full_patience }
import ./reading/unclear { Unclear }
import ./rota { Row }
import ./schedule { Schedule }

const width = 78

pub const help = """
  You have the manual. He has the cabinet, and his own names for its pieces.
  Use his names. Part of one will often do, as in "push bent" for the bent
  thing, but "that" and "the other one" won't. Name one piece in a line, and
  keep its words in order.

  He made one mistake. He skipped a screw, put a piece on backwards, mixed up
  two pieces that look alike, or used a screw that's too short. The leftover
  is always the size that the wrong step takes.

  Ask him (each costs 1 patience):
    look PIECE      what it's like, where it is, and what it's fixed to
    look screw      how long the leftover is. His names for screws work too
    push PIECE      whether it wobbles. A wobble spreads from a slack joint
                    to everything that's fixed to that piece, and on from there
    count PIECE     the screws in it, if he can see them
    count           all the screws that he can see

  Talk him through it (each costs 1 patience, and is a move if he can do it):
    remove PIECE    take it off, with its screws
    turn PIECE      turn it around. If it's on the cabinet, he takes it off,
                    turns it and fits it back, all in one move. If it's on
                    the carpet, it stays there
    fit PIECE       put it back, with the right screws. To put it in the place
                    of step 7 instead, say "fit PIECE at 7"
    unscrew PIECE   take its screws out, and leave it where it is
    screw PIECE     fill its empty holes with the right screws

  Tell him where he went wrong:
    blame STEP      wins back {blame_stake} patience if you're right, or else costs {blame_stake}

  Free: notes (his names, and what you've learned), manual, help,
  hang up, next (once a call is over), quit.
  Most commands can be cut to their first letter.
  """

pub fn opening(call: Call, schedule: Schedule) -> Text {
  progress = match schedule {
    :endless => ""
    :shift(_, row) => " ({Int(row) + 1} of {Row.all.size})"
  }

  """
    ==== Call {call.number}{progress} ====

    {call.puzzle.as_built.manual.page()}

    {spoken(call, call.greeting())}

    {paragraph("Try \"look at {call.puzzle.names.piece(call.puzzle.wobbles[0])}\", \"notes\" or \"help\".")}
    {status(call)}
    """
}

pub fn status(call: Call) -> Text {
  meter = "#".repeat(call.patience) + ".".repeat(full_patience - call.patience)
  "[patience {meter} {call.patience}, moves {call.moves_made}]"
}

// Each line of `said` starts a new paragraph.
pub fn spoken(call: Call, said: Str) -> Text {
  said.lines().map(line => labeled("{call.caller.first_name}: ", line)).join("\n")
}

pub fn notes(call: Call) -> Text {
  names = call.puzzle.names
  var lines = names.parts().map(
    part => labeled(
      "  {names.piece(part)}".pad_end(25),
      call.notepad.about(part, call.cabinet, names),
    )
  )
  screws = names.sizes().map(size => call.notepad.about_screw(size, names)).join(", ")
  leftover = names.screw(call.puzzle.leftover)
  lines.push(paragraph("He calls the screws {screws}. The leftover was {leftover}."))
  if call.notepad.about_total(names) is some(total) { lines.push(paragraph(total)) }
  lines.join("\n")
}

pub fn unclear(call: Call, problem: Unclear) -> Text {
  names = call.puzzle.names
  paragraph(match problem {
    :unknown_verb => "That isn't a command. Try \"help\"."
    :needs_piece => "Say which piece, by his name for it."
    :needs_step => "Give a step from 1 to {call.puzzle.as_built.manual.steps.size}."
    :about_screws =>
      "For a piece's screws, say \"count PIECE\", \"unscrew PIECE\" or \"screw PIECE\"."
    :unknown_name => "His names are: {names.parts().map(part => names.piece(part)).join(", ")}."
    :ambiguous(parts) => "That could be {parts.map(part => names.piece(part)).join(" or ")}."
  })
}

pub fn paragraph(text: Str) -> Text { labeled("", text) }

// Wraps the text, and lines it up after the label.
fn labeled(label: Str, text: Str) -> Text {
  rows = wrapping.at_spaces(text, F64(width - label.size), word => F64(word.size))
  "{label}{rows.join("\n{" ".repeat(label.size)}")}"
}
