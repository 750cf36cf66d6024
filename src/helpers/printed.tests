// Reads what the game prints.
import ../callers { Caller }
import ../game { Game }
import ../parts { Part }

// Returns the text on one line, with one space between words.
pub fn unwrapped(text: Str) -> Text { text.words().list().join(" ") }

// Returns each paragraph that he says in a reply, without his name in front.
pub fn paragraphs_in(reply: Str) -> List<Text> {
  (speaker, _) = reply.cut(':')
  if not Caller.all.any(caller => caller.first_name == speaker) { panic("not a caller: {reply}") }
  (said, _) = unwrapped(reply).cut_text(" [patience")
  said.split_text("{speaker}: ")[1..].map(words => Text(words.trim()))
}

// Returns his answer to the request itself. Any later paragraph is about the job or his mood.
pub fn answer_in(reply: Str) -> Text { paragraphs_in(reply)[0] }

// Returns the lines of the repair that the report would give if the player hung up now.
pub fn printed_repair(take game: Game) -> List<Text> {
  page = game.handle("hang up")
  (_, some(moves)) = page.cut_text(" moves:\n") else panic("the report has a repair")
  moves.lines().filter(line => line.starts_with("  ")).map(line => copy line)
}

// Returns what the notes say beside a piece's name.
pub fn note_on(take game: Game, part: Part) -> Text {
  rows = game.handle("notes").replace("\n{" ".repeat(25)}", " ").lines().map(row => Text(row))
  label = "  {game.call.puzzle.names.piece(part)}".pad_end(25)
  rows.filter(row => row.starts_with(label))[0].trim_prefix(label)
}
