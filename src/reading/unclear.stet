// Why a line isn't understood. Each reason has its own hint, in screen.stet.
import ../parts { Part }

pub type Unclear =
  | unknown_verb
  | needs_piece
  | needs_step
  | about_screws  // Taken as a request about a piece, the line could do the wrong thing.
  | unknown_name
  | ambiguous(List<Part>)
