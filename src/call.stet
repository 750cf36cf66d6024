// One telephone call, from the complaint to the click.
import random
import ./cabinet { Cabinet }
import ./callers { Caller, mood, remark }
import ./commands { Request }
import ./design { pick }
import ./puzzle { Puzzle }
import ./speech { Speaker }

pub const full_patience = 24
pub type Patience = Int where 0 <= it <= full_patience

pub type Stage = talking | over

pub type Call {
  pub readonly number: u32,
  pub readonly caller: Caller,
  pub readonly puzzle: Puzzle,
  pub readonly cabinet: Cabinet,
  pub readonly stage: Stage = :talking,
  pub readonly patience: Patience = full_patience,
  turn: Size = 0,
}

// The number decides everything about the call.
pub fn Call.new(number: u32) -> Call {
  var rng = random.new(number)
  dealt = puzzle.deal(edit rng)
  Call { number, caller: pick(edit rng, Caller.all), cabinet: dealt.as_built, puzzle: dealt }
}

pub fn Call.greeting(self) -> Text {
  "Hello? {speech.complaint(@puzzle)} {remark(@caller, :calm)}"
}

// Returns what the caller says to a request.
pub fn Call.hear(edit self, request: Request) -> Text {
  require @stage == :talking

  mood_before = mood(@patience)
  var said = @answer(request)
  @turn += 1
  @patience -= 1
  if @patience == 0 { @stage = :over }
  if mood(@patience) != mood_before { said += "\n{remark(@caller, mood(@patience))}" }
  said
}

fn Call.answer(edit self, request: Request) -> Text {
  match request {
    :look(part) => @speaker().look(part)
    :look_at_screws(size) => @speaker().look_at_screws(size)
    :push(part) => @speaker().push(part)
    :count(part) => @speaker().count(part)
    :count_screws => @speaker().count_screws()
    :jargon(part) => @speaker().jargon(part)
    else => "I'm not touching it. I did everything right."
  }
}

fn Call.speaker(self) -> Speaker {
  Speaker { cabinet: @cabinet, names: @puzzle.names, turn: @turn }
}
