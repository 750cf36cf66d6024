// One telephone call, from the complaint to the click.
import random
import ./cabinet { Cabinet, Move, Refusal }
import ./callers { Caller, mood, remark }
import ./commands { Request }
import ./design { pick }
import ./manual { StepIndex }
import ./parts { Part }
import ./puzzle { Puzzle }
import ./speech { Speaker }

pub const full_patience = 24
pub type Patience = Int where 0 <= it <= full_patience

pub type Stage = talking | over

pub type Call {
  pub readonly number: u32,
  pub readonly caller: Caller,
  pub readonly puzzle: Puzzle,
  pub readonly cabinet: Cabinet,
  pub readonly stage: Stage = :talking,
  pub readonly patience: Patience = full_patience,
  pub readonly moves_made: Size = 0,
  came_from: Map<Part, StepIndex> = Map(),
  turn: Size = 0,
}

// The number decides everything about the call.
pub fn Call.new(number: u32) -> Call {
  var rng = random.new(number)
  dealt = puzzle.deal(edit rng)
  Call { number, caller: pick(edit rng, Caller.all), cabinet: dealt.as_built, puzzle: dealt }
}

pub fn Call.greeting(self) -> Text {
  "Hello? {speech.complaint(@puzzle)} {remark(@caller, :calm)}"
}

// Returns what the caller says to a request.
pub fn Call.hear(edit self, request: Request) -> Text {
  require @stage == :talking

  mood_before = mood(@patience)
  var said = @answer(request) catch refusal { @speaker().refuse(refusal) }
  @turn += 1
  @patience -= 1
  if @cabinet.is_right() {
    @stage = :over
    return said
  }

  if @patience == 0 { @stage = :over }
  if mood(@patience) != mood_before { said += "\n{remark(@caller, mood(@patience))}" }
  said
}

fn Call.answer(edit self, request: Request) -> Text {
  match request {
    :look(part) => @speaker().look(part)
    :look_at_screws(size) => @speaker().look_at_screws(size)
    :push(part) => @speaker().push(part)
    :count(part) => @speaker().count(part)
    :count_screws => @speaker().count_screws()
    :jargon(part) => @speaker().jargon(part)
    :remove(part) => {
      at = @place_of(part)
      said = @make(:remove(at))
      @came_from[part] = at
      said
    }
    :fit(part, at) => @make(:fit(part, at else (@came_from.get(part) else fail Refusal.not_loose)))
    :turn(part) => @make(:turn(part))
    :unscrew(part) => @make(:unscrew(@place_of(part)))
    :screw(part) => @make(:screw(@place_of(part)))
    :blame(_) => "I did everything right."
  }
}

fn Call.place_of(self, part: Part) -> StepIndex {
  @cabinet.find(part) else fail Refusal.place_is_empty
}

fn Call.make(edit self, move: Move) -> Text {
  came_out = match move {
    :remove(at) | :unscrew(at) => copy @cabinet.places[at].screws
    :fit(_, _) | :turn(_) | :screw(_) => []
  }

  @cabinet.apply(move)
  @moves_made += 1
  said = @speaker().done(move, came_out)
  looks_finished = @cabinet.floor.is_empty() and @cabinet.saucer.size <= 1
  if looks_finished { "{said}\n{@speaker().verdict()}" } else { said }
}

fn Call.speaker(self) -> Speaker {
  Speaker { cabinet: @cabinet, names: @puzzle.names, turn: @turn }
}
