// One telephone call, from the complaint to the click.
part proofs/call

import random
import ./cabinet { Cabinet, Move, Refusal }
import ./callers { Caller, mood, remark }
import ./chance { pick }
import ./manual { StepIndex }
import ./notepad { Notepad }
import ./parts { Part }
import ./puzzle { Puzzle }
import ./reading/commands { Request }
import ./speech { Speaker }
import ./troubles { Trouble, refusal_to_push }

pub const full_patience = 30
const hurried_patience = 20
pub type Patience = Int where 0 <= it <= full_patience

// He loses this much patience if he's blamed for a step that he got right, and gains it, once, when
// he sees that the player knows what he did.
pub const blame_stake = 3

pub type Stage =
  | talking
  | logging  // The cabinet is fixed, but the player has yet to name the step.
  | over

type Guilt =
  | guilty
  | knock_on  // The step went wrong because of the mistake in an earlier one.
  | innocent

pub type Call {
  pub readonly number: u32,
  pub readonly caller: Caller,
  pub readonly puzzle: Puzzle,
  pub readonly troubles: List<Trouble>,
  pub readonly cabinet: Cabinet,
  pub readonly stage: Stage = :talking,
  pub readonly patience: Patience,
  pub readonly moves_made: Size = 0,
  pub readonly is_step_named: Bool = false,
  pub readonly has_accused_falsely: Bool = false,
  pub readonly notepad: Notepad = Notepad(),
  came_from: Map<Part, StepIndex> = Map(),
  answers_given: Size = 0,
}
  // Every push and count in the notes is still true of the cabinet.
  claim @notepad.is_true_of(@cabinet)

  // A caller who's in a hurry never has more than 20 patience.
  claim if @troubles.has(:hurry) { @patience <= 20 }

// The number decides everything about the call, apart from its troubles.
pub fn Call.new(number: u32, troubles: [Trouble] = []) -> Call {
  var rng = random.new(number)
  dealt = puzzle.deal(edit rng)
  Call.about(dealt, number, pick(edit rng, Caller.all), troubles)
}

pub fn Call.about(
  take dealt: Puzzle,
  number: u32,
  caller: Caller,
  troubles: [Trouble] = [],
) -> Call {
  patience = most_patience(troubles)
  Call { number, caller, troubles, patience, cabinet: dealt.as_built, puzzle: dealt }
}

// He starts with this much, and never has more.
fn most_patience(troubles: [Trouble]) -> Patience {
  if troubles.has(:hurry) { hurried_patience } else { full_patience }
}

pub fn Call.greeting(self) -> Text {
  var said = "Hello? {speech.complaint(@puzzle)} {remark(@caller, :calm)}"
  for trouble in @troubles { said += "\n{trouble.announcement}" }
  said
}

// Returns what the caller says to a request.
pub fn Call.hear(edit self, request: Request) -> Text {
  require @stage == :talking

  // A push that he refuses costs 1 patience, isn't a move, and changes no note.
  claim if request is :push(part) and refusal_to_push(@troubles, old @cabinet, part) is not none {
    @patience == max(old @patience - 1, 0)
      and @moves_made == old @moves_made
      and identical(@cabinet, old @cabinet)
      and identical(@notepad, old @notepad)
  }

  mood_before = mood(@patience)
  patience_before = @patience
  cost = @cost(request)
  var said = @answer(request) catch refusal { @speaker().refuse(refusal) }
  @answers_given += 1
  @patience = (@patience - cost).clamp(0, most_patience(@troubles))
  if @cabinet.is_right() {
    @stage = if @is_step_named { :over } else { :logging }
    return said
  }

  if @patience == 0 { @stage = :over }
  if @patience < patience_before and mood(@patience) != mood_before {
    said += "\n{remark(@caller, mood(@patience))}"
  }

  said
}

// The player gets one try at the step for the log, with no help from the caller.
pub fn Call.log_step(edit self, at: StepIndex) {
  require @stage == :logging

  @is_step_named = @judge(at) == :guilty
  @stage = :over
}

pub fn Call.hang_up(edit self) { @stage = :over }

fn Call.cost(self, request: Request) -> Int {
  :blame(at) = request else return 1
  match @judge(at) {
    :guilty if not @is_step_named => -blame_stake
    :guilty | :knock_on => 1
    :innocent => blame_stake
  }
}

// This goes by the cabinet as he built it, whatever has been done to it since.
fn Call.judge(self, at: StepIndex) -> Guilt {
  if at == @puzzle.mistake.at { return :guilty }
  if @puzzle.as_built.is_step_right(at) { :innocent } else { :knock_on }
}

fn Call.blame(edit self, at: StepIndex) -> Text {
  match @judge(at) {
    :guilty if @is_step_named => "Yes, all right. No need to go on about it."
    :guilty => {
      @is_step_named = true
      speech.confession(@puzzle.mistake.slip)
    }
    :knock_on => "That one did put up a fight. But things felt funny before I ever got to it."
    :innocent => {
      @has_accused_falsely = true
      "Read it out? ...No. That's exactly what I did. How dare you."
    }
  }
}

fn Call.answer(edit self, request: Request) -> Text {
  claim if request is :push(part)
      and refusal_to_push(old @troubles, old @cabinet, part) is some(refusal) {
    succeeds and identical(self, old self) and result == @speaker().refuse_push(refusal)
  }

  match request {
    :look(part) => {
      @notepad.note_look(part, @cabinet)
      @speaker().look(part)
    }
    :look_at_screws(size) => {
      @notepad.note_length(size)
      @speaker().look_at_screws(size)
    }
    :push(part) if refusal_to_push(@troubles, @cabinet, part) is some(refusal) =>
      @speaker().refuse_push(refusal)
    :push(part) => {
      @notepad.note_push(part, @cabinet)
      @speaker().push(part)
    }
    :count(part) => {
      @notepad.note_count(part, @cabinet)
      @speaker().count(part)
    }
    :count_screws => {
      @notepad.note_total(@cabinet)
      @speaker().count_screws()
    }
    :jargon(part) => @speaker().jargon(part)
    :remove(part) => {
      at = @place_of(part)
      said = @make(:remove(at))
      @came_from[part] = at
      said
    }
    :fit(part, at) => @make(:fit(part, at else (@came_from.get(part) else fail Refusal.not_loose)))
    :turn(part) if @cabinet.find(part) is some(at) => @make(:turn_in_place(at))
    :turn(part) => @make(:turn(part))
    :unscrew(part) => @make(:unscrew(@place_of(part)))
    :screw(part) => @make(:screw(@place_of(part)))
    :blame(at) => @blame(at)
  }
}

fn Call.place_of(self, part: Part) -> StepIndex {
  @cabinet.find(part) else fail Refusal.place_is_empty
}

fn Call.make(edit self, move: Move) -> Text {
  came_out = match move {
    :remove(at) | :unscrew(at) => copy @cabinet.places[at].screws
    :fit(_, _) | :turn(_) | :turn_in_place(_) | :screw(_) => []
  }

  @cabinet.apply(move)
  @moves_made += 1
  @notepad.note_move(move, @cabinet, proof_only(old @cabinet))
  said = @speaker().done(move, came_out)
  looks_finished = @cabinet.floor.is_empty() and @cabinet.saucer.size <= 1
  if looks_finished { "{said}\n{@speaker().verdict()}" } else { said }
}

fn Call.speaker(self) -> Speaker {
  Speaker { cabinet: @cabinet, names: @puzzle.names, answers_given: @answers_given }
}
