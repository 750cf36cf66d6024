// The player's desk. It takes each line that's typed, and returns what to print.
import ./call { Call }
import ./reading/commands { Desk, Request }
import ./report
import ./schedule { Schedule }
import ./screen

pub type Game {
  pub readonly call: Call,
  pub readonly has_ended: Bool = false,
  schedule: Schedule,
  calls_finished: Size = 0,
  stars: Size = 0,
}

const blame_hint = "To tell him where he went wrong, say \"blame STEP\"."
const log_question = "For the call log: which step did he first get wrong? Type its number."
const what_next = "Type \"next\" for another call, or \"quit\"."

pub fn Game.endless(first_call: u32) -> Game { Game.start(:endless, first_call) }

pub fn Game.shift(number: u32) -> Game { Game.start(:shift(number, :first), number) }

fn Game.start(schedule: Schedule, from: u32) -> Game {
  Game { call: schedule.call_from(from), schedule }
}

// What the player reads as the call begins.
pub fn Game.opening(self) -> Text { screen.opening(@call, @schedule) }

pub fn Game.handle(edit self, line: Str) -> Text {
  // The player never accuses him without saying so.
  claim before Call.hear(_, request) { request is not :blame(_) or commands.says_blame(line) }

  // A line that isn't understood changes nothing.
  claim if commands.parse failed or commands.numbered_step failed { identical(self, old self) }

  @obey(line) catch problem { screen.unclear(@call, problem) }
}

fn Game.obey(edit self, line: Str) -> Text {
  match commands.parse(line, @call.puzzle) {
    :nothing => ""
    :desk(action) => @at_desk(action)
    :say(request) => @say(request)
    :number(_) if @call.stage == :talking => blame_hint
    :number(number) => @say(:blame(commands.numbered_step(number, @call.puzzle)))
  }
}

fn Game.at_desk(edit self, action: Desk) -> Text {
  match action {
    :help => screen.help
    :manual => @call.puzzle.as_built.manual.page()
    :notes => screen.notes(@call)
    :hang_up if @call.stage == :over => what_next
    :hang_up => {
      @call.hang_up()
      @finish_call()
    }
    :next if @call.stage != :over => "This call isn't over. To give up on it, type \"hang up\"."
    :next => {
      @schedule = @schedule.next()
      @call = @schedule.call_from(@call.number +% 1)
      @opening()
    }
    :quit => {
      // A cabinet that's fixed counts, even if its log was never filled in.
      if @call.stage == :logging { @score_call() }
      @has_ended = true
      "You take off the headset. {@tally()}"
    }
  }
}

fn Game.say(edit self, request: Request) -> Text {
  match @call.stage {
    :talking => {
      said = @call.hear(request)
      reply = "{screen.spoken(@call, said)}\n{screen.status(@call)}"
      match @call.stage {
        :talking => reply
        :logging => "{reply}\n\n{log_question}"
        :over => "{reply}\n\n{@finish_call()}"
      }
    }
    :logging => {
      :blame(at) = request else return log_question
      @call.log_step(at)
      @finish_call()
    }
    :over => "The line is dead. {what_next}"
  }
}

fn Game.score_call(edit self) {
  @calls_finished += 1
  @stars += report.stars(@call)
}

fn Game.finish_call(edit self) -> Text {
  @score_call()
  if @schedule.shift_ending() is some(number) {
    @has_ended = true
    return "{report.page(@call)}\n\n{report.end_of_shift(number, @stars)}"
  }

  "{report.page(@call)}\n\n{@tally()} {what_next}"
}

fn Game.tally(self) -> Text {
  "{@stars.with_noun("star", "stars")} from {@calls_finished.with_noun("call", "calls")}."
}
