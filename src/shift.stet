// The player's desk. It takes each line that's typed, and returns what to print.
import ./call { Call }
import ./commands { Desk, Request }
import ./screen

pub type Shift { pub readonly call: Call, pub readonly has_ended: Bool = false }

pub fn Shift.new(first_call: u32) -> Shift { Shift { call: Call(first_call) } }

pub fn Shift.handle(edit self, line: Str) -> Text {
  command = commands.parse(line, @call.puzzle) catch problem {
    return screen.unclear(@call, problem)
  }

  match command {
    :nothing => ""
    :desk(action) => @at_desk(action)
    :say(request) => @say(request)
  }
}

fn Shift.at_desk(edit self, action: Desk) -> Text {
  match action {
    :help => screen.help
    :manual => @call.puzzle.as_built.manual.page()
    else => {
      @has_ended = true
      "You take off the headset."
    }
  }
}

fn Shift.say(edit self, request: Request) -> Text {
  said = @call.hear(request)
  @has_ended = @call.stage == :over
  "{screen.spoken(@call, said)}\n{screen.status(@call)}"
}
