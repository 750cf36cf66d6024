// One Screw Left Over: staff a furniture helpline, and find out which step the caller got wrong.
import cli
import io
import ./screen
import ./shift { Shift }

// Staff a furniture helpline.
data Options {
  call: u32?,  // take this call, which is the same every time
}

Options is cli.Cli { call as "-c --call NUMBER" }

// New calls get numbers that are short enough to pass on to a friend.
const random_calls = 100_000

fn play(first_call: u32) {
  var shift = Shift(first_call), input = io.stdin()
  Console.print("{screen.opening(shift.call)}\n")
  while not shift.has_ended {
    line = input.read_line() else break
    reply = shift.handle(line.utf8_lossy())
    if not reply.is_empty() { Console.print("{reply}\n") }
  }
}

fn main() -> u8 {
  options = cli.read<Options>("one-screw") catch e { return cli.report(e) }
  play(options.call else u32(Random.below(random_calls))) catch e {
    return io.report(2, "one-screw: {e}")
  }

  0
}
