// One Screw Left Over: staff a furniture helpline, and find out which step the caller got wrong.
import cli
import io
import ./game { Game }

// Staff a furniture helpline.
data Options {
  shift: u32?,  // work this shift of five calls, which is the same every time
  call: u32?,   // take this call, which is the same every time
} where shift is none or call is none, "give --shift or --call, but not both"

Options is cli.Cli { shift as "--shift NUMBER", call as "-c --call NUMBER" }

// New shifts get numbers that are short enough to pass on to a friend.
const random_shifts = 100_000

fn start(options: Options) -> Game {
  if options.call is some(first_call) { return Game.endless(first_call) }
  Game.shift(options.shift else u32(Random.below(random_shifts)))
}

fn play(take game: Game) {
  var input = io.stdin()
  Console.print("{game.opening()}\n")
  while not game.has_ended {
    line = input.read_line() else break
    reply = game.handle(line.utf8_lossy())
    if not reply.is_empty() { Console.print("{reply}\n") }
  }
}

fn main() -> u8 {
  options = cli.read<Options>("one-screw") catch e { return cli.report(e) }
  play(start(options)) catch e { return io.report(2, "one-screw: {e}") }

  0
}
