// One Screw Left Over: staff a furniture helpline, and find out which step the caller got wrong.
import cli
import random
import ./puzzle

// Staff a furniture helpline.
data Options {
  call: u32?,  // take this call, which is the same every time
}

Options is cli.Cli { call as "-c --call NUMBER" }

fn main() -> u8 {
  options = cli.read<Options>("one-screw") catch e { return cli.report(e) }
  var rng = random.new(options.call else u32(Random.below(100_000)))
  Console.print(puzzle.deal(edit rng).as_built.manual.page())
  0
}
