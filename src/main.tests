// These tests run the real main on a simulated machine.
import server/scenarios { run_command }

fn with_game(scene: fn()) { scenarios.run(main, autostart: false, scene) }

test "a call's number decides the call" with scenarios {
  with_game(() => {
    expect run_command("--call 7") == run_command("--call 7")
    expect run_command("--call 7") != run_command("--call 8")
  })
}

test "a call's number has to be a number" with scenarios {
  with_game(() => {
    expect run_command(each("--call x", "--call -1", "--call 4294967296")).exit_code == 2
  })
}

test "it answers each line until the player quits" with scenarios {
  with_game(() => {
    result = run_command("--call 7", input: "count\r\nquit\ncount\n")
    expect result.exit_code == 0 and result.stderr == ""
    expect result.stdout.count("Hang on...") == 1
  })
}

test "the end of input ends the game without a tally" with scenarios {
  with_game(() => {
    result = run_command(each("", "--call 7"), input: "count\n")
    expect result.exit_code == 0 and result.stdout.ends_with("29, moves 0]\n\n")
  })
}

test "a shift's number has to be one that a call can have" with scenarios {
  with_game(() => {
    expect run_command(each("--shift x", "--shift -1", "--shift 4294967296")).exit_code == 2
    expect run_command("--shift 4294967295").stdout
      .starts_with("==== Call 4294967295 (1 of 5) ====")
  })
}

test "asking for both a call and a shift starts neither" with scenarios {
  with_game(() => {
    result = run_command(each("--call 1 --shift 1", "--shift 1 --call 1"))
    expect result.exit_code == 2 and result.stdout == "" and result.stderr.contains("not both")
  })
}

test "with no option, it starts a shift that its number will play again" with scenarios {
  with_game(() => {
    input = "hang up\nnext\n".repeat(5)
    result = run_command("", input: input)
    number = result.stdout.words().get(2) else panic("it has a heading")
    expect result.stdout.contains("==== Shift {number} is over ====")
    expect run_command("--shift {number}", input: input) == result
  })
}

test "the rank ends the game, and no more input is answered" with scenarios {
  with_game(() => {
    result = run_command("--shift 4255", input: "hang up\nnext\n".repeat(6) + "quit\n")
    expect result.exit_code == 0 and result.stderr == ""
    expect result.stdout.ends_with(
      "\n\n==== Shift 4255 is over ====\n0 stars out of 15. Moved to the warehouse.\n\n"
    )
  })
}

test "the end of input earns no rank" with scenarios {
  with_game(() => {
    result = run_command("--shift 4255", input: "hang up\nnext\n".repeat(4) + "count\n")
    expect result.exit_code == 0 and result.stdout.ends_with("19, moves 0]\n\n")
  })
}

test "a call that's asked for by number has no trouble, and its game has no end" with scenarios {
  with_game(() => {
    printed = run_command("--call 4257", input: "push elbow\n" + "hang up\nnext\n".repeat(6)).stdout
    expect printed.starts_with("==== Call 4257 ====\n") and not printed.contains("plaster")
    expect printed.contains("loose right at its own screws")
    expect printed.contains("0 stars from 6 calls.") and printed.contains("==== Call 4263 ====")
  })
}

test "-c is short for --call" with scenarios {
  with_game(() => { expect run_command("-c 4261") == run_command("--call 4261") })
}

const readme: Str = embed "../README.md"

test "the example in README.md runs as shown" with scenarios {
  (_, some(rest)) = readme.cut_text("```text\n") else panic("it has an example")
  (example, _) = rest.cut_text("```")

  // Only the lines that the player types begin with a small letter.
  var typed = "", printed = ""
  for line in example.trim().lines() {
    if line.get(0) is some('a'..='z') { typed += "{line}\n" } else { printed += "{line}\n" }
  }

  expect printed.contains("3 stars from 1 call.")
  with_game(() => {
    expect run_command("--call 4242", input: typed).stdout == "{printed}\n"
  })
}
