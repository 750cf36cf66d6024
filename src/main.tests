// These tests run the real main on a simulated machine.
import server/scenarios { run_command }

fn with_game(scene: fn()) { scenarios.run(main, autostart: false, scene) }

test "a call's number decides the call" with scenarios {
  with_game(() => {
    expect run_command("--call 7") == run_command("--call 7")
    expect run_command("--call 7") != run_command("--call 8")
  })
}

test "a call's number has to be a number" with scenarios {
  with_game(() => {
    expect run_command(each("--call x", "--call -1", "--call 4294967296")).exit_code == 2
  })
}

test "it answers each line until the player quits" with scenarios {
  with_game(() => {
    result = run_command("--call 7", input: "count\r\nquit\ncount\n")
    expect result.exit_code == 0 and result.stderr == ""
    expect result.stdout.count("Hang on...") == 1
  })
}

test "the end of input ends the game without a tally" with scenarios {
  with_game(() => {
    result = run_command(each("", "--call 7"), input: "count\n")
    expect result.exit_code == 0 and result.stdout.ends_with("29, moves 0]\n\n")
  })
}
