test "each question costs one patience, and he hangs up when it's gone" (number: u32) {
  var call = Call(number), said = List<Text>()
  for asked in 0..full_patience {
    expect call.stage == :talking and call.patience == full_patience - asked
    said.push(call.hear(:count_screws))
  }

  expect call.stage == :over
  for warning in [callers.Mood.restless, :cross, :leaving, :gone] {
    expect said.count(line => line.contains(remark(call.caller, warning))) == 1
  }
}
