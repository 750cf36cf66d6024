test "only what the caller hears costs patience" {
  var shift = Shift(7)
  for line in ["", "help", "manual", "dance", "push giraffe", "push", "blame 99"] {
    _ = shift.handle(line)
  }

  expect shift.call.patience == 24
  expect shift.handle("push the left side").contains("Don't get technical")
  expect shift.call.patience == 23
}
