import system { FakeLog, FakeStdout }

test "the demo crosses the river first, and shows what that saves" {
  var stdout = FakeStdout.new()
  code = with Console = edit stdout, Log = FakeLog.new() { main() }
  printed = stdout.out.utf8_lossy()
  expect code == 0
  expect printed.starts_with(
    "One crew: total delay 3458 (optimal)\n  crew 0, hours 0-8: substation to farm\n"
  )
  expect printed.ends_with("total delay 4018\n")
}
