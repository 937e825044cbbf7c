import system { FakeLog, FakeStdout }

test "two more boxes decide the final" {
  var stdout = FakeStdout.new()
  code = with Console = edit stdout, Log = FakeLog.new() { main() }
  expect code == 0

  printed = stdout.out.utf8_lossy()
  expect printed.count("Counting a box") == 2
  expect printed.ends_with("Tiers: Ada, Flo > Bo > Dee, Eli > Cy\nIn the final: Ada, Bo, Flo\n")
}
