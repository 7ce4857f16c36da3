import system { FakeLog, FakeStdout }

test "the picture has nine panels, and a dash and a dot for each repeat of the pattern" {
  var stdout = FakeStdout.new()
  code = with Console = edit stdout, Log = FakeLog.new() { main() }
  picture = stdout.out.utf8_lossy()
  expect code == 0 and picture.starts_with("<svg")
  expect picture.count("<g ") == 9 and picture.count("darkorange") == 2 * 14
  expect picture.count("fill-rule='nonzero'") == 3
}
