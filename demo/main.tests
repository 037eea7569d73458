import system { FakeLog, FakeStdout }

test "the demo reports the short text, and never shows damage in an excerpt" {
  var stdout = FakeStdout.new()
  code = with Console = edit stdout, Log = FakeLog.new() { main() }
  expect code == 0

  output = stdout.out.utf8_lossy()
  expect output.starts_with(
    "source 1 has no room for a window: its longest usable stretch is 5..9\n"
  )
  excerpts = output.lines().filter(line => line.starts_with("  ["))
  expect excerpts.size == 12 and not excerpts.any(line => line.contains("#"))
}
