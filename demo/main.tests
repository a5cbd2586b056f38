import system { FakeLog, FakeStdout }

test "the labels save the reviewer from comparing Ann with her firm" {
  var stdout = FakeStdout.new()
  code = with Console = edit stdout, Log = FakeLog.new() { main() }
  expect code == 0

  printed = stdout.out.utf8_lossy()
  expect printed.count("?") == 6 and not printed.contains("Is Ann Lee the same as Lee & Co?")
  expect printed.contains(
    "  Ann Lee = A. Lee = Lee, Ann\n  Anna Lee\n  Lee & Co = Lee and Company\n"
  )
  expect printed.contains("  A. Lee is one of [person]\n  Lee and Company is one of [company]\n")
  expect printed.contains("Refused: can't accept that A. Lee is the same as Anna Lee")
}
