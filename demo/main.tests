import system { FakeLog, FakeStdout }

fn run_demo() -> Text {
  var stdout = FakeStdout.new()
  code = with Console = edit stdout, Log = FakeLog.new() { main() }
  expect code == 0
  stdout.out.utf8_lossy()
}

test "the labels save the reviewer from comparing Ann with her firm" {
  printed = run_demo()
  expect printed.count("?") == 6 and not printed.contains("Is Ann Lee the same as Lee & Co?")
  expect printed.contains(
    "  Ann Lee = A. Lee = Lee, Ann\n  Anna Lee\n  Lee & Co = Lee and Company\n"
  )
  expect printed.contains("  A. Lee is one of [person]\n  Lee and Company is one of [company]\n")
  expect printed.contains("Refused: can't accept that A. Lee is the same as Anna Lee")
}

test "a correction says what went and what to unmerge" {
  printed = run_demo()
  expect printed.contains(
    "  Gone: Ann Lee is the same as A. Lee\n  Unmerge: Ann Lee = Lee, Ann | A. Lee\n"
  )
  expect printed.contains("  Unmerge: Lee & Co | Lee and Company\n")
  expect printed.contains("  Open again: Lee & Co | Lee and Company\n")
}

test "retiring a label says which restrictions named it" {
  expect run_demo().ends_with("category:\n  Struck from: Lee & Co is one of [company, charity]\n")
}
