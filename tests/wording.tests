// How labels print.
import ../apart { Groups, Statement }

type Said = Statement<Text, Text>

fn printed_failure<E: Shown>(work: fn() fails E) -> Text {
  work() catch failure { return "{failure}" }
  panic("it didn't fail")
}

test "a label with a comma doesn't read as two" {
  var groups = Groups<Text, Text>.new()
  groups.restrict("a", ["x, y"])
  expect printed_failure(() => groups.restrict("a", ["x", "y"]))
    == `can't accept that a is one of [x, y], as it would leave no permitted label: `
      + `a is one of ["x, y"]`
  expect printed_failure(() => { _ = groups.retire("p, q") })
    == `can't retire "p, q", as no standing restriction names it`
}

test "only a label that could be misread is quoted, and a key never is" {
  labels: List<Text> = ["", `12" disc`, "[old]", `a\b`, `a\b,c`, "sole trader"]
  expect "{Said.one_of("Lee, Ann", labels)}"
    == `Lee, Ann is one of ["", "12\" disc", "[old]", a\b, "a\\b,c", sole trader]`
}
