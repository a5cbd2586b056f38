// How statements, failures and labels print.
import ../apart { Groups, NeededLabel, Refusal, Statement, Unmatched, UnusedLabel }
import ./helpers { Book, Said, recorded }

fn printed_failure<E: Shown>(work: fn() fails E) -> Text {
  work() catch failure { return "{failure}" }
  panic("it didn't fail")
}

test "a refusal prints with its reasons" {
  var groups = Groups<Int, Text>.new()
  groups.merge(1, 2)
  groups.separate(2, 3)
  groups.restrict(1, ["red", "blue"])
  expect printed_failure(() => groups.record(:same(1, 3)))
    == "can't accept that 1 is the same as 3, as it would join keys that are separated: "
      + "1 is the same as 2; 2 is different from 3"
  expect printed_failure(() => groups.record(:one_of(1, ["pink"])))
    == "can't accept that 1 is one of [pink], as it would leave no permitted label: "
      + "1 is one of [red, blue]"
  expect printed_failure(() => groups.record(:different(4, 4)))
    == "can't accept that 4 is different from 4, as it would split a group"
}

test "a failure to take back prints in plain words" {
  expect "{Unmatched<Int, Text> { statement: :same(1, 2) }}"
    == "can't take back that 1 is the same as 2, as no such statement stands"
}

test "a failure to retire prints in plain words" {
  expect "{UnusedLabel<Text> { label: "persn" }}"
    == "can't retire persn, as no standing restriction names it"

  because: List<Statement<Text, Int>> = [:one_of("a", [0, 1]), :one_of("a", [0, 2])]
  (count, ending) = each(
    (1, ""),
    (2, " (and 1 more group)"),
    (3, " (and 2 more groups)"),
    (10_000, " (and 9999 more groups)"),
  )
  expect "{NeededLabel<Text, Int> { label: 0, reasons: List.filled(count, because) }}"
    == "can't retire 0, as it would leave a group with no permitted label: "
      + "a is one of [0, 1]; a is one of [0, 2]{ending}"
}

test "a failure to retire prints its first reason, and counts the other groups" {
  var groups = recorded([
    :one_of("a", ["person", "charity"]),
    :one_of("b", ["charity", "company"]),
    :one_of("c", ["charity", "trust"]),
    :one_of("d", ["person", "charity"]),
    :same("c", "d"),
    :same("a", "b"),
  ])
  expect printed_failure(() => { _ = groups.retire("charity") })
    == "can't retire charity, as it would leave a group with no permitted label: "
      + "c is one of [charity, trust]; d is one of [person, charity]; c is the same as d "
      + "(and 1 more group)"

  // Now there's one group, though it's stuck in two ways.
  groups.merge("b", "c")
  expect printed_failure(() => { _ = groups.retire("charity") }).ends_with("; c is the same as d")
}

test "a label with a comma doesn't read as two" {
  var groups = Book.new()
  groups.restrict("a", ["x, y"])
  expect printed_failure(() => groups.restrict("a", ["x", "y"]))
    == `can't accept that a is one of [x, y], as it would leave no permitted label: `
      + `a is one of ["x, y"]`
  expect printed_failure(() => { _ = groups.retire("p, q") })
    == `can't retire "p, q", as no standing restriction names it`
}

test "a label that three groups need is quoted throughout the failure" {
  label: Text = "x,y"
  made: List<Said> = [
    :one_of("a", [label, "p"]),
    :one_of("a", [label, "q"]),
    :one_of("b", [label, "p"]),
    :one_of("c", [label, "q"]),
    :one_of("d", [label, "p"]),
    :one_of("d", [label, "q"]),
    :different("a", "b"),
    :same("c", "b"),
  ]
  var groups = recorded(made)
  reasons: List<List<Said>> = [[made[0], made[1]], [made[4], made[5]], [made[2], made[3], made[7]]]
  expect groups.retire(label) fails NeededLabel { label, reasons }
  expect printed_failure(() => { _ = groups.retire(label) })
    == `can't retire "x,y", as it would leave a group with no permitted label: `
      + `a is one of ["x,y", p]; a is one of ["x,y", q] (and 2 more groups)`
}

test "only a label that could be misread is quoted, and a key never is" {
  labels: List<Text> = ["", `12" disc`, "[old]", `a\b`, `a\b,c`, "sole trader"]
  expect "{Said.one_of("Lee, Ann", labels)}"
    == `Lee, Ann is one of ["", "12\" disc", "[old]", a\b, "a\\b,c", sole trader]`
}

// Reads the label that a text starts with, and returns it with the rest of the text.
fn read_label(text: Str) -> (Text, Text) {
  quoted = text.strip_prefix(`"`) else {
    end = text.find_in(ascii_set(`,[]"`)) else text.size
    expect end > 0
    return (text[..end], text[end..])
  }

  var label = "", at = 0
  while quoted[at] != '"' {
    if quoted[at] == '\\' { at += 1 }
    label.add(quoted[at..at + 1])
    at += 1
  }

  expect label.is_empty() or [",", "[", "]", `"`].any(mark => label.contains(mark))
  (label, quoted[at + 1..])
}

// Reads the labels of the first restriction in a text.
fn read_labels(text: Str) -> List<Text> {
  var labels = List<Text>(), rest: Text = text.cut('[').1 else panic("it has no restriction")
  while not rest.starts_with("]") {
    (label, more) = read_label(if labels.is_empty() { rest } else { rest[", ".size..] })
    labels.push(label)
    rest = more
  }

  labels
}

const alphabet = `a ,[]"\`

type Letter = Int where 0 <= it < alphabet.size

fn spelled(letters: [Letter]) -> Text { letters.map(at => alphabet[at..at + 1]).join("") }

test "a restriction's labels can be read back from wherever it prints" (words: List<List<Letter>>) {
  labels = words.map(word => spelled(word))
  said: Said = :one_of("a", labels)
  merge: Said = :same("a", "b")
  printed = each(
    "{said}",
    "{Unmatched { statement: said }}",
    "{Refusal<Text, Text> { statement: said, conflict: :no_label_left, because: [] }}",
    "{Refusal<Text, Text> { statement: merge, conflict: :no_label_left, because: [said] }}",
    "{NeededLabel<Text, Text> { label: "a", reasons: [[said]] }}",
  )
  expect read_labels(printed) == labels
}

test "a label that can't be retired can be read back from the failure" (word: List<Letter>) {
  label = spelled(word)
  printed = each("{UnusedLabel { label }}", "{NeededLabel<Text, Text> { label, reasons: [[]] }}")
  (found, rest) = read_label(printed.trim_prefix("can't retire "))
  expect found == label and rest.starts_with(", as ")
}

test "a label of any type is quoted by its text" {
  expect "{Statement<Int, (Int, Int)>.one_of(0, [(1, 2)])}" == `0 is one of ["(1, 2)"]`
}
