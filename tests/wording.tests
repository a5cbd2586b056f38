// How labels print.
import ../apart { NeededLabel, Refusal, Statement, Unmatched, UnusedLabel }
import ./helpers { Book, Said }

fn printed_failure<E: Shown>(work: fn() fails E) -> Text {
  work() catch failure { return "{failure}" }
  panic("it didn't fail")
}

test "a label with a comma doesn't read as two" {
  var groups = Book.new()
  groups.restrict("a", ["x, y"])
  expect printed_failure(() => groups.restrict("a", ["x", "y"]))
    == `can't accept that a is one of [x, y], as it would leave no permitted label: `
      + `a is one of ["x, y"]`
  expect printed_failure(() => { _ = groups.retire("p, q") })
    == `can't retire "p, q", as no standing restriction names it`
}

test "only a label that could be misread is quoted, and a key never is" {
  labels: List<Text> = ["", `12" disc`, "[old]", `a\b`, `a\b,c`, "sole trader"]
  expect "{Said.one_of("Lee, Ann", labels)}"
    == `Lee, Ann is one of ["", "12\" disc", "[old]", a\b, "a\\b,c", sole trader]`
}

// Reads the label that a text starts with, and returns it with the rest of the text.
fn read_label(text: Str) -> (Text, Text) {
  quoted = text.strip_prefix(`"`) else {
    end = text.find_in(ascii_set(`,[]"`)) else text.size
    expect end > 0
    return (text[..end], text[end..])
  }

  var label = "", at = 0
  while quoted[at] != '"' {
    if quoted[at] == '\\' { at += 1 }
    label.add(quoted[at..at + 1])
    at += 1
  }

  expect label.is_empty() or [",", "[", "]", `"`].any(mark => label.contains(mark))
  (label, quoted[at + 1..])
}

// Reads the labels of the first restriction in a text.
fn read_labels(text: Str) -> List<Text> {
  var labels = List<Text>(), rest: Text = text.cut('[').1 else panic("it has no restriction")
  while not rest.starts_with("]") {
    (label, more) = read_label(if labels.is_empty() { rest } else { rest[", ".size..] })
    labels.push(label)
    rest = more
  }

  labels
}

const alphabet = `a ,[]"\`

type Letter = Int where 0 <= it < alphabet.size

fn spelled(letters: [Letter]) -> Text { letters.map(at => alphabet[at..at + 1]).join("") }

test "a restriction's labels can be read back from wherever it prints" (words: List<List<Letter>>) {
  labels = words.map(word => spelled(word))
  said: Said = :one_of("a", labels)
  merge: Said = :same("a", "b")
  printed = each(
    "{said}",
    "{Unmatched { statement: said }}",
    "{Refusal<Text, Text> { statement: said, conflict: :no_label_left, because: [] }}",
    "{Refusal<Text, Text> { statement: merge, conflict: :no_label_left, because: [said] }}",
    "{NeededLabel<Text, Text> { label: "a", reasons: [[said]] }}",
  )
  expect read_labels(printed) == labels
}

test "a label that can't be retired can be read back from the failure" (word: List<Letter>) {
  label = spelled(word)
  printed = each("{UnusedLabel { label }}", "{NeededLabel<Text, Text> { label, reasons: [[]] }}")
  (found, rest) = read_label(printed.trim_prefix("can't retire "))
  expect found == label and rest.starts_with(", as ")
}

test "a label of any type is quoted by its text" {
  expect "{Statement<Int, (Int, Int)>.one_of(0, [(1, 2)])}" == `0 is one of ["(1, 2)"]`
}
