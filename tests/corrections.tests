// Examples of taking back and overruling. Each call has to agree with its preview.
import ../apart { Conflict, Refusal, Report, Unmatched }
import ./helpers { Book, Said, recorded }

fn take_back(edit groups: Book, statements: [Said]) -> Report<Text, Text> {
  preview = groups.preview_take_back(statements)
  expect groups.take_back(statements) == preview
  preview
}

fn expect_unmatched(edit groups: Book, statements: [Said], statement: Said) {
  before = copy groups
  expect groups.preview_take_back(statements) fails Unmatched { statement }
  expect groups.take_back(statements) fails Unmatched { statement }
  expect groups.statements == before.statements and groups.all() == before.all()
}

fn overrule(edit groups: Book, statement: Said, protected: [Said] = []) -> Report<Text, Text> {
  preview = groups.preview_overrule(statement, protected)
  expect groups.overrule(statement, protected) == preview
  preview
}

fn expect_refused(
  edit groups: Book,
  statement: Said,
  conflict: Conflict,
  because: List<Said>,
  protected: [Said] = [],
) {
  before = copy groups
  expect groups.preview_overrule(statement, protected) fails Refusal {
    statement,
    conflict,
    because,
  }

  expect groups.overrule(statement, protected) fails Refusal { statement, conflict, because }
  expect groups.statements == before.statements and groups.all() == before.all()
}

test "taking back a merge removes its repeats, and opens its pairs again" {
  var groups = Book.new()
  groups.add("z")
  groups.merge("a", "b")
  groups.merge("b", "c")
  groups.separate("c", "d")
  groups.merge("c", "b")
  report = take_back(edit groups, [:same("b", "c")])
  expect report.removed == [:same("b", "c"), :same("c", "b")]
  expect report.splits == [[["a", "b"], ["c"]]]
  expect groups.all() == [["z"], ["a", "b"], ["c"], ["d"]]
  expect groups.undecided() == [("z", "a"), ("z", "c"), ("a", "c"), ("z", "d"), ("a", "d")]
}

test "what was taken back may still follow from other statements" {
  var groups = recorded([
    :same("a", "b"),
    :same("b", "c"),
    :same("a", "c"),
    :different("a", "d"),
    :different("c", "d"),
  ])
  report = take_back(edit groups, [:different("d", "a"), :same("a", "b")])
  expect report == Report { removed: [:same("a", "b"), :different("a", "d")], splits: [] }
  expect groups.classify("a", "b") == :same and groups.classify("a", "d") == :different
  expect groups.explain("a", "b") == [:same("a", "c"), :same("b", "c")]
  expect groups.explain("a", "d") == [:same("a", "c"), :different("c", "d")]
}

test "restrictions match if they have the same labels, whatever their order or repeats" {
  var groups = recorded([
    :one_of("a", ["person", "charity"]),
    :one_of("a", ["charity", "company"]),
    :one_of("b", ["person"]),
  ])
  expect_unmatched(edit groups, [:one_of("a", ["charity"])], :one_of("a", ["charity"]))
  report = take_back(edit groups, [:one_of("a", ["company", "charity", "company"])])
  expect report == Report { removed: [:one_of("a", ["charity", "company"])], splits: [] }
  expect groups.permitted("a") is some(labels) and labels == Set.of<Text>(["person", "charity"])
  expect groups.classify("a", "b") == :undecided
}

test "a statement that only follows from others can't be taken back" {
  var groups = recorded([:same("a", "b"), :same("b", "c")])
  listed: List<Said> = [:same("a", "b"), :same("a", "c"), :same("x", "y")]
  expect_unmatched(edit groups, listed, :same("a", "c"))
  expect groups.all() == [["a", "b", "c"]]
  expect take_back(edit groups, [:same("a", "b"), :same("b", "c")]).splits
    == [[["a"], ["b"], ["c"]]]
  expect groups.statements.is_empty() and groups.all() == [["a"], ["b"], ["c"]]
}

test "a merge doesn't match a separation of the same keys" {
  var groups = recorded([:same("a", "b"), :different("b", "c")])
  expect_unmatched(edit groups, [:different("a", "b")], :different("a", "b"))
  expect_unmatched(edit groups, [:same("c", "b")], :same("c", "b"))
}

test "a list to take back may be empty, or name a statement twice" {
  var groups = recorded([:same("a", "a"), :same("a", "b")])
  expect take_back(edit groups, []) == Report { removed: [], splits: [] }
  expect take_back(edit groups, [:same("b", "a"), :same("a", "b")]).removed == [:same("a", "b")]
  expect take_back(edit groups, groups.statements).removed == [:same("a", "a")]
}

test "what was taken back can be said again, but not taken back again" {
  var groups = recorded([:different("a", "b")])
  _ = take_back(edit groups, [:different("a", "b")])
  expect_unmatched(edit groups, [:different("a", "b")], :different("a", "b"))
  groups.separate("a", "b")
  expect groups.classify("a", "b") == :different
}

test "groups that fell apart come in order of their oldest keys, and not of their merges" {
  var groups = Book.new()
  for key in ["a", "x", "y", "b", "c"] { groups.add(key) }
  groups.merge("x", "y")
  groups.merge("c", "b")
  groups.merge("c", "a")
  expect take_back(edit groups, [:same("x", "y"), :same("c", "b")]).splits
    == [[["a", "c"], ["b"]], [["x"], ["y"]]]
}

test "taking back a merge of a key with itself leaves the key known" {
  var groups = recorded([:different("b", "a"), :same("c", "c")])
  expect groups.keys() == ["b", "a", "c"] and groups.undecided() == [("b", "c"), ("a", "c")]
  expect groups.explain("c", "c").is_empty()
  expect take_back(edit groups, [:same("c", "c")])
    == Report { removed: [:same("c", "c")], splits: [] }
  expect groups.statements == [:different("b", "a")]
  expect groups.keys() == ["b", "a", "c"] and groups.undecided() == [("b", "c"), ("a", "c")]
}

test "a separation is cited before clashing labels, which are cited once it's taken back" {
  labels: List<Said> = [:one_of("a", ["person", "person", "trust"]), :one_of("b", ["company"])]
  separation: Said = :different("b", "a")
  var groups = recorded(labels + [separation])
  expect groups.explain("a", "b") == [separation]
  expect groups.merge("a", "b") fails Refusal {
    statement: :same("a", "b"),
    conflict: :separated,
    because: [separation],
  }

  _ = take_back(edit groups, [:different("a", "b")])
  expect groups.classify("a", "b") == :different
  expect groups.merge("a", "b") fails Refusal {
    statement: :same("a", "b"),
    conflict: :no_label_left,
    because: labels,
  }
}

fn ring() -> Book {
  recorded([:same("a", "b"), :same("c", "d"), :same("b", "c"), :same("a", "d"), :same("d", "e")])
}

test "overruling keeps the oldest merges that fit" {
  var groups = ring()
  report = overrule(edit groups, :different("a", "d"))
  expect report.removed == [:same("b", "c"), :same("a", "d")]
  expect report.splits == [[["a", "b"], ["c", "d", "e"]]]
  expect groups.statements
    == [:same("a", "b"), :same("c", "d"), :same("d", "e"), :different("a", "d")]
}

test "a protected merge doesn't give way" {
  var groups = ring()
  expect_refused(edit groups, :different("a", "d"), :already_same, [:same("a", "d")], protected: [
    :same("d", "a"),
  ])
  report = overrule(edit groups, :different("a", "d"), protected: [:same("c", "b")])
  expect report.removed == [:same("c", "d"), :same("a", "d")]
  expect report.splits == [[["a", "b", "c"], ["d", "e"]]]
}

test "protecting what isn't a standing merge does nothing" {
  var groups = ring()
  protected: List<Said> = [:same("a", "c"), :same("b", "q"), :different("b", "c"), :one_of("b", [])]
  expect overrule(edit groups, :different("a", "d"), protected).removed
    == [:same("b", "c"), :same("a", "d")]
  expect groups.all() == [["a", "b"], ["c", "d", "e"]]
}

test "overruling with a merge can break up both groups" {
  var groups = recorded([
    :same("a", "x"),
    :same("b", "y"),
    :different("x", "b"),
    :one_of("a", ["person"]),
    :one_of("y", ["company"]),
  ])
  expect_refused(edit groups, :same("x", "b"), :separated, [:different("x", "b")])
  report = overrule(edit groups, :same("a", "b"))
  expect report.removed == [:same("a", "x"), :same("b", "y")]
  expect report.splits == [[["a"], ["x"]], [["b"], ["y"]]]
  expect groups.all() == [["a", "b"], ["x"], ["y"]] and groups.undecided() == [("x", "y")]
}

test "overruling with a restriction removes merges, and never a restriction" {
  var groups = recorded([:same("a", "b"), :one_of("b", ["person"])])
  expect_refused(edit groups, :one_of("b", ["company"]), :no_label_left, [:one_of("b", ["person"])])
  expect_refused(edit groups, :different("q", "q"), :already_same, [])
  expect_refused(edit groups, :one_of("q", []), :no_label_left, [])
  expect overrule(edit groups, :one_of("a", ["company"])).removed == [:same("a", "b")]
  expect groups.classify("a", "b") == :different
  expect overrule(edit groups, :same("b", "c")) == Report { removed: [], splits: [] }
  expect groups.all() == [["a"], ["b", "c"]]
}

test "the kind of conflict comes only from what can't give way" {
  var groups = recorded([
    :same("a", "x"),
    :different("x", "b"),
    :one_of("a", ["person"]),
    :one_of("b", ["company"]),
  ])
  labels: List<Said> = [:one_of("a", ["person"]), :one_of("b", ["company"])]
  expect_refused(edit groups, :same("a", "b"), :no_label_left, labels)
  expect_refused(edit groups, :same("a", "b"), :separated, groups.statements[..2], protected: [
    :same("a", "x"),
  ])
}

test "of several separations in the way of a merge, the oldest is cited" {
  var groups = recorded([:different("b", "x"), :different("a", "b"), :same("a", "x")])
  because: List<Said> = [:same("a", "x"), :different("b", "x")]
  expect_refused(edit groups, :same("a", "b"), :separated, because, protected: [:same("a", "x")])
}

test "a piece that joins an older group keeps its place among the pieces" {
  var groups = recorded([:different("old", "x"), :same("x", "y")])
  expect overrule(edit groups, :same("y", "old")).splits == [[["x"], ["y"]]]
  expect groups.all() == [["old", "y"], ["x"]]
}

test "a merge that overruled others is the newest, so it's the first to give way" {
  var groups = recorded([:same("a", "b"), :same("c", "d"), :different("c", "b"), :same("d", "e")])
  expect overrule(edit groups, :same("a", "d")).removed == [:same("c", "d")]
  expect overrule(edit groups, :different("b", "e")).removed == [:same("a", "d")]
}

test "overruling makes new keys known, but not in a preview or if it's refused" {
  var groups = recorded([:same("a", "b")])
  expect groups.preview_overrule(:different("y", "x")) == Report { removed: [], splits: [] }
  expect groups.keys() == ["a", "b"]
  expect overrule(edit groups, :different("y", "x")) == Report { removed: [], splits: [] }
  expect groups.keys() == ["a", "b", "y", "x"]
  expect_refused(edit groups, :different("z", "z"), :already_same, [])
  expect groups.keys() == ["a", "b", "y", "x"]
  expect groups.statements == [:same("a", "b"), :different("y", "x")]
}
