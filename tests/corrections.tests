// Examples of taking statements back. Each call is previewed first, which has to agree with it.
import ../apart { Groups, Report, Statement, Unmatched }

type Book = Groups<Text, Text>
type Said = Statement<Text, Text>

fn recorded(statements: [Said]) -> Book {
  var groups = Book.new()
  for statement in statements { groups.record(statement) }
  groups
}

fn take_back(edit groups: Book, statements: [Said]) -> Report<Text, Text> {
  preview = groups.preview_take_back(statements)
  expect groups.take_back(statements) == preview
  preview
}

fn expect_unmatched(edit groups: Book, statements: [Said], statement: Said) {
  before = copy groups
  expect groups.preview_take_back(statements) fails Unmatched { statement }
  expect groups.take_back(statements) fails Unmatched { statement }
  expect groups.statements == before.statements and groups.all() == before.all()
}

test "taking back a merge removes its repeats, and opens its pairs again" {
  var groups = Book.new()
  groups.add("z")
  groups.merge("a", "b")
  groups.merge("b", "c")
  groups.separate("c", "d")
  groups.merge("c", "b")
  report = take_back(edit groups, [:same("b", "c")])
  expect report.removed == [:same("b", "c"), :same("c", "b")]
  expect report.splits == [[["a", "b"], ["c"]]]
  expect groups.all() == [["z"], ["a", "b"], ["c"], ["d"]]
  expect groups.undecided() == [("z", "a"), ("z", "c"), ("a", "c"), ("z", "d"), ("a", "d")]
}

test "what was taken back may still follow from other statements" {
  var groups = recorded([
    :same("a", "b"),
    :same("b", "c"),
    :same("a", "c"),
    :different("a", "d"),
    :different("c", "d"),
  ])
  report = take_back(edit groups, [:different("d", "a"), :same("a", "b")])
  expect report == Report { removed: [:same("a", "b"), :different("a", "d")], splits: [] }
  expect groups.classify("a", "b") == :same and groups.classify("a", "d") == :different
  expect groups.explain("a", "b") == [:same("a", "c"), :same("b", "c")]
  expect groups.explain("a", "d") == [:same("a", "c"), :different("c", "d")]
}

test "restrictions match if they have the same labels, whatever their order or repeats" {
  var groups = recorded([
    :one_of("a", ["person", "charity"]),
    :one_of("a", ["charity", "company"]),
    :one_of("b", ["person"]),
  ])
  expect_unmatched(edit groups, [:one_of("a", ["charity"])], :one_of("a", ["charity"]))
  report = take_back(edit groups, [:one_of("a", ["company", "charity", "company"])])
  expect report == Report { removed: [:one_of("a", ["charity", "company"])], splits: [] }
  expect groups.permitted("a") is some(labels) and labels == Set.of<Text>(["person", "charity"])
  expect groups.classify("a", "b") == :undecided
}

test "a statement that only follows from others can't be taken back" {
  var groups = recorded([:same("a", "b"), :same("b", "c")])
  listed: List<Said> = [:same("a", "b"), :same("a", "c"), :same("x", "y")]
  expect_unmatched(edit groups, listed, :same("a", "c"))
  expect groups.all() == [["a", "b", "c"]]
  expect take_back(edit groups, [:same("a", "b"), :same("b", "c")]).splits
    == [[["a"], ["b"], ["c"]]]
  expect groups.statements.is_empty() and groups.all() == [["a"], ["b"], ["c"]]
}

test "a merge doesn't match a separation of the same keys" {
  var groups = recorded([:same("a", "b"), :different("b", "c")])
  expect_unmatched(edit groups, [:different("a", "b")], :different("a", "b"))
  expect_unmatched(edit groups, [:same("c", "b")], :same("c", "b"))
}

test "a list to take back may be empty, or name a statement twice" {
  var groups = recorded([:same("a", "a"), :same("a", "b")])
  expect take_back(edit groups, []) == Report { removed: [], splits: [] }
  expect take_back(edit groups, [:same("b", "a"), :same("a", "b")]).removed == [:same("a", "b")]
  expect take_back(edit groups, groups.statements).removed == [:same("a", "a")]
}

test "what was taken back can be said again, but not taken back again" {
  var groups = recorded([:different("a", "b")])
  _ = take_back(edit groups, [:different("a", "b")])
  expect_unmatched(edit groups, [:different("a", "b")], :different("a", "b"))
  groups.separate("a", "b")
  expect groups.classify("a", "b") == :different
}

test "groups that fell apart come in order of their oldest keys, and not of their merges" {
  var groups = Book.new()
  for key in ["a", "x", "y", "b", "c"] { groups.add(key) }
  groups.merge("x", "y")
  groups.merge("c", "b")
  groups.merge("c", "a")
  expect take_back(edit groups, [:same("x", "y"), :same("c", "b")]).splits
    == [[["a", "c"], ["b"]], [["x"], ["y"]]]
}

test "a failure to take back prints in plain words" {
  expect "{Unmatched<Int, Text> { statement: :same(1, 2) }}"
    == "can't take back that 1 is the same as 2, as no such statement stands"
}
