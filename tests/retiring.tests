// Examples of retiring a label.
import ../apart { NeededLabel, Refusal, Unmatched, UnusedLabel }
import ./helpers { Book, Said, recorded }

fn may_only_be(groups: Book, key: Text, label: Text) -> Bool {
  groups.permitted(key)?.keys() == [label]
}

fn expect_needed(edit groups: Book, label: Text, reasons: List<List<Said>>) {
  before = copy groups
  expect groups.retire(label) fails NeededLabel { label, reasons }
  expect groups.statements == before.statements and groups.all() == before.all()
}

test "a shortened restriction keeps its place, and settles pairs that shared only that label" {
  var groups = recorded([
    :one_of("a", ["person", "charity"]),
    :same("a", "b"),
    :one_of("c", ["charity", "company"]),
    :different("c", "d"),
  ])
  expect groups.undecided() == [("a", "c"), ("a", "d")]
  expect groups.retire("charity")
    == [:one_of("a", ["person", "charity"]), :one_of("c", ["charity", "company"])]
  expect groups.statements
    == [:one_of("a", ["person"]), :same("a", "b"), :one_of("c", ["company"]), :different("c", "d")]
  expect groups.classify("b", "c") == :different
  expect groups.explain("b", "c")
    == [:same("a", "b"), :one_of("a", ["person"]), :one_of("c", ["company"])]
  expect groups.undecided() == [("a", "d")]
}

test "a restriction that names no other label is taken back" {
  var groups = recorded([:one_of("a", ["charity"]), :one_of("b", ["person"])])
  expect groups.retire("charity") == [:one_of("a", ["charity"])]
  expect groups.statements == [:one_of("b", ["person"])] and groups.all() == [["a"], ["b"]]
  expect groups.permitted("a") is none and groups.permits("a", "charity")
  expect groups.undecided() == [("a", "b")]
}

test "every repeat of the label is struck, and the other labels keep their order and repeats" {
  long: Said = :one_of("a", ["company", "charity", "person", "charity", "company"])
  short: Said = :one_of("a", ["company", "person", "company"])
  made: List<Said> = [long, :one_of("b", ["charity", "charity"]), long]
  var groups = recorded(made)
  expect groups.retire("charity") == made
  expect groups.statements == [short, short]
}

test "only a label that's named can be retired, and it may be named again" {
  var groups = recorded([:one_of("a", ["person"]), :same("a", "b")])
  expect groups.retire("persn") fails UnusedLabel { label: "persn" }
  expect groups.statements == [:one_of("a", ["person"]), :same("a", "b")]
  expect groups.retire("person") == [:one_of("a", ["person"])]
  expect groups.retire("person") fails UnusedLabel { label: "person" }
  groups.restrict("b", ["person"])
  expect may_only_be(groups, "a", "person")
}

test "a shortened restriction is listed and matched as it now stands" {
  statement: Said = :one_of("a", ["person", "charity", "company"])
  var groups = recorded([statement])
  expect groups.retire("charity") == [statement]
  expect groups.retire("company") == [:one_of("a", ["person", "company"])]
  expect groups.take_back([statement]) fails Unmatched { statement }
  expect groups.take_back([:one_of("a", ["person"])]).removed == [:one_of("a", ["person"])]
  expect groups.statements.is_empty()
}

test "a group keeps the other labels that its restrictions share" {
  restrictions: List<Said> = [
    :one_of("a", ["person", "charity"]),
    :one_of("b", ["charity", "company", "person"]),
  ]
  var groups = recorded(restrictions + [:same("a", "b"), :one_of("c", ["company"])])
  expect groups.retire("charity") == restrictions
  expect groups.all() == [["a", "b"], ["c"]] and may_only_be(groups, "b", "person")
  expect groups.restrict("b", ["charity"]) fails Refusal { conflict: :no_label_left, .. }
}

test "a label can't be retired while it's all that a group's restrictions share" {
  made: List<Said> = [
    :one_of("a", ["person", "charity"]),
    :one_of("b", ["charity", "company"]),
    :same("a", "b"),
  ]
  var groups = recorded([:one_of("c", ["charity"]), :same("b", "c")])
  for statement in made { groups.record(statement) }
  expect_needed(edit groups, "charity", [made])
  expect may_only_be(groups, "a", "charity")

  _ = groups.take_back([made[each(0..3)]])
  _ = groups.retire("charity")
  expect groups.retire("charity") fails UnusedLabel { label: "charity" }
}

test "restrictions on one key can need a label, though each two of them share another" {
  made: List<Said> = [
    :one_of("a", ["charity", "person", "company"]),
    :one_of("a", ["company", "charity", "trust"]),
    :one_of("a", ["trust", "person", "charity"]),
  ]
  var groups = recorded(made + made)
  expect_needed(edit groups, "charity", [made])
}

test "a group's only label can be retired if what ruled out the others is taken back" {
  var groups =
    recorded([:one_of("a", ["charity"]), :one_of("b", ["charity", "company"]), :same("a", "b")])
  expect groups.retire("charity").size == 2
  expect may_only_be(groups, "a", "company")
}

test "of several groups that need a label, the one that runs out first is cited first" {
  var groups = recorded([
    :one_of("a", ["person", "charity"]),
    :one_of("b", ["person", "charity"]),
    :one_of("b", ["charity", "company"]),
    :one_of("a", ["charity", "company"]),
  ])
  made = copy groups.statements
  expect_needed(edit groups, "charity", [[made[1], made[2]], [made[0], made[3]]])
}

test "one failure covers both of the groups that need a label" {
  var groups = recorded([
    :one_of("a", ["person", "charity"]),
    :one_of("b", ["charity", "company"]),
    :one_of("c", ["charity", "trust"]),
    :one_of("d", ["person", "charity"]),
    :same("c", "d"),
    :same("a", "b"),
    :one_of("e", ["charity"]),
    :one_of("f", ["person", "charity"]),
    :same("e", "f"),
  ])
  made = copy groups.statements
  expect_needed(edit groups, "charity", [[made[2], made[3], made[4]], [made[0], made[1], made[5]]])

  _ = groups.take_back([:same("a", "b"), :same("c", "d")])
  _ = groups.retire("charity")
  expect may_only_be(groups, "e", "person")
}

test "a group that's stuck in two ways gets one reason, and needs another try" {
  first: List<Said> = [
    :one_of("a", ["person", "charity"]),
    :one_of("b", ["charity", "company"]),
    :same("a", "b"),
  ]
  second: List<Said> = [
    :one_of("c", ["person", "charity"]),
    :one_of("d", ["charity", "company"]),
    :same("c", "d"),
  ]
  var groups = recorded(first + second + [:same("b", "c")])
  expect_needed(edit groups, "charity", [first])

  _ = groups.take_back([:same("a", "b")])
  expect_needed(edit groups, "charity", [second])
}

test "a label can be retired once the merge that needs it is overruled" {
  made: List<Said> = [
    :one_of("a", ["person", "charity"]),
    :one_of("b", ["charity", "company"]),
    :same("a", "b"),
  ]
  var groups = recorded(made)
  expect_needed(edit groups, "charity", [made])
  expect groups.overrule(:different("a", "b")).removed == [:same("a", "b")]
  _ = groups.retire("charity")
  shortened: List<Said> = [:one_of("a", ["person"]), :one_of("b", ["company"])]
  expect groups.statements == shortened + [:different("a", "b")]

  _ = groups.take_back([:different("a", "b")])
  expect groups.classify("a", "b") == :different and groups.explain("a", "b") == shortened
  expect groups.undecided().is_empty()
}

test "a collection can be copied after overruling and retiring" {
  var groups = Book.new(), restored = Book.new()
  groups.add("d")
  groups.restrict("a", ["person", "charity"])
  groups.merge("a", "b")
  groups.merge("b", "c")
  groups.restrict("d", ["company", "charity"])
  expect groups.overrule(:different("a", "c")).removed == [:same("b", "c")]
  _ = groups.retire("charity")

  for key in groups.keys() { restored.add(key) }
  for statement in groups.statements { restored.record(statement) }
  expect restored.keys() == ["d", "a", "b", "c"]
  expect restored.statements
    == [:one_of("a", ["person"]), :same("a", "b"), :one_of("d", ["company"]), :different("a", "c")]
  expect restored.all() == [["d"], ["a", "b"], ["c"]] and restored.undecided() == [("d", "c")]
  expect restored.explain("b", "d")
    == [:same("a", "b"), :one_of("a", ["person"]), :one_of("d", ["company"])]
}
