test "merging is transitive" {
  var groups = Groups<Text, Text>.new()
  groups.merge("a", "b")
  groups.merge("c", "d")
  expect groups.classify("a", "d") == :undecided
  groups.merge("b", "c")
  expect groups.classify("a", "d") == :same
}

test "an unknown key is in a group of its own" {
  groups = Groups<Text, Text>.new()
  expect groups.classify("a", "a") == :same
  expect groups.classify("a", "b") == :undecided
  expect groups.members("a") == ["a"]
  expect groups.all().is_empty()
}

test "groups and their members are listed oldest first" {
  var groups = Groups<Int, Text>.new()
  for key in [5, 4, 3, 2, 1, 5] { groups.add(key) }
  groups.merge(1, 3)
  groups.merge(3, 5)
  groups.merge(5, 1)
  expect groups.all() == [[5, 3, 1], [4], [2]]
  expect groups.members(1) == [5, 3, 1]
}

test "a copy that's made from the keys and the statements keeps each key's age" {
  var groups = Groups<Text, Text>.new(), restored = Groups<Text, Text>.new()
  expect groups.keys().is_empty()
  for key in ["a", "b", "c"] { groups.add(key) }
  groups.merge("a", "c")
  groups.add("a")
  expect groups.separate("z", "z") fails _
  expect groups.keys() == ["a", "b", "c"]

  for key in groups.keys() { restored.add(key) }
  for statement in groups.statements { restored.record(statement) }
  var both = [groups, restored]
  for edit book in both {
    _ = book.take_back([:same("a", "c")])
    book.merge("b", "c")
    expect book.keys() == ["a", "b", "c"]
    expect book.all() == [["a"], ["b", "c"]] and book.undecided() == [("a", "b")]
  }
}

test "sameness is explained by the merges that lead from one key to the other" {
  var groups = Groups<Text, Text>.new()
  groups.merge("c", "d")
  groups.merge("a", "b")
  groups.merge("b", "aside")
  groups.merge("c", "b")
  groups.merge("d", "e")
  expect groups.explain("a", "d") == [:same("a", "b"), :same("c", "b"), :same("c", "d")]
  expect groups.explain("d", "a") == [:same("c", "d"), :same("c", "b"), :same("a", "b")]
  expect groups.explain("a", "a").is_empty()
  expect groups.explain("a", "unknown").is_empty()
}

test "a merge that already follows is recorded, and the first reason stands" {
  var groups = Groups<Int, Text>.new()
  groups.merge(1, 2)
  groups.merge(2, 3)
  groups.merge(1, 3)
  expect groups.statements == [:same(1, 2), :same(2, 3), :same(1, 3)]
  expect groups.explain(1, 3) == [:same(1, 2), :same(2, 3)]
}

test "a separation survives merges on both sides" {
  var groups = Groups<Text, Text>.new()
  groups.separate("c", "b")
  groups.merge("a", "b")
  groups.merge("d", "e")
  groups.merge("d", "f")
  groups.merge("c", "d")
  because: List<Statement<Text, Text>> = [:same("a", "b"), :different("c", "b"), :same("c", "d")]
  expect groups.classify("a", "d") == :different
  expect groups.explain("a", "d") == because
  expect groups.explain("d", "a") == because.reversed()
  expect groups.expect_refusal(:same("a", "d"))
    == Refusal { statement: :same("a", "d"), conflict: :separated, because }
}

test "a separation that already follows is recorded, and the first reason stands" {
  var groups = Groups<Int, Text>.new()
  groups.separate(1, 2)
  groups.merge(2, 3)
  groups.separate(3, 1)
  expect groups.statements == [:different(1, 2), :same(2, 3), :different(3, 1)]
  expect groups.explain(1, 3) == [:different(1, 2), :same(2, 3)]
}

test "two keys that differ from a third may still be the same" {
  var groups = Groups<Int, Text>.new()
  groups.separate(1, 2)
  groups.separate(2, 3)
  expect groups.classify(1, 3) == :undecided
  groups.merge(1, 3)
  expect groups.classify(3, 2) == :different
}

test "a group can't be split" {
  var groups = Groups<Text, Text>.new()
  groups.merge("a", "b")
  groups.merge("b", "c")
  refusal = groups.expect_refusal(:different("a", "c"))
  expect refusal.conflict == :already_same
  expect refusal.because == [:same("a", "b"), :same("b", "c")]
}

test "a key can't differ from itself, and saying so doesn't make it known" {
  var groups = Groups<Text, Text>.new()
  expect groups.expect_refusal(:different("a", "a")).because.is_empty()
  expect groups.all().is_empty()
}

test "a merged group keeps only the labels that both had" {
  var groups = Groups<Text, Text>.new()
  groups.restrict("a", ["red", "green", "blue"])
  groups.restrict("b", ["blue", "pink", "red", "red"])
  expect groups.permitted("c") is none and groups.permits("c", "green")
  groups.merge("a", "b")
  groups.merge("c", "a")
  expect groups.permitted("c") is some(labels) and labels.keys().sorted() == ["blue", "red"]
  expect groups.permits("c", "red") and not groups.permits("c", "green")
}

test "groups with no label in common are different, though each two restrictions overlap" {
  var groups = Groups<Text, Text>.new()
  groups.restrict("a", ["red", "green"])
  groups.restrict("b", ["green", "blue"])
  groups.restrict("c", ["blue", "red"])
  groups.merge("a", "b")
  expect groups.classify("a", "c") == :different
  refusal = groups.expect_refusal(:same("a", "c"))
  expect refusal.conflict == :no_label_left
  expect refusal.because == groups.explain("a", "c")
  expect Set.of(refusal.because) == Set.of(groups.statements)
}

test "a restriction has to leave a label" {
  var groups = Groups<Text, Text>.new()
  groups.restrict("a", ["red"])
  groups.merge("a", "b")
  refusal = groups.expect_refusal(:one_of("b", ["green", "blue"]))
  expect refusal.conflict == :no_label_left
  expect refusal.because == [:same("a", "b"), :one_of("a", ["red"])]
  expect groups.expect_refusal(:one_of("a", [])).because.is_empty()
  expect groups.expect_refusal(:one_of("unknown", [])).because.is_empty()
}

test "a restriction that the others make needless isn't cited" {
  var groups = Groups<Text, Text>.new()
  groups.restrict("a", ["red", "green"])
  groups.restrict("a", ["red", "blue"])
  groups.restrict("b", ["green", "pink"])
  expect groups.explain("a", "b")
    == [:one_of("a", ["red", "blue"]), :one_of("b", ["green", "pink"])]
}

test "a few labels can all be named, and a restriction that takes none away isn't cited" {
  var groups = Groups<Int, Bool>.new()
  groups.restrict(1, [true, false])
  groups.restrict(2, [false, true])
  expect groups.classify(1, 2) == :undecided
  groups.restrict(1, [true])
  groups.restrict(2, [false])
  expect groups.explain(1, 2) == [:one_of(1, [true]), :one_of(2, [false])]
}

test "different groups may take the same label" {
  var groups = Groups<Text, Text>.new()
  groups.restrict("a", ["person"])
  groups.restrict("b", ["person"])
  expect groups.classify("a", "b") == :undecided
  groups.separate("a", "b")
  expect groups.permits("a", "person") and groups.permits("b", "person")
}

test "each undecided pair of groups is listed once, by their oldest keys" {
  var groups = Groups<Text, Text>.new()
  expect groups.undecided().is_empty()
  for key in ["a", "b", "c", "d", "e"] { groups.add(key) }
  groups.merge("e", "a")
  groups.separate("e", "b")
  groups.restrict("c", ["red"])
  groups.restrict("d", ["blue"])
  pairs = groups.undecided()
  expect pairs == [("a", "c"), ("b", "c"), ("a", "d"), ("b", "d")]
  limit = each(0..6)
  expect groups.undecided(limit: limit) == pairs.first_items(limit)
}

test "pairs come in order among more groups than one word of the label index holds" {
  var groups = Groups<Text, Int>.new()
  for n in 0..130 { groups.restrict("k{n}", [n % 65]) }
  groups.add("z")
  by_label: List<(Text, Text)> = List.filled_by(65, n => ("k{n}", "k{n + 65}"))
  with_z: List<(Text, Text)> = List.filled_by(130, n => ("k{n}", "z"))
  expect groups.undecided() == by_label + with_z
  expect groups.undecided(limit: 66) == by_label + [("k0", "z")]
  expect groups.undecided(limit: 0).is_empty()
  groups.merge("z", "k64")
  expect groups.undecided() == by_label
}

test "a reviewer who takes one pair at a time isn't asked what follows" {
  var groups = Groups<Int, Text>.new(), questions = 0
  for key in 0..30 { groups.add(key) }
  while groups.undecided(limit: 1) is [(a, b)] {
    if a % 2 == b % 2 { groups.merge(a, b) } else { groups.separate(a, b) }
    questions += 1
  }

  // After the first question, an even key takes one and an odd key takes two.
  expect questions == 1 + 14 + 2 * 14
  expect groups.all().size == 2
}

test "a statement of any kind leaves the tables as they were if it's refused" {
  var groups = Groups<Int, Text>.new()
  groups.merge(1, 2)
  groups.separate(2, 3)
  groups.restrict(1, ["red", "blue"])
  expect groups.expect_refusal(:same(1, 3)).conflict == :separated
  expect groups.expect_refusal(:one_of(1, ["pink"])).conflict == :no_label_left
  expect groups.expect_refusal(:different(4, 4)).conflict == :already_same
}

// Keys and labels needn't be printable.
type Opaque { id: Int }

test "records work as keys and labels" {
  var groups = Groups<Opaque, Opaque>.new()
  groups.restrict(Opaque { id: 1 }, [Opaque { id: 8 }])
  groups.restrict(Opaque { id: 2 }, [Opaque { id: 9 }])
  expect groups.expect_refusal(:same(Opaque { id: 1 }, Opaque { id: 2 })).because.size == 2
}

// Expects a statement to be refused, with nothing changed, and returns the refusal.
fn Groups.expect_refusal(edit self, statement: Statement<K, L>) -> Refusal<K, L> {
  before = copy self
  @record(statement) catch refusal {
    expect @statements == before.statements and @all() == before.all()
    expect @separations == before.separations and @labels == before.labels
    return refusal
  }

  panic("the statement was accepted")
}
