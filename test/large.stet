// Runs the shapes of input that would take hours if a step were quadratic.
import apart { Groups, NeededLabel, Statement }

const size = 200_000

fn verify(what: Str, holds: Bool) {
  if not holds { panic("{what} is wrong") }
}

// Each key joins the end of one long chain, and has been separated from an outsider of its own.
fn long_chain() {
  var groups = Groups<Int, Int>.new()
  for key in 0..=size {
    groups.separate(key, -1 - key)
    groups.restrict(key, [0, key + 1])
    if key > 0 { groups.merge(key - 1, key) }
  }

  verify("the whole chain", groups.explain(0, size).size == size)
  verify("a far separation", groups.explain(0, -1 - size).size == size + 1)
  verify("the members", groups.members(0).size == size + 1)
  verify("the groups", groups.all().size == size + 2)
  verify("the keys", groups.keys().size == 2 * (size + 1))

  for key in 0..size {
    verify("a short reason in a large group", groups.explain(key, key + 1).size == 1)
    verify("the first question", groups.undecided(limit: 1) == [(-1, -2)])
  }
}

// Equal groups are merged in rounds, which makes the tallest trees and moves separations the most.
fn tournament() {
  var groups = Groups<Int, Int>.new(), width = 1
  for key in 0..size { groups.separate(key, size + key) }
  while width < size {
    for key in width..size by 2 * width { groups.merge(key - 1, key) }
    width *= 2
  }

  for key in 0..size {
    verify("a separation", groups.classify(0, size + key) == :different)
  }
}

// One group has many labels, and takes in many keys that have none.
fn many_labels() {
  var groups = Groups<Int, Int>.new()
  groups.restrict(0, List.filled_by(size, label => label))
  for key in 1..size { groups.merge(key, 0) }
  verify("the labels", groups.permitted(size - 1)?.size == size)
}

// Each of many restrictions takes away one label, so all of them are needed.
fn many_restrictions() {
  count = 1_000
  all = List.filled_by(count, label => label)
  var groups = Groups<Int, Int>.new()
  for key in 0..count { groups.restrict(key, all.filter(label => label != key)) }
  for key in 2..count { groups.merge(key - 1, key) }
  verify("a reason with every restriction", groups.explain(0, 1).size == groups.statements.size)
}

fn many_questions() {
  var groups = Groups<Int, Int>.new()
  for key in 0..2_000 { groups.add(key) }
  verify("the undecided pairs", groups.undecided().size == 2_000 * 1_999 / 2)
}

// Two long chains are merged at every step, and then their first keys turn out to differ.
fn overruled_ladder() {
  length = 100_000
  first = List.filled_by(length, at => at + 1)
  second = List.filled_by(length, at => -1 - at)
  var groups = Groups<Int, Int>.new()
  for chain in [first, second] {
    for at in 1..length { groups.merge(chain[at - 1], chain[at]) }
  }

  for at in 0..length { groups.merge(first[at], second[at]) }
  rungs = copy groups.statements.last_items(length)
  preview = groups.preview_overrule(:different(1, -1))
  report = groups.overrule(:different(1, -1))
  verify("the preview", preview == report)
  verify("what went", report.removed == rungs)
  verify("the pieces", report.splits == [[first, second]])
}

// Every key of one long chain has a restriction that names the retired label.
fn retired_from_chain() {
  length = 100_000
  var groups = Groups<Text, Text>.new()
  for at in 1..=length { groups.restrict("k{at}", ["person", "charity"]) }
  restrictions = copy groups.statements
  for at in 1..length { groups.merge("k{at}", "k{at + 1}") }
  verify("what was shortened", groups.retire("charity") == restrictions)
  verify("the group", groups.all().size == 1 and groups.members("k1").size == length)
  verify("the label", groups.permitted("k1")?.size == 1 and groups.permits("k1", "person"))
}

// Many groups need the retired label, and one failure is enough to settle them all.
fn retired_from_stuck_groups() {
  count = 10_000
  var groups = Groups<Text, Text>.new(), expected = List<List<Statement<Text, Text>>>()
  for at in 1..=count {
    groups.restrict("a{at}", ["person", "charity"])
    groups.restrict("b{at}", ["charity", "company"])
    groups.merge("a{at}", "b{at}")
    expected.push(copy groups.statements.last_items(3))
  }

  _ = groups.retire("charity") catch NeededLabel(needed) {
    verify("the reasons", needed.reasons == expected)
    _ = groups.take_back(needed.reasons.map(reason => reason[2]))
  }

  verify("what was shortened", groups.retire("charity").size == 2 * count)
}

fn main() {
  long_chain()
  tournament()
  many_labels()
  many_restrictions()
  many_questions()
  overruled_ladder()
  retired_from_chain() catch failure { panic("{failure}") }
  retired_from_stuck_groups() catch failure { panic("{failure}") }
}
