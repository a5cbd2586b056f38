// Checks that a question or a correction takes about as long as recording the statements and
// reading the answer. Both are timed in one run, so the speed of the machine doesn't matter.
import apart { Groups, NeededLabel, Statement }
import random

type Said = Statement<Int, Int>

// A question that's in order takes up to about twice its baseline, and a correction five times. The
// rest is left for noise.
const slack = 10

fn time_of(work: fn()) -> Duration {
  start = Clock.monotonic()
  work()
  Clock.monotonic() - start
}

// A busy machine can hold up any one run, so a question gets three.
fn verify_time(what: Str, baseline: Duration, question: fn()) {
  for _ in 0..3 {
    if time_of(question) <= baseline * slack { return }
  }

  panic("{what} took over {slack} times its baseline of {baseline}")
}

// Returns a collection of the statements that aren't refused, and how long it took to record them.
fn recorded(statements: [Said]) -> (Groups<Int, Int>, Duration) {
  var groups = Groups<Int, Int>.new()
  time = time_of(() => {
    for statement in statements {
      groups.record(statement) catch _ {}
    }
  })

  (groups, time)
}

// Checks that a collection lists these pairs, or the first half of them. The time that it takes to
// classify them is added to the baseline.
fn verify_listing(what: Str, groups: Groups<Int, Int>, baseline: Duration, pairs: [(Int, Int)]) {
  reading = time_of(() => {
    if pairs.any(((a, b)) => groups.classify(a, b) != :undecided) { panic("a pair is wrong") }
  })

  half = pairs[..pairs.size / 2]
  verify_time(what, baseline + reading, () => {
    if groups.undecided() != pairs { panic("{what} gave the wrong pairs") }
  })

  verify_time(what, baseline + reading, () => {
    if groups.undecided(limit: half.size) != half { panic("{what} gave the wrong batch") }
  })
}

// Each record is restricted to its postcode, which only three others have.
fn postcodes() {
  var groups = Groups<Int, Int>.new()
  recording = time_of(() => {
    for key in 0..20_000 {
      groups.restrict(key, [key / 4]) catch _ { panic("it was refused") }
    }
  })

  verify_time("listing pairs by postcode", recording, () => {
    if groups.undecided().size != 30_000 { panic("the pairs are wrong") }
  })
}

// The first pair doesn't take a pass over its groups' labels.
fn first_question() {
  labels = List.filled_by(100_000, label => label)
  (groups, recording) = recorded([:one_of(0, labels), :one_of(1, labels)])
  verify_time("asking for the first pair", recording, () => {
    for _ in 0..1_000 {
      if groups.undecided(limit: 1) != [(0, 1)] { panic("the first pair is wrong") }
    }
  })
}

// Draws each key's labels from a pool, whose size decides how many pairs are open. A few keys have
// no restriction, and some are merged or separated.
fn drawn_labels(edit rng: random.Rng, key_count: Int, labels_per_key: Int, pool: Int) {
  var statements = List<Said>()
  for key in 0..key_count {
    if rng.below(2_000) == 0 {
      statements.push(:same(key, key))
    } else {
      statements.push(:one_of(key, List.filled_by(labels_per_key, _ => rng.below(pool))))
    }

    match rng.below(8) {
      0 => statements.push(:same(key, rng.below(key + 1)))
      1 => statements.push(:different(key, rng.below(key + 1)))
      2 => statements.push(:same(key, -1 - key))
      else => {}
    }
  }

  (groups, recording) = recorded(statements)
  what = "listing pairs of {key_count} keys with {labels_per_key} labels each, out of {pool}"
  verify_listing(what, groups, recording, groups.undecided())
}

fn span(first: Int, count: Int) -> List<Int> { List.filled_by(count, at => first + at) }

// Returns how long it takes to file each key under its labels. With a million labels that's far
// longer than recording them, since one table of them all doesn't fit in the processor's cache.
fn filing(groups: Groups<Int, Int>) -> Duration {
  time_of(() => {
    var by_label = Map<Int, List<Int>>()
    for statement in groups.statements {
      :one_of(key, labels) = statement else continue
      for label in labels { by_label.get_or_insert(label, []).push(key) }
    }
  })
}

// Lists the pairs of keys that pass a test, in the order in which `undecided` should.
fn pairs_where(key_count: Int, is_open: fn(Int, Int) -> Bool) -> List<(Int, Int)> {
  var pairs = List<(Int, Int)>()
  for newer in 0..key_count {
    for older in 0..newer {
      if is_open(older, newer) { pairs.push((older, newer)) }
    }
  }

  pairs
}

// Each record is restricted to its district's postcodes, which no other district has.
fn districts(postcode_count: Int) {
  var statements: List<Said> =
    List.filled_by(10_000, key => :one_of(key, span(key % 100 * postcode_count, postcode_count)))
  pairs = pairs_where(10_000, (older, newer) => older % 100 == newer % 100)
  (groups, recording) = recorded(statements)
  what = "listing districts of {postcode_count} postcodes"
  verify_listing(what, groups, recording + filing(groups), pairs)

  for (a, b) in pairs[..pairs.size - 99] { statements.push(:different(a, b)) }
  (reviewed, reviewing) = recorded(statements)
  verify_time("asking for a late batch", reviewing + filing(reviewed), () => {
    if reviewed.undecided(limit: 1_000) != pairs.last_items(99) { panic("the batch is wrong") }
  })
}

// Each record is restricted to a year of days, which starts four days after the last one's.
fn sliding_years() {
  (groups, recording) = recorded(List.filled_by(10_000, key => :one_of(key, span(4 * key, 365))))
  pairs = pairs_where(10_000, (older, newer) => newer - older <= 91)
  verify_listing("listing years that overlap", groups, recording + filing(groups), pairs)
}

fn no_label_shared() {
  (groups, recording) =
    recorded(List.filled_by(2_000, key => :one_of(key, span(1_000 * key, 1_000))))
  verify_listing("listing keys that share no label", groups, recording + filing(groups), [])
}

fn every_label_shared() {
  (groups, recording) = recorded(List.filled_by(2_000, key => :one_of(key, span(0, 1_000))))
  pairs = pairs_where(2_000, (_, _) => true)
  verify_listing("listing keys that share every label", groups, recording, pairs)
  verify_time("asking for the first of many pairs", recording, () => {
    for _ in 0..1_000 {
      if groups.undecided(limit: 1) != [(0, 1)] { panic("the first pair is wrong") }
    }
  })
}

// The keys share most of their labels, on lists of many lengths. The shorter lists are filed
// first, so the index gets the keys out of order.
fn ragged_lists(edit rng: random.Rng) {
  statements: List<Said> =
    List.filled_by(3_000, key => :one_of(key, span(rng.below(20), 500 + rng.below(1_500))))
  (groups, recording) = recorded(statements)
  verify_listing("listing ragged lists", groups, recording, pairs_where(3_000, (_, _) => true))
}

// How the keys' labels overlap.
type Layout =
  | districts  // Keys in one place have the same labels, and others share none.
  | windows    // Keys share fewer labels the further apart they are.
  | scattered  // Keys in one place share some of their labels.
  | needle     // Keys in one place share just one label, which may be anywhere on their lists.
  | uneven     // Like districts, but half the keys have only one label.
  | outliers   // Like districts, but a few keys share nothing.

// Listing is as quick whatever the number of labels, and however they overlap. Each key is in one
// of some places, so the more places there are, the fewer pairs are open.
fn drawn_layout(edit rng: random.Rng, layout: Layout, label_count: Int, place_count: Int) {
  var statements = List<Said>()
  for key in 0..1_500 {
    local = span(rng.below(place_count) * label_count, label_count)
    own = span((place_count + key) * label_count, label_count)
    var labels = match layout {
      :districts => local
      :windows => span(rng.below(place_count * label_count), label_count)
      :scattered => local.map(_ => local[rng.below(label_count)])
      :needle => [local[0]] + own[1..]
      :uneven => if rng.below(2) == 0 { copy own[..1] } else { local }
      :outliers => if rng.below(100) == 0 { own } else { local }
    }

    rng.shuffle(edit labels)
    statements.push(:one_of(key, labels))
  }

  (groups, recording) = recorded(statements)
  pairs = groups.undecided()

  // `classify` may pass over the labels for each pair, so it would be too kind a baseline.
  (unlabeled, _) = recorded(List.filled_by(statements.size, key => :same(key, key)))
  reading = time_of(() => {
    if pairs.any(((a, b)) => unlabeled.classify(a, b) != :undecided) { panic("a pair is wrong") }
  })

  what = "listing {layout} of {label_count} labels in {place_count} places"
  verify_time(what, recording + filing(groups) + reading, () => { _ = groups.undecided() })
}

// If groups plainly share a label, asking one question at a time doesn't pass over their others.
fn one_at_a_time() {
  review = time_of(() => separate_all(1))
  verify_time("asking one question at a time", review, () => separate_all(2_000))
}

fn separate_all(label_count: Int) {
  var (groups, _) = recorded(List.filled_by(80, key => :one_of(key, span(0, label_count))))
  while groups.undecided(limit: 1) is [(a, b)] {
    groups.separate(a, b) catch _ { panic("it was refused") }
  }
}

// Each of many restrictions takes away one label, and they're all at the far end of a long chain.
fn far_restrictions() {
  length = 100_000
  all = List.filled_by(400, label => label)
  var statements: List<Said> = List.filled_by(length, key => :same(key, key + 1))
  for label in all {
    key = if label == 0 { -1 } else { length - label }
    statements.push(:one_of(key, all.filter(other => other != label)))
  }

  (groups, recording) = recorded(statements)
  verify_time("explaining by far restrictions", recording, () => {
    if groups.explain(0, -1).size != statements.size - 1 { panic("the reason is wrong") }
  })
}

type Order = forward | backward | shuffled

// Draws one group as a tree, in which each key is merged with one of the `reach` keys before it.
// Restrictions all over it leave only the label 0, which the key -1 doesn't have.
fn drawn_tree(edit rng: random.Rng, reach: Int, order: Order) {
  size = 100_000
  all = List.filled_by(500, label => label)
  var statements = List<Said>()
  for key in 1..size {
    statements.push(:same(key, key - 1 - rng.below(min(key, reach))))
  }

  for label in all {
    key = if label == 0 { -1 } else { rng.below(size) }
    statements.push(:one_of(key, all.filter(other => other != label)))
  }

  match order {
    :forward => {}
    :backward => statements.reverse()
    :shuffled => rng.shuffle(edit statements)
  }

  var (groups, recording) = recorded(statements)
  what = "finding a reason in a tree of reach {reach}, built {order}"
  for key in [0, rng.below(size), size - 1] {
    verify_time(what, recording, () => { _ = groups.explain(key, size / 2) })
    verify_time(what, recording, () => { _ = groups.explain(-1, key) })
    contradictions: List<Said> = [:same(key, -1), :one_of(key, copy all[1..])]
    for refused in contradictions {
      verify_time(what, recording, () => {
        groups.record(refused) catch _ { return }
        panic("a contradiction was accepted")
      })
    }
  }
}

// A correction changes the collection, so each try records a new one.
fn verify_correction(
  what: Str,
  statements: [Said],
  correct: fn(edit Groups<Int, Int>),
  ratio: Int = slack,
) {
  for _ in 0..3 {
    var (groups, recording) = recorded(statements)
    if time_of(() => correct(edit groups)) <= recording * ratio { return }
  }

  panic("{what} took over {ratio} times as long as recording")
}

// Returns how many statements went, or none if it was refused.
fn overrule(edit groups: Groups<Int, Int>, statement: Said, protected: [Said] = []) -> Int? {
  report = groups.overrule(statement, protected) catch _ { return none }
  report.removed.size
}

fn take_back(edit groups: Groups<Int, Int>, statements: [Said]) -> Int? {
  report = groups.take_back(statements) catch _ { return none }
  report.removed.size
}

// Two long chains are merged at every step, and each of those merges is in the way.
fn ladder() {
  length = 50_000
  var statements: List<Said> = List.filled_by(length, key => :same(key, key + 1))
  for key in 0..length { statements.push(:same(-1 - key, -2 - key)) }
  for key in 0..=length { statements.push(:same(key, -1 - key)) }
  for count in [0, 2 * length] {
    verify_correction("overruling with {count} protected", statements, (edit groups) => {
      if overrule(edit groups, :different(0, -1), statements[..count]) != length + 1 {
        panic("the wrong merges went")
      }
    })
  }

  for count in [1, statements.size] {
    verify_correction("taking back {count} merges", statements, (edit groups) => {
      if take_back(edit groups, statements[..count]) != count { panic("the wrong merges went") }
    })
  }
}

// Many restrictions on one key are taken back, and none matches another.
fn restrictions_on_one_key() {
  statements: List<Said> = List.filled_by(100_000, label => :one_of(0, [label + 1, 0]))
  verify_correction("taking back restrictions", statements, (edit groups) => {
    if take_back(edit groups, statements) != statements.size { panic("the wrong ones went") }
  })
}

// Many merges are in the way of a restriction, and it takes a pass over many labels to see that.
fn repeated_clash() {
  count = 30_000
  labels = List.filled_by(count, label => label)
  var statements: List<Said> = [:one_of(0, labels), :one_of(-1, labels.map(label => -label))]
  for key in 1..=count { statements.extend([:same(-key, -key - 1), :same(0, -key)]) }
  verify_correction("overruling merges of clashing groups", statements, (edit groups) => {
    if overrule(edit groups, :one_of(0, copy labels[1..])) != count {
      panic("the wrong merges went")
    }
  })
}

// Two groups are built in rounds, and then separated many times over. That's quick to record, but
// would take about eight times as long if the separations came first. So there's less slack here.
fn late_separations(edit rng: random.Rng) {
  size = 30_000
  var statements = List<Said>(), width = 1
  while width < size {
    for key in width..size by 2 * width {
      statements.extend([:same(key - 1, key), :same(-key, -1 - key)])
    }

    width *= 2
  }

  for _ in 0..5 * size {
    statements.push(:different(1 + rng.below(size - 1), -1 - rng.below(size)))
  }

  overruling: List<Said> = [:same(0, -1), :different(0, size - 1)]
  for statement in overruling {
    verify_correction("overruling with {statement}", statements, (edit groups) => {
      if overrule(edit groups, statement) is none or groups.statements.last() != statement {
        panic("it was refused")
      }
    }, ratio: 5)
  }
}

// With nothing in its way, overruling reads neither the collection nor the protected merges.
fn nothing_in_the_way() {
  var statements = List<Said>()
  for key in 0..30_000 {
    statements.extend([:same(key, key + 1), :different(key, -1 - key), :one_of(key, [0, key])])
  }

  verify_correction("overruling with nothing in the way", statements, (edit groups) => {
    for statement in statements {
      _ = groups.preview_overrule(statement, statements) catch _ { panic("it was refused") }
      if overrule(edit groups, statement, statements) != 0 { panic("a merge went") }
    }
  })
}

// Each key of a long chain may take 0, 1 or a label of its own.
fn retiring() {
  length = 50_000
  var statements: List<Said> = List.filled_by(length + 1, key => :one_of(key, [0, 1, key + 2]))
  for key in 0..length { statements.push(:same(key, key + 1)) }
  for label in [0, 2] {
    verify_correction("retiring {label}", statements, (edit groups) => {
      _ = groups.retire(label) catch _ { panic("it wasn't retired") }
    })
  }

  // Now its ends share only 0, so the failure cites the whole chain.
  statements.retain(statement => statement is :same(_, _))
  statements.extend([:one_of(0, [0, 1]), :one_of(length, [0, 2])])
  verify_correction("failing to retire a label", statements, (edit groups) => {
    _ = groups.retire(0) catch failure {
      if failure is NeededLabel(needed) and needed.reasons == [statements] { return }
    }

    panic("the whole chain wasn't cited")
  })
}

// The keys are dealt into chains, each of whose ends share only the retired label.
fn stuck_chains(chain_count: Int) {
  size = 60_000
  var statements: List<Said> =
    List.filled_by(size - chain_count, key => :same(key, key + chain_count))
  for key in 0..chain_count {
    statements.extend([:one_of(key, [0, 1]), :one_of(size - 1 - key, [0, 2])])
  }

  verify_correction("failing to retire from {chain_count} groups", statements, (edit groups) => {
    _ = groups.retire(0) catch failure {
      if failure is NeededLabel(needed) and needed.reasons.size == chain_count { return }
    }

    panic("a chain wasn't cited")
  })
}

fn main() {
  var rng = random.new(1)
  for labels_per_key in [1, 3, 20] {
    for partners_per_key in [1, 10] {
      pool = 10_000 * labels_per_key * labels_per_key / partners_per_key
      drawn_labels(edit rng, 10_000, labels_per_key, pool)
    }
  }

  // Here most pairs are open, and many share more than one label.
  for pool in [2, 200, 10_000] { drawn_labels(edit rng, 600, 200, pool) }
  for layout in Layout.all {
    for place_count in [1, 5, 200] {
      for least in [1, 50, 500] {
        drawn_layout(edit rng, layout, least + rng.below(least + 10), place_count)
      }
    }
  }

  for reach in [1, 3, 1_000] {
    for order in Order.all { drawn_tree(edit rng, reach, order) }
  }

  postcodes()
  for postcode_count in [101, 365] { districts(postcode_count) }
  sliding_years()
  no_label_shared()
  every_label_shared()
  ragged_lists(edit rng)
  first_question()
  one_at_a_time()
  far_restrictions()
  ladder()
  restrictions_on_one_key()
  repeated_clash()
  late_separations(edit rng)
  nothing_in_the_way()
  retiring()
  for chain_count in [10, 1_000, 30_000, 60_000] { stuck_chains(chain_count) }
}
