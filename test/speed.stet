// Checks that a question takes about as long as recording the statements and reading the answer.
// Both are timed in one run, so the speed of the machine doesn't matter.
import apart { Groups, Statement }
import random

type Said = Statement<Int, Int>

// A question that's in order takes up to about twice its baseline. The rest is left for noise.
const slack = 10

fn time_of(work: fn()) -> Duration {
  start = Clock.monotonic()
  work()
  Clock.monotonic() - start
}

// A busy machine can hold up any one run, so a question gets three.
fn verify_time(what: Str, baseline: Duration, question: fn()) {
  for _ in 0..3 {
    if time_of(question) <= baseline * slack { return }
  }

  panic("{what} took over {slack} times its baseline of {baseline}")
}

// Returns a collection of the statements that aren't refused, and how long it took to record them.
fn recorded(statements: [Said]) -> (Groups<Int, Int>, Duration) {
  var groups = Groups<Int, Int>.new()
  time = time_of(() => {
    for statement in statements {
      groups.record(statement) catch _ {}
    }
  })

  (groups, time)
}

// Each record is restricted to its postcode, which only three others have.
fn postcodes() {
  var groups = Groups<Int, Int>.new()
  recording = time_of(() => {
    for key in 0..20_000 {
      groups.restrict(key, [key / 4]) catch _ { panic("it was refused") }
    }
  })

  verify_time("listing pairs by postcode", recording, () => {
    if groups.undecided().size != 30_000 { panic("the pairs are wrong") }
  })
}

// The first pair doesn't take a pass over its groups' labels.
fn first_question() {
  labels = List.filled_by(100_000, label => label)
  (groups, recording) = recorded([:one_of(0, labels), :one_of(1, labels)])
  verify_time("asking for the first pair", recording, () => {
    for _ in 0..1_000 {
      if groups.undecided(limit: 1) != [(0, 1)] { panic("the first pair is wrong") }
    }
  })
}

// Draws each key's labels from a pool, whose size decides how many pairs are open. A few keys have
// no restriction, and some are merged or separated.
fn drawn_labels(edit rng: random.Rng, key_count: Int, labels_per_key: Int, pool: Int) {
  var statements = List<Said>()
  for key in 0..key_count {
    if rng.below(2_000) == 0 {
      statements.push(:same(key, key))
    } else {
      statements.push(:one_of(key, List.filled_by(labels_per_key, _ => rng.below(pool))))
    }

    match rng.below(8) {
      0 => statements.push(:same(key, rng.below(key + 1)))
      1 => statements.push(:different(key, rng.below(key + 1)))
      2 => statements.push(:same(key, -1 - key))
      else => {}
    }
  }

  (groups, recording) = recorded(statements)
  pairs = groups.undecided()
  reading = time_of(() => {
    if pairs.any(((a, b)) => groups.classify(a, b) != :undecided) { panic("a pair is wrong") }
  })

  what = "listing pairs of {key_count} keys with {labels_per_key} labels each, out of {pool}"
  verify_time(what, recording + reading, () => { _ = groups.undecided() })
  verify_time(what, recording + reading, () => { _ = groups.undecided(limit: pairs.size / 2) })
}

// Each of many restrictions takes away one label, and they're all at the far end of a long chain.
fn far_restrictions() {
  length = 100_000
  all = List.filled_by(400, label => label)
  var statements: List<Said> = List.filled_by(length, key => :same(key, key + 1))
  for label in all {
    key = if label == 0 { -1 } else { length - label }
    statements.push(:one_of(key, all.filter(other => other != label)))
  }

  (groups, recording) = recorded(statements)
  verify_time("explaining by far restrictions", recording, () => {
    if groups.explain(0, -1).size != statements.size - 1 { panic("the reason is wrong") }
  })
}

type Order = forward | backward | shuffled

// Draws one group as a tree, in which each key is merged with one of the `reach` keys before it.
// Restrictions all over it leave only the label 0, which the key -1 doesn't have.
fn drawn_tree(edit rng: random.Rng, reach: Int, order: Order) {
  size = 100_000
  all = List.filled_by(500, label => label)
  var statements = List<Said>()
  for key in 1..size {
    statements.push(:same(key, key - 1 - rng.below(min(key, reach))))
  }

  for label in all {
    key = if label == 0 { -1 } else { rng.below(size) }
    statements.push(:one_of(key, all.filter(other => other != label)))
  }

  match order {
    :forward => {}
    :backward => statements.reverse()
    :shuffled => rng.shuffle(edit statements)
  }

  var (groups, recording) = recorded(statements)
  what = "finding a reason in a tree of reach {reach}, built {order}"
  for key in [0, rng.below(size), size - 1] {
    verify_time(what, recording, () => { _ = groups.explain(key, size / 2) })
    verify_time(what, recording, () => { _ = groups.explain(-1, key) })
    contradictions: List<Said> = [:same(key, -1), :one_of(key, copy all[1..])]
    for refused in contradictions {
      verify_time(what, recording, () => {
        groups.record(refused) catch _ { return }
        panic("a contradiction was accepted")
      })
    }
  }
}

fn main() {
  var rng = random.new(1)
  for labels_per_key in [1, 3, 20] {
    for partners_per_key in [1, 10] {
      pool = 10_000 * labels_per_key * labels_per_key / partners_per_key
      drawn_labels(edit rng, 10_000, labels_per_key, pool)
    }
  }

  // Here most pairs are open, and many share more than one label.
  for pool in [2, 200, 10_000] { drawn_labels(edit rng, 600, 200, pool) }
  for reach in [1, 3, 1_000] {
    for order in Order.all { drawn_tree(edit rng, reach, order) }
  }

  postcodes()
  first_question()
  far_restrictions()
}
