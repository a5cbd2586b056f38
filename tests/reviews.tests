// Runs generated and drawn reviews against the slow model.
import random
import ../apart { Groups }
import ./comparing { call_both, expect_agreement, expect_same_answers, made_of, refusal_if_any }
import ./drawing { Call, Step, call_of, drawn_call, drawn_picks, drawn_statement }
import ./model { Model, label_count }

test "a few keys agree with the model" (steps: List<Step>) {
  expect_agreement(steps.map(call_of), 5)
}

// Generated steps seldom make deep trees, or groups that lose their labels a few at a time.
test "longer reviews agree with the model" {
  key_count = 20
  var rng = random.new(each(0..60)), calls = List<Call>()
  for _ in 0..45 {
    a = rng.below(key_count)
    b = rng.below(key_count)
    labels = List.filled_by(label_count + 1, _ => rng.below(label_count))
    calls.push(:record(match rng.below(8) {
      0 => :different(a, b)
      1..=3 => :one_of(a, labels)
      else => :same(a, b)
    }))

    // No statement names the last few keys, so they're only known if they're added.
    if rng.below(4) == 0 { calls.push(:add(rng.below(key_count + 3))) }
  }

  expect_agreement(calls, key_count + 3)
}

test "reviews with corrections agree with the model" {
  key_count = each(4, 8, 14)
  var rng = random.new(each(0..30)), calls = List<Call>()
  for _ in 0..60 {
    calls.push(match rng.below(12) {
      0 => :add(rng.below(key_count))
      1 => :take_back(drawn_picks(edit rng, key_count))
      2..=4 => :overrule(drawn_statement(edit rng, key_count), drawn_picks(edit rng, key_count))
      else => :record(drawn_statement(edit rng, key_count))
    })
  }

  expect_agreement(calls, key_count)
}

test "reviews that retire labels agree with the model" {
  key_count = each(3, 8, 14)
  var rng = random.new(each(0..30))
  expect_agreement(List.filled_by(60, _ => drawn_call(edit rng, key_count)), key_count)
}

test "a copy that's made at any point answers as the original does, also after the same calls" {
  key_count = each(3, 8, 14)
  var rng = random.new(each(0..10)), groups = Groups<Int, Int>.new(), model = Model {}
  for _ in 0..rng.below(40) {
    call_both(edit groups, edit model, drawn_call(edit rng, key_count))
  }

  var restored = made_of(groups.keys(), groups.statements)
  var its_model = copy model
  for _ in 0..15 {
    expect_same_answers(restored, groups)
    call = drawn_call(edit rng, key_count)
    call_both(edit groups, edit model, call)
    call_both(edit restored, edit its_model, call)
  }
}

// Every restriction names the label, so several groups often need it, and some in several ways.
test "retiring a label that many groups need agrees with the model" {
  key_count = each(6, 12, 18)
  var rng = random.new(each(0..30)), calls = List<Call>()
  for _ in 0..2 * key_count {
    (a, b) = (rng.below(key_count), rng.below(key_count))
    labels = List.filled_by(rng.below(label_count), _ => rng.below(label_count)) + [0]
    calls.push(:record(match rng.below(8) {
      0 => :different(a, b)
      1..=2 => :same(a, b)
      else => :one_of(a, labels)
    }))
  }

  for _ in 0..2 {
    calls.extend([:retire(0), :take_back(drawn_picks(edit rng, key_count))])
  }

  expect_agreement(calls, key_count)
}

// The model is too slow for hundreds of groups, so these are compared with `classify`.
test "in a large review, the pairs that are listed are those that are undecided" {
  most_labels = each(1, 4, 30)
  pool = each(5, 60, 2_000)
  var rng = random.new(each(0..2)), groups = Groups<Int, Int>.new()
  for key in 0..200 {
    labels = List.filled_by(1 + rng.below(most_labels), _ => rng.below(pool))
    if rng.below(20) == 0 { groups.add(key) } else { groups.restrict(key, labels) }
    other = rng.below(key + 1)
    _ = refusal_if_any(
      edit groups,
      if rng.below(4) == 0 { :same(key, other) } else { :different(key, other) },
    )
  }

  oldest_keys = groups.all().map(members => members[0])
  var pairs = List<(Int, Int)>()
  for at, newer in oldest_keys {
    for older in oldest_keys[..at] {
      if groups.classify(older, newer) == :undecided { pairs.push((older, newer)) }
    }
  }

  limit = rng.below(pairs.size + 1)
  expect groups.undecided() == pairs and groups.undecided(limit: limit) == pairs[..limit]
}
