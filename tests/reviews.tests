// Runs generated and drawn reviews against the slow model.
import random
import ../apart { Groups }
import ./comparing { call_both, expect_agreement, expect_same_answers, made_of, refusal_if_any }
import ./drawing {
  Call, Step, call_of, drawn_correcting_call, drawn_picks, drawn_retiring_call, drawn_statement,
  long_restrictions, one_common_label,
}
import ./model { Model }

test "a few keys agree with the model" (steps: List<Step>) {
  expect_agreement(steps.map(call_of), 5)
}

// Generated steps seldom make deep trees, or groups that lose their labels a few at a time.
test "longer reviews agree with the model" {
  key_count = 20
  var rng = random.new(each(0..60)), calls = List<Call>()
  for _ in 0..45 {
    calls.push(:record(drawn_statement(edit rng, key_count, long_restrictions)))

    // No statement names the last few keys, so they're only known if they're added.
    if rng.below(4) == 0 { calls.push(:add(rng.below(key_count + 3))) }
  }

  expect_agreement(calls, key_count + 3)
}

test "reviews with corrections agree with the model" {
  key_count = each(4, 8, 14)
  var rng = random.new(each(0..30))
  expect_agreement(List.filled_by(60, _ => drawn_correcting_call(edit rng, key_count)), key_count)
}

test "reviews that retire labels agree with the model" {
  key_count = each(3, 8, 14)
  var rng = random.new(each(0..30))
  expect_agreement(List.filled_by(60, _ => drawn_retiring_call(edit rng, key_count)), key_count)
}

test "a copy that's made at any point answers as the original does, also after the same calls" {
  key_count = each(3, 8, 14)
  var rng = random.new(each(0..10)), groups = Groups<Int, Int>.new(), model = Model {}
  for _ in 0..rng.below(40) {
    call_both(edit groups, edit model, drawn_retiring_call(edit rng, key_count))
  }

  var restored = made_of(groups.keys(), groups.statements)
  var its_model = copy model
  for _ in 0..15 {
    expect_same_answers(restored, groups)
    call = drawn_retiring_call(edit rng, key_count)
    call_both(edit groups, edit model, call)
    call_both(edit restored, edit its_model, call)
  }
}

test "retiring a label that many groups need agrees with the model" {
  key_count = each(6, 12, 18)
  var rng = random.new(each(0..30)), calls = List<Call>()
  for _ in 0..2 * key_count {
    calls.push(:record(drawn_statement(edit rng, key_count, one_common_label)))
  }

  for _ in 0..2 {
    calls.extend([:retire(0), :take_back(drawn_picks(edit rng, key_count))])
  }

  expect_agreement(calls, key_count)
}

// The model is too slow for hundreds of groups, so these are compared with `classify`.
test "in a large review, the pairs that are listed are those that are undecided" {
  most_labels = each(1, 4, 30)
  pool = each(5, 60, 2_000)
  var rng = random.new(each(0..2)), groups = Groups<Int, Int>.new()
  for key in 0..200 {
    labels = List.filled_by(1 + rng.below(most_labels), _ => rng.below(pool))
    if rng.below(20) == 0 { groups.add(key) } else { groups.restrict(key, labels) }
    other = rng.below(key + 1)
    _ = refusal_if_any(
      edit groups,
      if rng.below(4) == 0 { :same(key, other) } else { :different(key, other) },
    )
  }

  oldest_keys = groups.all().map(members => members[0])
  var pairs = List<(Int, Int)>()
  for at, newer in oldest_keys {
    for older in oldest_keys[..at] {
      if groups.classify(older, newer) == :undecided { pairs.push((older, newer)) }
    }
  }

  limit = rng.below(pairs.size + 1)
  expect groups.undecided() == pairs and groups.undecided(limit: limit) == pairs[..limit]
}
