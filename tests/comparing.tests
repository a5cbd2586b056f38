// Makes a call on both the package and the model, and compares what they do.
import ../apart { Groups, NeededLabel, Refusal, Unmatched, UnusedLabel }
import ./drawing { Call, picked }
import ./model {
  Model, Said, conflict, group, is_needed, is_unused, keys_of, label_count, shared_labels,
  stuck_groups, verdict,
}

// ---- Reasons ----

// Reasons have to be earlier statements, and to be enough by themselves, with none to spare.
fn expect_justified(said: [Said], statement: Said, because: [Said]) {
  expect because.all(reason => said.has(reason))
  expect conflict(because, statement) == conflict(said, statement)
  for at in 0..because.size {
    expect conflict(because[..at] + because[at + 1..], statement) is none
  }

  expect_in_reading_order(statement, because)
}

// Each reason names a key that the reader has come to. They start from the statement's first key,
// and for labels from its second too.
fn expect_in_reading_order(statement: Said, because: [Said]) {
  keys = keys_of(statement)
  is_about_labels = because.any(reason => reason is :one_of(_, _))
  var reached = Set.of(if is_about_labels { keys[..] } else { keys[..1] })
  for reason in because {
    expect keys_of(reason).any(key => reached.has(key))
    reached.extend(keys_of(reason))
  }
}

// A reason has to be some of these statements in order, and to be enough, with none to spare.
fn expect_reason_to_keep(said: [Said], label: Int, because: [Said]) {
  expect because == Set.of(said).keys().filter(it => because.has(it))
  expect is_needed(because, label)
  for at in 0..because.size {
    expect not is_needed(because[..at] + because[at + 1..], label)
  }
}

// ---- Questions ----

fn expect_pair_agrees(groups: Groups<Int, Int>, said: [Said], a: Int, b: Int) {
  because = groups.explain(a, b)
  expected = verdict(said, a, b)
  expect groups.classify(a, b) == expected
  match expected {
    :same => expect_justified(said, :different(a, b), because)
    :different => expect_justified(said, :same(a, b), because)
    :undecided => expect because.is_empty()
  }
}

fn expect_key_agrees(groups: Groups<Int, Int>, model: Model, key: Int) {
  labels = shared_labels(model.said, group(model.said, key))
  expect groups.members(key) == model.members(key)
  for label in 0..=label_count { expect groups.permits(key, label) == labels.has(label) }
  match groups.permitted(key) {
    some(permitted) => expect permitted == labels
    none => expect labels.has(label_count)
  }
}

fn expect_lists_agree(groups: Groups<Int, Int>, model: Model) {
  pairs = model.undecided()
  expect groups.statements == model.said and groups.all() == model.all()
  expect groups.keys() == model.known and groups.undecided() == pairs
  for limit in 0..=pairs.size + 1 {
    expect groups.undecided(limit: limit) == pairs.first_items(limit)
  }
}

pub fn made_of(keys: [Int], said: [Said]) -> Groups<Int, Int> {
  var groups = Groups<Int, Int>.new()
  for key in keys { groups.add(key) }
  for statement in said { groups.record(statement) }
  groups
}

// Compares the answers that the model leaves open too, such as which reason is given.
pub fn expect_same_answers(groups: Groups<Int, Int>, other: Groups<Int, Int>) {
  keys = groups.keys()
  expect groups.statements == other.statements and groups.all() == other.all()
  expect keys == other.keys() and groups.undecided() == other.undecided()
  for a in keys {
    expect groups.permitted(a)?.keys() == other.permitted(a)?.keys()
    for b in keys { expect groups.explain(a, b) == other.explain(a, b) }
  }
}

fn expect_same_as_new(groups: Groups<Int, Int>, model: Model) {
  expect groups.statements == model.said and groups.all() == model.all()
  expect_same_answers(groups, made_of(model.known, model.said))
}

// ---- Calls that change a collection ----

// Records a statement, or else returns its refusal.
pub fn refusal_if_any(edit groups: Groups<Int, Int>, statement: Said) -> Refusal<Int, Int>? {
  groups.record(statement) catch refusal { return refusal }
  none
}

fn record_in_both(edit groups: Groups<Int, Int>, edit model: Model, statement: Said) {
  before = copy groups
  refusal = refusal_if_any(edit groups, statement)
  expect refusal?.conflict == conflict(model.said, statement)
  if refusal is some(refused) {
    expect refused.statement == statement
    expect_justified(model.said, statement, refused.because)
    expect groups.statements == before.statements and groups.all() == before.all()
  } else {
    model.record(statement)
  }

  for key in keys_of(statement) { expect_key_agrees(groups, model, key) }
}

fn take_back_in_both(edit groups: Groups<Int, Int>, edit model: Model, listed: [Said]) {
  if model.first_unmatched(listed) is some(statement) {
    expect groups.preview_take_back(listed) fails Unmatched { statement }
    expect groups.take_back(listed) fails Unmatched { statement }
  } else {
    report = model.take_back(listed)
    expect groups.preview_take_back(listed) == report
    expect groups.take_back(listed) == report
  }

  expect_same_as_new(groups, model)
}

fn expect_overruling_refused(
  edit groups: Groups<Int, Int>,
  firm: [Said],
  statement: Said,
  protected: [Said],
) {
  _ = groups.overrule(statement, protected) catch refusal {
    expect groups.preview_overrule(statement, protected) fails refusal
    expect refusal.statement == statement and refusal.conflict == conflict(firm, statement)
    expect_justified(firm, statement, refusal.because)
    return
  }

  panic("the statement was accepted")
}

fn overrule_in_both(
  edit groups: Groups<Int, Int>,
  edit model: Model,
  statement: Said,
  protected: [Said],
) {
  firm = model.firm(protected)
  if conflict(firm, statement) is not none {
    expect_overruling_refused(edit groups, firm, statement, protected)
  } else {
    report = model.overrule(statement, protected)
    expect groups.preview_overrule(statement, protected) == report
    expect groups.overrule(statement, protected) == report
    for merge in report.removed { expect groups.record(merge) fails _ }
  }

  expect_same_as_new(groups, model)
}

fn expect_needed(edit groups: Groups<Int, Int>, said: [Said], label: Int) {
  _ = groups.retire(label) catch NeededLabel(needed) {
    stuck = stuck_groups(said, label)
    expect needed.label == label and needed.reasons.size == stuck.size
    for at, reason in needed.reasons { expect_reason_to_keep(stuck[at], label, reason) }
    return
  }

  panic("the label was retired")
}

fn retire_in_both(edit groups: Groups<Int, Int>, edit model: Model, label: Int) {
  if is_unused(model.said, label) {
    expect groups.retire(label) fails UnusedLabel { label }
  } else if is_needed(model.said, label) {
    expect_needed(edit groups, model.said, label)
  } else {
    changed = model.retire(label)
    expect groups.retire(label) == changed
  }

  expect_same_as_new(groups, model)
}

pub fn call_both(edit groups: Groups<Int, Int>, edit model: Model, call: Call) {
  match call {
    :record(statement) => record_in_both(edit groups, edit model, statement)
    :take_back(picks) => take_back_in_both(edit groups, edit model, picked(picks, model.said))
    :overrule(statement, picks) =>
      overrule_in_both(edit groups, edit model, statement, picked(picks, model.said))
    :retire(label) => retire_in_both(edit groups, edit model, label)
    :add(key) => {
      groups.add(key)
      model.add(key)
      expect_key_agrees(groups, model, key)
    }
  }
}

pub fn expect_agreement(calls: [Call], key_count: Int) {
  var groups = Groups<Int, Int>.new(), model = Model {}
  for call in calls { call_both(edit groups, edit model, call) }
  expect_lists_agree(groups, model)

  // The last key is one that no call names.
  for a in 0..=key_count {
    expect_key_agrees(groups, model, a)
    for b in 0..=key_count { expect_pair_agrees(groups, model.said, a, b) }
  }
}
