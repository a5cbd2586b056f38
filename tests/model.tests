// Compares the package with a slow model that works everything out afresh from the statements.
import random
import ../apart {
  Conflict, Groups, NeededLabel, Refusal, Report, Statement, Unmatched, UnusedLabel, Verdict,
}

type Said = Statement<Int, Int>

type Call =
  | add(Int)
  | record(Said)
  | take_back(List<Pick>)
  | overrule(Said, List<Pick>)
  | retire(Int)

// A statement for a list. Any other would seldom match, so most are found by their positions.
type Pick = standing(Size) | reworded(Size) | given(Said)

// The statements that stand, and the keys that are known. Both come oldest first.
type Model { said: List<Said> = [], known: List<Int> = [] }

// Restrictions only name labels below this, so it stands for every label that none of them names.
const label_count = 6

// The keys that some merges connect to a key.
fn group(said: [Said], key: Int) -> Set<Int> {
  var found = Set.of([key])
  loop {
    size = found.size
    for statement in said {
      if statement is :same(a, b) and (found.has(a) or found.has(b)) { found.extend([a, b]) }
    }

    if found.size == size { return found }
  }
}

fn has_separated_pair(said: [Said], keys: Set<Int>) -> Bool {
  said.any(statement => statement is :different(a, b) and keys.has(a) and keys.has(b))
}

fn shared_labels(said: [Said], keys: Set<Int>) -> Set<Int> {
  var labels = Set.of(List.filled_by(label_count + 1, label => label))
  for statement in said {
    if statement is :one_of(key, allowed) and keys.has(key) { labels.retain(it => allowed.has(it)) }
  }

  labels
}

fn keys_of(statement: Said) -> List<Int> {
  match statement {
    :same(a, b) | :different(a, b) => [a, b]
    :one_of(key, _) => [key]
  }
}

// What would be wrong with the group that a new statement is about.
fn conflict(said: [Said], statement: Said) -> Conflict? {
  all = said + [statement]
  keys = group(all, keys_of(statement)[0])
  if has_separated_pair(all, keys) {
    return if statement is :same(_, _) { :separated } else { :already_same }
  }

  if shared_labels(all, keys).is_empty() { :no_label_left } else { none }
}

fn verdict(said: [Said], a: Int, b: Int) -> Verdict {
  if group(said, a).has(b) { return :same }
  if conflict(said, :same(a, b)) is none { :undecided } else { :different }
}

// The keys in a key's group, oldest first.
fn Model.members(self, key: Int) -> List<Int> {
  keys = group(@said, key)
  if @known.has(key) { @known.filter(other => keys.has(other)) } else { [key] }
}

fn Model.all(self) -> List<List<Int>> {
  @known.filter(key => @members(key)[0] == key).map(key => @members(key))
}

fn Model.undecided(self) -> List<(Int, Int)> {
  oldest_keys = @all().map(members => members[0])
  var pairs = List<(Int, Int)>()
  for at, newer in oldest_keys {
    for older in oldest_keys[..at] {
      if verdict(@said, older, newer) == :undecided { pairs.push((older, newer)) }
    }
  }

  pairs
}

fn Model.pick(self, picks: [Pick]) -> List<Said> {
  picks.filter_map(pick => match pick {
    :given(statement) => some(statement)
    _ if @said.is_empty() => none
    :standing(at) => @said[at % @said.size]
    :reworded(at) => reworded(@said[at % @said.size])
  })
}

fn reworded(statement: Said) -> Said {
  match statement {
    :same(a, b) => :same(b, a)
    :different(a, b) => :different(b, a)
    :one_of(key, labels) => :one_of(key, labels.reversed() + labels.first_items(1))
  }
}

fn matches(first: Said, second: Said) -> Bool {
  match (first, second) {
    (:same(a, b), :same(x, y)) | (:different(a, b), :different(x, y)) =>
      Set.of([a, b]) == Set.of([x, y])
    (:one_of(key, labels), :one_of(other, named)) =>
      key == other and Set.of(labels) == Set.of(named)
    else => false
  }
}

// The pieces of each group that falls apart if only these statements stand.
fn Model.splits(self, standing: [Said]) -> List<List<List<Int>>> {
  var splits = List<List<List<Int>>>()
  for keys in @all() {
    pieces = Model { said: standing, known: keys }.all()
    if pieces.size > 1 { splits.push(pieces) }
  }

  splits
}

// Reasons have to be earlier statements, and to be enough by themselves, with none to spare.
fn expect_justified(said: [Said], statement: Said, because: [Said]) {
  expect because.all(reason => said.has(reason))
  expect conflict(because, statement) == conflict(said, statement)
  for at in 0..because.size {
    expect conflict(because[..at] + because[at + 1..], statement) is none
  }

  expect_in_reading_order(statement, because)
}

// Each reason names a key that the reader has come to. They start from the statement's first key,
// and for labels from its second too.
fn expect_in_reading_order(statement: Said, because: [Said]) {
  keys = keys_of(statement)
  is_about_labels = because.any(reason => reason is :one_of(_, _))
  var reached = Set.of(if is_about_labels { keys[..] } else { keys[..1] })
  for reason in because {
    expect keys_of(reason).any(key => reached.has(key))
    reached.extend(keys_of(reason))
  }
}

// Records a statement, or else returns its refusal.
fn refusal_if_any(edit groups: Groups<Int, Int>, statement: Said) -> Refusal<Int, Int>? {
  groups.record(statement) catch refusal { return refusal }
  none
}

fn expect_pair_agrees(groups: Groups<Int, Int>, said: [Said], a: Int, b: Int) {
  because = groups.explain(a, b)
  expected = verdict(said, a, b)
  expect groups.classify(a, b) == expected
  match expected {
    :same => expect_justified(said, :different(a, b), because)
    :different => expect_justified(said, :same(a, b), because)
    :undecided => expect because.is_empty()
  }
}

fn expect_key_agrees(groups: Groups<Int, Int>, model: Model, key: Int) {
  labels = shared_labels(model.said, group(model.said, key))
  expect groups.members(key) == model.members(key)
  for label in 0..=label_count { expect groups.permits(key, label) == labels.has(label) }
  match groups.permitted(key) {
    some(permitted) => expect permitted == labels
    none => expect labels.has(label_count)
  }
}

fn expect_lists_agree(groups: Groups<Int, Int>, model: Model) {
  pairs = model.undecided()
  expect groups.statements == model.said and groups.all() == model.all()
  expect groups.keys() == model.known and groups.undecided() == pairs
  for limit in 0..=pairs.size + 1 {
    expect groups.undecided(limit: limit) == pairs.first_items(limit)
  }
}

fn record_in_both(edit groups: Groups<Int, Int>, edit model: Model, statement: Said) {
  before = copy groups
  refusal = refusal_if_any(edit groups, statement)
  expect refusal?.conflict == conflict(model.said, statement)
  if refusal is some(refused) {
    expect refused.statement == statement
    expect_justified(model.said, statement, refused.because)
    expect groups.statements == before.statements and groups.all() == before.all()
  } else {
    model.said.push(statement)
    for key in keys_of(statement) { model.known.push_unique(key) }
  }

  for key in keys_of(statement) { expect_key_agrees(groups, model, key) }
}

fn made_of(keys: [Int], said: [Said]) -> Groups<Int, Int> {
  var groups = Groups<Int, Int>.new()
  for key in keys { groups.add(key) }
  for statement in said { groups.record(statement) }
  groups
}

// Compares the answers that the model leaves open too, such as which reason is given.
fn expect_same_answers(groups: Groups<Int, Int>, other: Groups<Int, Int>) {
  keys = groups.keys()
  expect groups.statements == other.statements and groups.all() == other.all()
  expect keys == other.keys() and groups.undecided() == other.undecided()
  for a in keys {
    expect groups.permitted(a)?.keys() == other.permitted(a)?.keys()
    for b in keys { expect groups.explain(a, b) == other.explain(a, b) }
  }
}

fn expect_same_as_new(groups: Groups<Int, Int>, model: Model) {
  expect groups.statements == model.said and groups.all() == model.all()
  expect_same_answers(groups, made_of(model.known, model.said))
}

fn take_back_in_both(edit groups: Groups<Int, Int>, edit model: Model, listed: [Said]) {
  if listed.first_where(entry => not model.said.any(it => matches(entry, it))) is some(statement) {
    expect groups.preview_take_back(listed) fails Unmatched { statement }
    expect groups.take_back(listed) fails Unmatched { statement }
  } else {
    removed = model.said.filter(it => listed.any(entry => matches(entry, it)))
    standing = model.said.filter(it => not listed.any(entry => matches(entry, it)))
    report = Report { removed, splits: model.splits(standing) }
    expect groups.preview_take_back(listed) == report
    expect groups.take_back(listed) == report
    model.said = standing
  }

  expect_same_as_new(groups, model)
}

fn expect_overruling_refused(
  edit groups: Groups<Int, Int>,
  firm: [Said],
  statement: Said,
  protected: [Said],
) {
  _ = groups.overrule(statement, protected) catch refusal {
    expect groups.preview_overrule(statement, protected) fails refusal
    expect refusal.statement == statement and refusal.conflict == conflict(firm, statement)
    expect_justified(firm, statement, refusal.because)
    return
  }

  panic("the statement was accepted")
}

fn overrule_in_both(
  edit groups: Groups<Int, Int>,
  edit model: Model,
  statement: Said,
  protected: [Said],
) {
  firm =
    model.said.filter(it => it is not :same(_, _) or protected.any(entry => matches(entry, it)))
  if conflict(firm, statement) is not none {
    expect_overruling_refused(edit groups, firm, statement, protected)
  } else {
    var kept = firm + [statement], standing = List<Said>(), removed = List<Said>()
    for said in model.said {
      if firm.has(said) or conflict(kept, said) is none {
        kept.push(said)
        standing.push(said)
      } else {
        removed.push(said)
      }
    }

    standing.push(statement)
    report = Report { removed, splits: model.splits(standing) }
    expect groups.preview_overrule(statement, protected) == report
    expect groups.overrule(statement, protected) == report
    for merge in removed { expect groups.record(merge) fails _ }
    model.said = standing
    for key in keys_of(statement) { model.known.push_unique(key) }
  }

  expect_same_as_new(groups, model)
}

fn struck(said: [Said], label: Int) -> List<Said> {
  var standing = copy said
  for edit statement in standing {
    if edit statement is :one_of(_, labels) { labels.retain(it => it != label) }
  }

  standing.filter(it => it is not :one_of(_, []))
}

fn leaves_no_label(said: [Said]) -> Bool {
  said.any(it => shared_labels(said, group(said, keys_of(it)[0])).is_empty())
}

// For each group that runs out of labels, in the order in which they do, its statements until then.
fn stuck_groups(said: [Said], label: Int) -> List<List<Said>> {
  var stuck = List<List<Said>>(), stuck_keys = Set<Int>()
  for at, statement in said {
    keys = group(said, keys_of(statement)[0])
    so_far = said[..at + 1].filter(it => keys_of(it).all(key => keys.has(key)))
    if not stuck_keys.has_any(keys) and leaves_no_label(struck(so_far, label)) {
      stuck.push(so_far)
      stuck_keys.add_all(keys)
    }
  }

  stuck
}

// A reason has to be some of these statements in order, and to be enough, with none to spare.
fn expect_reason_to_keep(said: [Said], label: Int, because: [Said]) {
  expect because == Set.of(said).keys().filter(it => because.has(it))
  expect leaves_no_label(struck(because, label))
  for at in 0..because.size {
    expect not leaves_no_label(struck(because[..at] + because[at + 1..], label))
  }
}

fn expect_needed(edit groups: Groups<Int, Int>, said: [Said], label: Int) {
  _ = groups.retire(label) catch NeededLabel(needed) {
    stuck = stuck_groups(said, label)
    expect needed.label == label and needed.reasons.size == stuck.size
    for at, reason in needed.reasons { expect_reason_to_keep(stuck[at], label, reason) }
    return
  }

  panic("the label was retired")
}

fn retire_in_both(edit groups: Groups<Int, Int>, edit model: Model, label: Int) {
  standing = struck(model.said, label)
  if standing == model.said {
    expect groups.retire(label) fails UnusedLabel { label }
  } else if leaves_no_label(standing) {
    expect_needed(edit groups, model.said, label)
  } else {
    expect groups.retire(label) == model.said.filter(it => not standing.has(it))
    model.said = standing
  }

  expect_same_as_new(groups, model)
}

fn call_both(edit groups: Groups<Int, Int>, edit model: Model, call: Call) {
  match call {
    :record(statement) => record_in_both(edit groups, edit model, statement)
    :take_back(picks) => take_back_in_both(edit groups, edit model, model.pick(picks))
    :overrule(statement, picks) =>
      overrule_in_both(edit groups, edit model, statement, model.pick(picks))
    :retire(label) => retire_in_both(edit groups, edit model, label)
    :add(key) => {
      groups.add(key)
      model.known.push_unique(key)
      expect_key_agrees(groups, model, key)
    }
  }
}

fn expect_agreement(calls: [Call], key_count: Int) {
  var groups = Groups<Int, Int>.new(), model = Model {}
  for call in calls { call_both(edit groups, edit model, call) }
  expect_lists_agree(groups, model)

  // The last key is one that no call names.
  for a in 0..=key_count {
    expect_key_agrees(groups, model, a)
    for b in 0..=key_count { expect_pair_agrees(groups, model.said, a, b) }
  }
}

type SmallKey = Int where 0 <= it < 5
type Label = Int where 0 <= it < label_count

type Step =
  | add(SmallKey)
  | same(SmallKey, SmallKey)
  | different(SmallKey, SmallKey)
  | one_of(SmallKey, List<Label>)
  | take_back(List<u8>)
  | overrule(Step, List<u8>)
  | retire(Label)

fn call_of(step: Step) -> Call {
  match step {
    :add(key) => :add(key)
    :same(a, b) => :record(:same(a, b))
    :different(a, b) => :record(:different(a, b))
    :one_of(key, labels) => :record(:one_of(key, labels.map(label => Int(label))))
    :take_back(positions) => :take_back(positions.map(at => Pick.reworded(at)))
    :overrule(inner, positions) => match call_of(inner) {
      :record(statement) => :overrule(statement, positions.map(at => Pick.reworded(at)))
      other => other
    }
    :retire(label) => :retire(label)
  }
}

test "a few keys agree with the model" (steps: List<Step>) {
  expect_agreement(steps.map(call_of), 5)
}

// Generated steps seldom make deep trees, or groups that lose their labels a few at a time.
test "longer reviews agree with the model" {
  key_count = 20
  var rng = random.new(each(0..60)), calls = List<Call>()
  for _ in 0..45 {
    a = rng.below(key_count)
    b = rng.below(key_count)
    labels = List.filled_by(label_count + 1, _ => rng.below(label_count))
    calls.push(:record(match rng.below(8) {
      0 => :different(a, b)
      1..=3 => :one_of(a, labels)
      else => :same(a, b)
    }))

    // No statement names the last few keys, so they're only known if they're added.
    if rng.below(4) == 0 { calls.push(:add(rng.below(key_count + 3))) }
  }

  expect_agreement(calls, key_count + 3)
}

fn drawn_statement(edit rng: random.Rng, key_count: Int) -> Said {
  a = rng.below(key_count)
  match rng.below(6) {
    0 => :different(a, rng.below(key_count))
    1 => :one_of(a, List.filled_by(rng.below(5), _ => rng.below(4)))
    else => :same(a, rng.below(key_count))
  }
}

fn drawn_picks(edit rng: random.Rng, key_count: Int) -> List<Pick> {
  List.filled_by(rng.below(5), _ => match rng.below(7) {
    0 => :given(drawn_statement(edit rng, key_count))
    1..=3 => :standing(rng.below(1_000))
    else => :reworded(rng.below(1_000))
  })
}

test "reviews with corrections agree with the model" {
  key_count = each(4, 8, 14)
  var rng = random.new(each(0..30)), calls = List<Call>()
  for _ in 0..60 {
    calls.push(match rng.below(12) {
      0 => :add(rng.below(key_count))
      1 => :take_back(drawn_picks(edit rng, key_count))
      2..=4 => :overrule(drawn_statement(edit rng, key_count), drawn_picks(edit rng, key_count))
      else => :record(drawn_statement(edit rng, key_count))
    })
  }

  expect_agreement(calls, key_count)
}

// There are many restrictions, so that a group is often down to the label that's being retired.
fn drawn_call(edit rng: random.Rng, key_count: Int) -> Call {
  labels = List.filled_by(1 + rng.below(label_count), _ => rng.below(label_count))
  match rng.below(12) {
    0 => :take_back(drawn_picks(edit rng, key_count))
    1 => :overrule(drawn_statement(edit rng, key_count), drawn_picks(edit rng, key_count))
    2..=3 => :retire(rng.below(label_count))
    4..=7 => :record(:one_of(rng.below(key_count), labels))
    else => :record(drawn_statement(edit rng, key_count))
  }
}

test "reviews that retire labels agree with the model" {
  key_count = each(3, 8, 14)
  var rng = random.new(each(0..30))
  expect_agreement(List.filled_by(60, _ => drawn_call(edit rng, key_count)), key_count)
}

test "a copy that's made at any point answers as the original does, also after the same calls" {
  key_count = each(3, 8, 14)
  var rng = random.new(each(0..10)), groups = Groups<Int, Int>.new(), model = Model {}
  for _ in 0..rng.below(40) {
    call_both(edit groups, edit model, drawn_call(edit rng, key_count))
  }

  var restored = made_of(groups.keys(), groups.statements)
  var its_model = copy model
  for _ in 0..15 {
    expect_same_answers(restored, groups)
    call = drawn_call(edit rng, key_count)
    call_both(edit groups, edit model, call)
    call_both(edit restored, edit its_model, call)
  }
}

// Every restriction names the label, so several groups often need it, and some in several ways.
test "retiring a label that many groups need agrees with the model" {
  key_count = each(6, 12, 18)
  var rng = random.new(each(0..30)), calls = List<Call>()
  for _ in 0..2 * key_count {
    (a, b) = (rng.below(key_count), rng.below(key_count))
    labels = List.filled_by(rng.below(label_count), _ => rng.below(label_count)) + [0]
    calls.push(:record(match rng.below(8) {
      0 => :different(a, b)
      1..=2 => :same(a, b)
      else => :one_of(a, labels)
    }))
  }

  for _ in 0..2 {
    calls.extend([:retire(0), :take_back(drawn_picks(edit rng, key_count))])
  }

  expect_agreement(calls, key_count)
}

// The model is too slow for hundreds of groups, so these are compared with `classify`.
test "in a large review, the pairs that are listed are those that are undecided" {
  most_labels = each(1, 4, 30)
  pool = each(5, 60, 2_000)
  var rng = random.new(each(0..2)), groups = Groups<Int, Int>.new()
  for key in 0..200 {
    labels = List.filled_by(1 + rng.below(most_labels), _ => rng.below(pool))
    if rng.below(20) == 0 { groups.add(key) } else { groups.restrict(key, labels) }
    other = rng.below(key + 1)
    _ = refusal_if_any(
      edit groups,
      if rng.below(4) == 0 { :same(key, other) } else { :different(key, other) },
    )
  }

  oldest_keys = groups.all().map(members => members[0])
  var pairs = List<(Int, Int)>()
  for at, newer in oldest_keys {
    for older in oldest_keys[..at] {
      if groups.classify(older, newer) == :undecided { pairs.push((older, newer)) }
    }
  }

  limit = rng.below(pairs.size + 1)
  expect groups.undecided() == pairs and groups.undecided(limit: limit) == pairs[..limit]
}
