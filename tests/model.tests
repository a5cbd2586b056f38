// A slow model of the rules, which works everything out afresh from the statements. It calls none
// of the package's code, so that one slip can't change both.
import ../apart { Conflict, Report, Statement, Verdict }

pub type Said = Statement<Int, Int>

// The statements that stand, and the keys that are known. Both come oldest first.
pub data Model { said: List<Said> = [], known: List<Int> = [] }

// Restrictions only name labels below this, so it stands for every label that none of them names.
pub const label_count = 6

// ---- What follows from some statements ----

// The keys that some merges connect to a key.
pub fn group(said: [Said], key: Int) -> Set<Int> {
  var found = Set.of([key])
  loop {
    size = found.size
    for statement in said {
      if statement is :same(a, b) and (found.has(a) or found.has(b)) { found.extend([a, b]) }
    }

    if found.size == size { return found }
  }
}

fn has_separated_pair(said: [Said], keys: Set<Int>) -> Bool {
  said.any(statement => statement is :different(a, b) and keys.has(a) and keys.has(b))
}

pub fn shared_labels(said: [Said], keys: Set<Int>) -> Set<Int> {
  var labels = Set.of(List.filled_by(label_count + 1, label => label))
  for statement in said {
    if statement is :one_of(key, allowed) and keys.has(key) { labels.retain(it => allowed.has(it)) }
  }

  labels
}

pub fn keys_of(statement: Said) -> List<Int> {
  match statement {
    :same(a, b) | :different(a, b) => [a, b]
    :one_of(key, _) => [key]
  }
}

// What would be wrong with the group that a new statement is about.
pub fn conflict(said: [Said], statement: Said) -> Conflict? {
  all = said + [statement]
  keys = group(all, keys_of(statement)[0])
  if has_separated_pair(all, keys) {
    return if statement is :same(_, _) { :separated } else { :already_same }
  }

  if shared_labels(all, keys).is_empty() { :no_label_left } else { none }
}

pub fn verdict(said: [Said], a: Int, b: Int) -> Verdict {
  if group(said, a).has(b) { return :same }
  if conflict(said, :same(a, b)) is none { :undecided } else { :different }
}

// ---- Listing ----

// The keys in a key's group, oldest first.
pub fn Model.members(self, key: Int) -> List<Int> {
  keys = group(@said, key)
  if @known.has(key) { @known.filter(other => keys.has(other)) } else { [key] }
}

pub fn Model.all(self) -> List<List<Int>> {
  @known.filter(key => @members(key)[0] == key).map(key => @members(key))
}

pub fn Model.undecided(self) -> List<(Int, Int)> {
  oldest_keys = @all().map(members => members[0])
  var pairs = List<(Int, Int)>()
  for at, newer in oldest_keys {
    for older in oldest_keys[..at] {
      if verdict(@said, older, newer) == :undecided { pairs.push((older, newer)) }
    }
  }

  pairs
}

// ---- Recording ----

pub fn Model.add(edit self, key: Int) { @known.push_unique(key) }

// Takes a statement that has no conflict.
pub fn Model.record(edit self, statement: Said) {
  @said.push(statement)
  for key in keys_of(statement) { @add(key) }
}

// ---- Correcting ----

fn matches(first: Said, second: Said) -> Bool {
  match (first, second) {
    (:same(a, b), :same(x, y)) | (:different(a, b), :different(x, y)) =>
      Set.of([a, b]) == Set.of([x, y])
    (:one_of(key, labels), :one_of(other, named)) =>
      key == other and Set.of(labels) == Set.of(named)
    else => false
  }
}

fn is_on(statement: Said, list: [Said]) -> Bool { list.any(entry => matches(entry, statement)) }

// Taking back fails at this statement, if there is one.
pub fn Model.first_unmatched(self, listed: [Said]) -> Said? {
  listed.first_where(entry => not is_on(entry, @said))
}

pub fn Model.take_back(edit self, listed: [Said]) -> Report<Int, Int> {
  standing = @said.filter(it => not is_on(it, listed))
  report = Report { removed: @said.filter(it => is_on(it, listed)), splits: @splits(standing) }
  @said = standing
  report
}

// The statements that can't give way. Overruling is refused if it conflicts with these.
pub fn Model.firm(self, protected: [Said]) -> List<Said> {
  @said.filter(it => it is not :same(_, _) or is_on(it, protected))
}

pub fn Model.overrule(edit self, statement: Said, protected: [Said]) -> Report<Int, Int> {
  firm = @firm(protected)
  var kept = firm + [statement], standing = List<Said>(), removed = List<Said>()
  for said in @said {
    if firm.has(said) or conflict(kept, said) is none {
      kept.push(said)
      standing.push(said)
    } else {
      removed.push(said)
    }
  }

  report = Report { removed, splits: @splits(standing + [statement]) }
  @said = standing
  @record(statement)
  report
}

// The pieces of each group that falls apart if only these statements stand.
fn Model.splits(self, standing: [Said]) -> List<List<List<Int>>> {
  var splits = List<List<List<Int>>>()
  for keys in @all() {
    pieces = Model { said: standing, known: keys }.all()
    if pieces.size > 1 { splits.push(pieces) }
  }

  splits
}

// ---- Retiring ----

fn struck(said: [Said], label: Int) -> List<Said> {
  var standing = copy said
  for edit statement in standing {
    if edit statement is :one_of(_, labels) { labels.retain(it => it != label) }
  }

  standing.filter(it => it is not :one_of(_, []))
}

fn leaves_no_label(said: [Said]) -> Bool {
  said.any(it => shared_labels(said, group(said, keys_of(it)[0])).is_empty())
}

// Retiring fails if the label is unused, or else if it's needed.
pub fn is_unused(said: [Said], label: Int) -> Bool { struck(said, label) == said }

pub fn is_needed(said: [Said], label: Int) -> Bool { leaves_no_label(struck(said, label)) }

pub fn Model.retire(edit self, label: Int) -> List<Said> {
  standing = struck(@said, label)
  changed = @said.filter(it => not standing.has(it))
  @said = standing
  changed
}

// For each group that runs out of labels, in the order in which they do, its statements until then.
pub fn stuck_groups(said: [Said], label: Int) -> List<List<Said>> {
  var stuck = List<List<Said>>(), stuck_keys = Set<Int>()
  for at, statement in said {
    keys = group(said, keys_of(statement)[0])
    so_far = said[..at + 1].filter(it => keys_of(it).all(key => keys.has(key)))
    if not stuck_keys.has_any(keys) and is_needed(so_far, label) {
      stuck.push(so_far)
      stuck_keys.add_all(keys)
    }
  }

  stuck
}
