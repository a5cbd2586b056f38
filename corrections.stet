// Works out what a correction would leave, and what it would do to the groups.
//
// A join can't be undone, so a correction records the statements that are left in a new collection.
part of apart

// A corrected collection, and how it differs from the one that it would replace.
type Corrected<K: Key + Copy + Owned, L: Key + Copy + Owned> {
  groups: Groups<K, L>,
  report: Report<K, L>,
}

fn Groups.taken_back(self, listed: [Statement<K, L>]) -> Corrected<K, L> fails Unmatched<K, L> {
  patterns = Patterns.of(listed)
  var standing = List<Statement<K, L>>(), removed = List<Statement<K, L>>()
  var is_found = List.filled(patterns.forms.size, false)
  for statement in @statements {
    if patterns.find(statement) is some(pattern) {
      is_found[pattern] = true
      removed.push(statement)
    } else {
      standing.push(statement)
    }
  }

  // The list is only matched again if something on it is missing.
  if is_found.has(false) {
    for statement in listed {
      if patterns.find(statement) is some(pattern) and not is_found[pattern] {
        fail Unmatched { statement }
      }
    }
  }

  @corrected(standing, removed)
}

fn Groups.corrected(
  self,
  standing: [Statement<K, L>],
  take removed: List<Statement<K, L>>,
) -> Corrected<K, L> {
  groups = @rebuilt(standing)
  splits = @splits(groups)
  Corrected { groups, report: Report { removed, splits } }
}

// Returns a new collection with this one's keys, and some statements that can all be true.
fn Groups.rebuilt(self, statements: [Statement<K, L>]) -> Groups<K, L> {
  var groups = Groups<K, L>.new()
  for key in @keys { groups.add(key) }
  for statement in statements {
    groups.record(statement) catch _ { panic("statements that can all be true aren't refused") }
  }

  groups
}

// Returns the pieces of each group whose keys aren't all together in a corrected collection.
fn Groups.splits(self, after: Groups<K, L>) -> List<List<List<K>>> {
  var broken = Set<Size>()
  for node in 0..@keys.size {
    root = @partition.root(node)
    if after.partition.root(node) != after.partition.root(root) { broken.add(root) }
  }

  var splits = List<List<List<K>>>()
  for node in 0..@keys.size {
    if broken.swap_remove(@partition.root(node)) {
      splits.push(after.pieces(@partition.members(node)))
    }
  }

  splits
}

// Sorts the keys of some nodes by their groups. The pieces and their keys keep the nodes' order.
fn Groups.pieces(self, nodes: [Size]) -> List<List<K>> {
  var pieces = List<List<K>>(), roots = Set<Size>()
  for node in nodes {
    root = @partition.root(node)
    if roots.position(root) is some(at) {
      pieces[at].push(@keys.key_at(node))
    } else {
      roots.add(root)
      pieces.push([@keys.key_at(node)])
    }
  }

  pieces
}
