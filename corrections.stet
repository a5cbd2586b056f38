// Works out what a correction would leave, and what it would do to the groups.
//
// A join can't be undone, so a correction records the statements that are left in a new collection.
part of apart

// A corrected collection, and how it differs from the one that it would replace.
type Corrected<K: Key + Copy + Owned, L: Key + Copy + Owned> {
  groups: Groups<K, L>,
  report: Report<K, L>,
}

fn Groups.taken_back(self, listed: [Statement<K, L>]) -> Corrected<K, L> fails Unmatched<K, L> {
  claim never panics
  claim succeeds == every entry in listed { entry.is_on(@statements) }
  claim if fails Unmatched(unmatched) { @is_first_unmatched(unmatched.statement, listed) }
  claim if succeeds {
    result.groups.statements == @statements.filter(said => not said.is_on(listed))
      and result.report.removed == @statements.filter(said => said.is_on(listed))
      and result.groups.has_keys_of(self)
      and @are_splits(result.report.splits, result.groups)
  }

  patterns = Patterns.of(listed)
  var standing = List<Statement<K, L>>(), removed = List<Statement<K, L>>()
  var is_found = List.filled(patterns.forms.size, false)
  for done, statement in @statements {
    invariant standing == @statements[..done].filter(said => not said.is_on(listed))
    invariant removed == @statements[..done].filter(said => said.is_on(listed))
    invariant every at, example in patterns.examples {
      is_found[at] == any earlier in 0..done { @statements[earlier].matches(example) }
    }

    if patterns.find(statement) is some(pattern) {
      prove statement.is_on(listed)
      is_found[pattern] = true
      removed.push(statement)
    } else {
      prove not statement.is_on(listed)
      standing.push(statement)
    }
  }

  // The list is only matched again if something on it is missing.
  if is_found.has(false) {
    for done, statement in listed {
      invariant every earlier in 0..done { listed[earlier].is_on(@statements) }

      if patterns.find(statement) is some(pattern) and not is_found[pattern] {
        fail Unmatched { statement }
      }
    }
  }

  proof some_of_them_can_stand(self, standing)
  @corrected(standing, removed)
}

fn Groups.corrected(
  self,
  standing: [Statement<K, L>],
  take removed: List<Statement<K, L>>,
) -> Corrected<K, L> {
  proved require @could_stand(standing)
  claim never panics
  claim result.groups.statements == standing and result.report.removed == old removed
  claim result.groups.has_keys_of(self) and @are_splits(result.report.splits, result.groups)

  groups = @rebuilt(standing)
  splits = @splits(groups)
  Corrected { groups, report: Report { removed, splits } }
}

// Returns a new collection with this one's keys, and some statements that can all be true.
fn Groups.rebuilt(self, statements: [Statement<K, L>]) -> Groups<K, L> {
  proved require @could_stand(statements)
  claim never panics
  claim result.statements == statements and result.has_keys_of(self)

  var groups = @with_keys_only()
  for done, statement in statements {
    invariant groups.statements == statements[..done] and groups.has_keys_of(self)

    groups.record(statement) catch _ { panic("statements that can all be true aren't refused") }
  }

  groups
}

// Returns a new collection with this one's keys, at the same ages, and no statements.
fn Groups.with_keys_only(self) -> Groups<K, L> {
  claim never panics
  claim result.statements.is_empty() and result.has_keys_of(self)

  var groups = Groups<K, L>.new()
  for node in 0..@keys.size {
    invariant groups.statements.is_empty() and groups.keys.size == node
    invariant every key: K {
      groups.keys.position(key)
        == if @keys.position(key) is some(at) and at < node { some(at) } else { none }
    }

    groups.add(@keys.key_at(node))
  }

  groups
}

// Returns the pieces of each group whose keys aren't all together in a corrected collection.
fn Groups.splits(self, after: Groups<K, L>) -> List<List<List<K>>> {
  proved require after.has_keys_of(self)
  claim never panics
  claim @are_splits(result, after)

  proof same_keys_have_same_nodes(after, self)
  var broken = Set<Size>()
  for node in 0..@keys.size {
    invariant every root: Size { broken.has(root) == @is_broken(root, node, after) }

    root = @partition.root(node)
    if after.partition.root(node) != after.partition.root(root) { broken.add(root) }
  }

  var splits = List<List<List<K>>>()
  for node in 0..@keys.size {
    invariant every root: Size {
      broken.has(root)
        == (@is_broken(root, @keys.size, after)
          and every seen in 0..node { @partition.roots[seen] != root })
    }

    invariant @lists_splits_before(splits, node, after)

    if broken.swap_remove(@partition.root(node)) { splits.push(@pieces(node, after)) }
  }

  splits
}

// Sorts the keys of a node's group by their groups in a corrected collection.
fn Groups.pieces(self, start: Size, after: Groups<K, L>) -> List<List<K>> {
  proved require after.has_keys_of(self) and @is_first(start)
  claim never panics
  claim @are_pieces(result, @keys.key_at(start), after)
  claim result.size > 0 and result[0].size > 0 and result[0][0] == @keys.key_at(start)
  claim every node: Size {
    if @partition.are_joined(start, node) and not after.partition.are_joined(start, node) {
      result.size > 1
    }
  }

  proof same_keys_have_same_nodes(after, self)
  nodes = @partition.members(start)
  var pieces = List<List<K>>(), roots = Set<Size>()
  for done, node in nodes {
    invariant pieces.size == roots.size
    invariant every at in 0..done { roots.has(after.partition.roots[nodes[at]]) }
    invariant every at, piece in pieces {
      not piece.is_empty() and @are_oldest_first(piece) and every key: K {
        piece.has(key)
          == (@keys.position(key) is some(its_node)
            and its_node < (nodes.get(done) else @keys.size)
            and @partition.are_joined(start, its_node)
            and after.group(key) == roots.key_at(at))
      }
    }

    invariant every later in 0..pieces.size {
      every at in 0..later { @is_older(pieces[at][0], pieces[later][0]) }
    }

    invariant done == 0 or (pieces.size > 0 and pieces[0][0] == @keys.key_at(start))

    root = after.partition.root(node)
    if roots.position(root) is some(at) {
      pieces[at].push(@keys.key_at(node))
    } else {
      roots.add(root)
      pieces.push([@keys.key_at(node)])
    }
  }

  prove every key: K {
    if @are_together(@keys.key_at(start), key) {
      after.group(key) is some(root) and roots.position(root) is some(at) and pieces[at].has(key)
    }
  }

  pieces
}
