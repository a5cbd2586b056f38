// Why a corrected collection can be built, and what its report says. None of this is compiled.
part of apart

// These statements can all be true, and they name only known keys.
spec fn Groups.could_stand(self, statements: [Statement<K, L>]) -> Bool {
  (every statement in statements { @knows_all(statement) })
    and any world: World<K, L> { world.bears_out_all(statements) }
}

spec fn Groups.knows_all(self, statement: Statement<K, L>) -> Bool {
  match statement {
    :same(a, b) | :different(a, b) => @knows(a) and @knows(b)
    :one_of(key, _) => @knows(key)
  }
}

proof fn some_of_them_can_stand<K: Key + Copy + Owned, L: Key + Copy + Owned>(
  groups: Groups<K, L>,
  statements: [Statement<K, L>],
) {
  require every statement in statements { groups.statements.has(statement) }
  claim groups.could_stand(statements)

  statements_stay_true(groups)
  if statements.first() is some(statement) {
    key = statement.keys()[0]
    some_world_merges(groups, key, key, key, key)
  } else {
    prove World<K, L> { things: SpecMap() }.bears_out_all(statements)
  }
}

proof fn same_keys_have_same_nodes<K: Key + Copy + Owned, L: Key + Copy + Owned>(
  groups: Groups<K, L>,
  other: Groups<K, L>,
) {
  require groups.has_keys_of(other)
  claim groups.keys.size == other.keys.size
  claim every node in 0..other.keys.size { groups.keys.key_at(node) == other.keys.key_at(node) }

  prove every node in 0..other.keys.size { groups.keys.position(other.keys.key_at(node)) == node }
  prove every node in 0..groups.keys.size { other.keys.position(groups.keys.key_at(node)) == node }
}

// One of the first `count` nodes was under this root, and isn't in its group afterward.
spec fn Groups.is_broken(self, root: Size, count: Int, after: Groups<K, L>) -> Bool {
  any node: Size {
    node < count
      and @partition.roots.get(node) == root
      and not after.partition.are_joined(node, root)
  }
}

// The list has just the groups that fell apart and that start before `end`, in order.
spec fn Groups.lists_splits_before(
  self,
  splits: [List<List<K>>],
  end: Int,
  after: Groups<K, L>,
) -> Bool {
  (every pieces in splits {
    pieces.size > 1
      and not pieces[0].is_empty()
      and @are_pieces(pieces, pieces[0][0], after)
      and @keys.position(pieces[0][0]) is some(node)
      and node < end
      and @is_first(node)
  })
    and (every node in 0..@keys.size {
      if node < end and @is_broken(@partition.roots[node], @keys.size, after) {
        any pieces in splits { @group(pieces[0][0]) == @partition.roots[node] }
      }
    })
    and every later in 0..splits.size {
      every at in 0..later { @is_older(splits[at][0][0], splits[later][0][0]) }
    }
}
