// Builds a world in which every accepted statement is true, a key at a time. None of this is
// compiled.
part of apart

// Two keys would be in one group after a merge of a and b.
spec fn Groups.would_join(self, x: K, y: K, a: K, b: K) -> Bool {
  @are_together(x, y) or @straddle(x, y, a, b)
}

// A key's group could still take this label after a merge of a and b.
spec fn Groups.would_permit(self, key: K, label: L, a: K, b: K) -> Bool {
  every other: K {
    if @would_join(key, other, a, b) { @may_take(other, label) }
  }
}

// For these keys, the world has one thing for each group that a merge of a and b would leave.
spec fn Groups.depicts(self, world: World<K, L>, keys: [K], a: K, b: K) -> Bool {
  (every key in keys {
    world.things.get(key) is some(thing)
      and thing.0 < keys.size
      and @would_permit(key, thing.1, a, b)
  })
    and every x in keys {
      every y in keys { world.agrees(x, y) == @would_join(x, y, a, b) }
    }
}

proof fn some_label_is_left<K: Key + Copy + Owned, L: Key + Copy + Owned>(
  groups: Groups<K, L>,
  key: K,
  a: K,
  b: K,
) {
  require groups.share_a_label(a, b)
  claim any label: L { groups.would_permit(key, label, a, b) }

  shared_label_is_in_tables(groups, key, key)
}

proof fn some_world_depicts<K: Key + Copy + Owned, L: Key + Copy + Owned>(
  groups: Groups<K, L>,
  keys: [K],
  a: K,
  b: K,
) {
  require groups.share_a_label(a, b) and keys.size <= Int.max_value()
  decreases keys.size
  claim any world: World<K, L> { groups.depicts(world, keys, a, b) }

  if keys.size == 0 {
    prove groups.depicts(World { things: SpecMap() }, keys, a, b)
  } else {
    some_world_depicts(groups, keys[..keys.size - 1], a, b)
    some_label_is_left(groups, keys[keys.size - 1], a, b)
    prove every world: World<K, L>, label: L {
      if groups.depicts(world, keys[..keys.size - 1], a, b)
          and groups.would_permit(keys[keys.size - 1], label, a, b) {
        any larger: World<K, L> { groups.depicts(larger, keys, a, b) }
      }
    } by {
      last_key_fits(groups, world, keys, label, a, b)
    }
  }
}

// The last key stands for the same thing as an earlier key of its group, or else for a new one.
proof fn last_key_fits<K: Key + Copy + Owned, L: Key + Copy + Owned>(
  groups: Groups<K, L>,
  world: World<K, L>,
  keys: [K],
  label: L,
  a: K,
  b: K,
) {
  require 0 < keys.size <= Int.max_value() and groups.depicts(world, keys[..keys.size - 1], a, b)
  require groups.would_permit(keys[keys.size - 1], label, a, b)
  claim any larger: World<K, L> { groups.depicts(larger, keys, a, b) }

  key = keys[keys.size - 1]
  earlier = keys[..keys.size - 1]
  fellow = earlier.first_where(other => groups.would_join(key, other, a, b))
  thing = if fellow is some(other) and world.things.get(other) is some(shared) {
    shared
  } else {
    (earlier.size, label)
  }

  prove groups.depicts(World { things: world.things.with_entry(key, thing) }, keys, a, b)
}

proof fn some_world_merges<K: Key + Copy + Owned, L: Key + Copy + Owned>(
  groups: Groups<K, L>,
  a: K,
  b: K,
  x: K,
  y: K,
) {
  require groups.share_a_label(a, b) and not groups.are_separated(a, b)
  claim any world: World<K, L> {
    world.agrees(x, y) == groups.would_join(x, y, a, b)
      and every said in groups.statements { world.bears_out(said) }
  }

  keys = groups.keys.keys() + [x, y]
  statements_stay_true(groups)
  some_world_depicts(groups, keys, a, b)
  prove every key: K {
    if groups.knows(key) { keys.has(key) }
  }

  prove every world: World<K, L> {
    if groups.depicts(world, keys, a, b) {
      every said in groups.statements { world.bears_out(said) }
    }
  }
}

spec fn Groups.is_exact(self, world: World<K, L>) -> Bool {
  world.bears_out_all(@statements) and every x: K, y: K {
    if @knows(x) and @knows(y) { world.agrees(x, y) == @are_together(x, y) }
  }
}

// In some world, all the statements are true, and known keys are the same only if they have to be.
proof fn some_world_is_exact<K: Key + Copy + Owned, L: Key + Copy + Owned>(
  groups: Groups<K, L>,
  key: K,
) {
  claim any world: World<K, L> { groups.is_exact(world) }

  keys = groups.keys.keys()
  statements_stay_true(groups)
  shared_label_is_in_tables(groups, key, key)
  some_world_depicts(groups, keys, key, key)
  prove every known: K {
    if groups.knows(known) { keys.has(known) }
  }

  prove every world: World<K, L> {
    if groups.depicts(world, keys, key, key) { groups.is_exact(world) }
  }
}

// These statements can all be true, and they name only known keys.
spec fn Groups.could_stand(self, statements: [Statement<K, L>]) -> Bool {
  (every statement in statements { @knows_all(statement) })
    and any world: World<K, L> { world.bears_out_all(statements) }
}

proof fn some_of_them_can_stand<K: Key + Copy + Owned, L: Key + Copy + Owned>(
  groups: Groups<K, L>,
  statements: [Statement<K, L>],
) {
  require every statement in statements { groups.statements.has(statement) }
  claim groups.could_stand(statements)

  statements_stay_true(groups)
  if statements.first() is some(statement) {
    key = statement.subject()
    some_world_merges(groups, key, key, key, key)
  } else {
    prove World<K, L> { things: SpecMap() }.bears_out_all(statements)
  }
}
