// What's true of any collection, whichever calls made it. None of this is compiled.
part of apart

spec fn Groups.knows_all(self, statement: Statement<K, L>) -> Bool {
  match statement {
    :same(a, b) | :different(a, b) => @knows(a) and @knows(b)
    :one_of(key, _) => @knows(key)
  }
}

// A statement about an unknown key is only refused if it's impossible by itself.
proof fn conflicts_name_known_keys<K: Key + Copy + Owned, L: Key + Copy + Owned>(
  groups: Groups<K, L>,
  statement: Statement<K, L>,
) {
  require groups.conflict_with(statement) is not none
  claim groups.knows_all(statement)
    or (statement is :different(a, b) and a == b)
    or (statement is :one_of(_, labels) and labels.is_empty())

  if statement is :same(a, b) { shared_label_is_in_tables(groups, a, b) }
}

// Keys are only together because of merges.
proof fn joins_nothing_new<K: Key + Copy + Owned, L: Key + Copy + Owned>(
  groups: Groups<K, L>,
  part: Groups<K, L>,
) {
  require every said in part.statements {
    if said is :same(_, _) { groups.statements.has(said) }
  }

  claim every x: K, y: K {
    if part.are_together(x, y) { groups.are_together(x, y) }
  } by {
    if part.keys.position(x) is some(first) and part.keys.position(y) is some(second) {
      marks = part.keys.keys().map(key => groups.are_together(x, key))
      partition.sets_follow_links(part.partition, marks, first)
      partition.sets_follow_links(part.partition, marks, second)
    }
  }
}

// What `classify` says is true wherever all the statements are.
proof fn answers_hold<K: Key + Copy + Owned, L: Key + Copy + Owned>(groups: Groups<K, L>) {
  claim every a: K, b: K, world: World<K, L> {
    if world.bears_out_all(groups.statements) {
      (if groups.are_together(a, b) { world.agrees(a, b) })
        and if groups.are_separated(a, b) or not groups.share_a_label(a, b) {
          not world.agrees(a, b)
        }
    }
  } by {
    if world.bears_out_all(groups.statements) { answer_holds(groups, world, a, b) }
  }
}

proof fn answer_holds<K: Key + Copy + Owned, L: Key + Copy + Owned>(
  groups: Groups<K, L>,
  world: World<K, L>,
  a: K,
  b: K,
) {
  require world.bears_out_all(groups.statements)
  claim if groups.are_together(a, b) { world.agrees(a, b) }
  claim if world.agrees(a, b) {
    not groups.are_separated(a, b) and groups.share_a_label(a, b)
  }

  prove every x: K, y: K {
    if groups.are_together(x, y) { world.agrees(x, y) }
  } by {
    group_is_one_thing(groups, world, x, y)
  }

  shared_label_is_in_tables(groups, a, a)
  if world.agrees(a, b) {
    if world.things.get(a) is some(thing) {
      prove groups.may_take(a, thing.1) and groups.may_take(b, thing.1)
    } else {
      prove every label: L { groups.may_take(b, label) }
    }
  }
}

proof fn group_is_one_thing<K: Key + Copy + Owned, L: Key + Copy + Owned>(
  groups: Groups<K, L>,
  world: World<K, L>,
  a: K,
  b: K,
) {
  require world.bears_out_all(groups.statements) and groups.are_together(a, b)
  claim world.agrees(a, b)

  if groups.keys.position(a) is some(first) and groups.keys.position(b) is some(second) {
    marks = groups.keys.keys().map(key => world.agrees(a, key))
    partition.sets_follow_links(groups.partition, marks, first)
    partition.sets_follow_links(groups.partition, marks, second)
  }
}
