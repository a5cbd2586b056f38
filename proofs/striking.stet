// Why retiring a label fails just when it has to. None of this is compiled.
part of apart

// Each of these is what's left of a standing statement without the label.
spec fn Groups.are_left(self, statements: [Statement<K, L>], label: L) -> Bool {
  every left in statements {
    any said in @statements { said.struck(label) == left }
  }
}

// Whatever is left of these statements stands in the collection, so it can all be true.
proof fn what_stands_can_do_without<K: Key + Copy + Owned, L: Key + Copy + Owned>(
  groups: Groups<K, L>,
  statements: [Statement<K, L>],
  label: L,
) {
  require every said in statements {
    if said.struck(label) is some(left) { groups.statements.has(left) }
  }

  claim can_do_without(statements, label)

  some_of_them_can_stand(groups, groups.statements)
}

// The merges and separations all held before, so a conflict can only be over labels.
proof fn conflict_is_over_a_last_label<K: Key + Copy + Owned, L: Key + Copy + Owned>(
  groups: Groups<K, L>,
  part: Groups<K, L>,
  statement: Statement<K, L>,
  label: L,
) {
  require groups.are_left(part.statements, label)
  require any said in groups.statements { said.struck(label) == statement }
  require part.conflict_with(statement) is not none
  claim groups.may_only_take(statement.keys()[0], label)

  key = statement.keys()[0]
  statements_stay_true(groups)
  joins_nothing_new(groups, part)
  other_labels_stay(groups, part, label)
  prove every other: L {
    if other != label { not groups.may_take(key, other) }
  } by {
    match statement {
      :same(a, b) => {
        prove groups.are_together(a, b)
        prove not part.are_separated(a, b)
        prove groups.may_take(a, other) == groups.may_take(b, other)
      }
      :different(a, b) => { prove not groups.are_together(a, b) }
      :one_of(_, labels) => {
        prove if groups.may_take(key, other) { labels.has(other) }
      }
    }
  }

  shared_label_is_in_tables(groups, key, key)
}

proof fn other_labels_stay<K: Key + Copy + Owned, L: Key + Copy + Owned>(
  groups: Groups<K, L>,
  part: Groups<K, L>,
  label: L,
) {
  require groups.are_left(part.statements, label)
  claim every key: K, other: L {
    if other != label and groups.may_take(key, other) { part.may_take(key, other) }
  }

  joins_nothing_new(groups, part)
}

proof fn nothing_else_is_lost<K: Key + Copy + Owned, L: Key + Copy + Owned>(
  before: Groups<K, L>,
  after: Groups<K, L>,
  label: L,
) {
  require after.statements == before.statements.filter_map(said => said.struck(label))
  claim every said in before.statements { said.names(label) or after.statements.has(said) }
  claim after.has_groups_of(before)

  statements_stay_true(before)
  prove every said in before.statements { said.names(label) or said.struck(label) == said }
  joins_nothing_new(before, after)
  joins_nothing_new(after, before)
}
