// Why retiring a label fails just when it has to. None of this is compiled.
part of apart

// Each of these is what's left of a standing statement without the label.
spec fn Groups.are_left(self, statements: [Statement<K, L>], label: L) -> Bool {
  every left in statements {
    any said in @statements { said.struck(label) == left }
  }
}

// Whatever is left of these statements stands in the collection, so it can all be true.
proof fn what_stands_can_do_without<K: Key + Copy + Owned, L: Key + Copy + Owned>(
  groups: Groups<K, L>,
  statements: [Statement<K, L>],
  label: L,
) {
  require every said in statements {
    if said.struck(label) is some(left) { groups.statements.has(left) }
  }

  claim can_do_without(statements, label)

  some_of_them_can_stand(groups, groups.statements)
}

// The merges and separations all held before, so a conflict can only be over labels.
proof fn conflict_is_over_a_last_label<K: Key + Copy + Owned, L: Key + Copy + Owned>(
  groups: Groups<K, L>,
  part: Groups<K, L>,
  statement: Statement<K, L>,
  label: L,
) {
  require groups.are_left(part.statements, label)
  require any said in groups.statements { said.struck(label) == statement }
  require part.conflict_with(statement) is not none
  claim part.conflict_with(statement) == :no_label_left
  claim groups.may_only_take(statement.subject(), label)

  key = statement.subject()
  statements_stay_true(groups)
  joins_nothing_new(groups, part)
  other_labels_stay(groups, part, label)
  prove every other: L {
    if other != label { not groups.may_take(key, other) }
  } by {
    match statement {
      :same(a, b) => {
        prove groups.are_together(a, b)
        prove not part.are_separated(a, b)
        prove groups.may_take(a, other) == groups.may_take(b, other)
      }
      :different(a, b) => { prove not groups.are_together(a, b) }
      :one_of(_, labels) => {
        prove if groups.may_take(key, other) { labels.has(other) }
      }
    }
  }

  shared_label_is_in_tables(groups, key, key)
}

proof fn other_labels_stay<K: Key + Copy + Owned, L: Key + Copy + Owned>(
  groups: Groups<K, L>,
  part: Groups<K, L>,
  label: L,
) {
  require groups.are_left(part.statements, label)
  claim every key: K, other: L {
    if other != label and groups.may_take(key, other) { part.may_take(key, other) }
  }

  joins_nothing_new(groups, part)
}

proof fn nothing_else_is_lost<K: Key + Copy + Owned, L: Key + Copy + Owned>(
  before: Groups<K, L>,
  after: Groups<K, L>,
  label: L,
) {
  require after.statements == before.statements.filter_map(said => said.struck(label))
  claim every said in before.statements { said.names(label) or after.statements.has(said) }
  claim after.has_groups_of(before)

  statements_stay_true(before)
  prove every said in before.statements { said.names(label) or said.struck(label) == said }
  joins_nothing_new(before, after)
  joins_nothing_new(after, before)
}

// Each of the part's statements is what's left of its origin, which is among the first `count`.
spec fn Groups.are_origins(
  self,
  origins: Origins,
  part: Groups<K, L>,
  label: L,
  count: Int,
) -> Bool {
  origins.size == part.statements.size and every at, number in origins {
    number < min(count, @statements.size)
      and @statements[number].struck(label) == part.statements[at]
  }
}

// The part has what's left of the first `count` statements, but for groups that have a reason.
spec fn Groups.has_the_rest(
  self,
  part: Groups<K, L>,
  reasons: [List<Statement<K, L>>],
  label: L,
  count: Int,
) -> Bool {
  every at, said in @statements {
    if at < count and said.struck(label) is some(left) {
      part.statements.has(left) or @has_reason(reasons, said.subject())
    }
  }
}

// These are reasons for groups that run out within the first `count` statements, in that order.
spec fn Groups.are_reasons_so_far(
  self,
  reasons: [List<Statement<K, L>>],
  label: L,
  count: Int,
) -> Bool {
  opaque  // Most proofs don't need this, and it slows them down.
  (every reason in reasons {
    @is_reason_to_keep(reason, label)
      and @runs_out(reason[0].subject(), label, count)
      and @may_only_take(reason[0].subject(), label)
  })
    and every later in 0..reasons.size {
      every at in 0..later {
        @runs_out_sooner(reasons[at][0].subject(), reasons[later][0].subject(), label)
      }
    }
}

proof fn reasons_stay<K: Key + Copy + Owned, L: Key + Copy + Owned>(
  groups: Groups<K, L>,
  reasons: [List<Statement<K, L>>],
  label: L,
  count: Int,
) {
  require groups.are_reasons_so_far(reasons, label, count)
  claim groups.are_reasons_so_far(reasons, label, count + 1)
}

// The statement with this number is the one that the part refused.
proof fn originals_are_a_reason<K: Key + Copy + Owned, L: Key + Copy + Owned>(
  groups: Groups<K, L>,
  part: Groups<K, L>,
  origins: Origins,
  cited: Cited,
  reason: [Statement<K, L>],
  label: L,
  number: Size,
) {
  require number < groups.statements.size and groups.are_origins(origins, part, label, number)

  spec refused = groups.statements[number]

  require refused.struck(label) is some(left)
    and left is not :different(_, _)
    and part.contradict(cited, left)
    and part.are_about(cited, left.keys())
  require reason.has(refused) and every at in cited { reason.has(groups.statements[origins[at]]) }
  require every said in reason {
    said == refused or any at in cited { said == groups.statements[origins[at]] }
  }

  claim groups.is_reason_to_keep(reason, label)
    and groups.are_together(reason[0].subject(), refused.subject())
  claim groups.runs_out(reason[0].subject(), label, number + 1)

  prove groups.are_left(part.statements, label)
  joins_nothing_new(groups, part)
  prove every said in reason { groups.are_together(said.subject(), refused.subject()) }
  prove every said in reason { groups.statements[..number + 1].has(said) }
  prove not can_do_without(reason, label)
}

proof fn the_rest_have_labels<K: Key + Copy + Owned, L: Key + Copy + Owned>(
  groups: Groups<K, L>,
  part: Groups<K, L>,
  reasons: [List<Statement<K, L>>],
  label: L,
  count: Int,
) {
  require groups.has_the_rest(part, reasons, label, count)
  claim every key: K {
    groups.has_reason(reasons, key) or not groups.runs_out(key, label, count)
  }

  some_of_them_can_stand(part, part.statements)
}

proof fn one_more_reason<K: Key + Copy + Owned, L: Key + Copy + Owned>(
  groups: Groups<K, L>,
  part: Groups<K, L>,
  reasons: [List<Statement<K, L>>],
  reason: List<Statement<K, L>>,
  label: L,
  count: Int,
) {
  require groups.are_reasons_so_far(reasons, label, count)
    and groups.has_the_rest(part, reasons, label, count)
  require groups.is_reason_to_keep(reason, label)

  spec key = reason[0].subject()

  require groups.runs_out(key, label, count + 1)
    and groups.may_only_take(key, label)
    and not groups.has_reason(reasons, key)

  claim groups.are_reasons_so_far(reasons + [reason], label, count + 1)
  claim every other: K {
    groups.has_reason(reasons + [reason], other)
      == (groups.has_reason(reasons, other) or groups.are_together(key, other))
  }

  reasons_stay(groups, reasons, label, count)
  the_rest_have_labels(groups, part, reasons, label, count)
}

proof fn no_group_is_left_out<K: Key + Copy + Owned, L: Key + Copy + Owned>(
  groups: Groups<K, L>,
  part: Groups<K, L>,
  reasons: [List<Statement<K, L>>],
  label: L,
) {
  spec count = groups.statements.size

  require groups.are_reasons_so_far(reasons, label, count)
    and groups.has_the_rest(part, reasons, label, count)

  claim every key: K {
    groups.runs_out(key, label, count) == groups.has_reason(reasons, key)
  }

  the_rest_have_labels(groups, part, reasons, label, count)
}
