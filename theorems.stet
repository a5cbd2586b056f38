// What's proved of every collection, beside the claims on its calls. None of this is compiled.
part of apart

// Whatever has happened since, every standing statement is still true, and its keys are known.
pub proof fn statements_stay_true<K: Key + Copy + Owned, L: Key + Copy + Owned>(
  groups: Groups<K, L>,
) {
  claim every statement in groups.statements {
    match statement {
      :same(a, b) => groups.are_together(a, b) and groups.knows(a) and groups.knows(b)
      :different(a, b) => not groups.are_together(a, b) and groups.knows(a) and groups.knows(b)
      :one_of(key, labels) => groups.knows(key)
        and any label in labels { groups.may_take(key, label) }
    }
  }
}

// The reviewer is never asked what already follows: for an undecided pair, either answer fits
// everything that was said. This also shows that `disproves` isn't true of just any statement.
pub proof fn either_answer_fits<K: Key + Copy + Owned, L: Key + Copy + Owned>(
  groups: Groups<K, L>,
  a: K,
  b: K,
) {
  claim if groups.is_undecided(a, b) {
    groups.could_be_true(:same(a, b)) and groups.could_be_true(:different(a, b))
  }

  if groups.is_undecided(a, b) {
    some_world_merges(groups, a, b, a, b)
    some_world_merges(groups, a, a, a, b)
  }
}

// A collection's answers depend only on its standing statements, and not on any that it once had.
pub proof fn only_standing_statements_count<K: Key + Copy + Owned, L: Key + Copy + Owned>(
  corrected: Groups<K, L>,
  fresh: Groups<K, L>,
) {
  require corrected.statements == fresh.statements
  claim corrected.has_groups_of(fresh)
  claim every key: K, label: L { corrected.may_take(key, label) == fresh.may_take(key, label) }
  claim every a: K, b: K { corrected.is_undecided(a, b) == fresh.is_undecided(a, b) }
  claim every statement: Statement<K, L> {
    corrected.conflict_with(statement) == fresh.conflict_with(statement)
  }

  joins_nothing_new(corrected, fresh)
  joins_nothing_new(fresh, corrected)
  prove every a: K, b: K { corrected.are_separated(a, b) == fresh.are_separated(a, b) }
}
