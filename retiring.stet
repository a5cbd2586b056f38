// Works out what retiring a label would leave.
//
// Like a correction, it records what's left in a new collection. But a shorter restriction permits
// less, so here a statement may be refused.
part of apart

fn Groups.retired(self, label: L) -> Groups<K, L> fails NeededLabel<K, L> {
  claim never panics
  claim if fails NeededLabel(needed) { @shows_need(needed, label) }
  claim if fails NeededLabel(needed) {
    every reason in needed.reasons { @may_only_take(reason[0].subject(), label) }
  }

  claim if succeeds {
    result.statements == @statements.filter_map(said => said.struck(label))
      and result.has_keys_of(self)
  }

  proof some_of_them_can_stand(self, [])
  var groups = @rebuilt([])
  for done, said in @statements {
    invariant groups.statements == @statements[..done].filter_map(it => it.struck(label))
    invariant groups.has_keys_of(self)

    statement = said.without(label) else continue
    groups.record(statement) catch refusal {
      proof conflict_is_over_a_last_label(self, groups, statement, label)
      fail NeededLabel { label, reasons: [@originals(refusal.because + [statement], label)] }
    }
  }

  groups
}

// Returns none for a restriction that names no other label.
fn Statement.without(self, label: L) -> Statement<K, L>? {
  claim result == @struck(label)

  :one_of(key, labels) = self else return self
  others = labels.filter(other => other != label)
  if others.is_empty() { none } else { :one_of(key, others) }
}

// For each of some statements, finds the oldest standing one that becomes it without the label.
fn Groups.originals(self, statements: [Statement<K, L>], label: L) -> List<Statement<K, L>> {
  proved require @are_left(statements, label)
  claim never panics
  claim every said in result { @statements.has(said) }
  claim if can_do_without(result, label) {
    any world: World<K, L> { world.bears_out_all(statements) }
  }

  var wanted = Set.of(statements), found = List<Statement<K, L>>()
  for done, said in @statements {
    invariant every left in statements {
      wanted.has(left) or any original in found { original.struck(label) == left }
    }

    invariant every at in 0..done {
      if @statements[at].struck(label) is some(left) { not wanted.has(left) }
    }

    if said.without(label) is some(statement) and wanted.swap_remove(statement) { found.push(said) }
  }

  found
}
