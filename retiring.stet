// Works out what retiring a label would leave.
//
// Like a correction, it records what's left in a new collection. But a shorter restriction permits
// less, so here a statement may be refused. Its group is then stuck, and the rest of that group's
// statements are skipped. The other groups go on, since no group's labels depend on another's.
part of apart

// For each statement in the new collection, the number of the standing one that it's left of.
type Origins = List<Size>

fn Groups.retired(self, label: L) -> Groups<K, L> fails NeededLabel<K, L> {
  claim never panics
  claim if fails { not can_do_without(@statements, label) }
  claim if fails NeededLabel(needed) { @shows_need(needed, label) }
  claim if fails NeededLabel(needed) {
    every reason in needed.reasons { @may_only_take(reason[0].subject(), label) }
  }

  claim if succeeds {
    result.statements == @statements.filter_map(said => said.struck(label))
      and result.has_keys_of(self)
  }

  // The keys go in first, so that each keeps its age, even if its only statement is taken back.
  var groups = @with_keys_only(), origins = Origins()
  var stuck_roots = Set<Size>(), reasons = List<List<Statement<K, L>>>()
  for number, said in @statements {
    invariant groups.has_keys_of(self) and @are_origins(origins, groups, label, number)
    invariant if reasons.is_empty() {
      groups.statements == @statements[..number].filter_map(it => it.struck(label))
    }

    invariant every key: K {
      (@group(key) is some(root) and stuck_roots.has(root)) == @has_reason(reasons, key)
    }

    invariant @has_the_rest(groups, reasons, label, number)
    invariant @are_reasons_so_far(reasons, label, number)

    proof reasons_stay(self, reasons, label, number)
    prove @knows_all(said)
    if not stuck_roots.is_empty() and stuck_roots.has(@root_of(said)) { continue }
    statement = said.without(label) else continue
    if groups.try_record(statement) {
      origins.push(number)
    } else {
      proof conflict_is_over_a_last_label(self, groups, statement, label)
      cited = groups.label_reasons(statement)
      reason = @originals(cited, origins) + [said]
      proof originals_are_a_reason(self, groups, origins, cited, reason, label, number)
      proof one_more_reason(self, groups, reasons, reason, label, number)
      stuck_roots.add(@root_of(said))
      reasons.push(reason)
    }
  }

  proof no_group_is_left_out(self, groups, reasons, label)
  prove reasons.is_empty() or @is_reason_to_keep(reasons[0], label)
  if not reasons.is_empty() { fail NeededLabel { label, reasons } }
  groups
}

// Returns none for a restriction that names no other label.
fn Statement.without(self, label: L) -> Statement<K, L>? {
  claim result == @struck(label)

  :one_of(key, labels) = self else return self
  others = labels.filter(other => other != label)
  if others.is_empty() { none } else { :one_of(key, others) }
}

// Cites the restrictions that would leave no label if a statement were accepted.
fn Groups.label_reasons(self, statement: Statement<K, L>) -> Cited {
  proved require @conflict_with(statement) == :no_label_left
  claim never panics
  claim @contradict(result, statement) and @are_about(result, statement.keys())

  match statement {
    :same(a, b) => @clash_reasons(a, b)
    :one_of(key, labels) => @exclusion_reasons(key, labels)
    :different(_, _) => panic("a separation takes no label away")
  }
}

// Returns the standing statements that the cited ones are left of, oldest first.
fn Groups.originals(self, cited: Cited, origins: Origins) -> List<Statement<K, L>> {
  proved require every at in cited { at < origins.size and origins[at] < @statements.size }
  claim never panics
  claim every at in cited { result.has(@statements[origins[at]]) }
  claim every said in result {
    any at in cited { said == @statements[origins[at]] }
  }

  cited.map(at => origins[at]).sorted().map(number => @statements[number])
}
