// Works out what retiring a label would leave.
//
// Like a correction, it records what's left in a new collection. But a shorter restriction permits
// less, so here a statement may be refused.
part of apart

fn Groups.retired(self, label: L) -> Groups<K, L> fails NeededLabel<K, L> {
  var groups = @rebuilt([])
  for said in @statements {
    statement = said.without(label) else continue
    groups.record(statement) catch refusal {
      fail NeededLabel { label, because: @originals(refusal.because + [statement], label) }
    }
  }

  groups
}

// Returns none for a restriction that names no other label.
fn Statement.without(self, label: L) -> Statement<K, L>? {
  :one_of(key, labels) = self else return self
  others = labels.filter(other => other != label)
  if others.is_empty() { none } else { :one_of(key, others) }
}

// For each of some statements, finds the oldest standing one that becomes it without the label.
fn Groups.originals(self, statements: [Statement<K, L>], label: L) -> List<Statement<K, L>> {
  var wanted = Set.of(statements), found = List<Statement<K, L>>()
  for said in @statements {
    if said.without(label) is some(statement) and wanted.swap_remove(statement) { found.push(said) }
  }

  found
}
