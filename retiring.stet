// Works out what retiring a label would leave.
//
// Like a correction, it records what's left in a new collection. But a shorter restriction permits
// less, so here a statement may be refused. Its group is then stuck, and the rest of that group's
// statements are skipped. The other groups go on, since no group's labels depend on another's.
part of apart

// For each statement in the new collection, the number of the standing one that it's left of.
type Origins = List<Size>

fn Groups.retired(self, label: L) -> Groups<K, L> fails NeededLabel<K, L> {
  claim never panics
  claim if fails NeededLabel(needed) { @shows_need(needed, label) }
  claim if fails NeededLabel(needed) {
    every reason in needed.reasons { @may_only_take(reason[0].subject(), label) }
  }

  claim if succeeds {
    result.statements == @statements.filter_map(said => said.struck(label))
      and result.has_keys_of(self)
  }

  proof some_of_them_can_stand(self, [])
  var groups = @rebuilt([]), origins = Origins()
  var stuck_roots = Set<Size>(), reasons = List<List<Statement<K, L>>>()
  for number, said in @statements {
    if not stuck_roots.is_empty() and stuck_roots.has(@root_of(said)) { continue }
    statement = said.without(label) else continue
    if groups.try_record(statement) {
      origins.push(number)
    } else {
      stuck_roots.add(@root_of(said))
      reasons.push(@originals(groups.label_reasons(statement), origins) + [said])
    }
  }

  if not reasons.is_empty() { fail NeededLabel { label, reasons } }
  groups
}

fn Groups.root_of(self, said: Statement<K, L>) -> Size { @partition.root(@node(said.first_key())) }

// Returns none for a restriction that names no other label.
fn Statement.without(self, label: L) -> Statement<K, L>? {
  claim result == @struck(label)

  :one_of(key, labels) = self else return self
  others = labels.filter(other => other != label)
  if others.is_empty() { none } else { :one_of(key, others) }
}

// Accepts a statement about known keys, or returns false if it would be refused.
fn Groups.try_record(edit self, statement: Statement<K, L>) -> Bool {
  if statement is :same(a, b) { return @try_join(a, b) }
  if not @accepts(statement) { return false }
  @record(statement) catch _ { panic("a statement that it accepts isn't refused") }
  true
}

// Cites the restrictions that would leave no label if a statement were accepted.
fn Groups.label_reasons(self, statement: Statement<K, L>) -> Cited {
  match statement {
    :same(a, b) => @clash_reasons(a, b)
    :one_of(key, labels) => @exclusion_reasons(key, labels)
    :different(_, _) => panic("a separation takes no label away")
  }
}

// Returns the standing statements that the cited ones are left of, oldest first.
fn Groups.originals(self, cited: Cited, origins: Origins) -> List<Statement<K, L>> {
  cited.map(at => origins[at]).sorted().map(number => @statements[number])
}
