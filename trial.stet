// Decides which merges fit with an overruling statement.
//
// The trial is a collection that starts with the statement, the restrictions and the protected
// merges, and takes the other merges one at a time. It leaves out the separations, since moving
// them at each join can take far longer than it took to record them. They all held before, so one
// can only be in the way of a merge with the statement's own group, and is looked up just for
// those.
part of apart

// For each node, the nodes that it was said to differ from.
type Rivals = List<List<Size>>

fn Groups.overruled(
  self,
  statement: Statement<K, L>,
  protected: [Statement<K, L>],
) -> Corrected<K, L> fails Refusal<K, L> {
  proved require @conflict_with(statement) is not none
  claim never panics
  claim if fails Refusal(refusal) { @is_firm_refusal(refusal, statement, protected) }
  claim if succeeds {
    result.groups.statements
        == @statements.filter(said => not result.report.removed.has(said)) + [statement]
      and @has_sifted(@statements.size, statement, protected, result.report.removed)
      and result.groups.has_keys_of(self)
      and @are_splits(result.report.splits, result.groups)
  }

  var trial = @start_trial(statement, protected)
  rivals = @rivals()
  center = @node(statement.first_key())
  var standing = List<Statement<K, L>>(), removed = List<Statement<K, L>>()
  for done, said in @statements {
    invariant @is_trial(trial, center) and @has_firm_ones(trial, statement, protected)
    invariant standing == @statements[..done].filter(it => not removed.has(it))
    invariant every kept in standing {
      @statements.has(kept) and if kept is :same(a, b) { trial.are_together(a, b) }
    }

    invariant every gone in removed { gone is :same(a, b) and trial.are_separated(a, b) }
    invariant every world: World<K, L> {
      if world.bears_out(statement)
          and @firm_ones_hold(protected, world)
          and world.bears_out_all(standing) {
        world.bears_out_all(trial.statements)
      }
    }

    invariant @has_sifted(done, statement, protected, removed)

    if said is :same(a, b) and not @admit(edit trial, a, b, center, rivals) {
      prove not standing.has(said) and said.gives_way(protected)
      proof one_more_goes(self, done, statement, protected, standing, removed)
      removed.push(said)
    } else {
      proof statements_stay_true(trial)
      prove if said is :same(x, y) { not trial.are_separated(x, y) }
      prove not removed.has(said)
      proof one_more_stays(self, done, statement, protected, removed)
      standing.push(said)
    }
  }

  proof what_is_kept_can_stand(self, trial, center, statement, protected, standing)

  // The trial took the statements out of order, so it may give other reasons than it should.
  standing.push(statement)
  @corrected(standing, removed)
}

// It's refused if the statement contradicts those that can't give way.
fn Groups.start_trial(
  self,
  statement: Statement<K, L>,
  protected: [Statement<K, L>],
) -> Groups<K, L> fails Refusal<K, L> {
  proved require @conflict_with(statement) is not none
  claim never panics
  claim if fails Refusal(refusal) { @is_firm_refusal(refusal, statement, protected) }
  claim if succeeds {
    @knows_all(statement)
      and @keys.position(statement.subject()) is some(center)
      and @is_trial(result, center)
      and @has_firm_ones(result, statement, protected)
  }

  claim if succeeds {
    every said in result.statements {
      said == statement or (@statements.has(said) and not said.gives_way(protected))
    }
  }

  var trial = @firm_part(statement, protected)
  proof joins_nothing_new(self, trial)
  proof statements_stay_true(self)
  proof conflicts_name_known_keys(self, statement)
  proof conflict_is_the_usual_one(self, trial, statement, protected)
  trial.record(statement)
  trial
}

// Returns a collection of the restrictions and the protected merges. If separations are in the way
// of the statement, it has the oldest too, since a refusal needs just one to cite.
fn Groups.firm_part(
  self,
  statement: Statement<K, L>,
  protected: [Statement<K, L>],
) -> Groups<K, L> {
  claim never panics
  claim result.has_keys_of(self) and @is_firm_part(result, statement, protected)

  patterns = Patterns.of(protected)
  var firm = List<Statement<K, L>>()
  for done, said in @statements {
    invariant every it in firm { @statements.has(it) and not it.gives_way(protected) }
    invariant every at in 0..done {
      @statements[at] is :different(_, _)
        or @statements[at].gives_way(protected)
        or firm.has(@statements[at])
    }

    if said is :one_of(_, _) or (said is :same(_, _) and patterns.find(said) is not none) {
      firm.push(said)
    }
  }

  proof some_of_them_can_stand(self, firm)
  var groups = @rebuilt(firm)
  proof joins_nothing_new(self, groups)
  proof statements_stay_true(self)
  if statement is :same(a, b) and groups.first_separating(@statements, a, b) is some((x, y)) {
    groups.separate(x, y) catch _ { panic("no merge contradicts a standing separation") }
  }

  groups
}

// Returns the keys of the first of some statements that would separate two keys' groups.
fn Groups.first_separating(self, statements: [Statement<K, L>], a: K, b: K) -> (K, K)? {
  proved require every statement in statements { @knows_all(statement) }
  claim never panics
  claim if result is some((x, y)) { statements.has(:different(x, y)) and @straddle(x, y, a, b) }
  claim every statement in statements {
    if statement is :different(x, y) and @straddle(x, y, a, b) { result is not none }
  }

  (first, second) = (@root(a), @root(b))
  for statement in statements {
    if statement is :different(x, y) {
      ends = (@root(x), @root(y))
      if ends == (first, second) or ends == (second, first) { return (x, y) }
    }
  }

  none
}

fn Groups.rivals(self) -> Rivals {
  claim never panics
  claim @are_rivals(result, @statements.size)

  var rivals = List.filled(@keys.size, List<Size>())
  for done, statement in @statements {
    invariant @are_rivals(rivals, done)

    if statement is :different(a, b) {
      (first, second) = (@node(a), @node(b))
      rivals[first].push(second)
      rivals[second].push(first)
    }
  }

  rivals
}

// Takes one of this collection's merges into a trial, or returns false if it doesn't fit. The
// center is a node of the overruling statement.
fn Groups.admit(self, edit trial: Groups<K, L>, a: K, b: K, center: Size, rivals: Rivals) -> Bool {
  proved require @knows(a) and @are_together(a, b)
  proved require @is_trial(trial, center) and @are_rivals(rivals, @statements.size)
  claim never panics
  claim @is_trial(trial, center) and trial.builds_on(old trial)
  claim if result { trial.are_together(a, b) } else { trial.are_separated(a, b) }
  claim every world: World<K, L> {
    if world.bears_out_all((old trial).statements) and @separations_hold(world) {
      if result {
        if world.agrees(a, b) { world.bears_out_all(trial.statements) }
      } else {
        not world.agrees(a, b) and world.bears_out_all(trial.statements)
      }
    }
  }

  proof same_keys_have_same_nodes(trial, self)
  proof answers_hold(trial)
  first = trial.partition.root(@node(a))
  second = trial.partition.root(@node(b))
  if first == second { return true }
  if trial.separations.between(first, second) is not none { return false }

  central = trial.partition.root(center)
  has_rival = (first == central and trial.has_rival_in(second, central, rivals))
    or (second == central and trial.has_rival_in(first, central, rivals))
  proof rivals_tell_separations(self, trial, a, b, center, rivals)
  prove has_rival
    == any said in @statements { said is :different(x, y) and trial.straddle(x, y, a, b) }
  if not has_rival and trial.try_join(a, b) is none { return true }

  // A group either joins the center's or is separated from it, so each is searched just once.
  trial.separate(a, b) catch _ { panic("two groups can be separated") }
  false
}

// Says whether a node in the first root's group has a rival in the second's.
fn Groups.has_rival_in(self, first: Size, second: Size, rivals: Rivals) -> Bool {
  proved require first < @keys.size
    and @partition.roots[first] == first
    and rivals.size == @keys.size
  proved require every nodes in rivals {
    every rival in nodes { rival < @keys.size }
  }

  claim never panics
  claim result == @links_rivals(first, second, rivals)

  members = @partition.members(first)
  for done, node in members {
    invariant every at in 0..done {
      every rival in rivals[members[at]] { @partition.roots.get(rival) != second }
    }

    for rival in rivals[node] {
      if @partition.root(rival) == second { return true }
    }
  }

  prove every node in 0..@keys.size {
    if @partition.roots[node] == first { members.has(node) }
  }

  false
}
