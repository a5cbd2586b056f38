// Decides which merges fit with an overruling statement.
//
// The trial is a collection that starts with the statement, the restrictions and the protected
// merges, and takes the other merges one at a time. It leaves out the separations, since moving
// them at each join can take far longer than it took to record them. They all held before, so one
// can only be in the way of a merge with the statement's own group, and is looked up just for
// those.
part of apart

// For each node, the nodes that it was said to differ from.
type Rivals = List<List<Size>>

fn Groups.overruled(
  self,
  statement: Statement<K, L>,
  protected: [Statement<K, L>],
) -> Corrected<K, L> fails Refusal<K, L> {
  var trial = @start_trial(statement, protected)
  rivals = @rivals()
  center = trial.node(statement.first_key())
  var standing = List<Statement<K, L>>(), removed = List<Statement<K, L>>()
  for said in @statements {
    if said is :same(a, b) and not trial.admit(a, b, center, rivals) {
      removed.push(said)
    } else {
      standing.push(said)
    }
  }

  // The trial took the statements out of order, so it may give other reasons than it should.
  standing.push(statement)
  @corrected(standing, removed)
}

// It's refused if the statement contradicts those that can't give way.
fn Groups.start_trial(
  self,
  statement: Statement<K, L>,
  protected: [Statement<K, L>],
) -> Groups<K, L> fails Refusal<K, L> {
  patterns = Patterns.of(protected)
  var trial = @rebuilt(@statements.filter(said => match said {
    :same(_, _) => patterns.find(said) is not none
    :different(_, _) => false
    :one_of(_, _) => true
  }))

  // A refusal needs just one separation to cite.
  if statement is :same(a, b) and trial.first_separating(@statements, a, b) is some(separation) {
    trial.record(separation) catch _ { panic("no merge contradicts a standing separation") }
  }

  trial.record(statement)
  trial
}

// Returns the first of some statements that would separate two keys' groups, if any would.
fn Groups.first_separating(self, statements: [Statement<K, L>], a: K, b: K) -> Statement<K, L>? {
  (first, second) = (@root(a), @root(b))
  for statement in statements {
    if statement is :different(x, y) {
      ends = (@root(x), @root(y))
      if ends == (first, second) or ends == (second, first) { return statement }
    }
  }

  none
}

fn Groups.rivals(self) -> Rivals {
  var rivals = List.filled(@keys.size, List<Size>())
  for statement in @statements {
    if statement is :different(a, b) {
      (first, second) = (@node(a), @node(b))
      rivals[first].push(second)
      rivals[second].push(first)
    }
  }

  rivals
}

// Joins two known keys' groups in a trial, or returns false if they're different. The center is a
// node of the overruling statement.
fn Groups.admit(edit self, a: K, b: K, center: Size, rivals: Rivals) -> Bool {
  first = @partition.root(@node(a))
  second = @partition.root(@node(b))
  if first == second { return true }
  if @separations.between(first, second) is not none { return false }

  central = @partition.root(center)
  has_rival = (first == central and @has_rival_in(second, central, rivals))
    or (second == central and @has_rival_in(first, central, rivals))
  if not has_rival and @try_join(a, b) { return true }

  // A group either joins the center's or is separated from it, so each is searched just once.
  @separate(a, b) catch _ { panic("two groups can be separated") }
  false
}

// Says whether a node in the first root's group has a rival in the second's.
fn Groups.has_rival_in(self, first: Size, second: Size, rivals: Rivals) -> Bool {
  @partition.members(first).any(node => rivals[node].any(rival => @partition.root(rival) == second))
}

fn Statement.first_key(self) -> read K {
  match self {
    :same(key, _) | :different(key, _) | :one_of(key, _) => key
  }
}
