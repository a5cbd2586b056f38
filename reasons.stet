// Finds the statements behind an answer or a refusal.
part of apart

// The numbers of some statements, in the order in which to read them.
type Cited = Set<Size>

fn Groups.refusal(
  self,
  take statement: Statement<K, L>,
  conflict: Conflict,
  cited: Cited,
) -> Refusal<K, L> {
  Refusal { statement, conflict, because: @quote(cited) }
}

fn Groups.quote(self, cited: Cited) -> List<Statement<K, L>> {
  cited.map(number => @statements[number])
}

fn Groups.sameness_reasons(self, a: K, b: K) -> Cited {
  var cited = Cited()
  @cite_merges(edit cited, a, b)
  cited
}

// Cites the given separation, and the merges that carry it over to a and b.
fn Groups.separation_reasons(self, number: Size, a: K, b: K) -> Cited {
  :different(left, right) = @statements[number] else panic("only a separation separates groups")
  (near, far) = if @are_same(a, left) { (left, right) } else { (right, left) }
  var cited = Cited()
  @cite_merges(edit cited, a, near)
  cited.add(number)
  @cite_merges(edit cited, far, b)
  cited
}

// Cites restrictions that leave two keys' groups with no label in common.
fn Groups.clash_reasons(self, a: K, b: K) -> Cited {
  numbers = @labels.behind_clash(@partition.root(@node(a)), @partition.root(@node(b)))
  @restriction_reasons(numbers, :any_label, a, b)
}

// Cites restrictions that keep a key's group from taking any of some labels.
fn Groups.exclusion_reasons(self, key: K, labels: [L]) -> Cited {
  if labels.is_empty() { return Cited() }
  numbers = @labels.ruling_out(@partition.root(@node(key)), labels)
  @restriction_reasons(numbers, :only(Set.of(labels)), key, key)
}

// Of some restrictions that rule out the wanted labels, cites the ones that are needed, and the
// merges that carry each over to a or b.
fn Groups.restriction_reasons(self, numbers: [Size], wanted: Choice<L>, a: K, b: K) -> Cited {
  distinct = Set.of(numbers).into_list()
  var cited = Cited()
  for at in clash.needed(distinct.map(number => @restriction(number).1), wanted) {
    (key, _) = @restriction(distinct[at])
    @cite_merges(edit cited, if @are_same(a, key) { a } else { b }, key)
    cited.add(distinct[at])
  }

  cited
}

fn Groups.restriction(self, number: Size) -> (K, List<L>) {
  :one_of(key, labels) = @statements[number] else panic("only a restriction rules out a label")
  (key, labels)
}

// Cites the merges that lead from one key to another in its group.
fn Groups.cite_merges(self, edit cited: Cited, start: K, end: K) {
  if start == end { return }
  for link in @partition.chain(@node(start), @node(end)) { cited.add(link.statement) }
}
