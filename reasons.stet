// Finds the statements behind an answer or a refusal.
part of apart

// The numbers of some statements, in the order in which to read them.
type Cited = Set<Size>

fn Groups.refusal(
  self,
  take statement: Statement<K>,
  conflict: Conflict,
  cited: Cited,
) -> Refusal<K> {
  Refusal { statement, conflict, because: @quote(cited) }
}

fn Groups.quote(self, cited: Cited) -> List<Statement<K>> {
  cited.map(number => @statements[number])
}

fn Groups.sameness_reasons(self, a: read K, b: read K) -> Cited {
  var cited = Cited()
  @cite_merges(edit cited, a, b)
  cited
}

// Cites the given separation, and the merges that carry it over to a and b.
fn Groups.separation_reasons(self, number: Size, a: read K, b: read K) -> Cited {
  :different(left, right) = @statements[number] else panic("only a separation separates groups")
  (near, far) = if @are_same(a, left) { (left, right) } else { (right, left) }
  var cited = Cited()
  @cite_merges(edit cited, a, near)
  cited.add(number)
  @cite_merges(edit cited, far, b)
  cited
}

// Cites the merges that lead from one key to another in its group.
fn Groups.cite_merges(self, edit cited: Cited, start: read K, end: read K) {
  if start == end { return }
  for link in @partition.chain(@node(start), @node(end)) { cited.add(link.statement) }
}
