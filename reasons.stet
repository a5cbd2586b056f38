// Finds the statements behind an answer or a refusal.
part of apart

// The numbers of some statements, in the order in which to read them.
type Cited = Set<Size>

fn Groups.refusal(
  self,
  take statement: Statement<K, L>,
  conflict: Conflict,
  cited: Cited,
) -> Refusal<K, L> {
  proved require @has_numbers(cited)
  claim if @contradict(cited, old statement) { @disproves(result.because, old statement) }

  Refusal { statement, conflict, because: @quote(cited) }
}

fn Groups.quote(self, cited: Cited) -> List<Statement<K, L>> {
  proved require @has_numbers(cited)
  claim never panics
  claim every reason in result { @statements.has(reason) }
  claim every world: World<K, L> {
    if every reason in result { world.bears_out(reason) } { @hold_in(cited, world) }
  }

  cited.map(number => @statements[number])
}

fn Groups.sameness_reasons(self, a: K, b: K) -> Cited {
  proved require @are_together(a, b)
  claim @contradict(result, :different(a, b))
  claim @has_numbers(result)

  var cited = Cited()
  @cite_merges(edit cited, a, b)
  cited
}

fn Groups.obstacle_reasons(self, obstacle: Obstacle, a: K, b: K) -> Cited {
  proved require @is_obstacle(obstacle, a, b)
  claim never panics
  claim @contradict(result, :same(a, b))
  claim @has_numbers(result)

  match obstacle {
    :separation(number) => @separation_reasons(number, a, b)
    :no_shared_label => @clash_reasons(a, b)
  }
}

// Cites the given separation, and the merges that carry it over to a and b.
fn Groups.separation_reasons(self, number: Size, a: K, b: K) -> Cited {
  proved require number < @statements.size
    and @statements[number] is :different(x, y)
    and @straddle(x, y, a, b)
  claim never panics
  claim @contradict(result, :same(a, b))
  claim @has_numbers(result)

  :different(left, right) = @statements[number] else panic("only a separation separates groups")
  (near, far) = if @are_same(a, left) { (left, right) } else { (right, left) }
  var cited = Cited()
  @cite_merges(edit cited, a, near)
  spec before = cited
  cited.add(number)
  @cite_merges(edit cited, far, b)
  prove every world: World<K, L> {
    if @hold_in(cited, world) { @hold_in(before, world) and not world.agrees(left, right) }
  }

  cited
}

// Cites restrictions that leave two keys' groups with no label in common.
fn Groups.clash_reasons(self, a: K, b: K) -> Cited {
  proved require not @share_a_label(a, b)
  claim never panics
  claim @contradict(result, :same(a, b))
  claim @are_about(result, [a, b])

  proof shared_label_is_in_tables(self, a, b)
  numbers = @labels.behind_clash(@partition.root(@node(a)), @partition.root(@node(b)))
  @restriction_reasons(numbers, :any_label, a, b)
}

// Cites restrictions that keep a key's group from taking any of some labels.
fn Groups.exclusion_reasons(self, key: K, labels: [L]) -> Cited {
  proved require every label in labels { not @may_take(key, label) }
  claim never panics
  claim @contradict(result, :one_of(key, labels))
  claim @are_about(result, [key])

  if labels.is_empty() { return Cited() }
  proof shared_label_is_in_tables(self, key, key)
  numbers = @labels.ruling_out(@partition.root(@node(key)), labels)
  wanted: Choice<L> = :only(Set.of(labels))
  prove wanted.has(labels[0])
  prove every label in labels {
    any number in numbers { @omits(number, label) }
  }

  prove @omit_all(numbers, wanted)
  @restriction_reasons(numbers, wanted, key, key)
}

// Of some restrictions that rule out the wanted labels, cites the ones that are needed, and the
// merges that carry each over to a or b.
fn Groups.restriction_reasons(self, numbers: [Size], wanted: Choice<L>, a: K, b: K) -> Cited {
  proved require every number in numbers {
    @restricts(number, @group(a)) or @restricts(number, @group(b))
  }

  claim never panics
  claim every world: World<K, L> {
    if @omit_all(numbers, wanted) and @hold_in(result, world) and world.agrees(a, b) {
      world.things.get(a) is some(thing) and not wanted.has(thing.1)
    }
  }

  claim @are_about(result, [a, b])

  distinct = Set.of(numbers).into_list()
  lists = distinct.map(number => @restriction(number).1)
  prove every number in numbers { distinct.has(number) }
  prove every at, number in distinct {
    number < @statements.size and @statements[number] is :one_of(_, labels) and labels == lists[at]
  }

  prove every number in numbers {
    every label: L {
      if @omits(number, label) {
        any labels in lists { not labels.has(label) }
      }
    }
  }

  prove if @omit_all(numbers, wanted) { clash.rules_out(lists, wanted) }
  needed = clash.needed(lists, wanted)
  var cited = Cited(), trail = Trail()
  for done, at in needed {
    invariant @are_about(cited, [a, b]) and @partition.is_trail(trail)
    invariant every world: World<K, L> {
      if @hold_in(cited, world) and world.agrees(a, b) { @all_agree(trail, a, world) }
    }

    invariant every world: World<K, L> {
      if @hold_in(cited, world) and world.agrees(a, b) {
        every earlier in 0..done {
          world.things.get(a) is some(thing) and lists[needed[earlier]].has(thing.1)
        }
      }
    }

    spec before = cited
    (key, _) = @restriction(distinct[at])
    @cite_further_merges(edit cited, edit trail, if @are_same(a, key) { a } else { b }, key)
    cited.add(distinct[at])
    prove every world: World<K, L> {
      if @hold_in(cited, world) { @hold_in(before, world) }
    }
  }

  cited
}

fn Groups.restriction(self, number: Size) -> (K, List<L>) {
  proved require number < @statements.size and @statements[number] is :one_of(_, _)
  claim never panics

  :one_of(key, labels) = @statements[number] else panic("only a restriction rules out a label")
  (key, labels)
}

// Cites the merges that lead from one key to another in its group.
fn Groups.cite_merges(self, edit cited: Cited, start: K, end: K) {
  proved require @are_together(start, end)
  claim never panics
  claim every number in old cited { cited.has(number) }
  claim if @has_numbers(old cited) { @has_numbers(cited) }
  claim every world: World<K, L> {
    if @hold_in(cited, world) { world.agrees(start, end) }
  }

  if start == end { return }
  chain = @partition.chain(@node(start), @node(end))
  for at, link in chain {
    invariant every number in old cited { cited.has(number) }
    invariant if @has_numbers(old cited) { @has_numbers(cited) }
    invariant every world: World<K, L> {
      if @hold_in(cited, world) and at > 0 { world.agrees(start, @keys.key_at(chain[at - 1].end)) }
    }

    cited.add(link.statement)
  }
}

// Like `cite_merges`, but skips those that earlier calls with this trail have cited.
fn Groups.cite_further_merges(self, edit cited: Cited, edit trail: Trail, start: K, end: K) {
  proved require @knows(end) and @are_together(start, end) and @partition.is_trail(trail)
  claim never panics
  claim @partition.is_trail(trail)
  claim every number in old cited { cited.has(number) }
  claim every number in cited { (old cited).has(number) or @is_about(number, start) }
  claim every world: World<K, L> {
    if @hold_in(cited, world) and @all_agree(old trail, start, world) {
      world.agrees(start, end) and @all_agree(trail, start, world)
    }
  }

  fork = @partition.fork(trail, @node(start), @node(end))
  chain = @partition.chain(fork, @node(end))
  for at, link in chain {
    invariant every number in cited { (old cited).has(number) or @is_about(number, start) }
    invariant at == 0 or @partition.are_joined(fork, chain[at - 1].end)
    invariant every world: World<K, L> {
      if @hold_in(cited, world) and @all_agree(old trail, start, world) {
        world.agrees(start, @keys.key_at(if at == 0 { fork } else { chain[at - 1].end }))
          and @all_agree(trail, start, world)
      }
    }

    cited.add(link.statement)
    @partition.mark(edit trail, link.end)
  }
}
