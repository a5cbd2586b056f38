// The words that the claims on Groups use. None of this is compiled.
part of apart

// Two keys are in one group.
pub spec fn Groups.are_together(self, a: K, b: K) -> Bool {
  a == b or (@group(a) is not none and @group(a) == @group(b))
}

pub spec fn Groups.has_groups_of(self, other: Groups<K, L>) -> Bool {
  every a: K, b: K { @are_together(a, b) == other.are_together(a, b) }
}

// One of x and y is in a's group, and the other is in b's.
pub spec fn Groups.straddle(self, x: K, y: K, a: K, b: K) -> Bool {
  (@are_together(x, a) and @are_together(y, b)) or (@are_together(x, b) and @are_together(y, a))
}

// Some key in a's group was said to differ from some key in b's.
pub spec fn Groups.are_separated(self, a: K, b: K) -> Bool {
  any statement in @statements { statement is :different(x, y) and @straddle(x, y, a, b) }
}

// Every restriction on a key's group names this label.
pub spec fn Groups.may_take(self, key: K, label: L) -> Bool {
  every statement in @statements {
    if statement is :one_of(other, labels) and @are_together(key, other) { labels.has(label) }
  }
}

pub spec fn Groups.share_a_label(self, a: K, b: K) -> Bool {
  any label: L { @may_take(a, label) and @may_take(b, label) }
}

pub spec fn Groups.is_undecided(self, a: K, b: K) -> Bool {
  not @are_together(a, b) and not @are_separated(a, b) and @share_a_label(a, b)
}

// The key has been added, or named by a statement.
pub spec fn Groups.knows(self, key: K) -> Bool { @keys.has(key) }

pub spec fn Groups.knows_keys_of(self, other: Groups<K, L>) -> Bool {
  every key: K {
    if other.knows(key) { @knows(key) }
  }
}

// Whatever has happened since, every accepted statement is still true, and its keys are known.
pub proof fn statements_stay_true<K: Key + Copy + Owned, L: Key + Copy + Owned>(
  groups: Groups<K, L>,
) {
  claim every statement in groups.statements {
    match statement {
      :same(a, b) => groups.are_together(a, b) and groups.knows(a) and groups.knows(b)
      :different(a, b) => not groups.are_together(a, b) and groups.knows(a) and groups.knows(b)
      :one_of(key, labels) => groups.knows(key)
        and any label in labels { groups.may_take(key, label) }
    }
  }
}

// A way that things could really be: for each key, the number of the thing that it stands for, and
// that thing's label. It has nothing to do with how a Groups is stored.
pub spec data World<K: Key + Copy + Owned, L: Key + Copy + Owned> { things: SpecMap<K, (Int, L)> }

pub spec fn World.bears_out(self, statement: Statement<K, L>) -> Bool {
  match statement {
    :same(a, b) => @agrees(a, b)
    :different(a, b) => not @agrees(a, b)
    :one_of(key, labels) => @things.get(key) is some(thing) and labels.has(thing.1)
  }
}

pub spec fn World.agrees(self, a: K, b: K) -> Bool { @things.get(a) == @things.get(b) }

// The reasons are statements that were accepted, and wherever they're all true, this one is false.
pub spec fn Groups.disproves(self, reasons: [Statement<K, L>], statement: Statement<K, L>) -> Bool {
  (every reason in reasons { @statements.has(reason) }) and every world: World<K, L> {
    if every reason in reasons { world.bears_out(reason) } { not world.bears_out(statement) }
  }
}

// Every cited statement is true in this world.
spec fn Groups.hold_in(self, cited: Cited, world: World<K, L>) -> Bool {
  every number in cited {
    number < @statements.size and world.bears_out(@statements[number])
  }
}

// Wherever the cited statements are all true, this one is false.
spec fn Groups.rules_out(self, cited: Cited, statement: Statement<K, L>) -> Bool {
  every world: World<K, L> {
    if @hold_in(cited, world) { not world.bears_out(statement) }
  }
}

// The root of a key's group, or none if the key is unknown.
spec fn Groups.group(self, key: K) -> Size? { @partition.roots.get(try @keys.position(key)) }

// The tables have what a statement says.
spec fn Groups.has_applied(self, statement: Statement<K, L>) -> Bool {
  match statement {
    :same(a, b) => @group(a) is not none and @group(a) == @group(b)
    :different(a, b) => @group(a) is some(first)
      and @group(b) is some(second)
      and @separations.entry(first, second) is not none
    :one_of(key, labels) => @group(key) is some(group)
      and every label: L { labels.has(label) or @labels.blame(group, label) is not none }
  }
}

// The statement with this number is a separation of these two groups.
spec fn Groups.separates(self, number: Size, first: Size, second: Size) -> Bool {
  number < @statements.size
    and @statements[number] is :different(a, b)
    and ((@group(a) == first and @group(b) == second)
      or (@group(a) == second and @group(b) == first))
}

// The statement with this number is a restriction on this group, and doesn't name the label.
spec fn Groups.excludes(self, number: Size, group: Size, label: L) -> Bool {
  number < @statements.size
    and @statements[number] is :one_of(key, labels)
    and @group(key) == group
    and not labels.has(label)
}

spec fn Groups.omits(self, number: Size, label: L) -> Bool {
  number < @statements.size and @statements[number] is :one_of(_, labels) and not labels.has(label)
}

// A link's statement is a merge of its two ends.
spec fn Groups.was_said(self, link: Link) -> Bool {
  link.statement < @statements.size
    and @statements[link.statement] is :same(a, b)
    and ((@keys.position(a) == link.start and @keys.position(b) == link.end)
      or (@keys.position(a) == link.end and @keys.position(b) == link.start))
}

proof fn shared_label_is_in_tables<K: Key + Copy + Owned, L: Key + Copy + Owned>(
  groups: Groups<K, L>,
  a: K,
  b: K,
) {
  claim every key: K, label: L {
    groups.may_take(key, label)
      == not (groups.group(key) is some(group) and groups.labels.blame(group, label) is not none)
  }

  claim if groups.group(a) is some(first) and groups.group(b) is some(second) {
    groups.share_a_label(a, b) == any label: L {
      groups.labels.blame(first, label) is none and groups.labels.blame(second, label) is none
    }
  } else {
    groups.share_a_label(a, b)
  }

  claim if groups.are_together(a, b) { groups.share_a_label(a, b) }
}

// The groups with these roots are undecided.
spec fn Groups.is_open(self, first: Size, second: Size) -> Bool {
  first != second and @separations.entry(first, second) is none and any label: L {
    @labels.blame(first, label) is none and @labels.blame(second, label) is none
  }
}

// The pair has a key from each of these groups.
spec fn Groups.names(self, pair: (K, K), first: Size?, second: Size?) -> Bool {
  (@group(pair.0) == first and @group(pair.1) == second)
    or (@group(pair.0) == second and @group(pair.1) == first)
}

spec fn Groups.lists(self, pairs: [(K, K)], first: Size, second: Size) -> Bool {
  any pair in pairs { @names(pair, first, second) }
}

// The key's group is one of those that the map has.
spec fn Groups.is_among(self, key: K, by_root: Map<Size, Size>) -> Bool {
  @group(key) is some(root) and by_root.has(root)
}

spec fn Groups.lists_all_among(self, pairs: [(K, K)], by_root: Map<Size, Size>) -> Bool {
  every first: Size, second: Size {
    if by_root.has(first) and by_root.has(second) and @is_open(first, second) {
      @lists(pairs, first, second)
    }
  }
}

spec fn Groups.are_open_and_distinct(self, pairs: [(K, K)]) -> Bool {
  (every pair in pairs {
    @group(pair.0) is some(first) and @group(pair.1) is some(second) and @is_open(first, second)
  })
    and every later in 0..pairs.size {
      every at in 0..later {
        not @names(pairs[at], @group(pairs[later].0), @group(pairs[later].1))
      }
    }
}

proof fn undecided_is_in_tables<K: Key + Copy + Owned, L: Key + Copy + Owned>(
  groups: Groups<K, L>,
) {
  claim every a: K, b: K {
    if groups.group(a) is some(first) and groups.group(b) is some(second) {
      groups.is_undecided(a, b) == groups.is_open(first, second)
    }
  } by {
    shared_label_is_in_tables(groups, a, b)
  }
}
