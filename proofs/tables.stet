// Ties the words in rules.stet to the tables that a Groups keeps. None of this is compiled.
//
// Keep `proved require` off this package's `pub` functions, and make one that needs it `internal`.
// Otherwise each importer would have to prove it again for their own types of keys and labels,
// which is slow and can fail.
part of apart

// Every cited statement is true in this world.
spec fn Groups.hold_in(self, cited: Cited, world: World<K, L>) -> Bool {
  every number in cited {
    number < @statements.size and world.bears_out(@statements[number])
  }
}

// Wherever the cited statements are all true, this one is false.
spec fn Groups.rules_out(self, cited: Cited, statement: Statement<K, L>) -> Bool {
  every world: World<K, L> {
    if @hold_in(cited, world) { not world.bears_out(statement) }
  }
}

// The root of a key's group, or none if the key is unknown.
spec fn Groups.group(self, key: K) -> Size? { @partition.roots.get(try @keys.position(key)) }

// The tables have what a statement says.
spec fn Groups.has_applied(self, statement: Statement<K, L>) -> Bool {
  match statement {
    :same(a, b) => @group(a) is not none and @group(a) == @group(b)
    :different(a, b) => @group(a) is some(first)
      and @group(b) is some(second)
      and @separations.entry(first, second) is not none
    :one_of(key, labels) => @group(key) is some(group)
      and every label: L { labels.has(label) or @labels.blame(group, label) is not none }
  }
}

// The statement with this number is a separation of these two groups.
spec fn Groups.separates(self, number: Size, first: Size, second: Size) -> Bool {
  number < @statements.size
    and @statements[number] is :different(a, b)
    and ((@group(a) == first and @group(b) == second)
      or (@group(a) == second and @group(b) == first))
}

// The statement with this number is a restriction on this group, and doesn't name the label.
spec fn Groups.excludes(self, number: Size, group: Size, label: L) -> Bool {
  number < @statements.size
    and @statements[number] is :one_of(key, labels)
    and @group(key) == group
    and not labels.has(label)
}

spec fn Groups.restricts(self, number: Size, group: Size?) -> Bool {
  number < @statements.size and @statements[number] is :one_of(key, _) and @group(key) == group
}

spec fn Groups.has_numbers(self, cited: Cited) -> Bool {
  every number in cited { number < @statements.size }
}

spec fn Groups.omits(self, number: Size, label: L) -> Bool {
  number < @statements.size and @statements[number] is :one_of(_, labels) and not labels.has(label)
}

// Some label is wanted, and each one that is wanted is missing from one of these restrictions.
spec fn Groups.omit_all(self, numbers: [Size], wanted: Choice<L>) -> Bool {
  (any label: L { wanted.has(label) }) and every label: L {
    if wanted.has(label) {
      any number in numbers { @omits(number, label) }
    }
  }
}

// A link's statement is a merge of its two ends.
spec fn Groups.was_said(self, link: Link) -> Bool {
  link.statement < @statements.size
    and @statements[link.statement] is :same(a, b)
    and ((@keys.position(a) == link.start and @keys.position(b) == link.end)
      or (@keys.position(a) == link.end and @keys.position(b) == link.start))
}

proof fn shared_label_is_in_tables<K: Key + Copy + Owned, L: Key + Copy + Owned>(
  groups: Groups<K, L>,
  a: K,
  b: K,
) {
  claim every key: K, label: L {
    groups.may_take(key, label)
      == not (groups.group(key) is some(group) and groups.labels.blame(group, label) is not none)
  }

  claim if groups.group(a) is some(first) and groups.group(b) is some(second) {
    groups.share_a_label(a, b) == any label: L {
      groups.labels.blame(first, label) is none and groups.labels.blame(second, label) is none
    }
  } else {
    groups.share_a_label(a, b)
  }

  claim if groups.are_together(a, b) { groups.share_a_label(a, b) }
}

// The groups with these roots are undecided.
spec fn Groups.is_open(self, first: Size, second: Size) -> Bool {
  first != second and @separations.entry(first, second) is none and any label: L {
    @labels.blame(first, label) is none and @labels.blame(second, label) is none
  }
}

// The pair has a key from each of these groups.
spec fn Groups.names(self, pair: (K, K), first: Size?, second: Size?) -> Bool {
  (@group(pair.0) == first and @group(pair.1) == second)
    or (@group(pair.0) == second and @group(pair.1) == first)
}

spec fn Groups.lists(self, pairs: [(K, K)], first: Size, second: Size) -> Bool {
  any pair in pairs { @names(pair, first, second) }
}

// The key's group is one of those that the map has.
spec fn Groups.is_among(self, key: K, by_root: Map<Size, Size>) -> Bool {
  @group(key) is some(root) and by_root.has(root)
}

spec fn Groups.lists_all_among(self, pairs: [(K, K)], by_root: Map<Size, Size>) -> Bool {
  every first: Size, second: Size {
    if by_root.has(first) and by_root.has(second) and @is_open(first, second) {
      @lists(pairs, first, second)
    }
  }
}

spec fn Groups.are_open_and_distinct(self, pairs: [(K, K)]) -> Bool {
  (every pair in pairs {
    @group(pair.0) is some(first) and @group(pair.1) is some(second) and @is_open(first, second)
  })
    and every later in 0..pairs.size {
      every at in 0..later {
        not @names(pairs[at], @group(pairs[later].0), @group(pairs[later].1))
      }
    }
}

proof fn undecided_is_in_tables<K: Key + Copy + Owned, L: Key + Copy + Owned>(
  groups: Groups<K, L>,
) {
  claim every a: K, b: K {
    if groups.group(a) is some(first) and groups.group(b) is some(second) {
      groups.is_undecided(a, b) == groups.is_open(first, second)
    }
  } by {
    shared_label_is_in_tables(groups, a, b)
  }
}

// The list has just those of the first `count` keys that are in the group with this root.
spec fn Groups.lists_members(self, keys: [K], root: Size, count: Int) -> Bool {
  every key: K {
    keys.has(key) == (@keys.position(key) is some(node) and node < count and @group(key) == root)
  }
}

// Each of the map's nodes is the oldest of its group, and they come oldest first.
spec fn Groups.has_oldest_in_order(self, by_root: Map<Size, Size>) -> Bool {
  (every _, node in by_root { node < @keys.size and @is_oldest(@keys.key_at(node)) })
    and every later in 0..by_root.size {
      every at in 0..later { by_root.value_at(at) < by_root.value_at(later) }
    }
}

// The pair comes before any that has one of the map's nodes as its older key, and this newer one.
spec fn Groups.precedes(self, pair: (K, K), by_root: SpecMap<Size, Size>, newer: Size) -> Bool {
  @keys.position(pair.0) is some(first)
    and @keys.position(pair.1) is some(second)
    and (second < newer or (second == newer and every _, older in by_root { first < older }))
}
