// Ties the words in rules.stet to the tables that a Groups keeps. None of this is compiled.
//
// Keep `proved require` off this package's `pub` functions, and make one that needs it `internal`.
// Otherwise each importer would have to prove it again for their own types of keys and labels,
// which is slow and can fail.
part of apart

// Every cited statement is true in this world.
spec fn Groups.hold_in(self, cited: Cited, world: World<K, L>) -> Bool {
  every number in cited {
    number < @statements.size and world.bears_out(@statements[number])
  }
}

// Wherever the cited statements are all true, this one is false.
spec fn Groups.rules_out(self, cited: Cited, statement: Statement<K, L>) -> Bool {
  every world: World<K, L> {
    if @hold_in(cited, world) { not world.bears_out(statement) }
  }
}

// In this world, every key on the trail is the same as this one.
spec fn Groups.all_agree(self, trail: Trail, key: K, world: World<K, L>) -> Bool {
  every node in 0..@keys.size {
    if trail.has(node) { world.agrees(key, @keys.key_at(node)) }
  }
}

// The root of a key's group, or none if the key is unknown.
spec fn Groups.group(self, key: K) -> Size? { @partition.roots.get(try @keys.position(key)) }

// The tables have what a statement says.
spec fn Groups.has_applied(self, statement: Statement<K, L>) -> Bool {
  match statement {
    :same(a, b) => @group(a) is not none and @group(a) == @group(b)
    :different(a, b) => @group(a) is some(first)
      and @group(b) is some(second)
      and @separations.entry(first, second) is not none
    :one_of(key, labels) => @group(key) is some(group)
      and every label: L { labels.has(label) or @labels.blame(group, label) is not none }
  }
}

// The statement with this number is a separation of these two groups.
spec fn Groups.separates(self, number: Size, first: Size, second: Size) -> Bool {
  number < @statements.size
    and @statements[number] is :different(a, b)
    and ((@group(a) == first and @group(b) == second)
      or (@group(a) == second and @group(b) == first))
}

// The statement with this number is a restriction on this group, and doesn't name the label.
spec fn Groups.excludes(self, number: Size, group: Size, label: L) -> Bool {
  number < @statements.size
    and @statements[number] is :one_of(key, labels)
    and @group(key) == group
    and not labels.has(label)
}

spec fn Groups.restricts(self, number: Size, group: Size?) -> Bool {
  number < @statements.size and @statements[number] is :one_of(key, _) and @group(key) == group
}

spec fn Groups.has_numbers(self, cited: Cited) -> Bool {
  every number in cited { number < @statements.size }
}

// Each cited statement is about the group of one of these keys.
spec fn Groups.are_about(self, cited: Cited, keys: [K]) -> Bool {
  every number in cited {
    any key in keys { @is_about(number, key) }
  }
}

spec fn Groups.is_about(self, number: Size, key: K) -> Bool {
  number < @statements.size and @are_together(@statements[number].subject(), key)
}

spec fn Groups.omits(self, number: Size, label: L) -> Bool {
  number < @statements.size and @statements[number] is :one_of(_, labels) and not labels.has(label)
}

// Some label is wanted, and each one that is wanted is missing from one of these restrictions.
spec fn Groups.omit_all(self, numbers: [Size], wanted: Choice<L>) -> Bool {
  (any label: L { wanted.has(label) }) and every label: L {
    if wanted.has(label) {
      any number in numbers { @omits(number, label) }
    }
  }
}

// A link's statement is a merge of its two ends.
spec fn Groups.was_said(self, link: Link) -> Bool {
  link.statement < @statements.size
    and @statements[link.statement] is :same(a, b)
    and ((@keys.position(a) == link.start and @keys.position(b) == link.end)
      or (@keys.position(a) == link.end and @keys.position(b) == link.start))
}

// The obstacle keeps two keys' groups apart. Their labels only count if they aren't separated.
spec fn Groups.is_obstacle(self, obstacle: Obstacle, a: K, b: K) -> Bool {
  match obstacle {
    :separation(number) => number < @statements.size
      and @statements[number] is :different(x, y)
      and @straddle(x, y, a, b)
    :no_shared_label => not @are_separated(a, b) and not @share_a_label(a, b)
  }
}

proof fn shared_label_is_in_tables<K: Key + Copy + Owned, L: Key + Copy + Owned>(
  groups: Groups<K, L>,
  a: K,
  b: K,
) {
  claim every key: K, label: L {
    groups.may_take(key, label)
      == not (groups.group(key) is some(group) and groups.labels.blame(group, label) is not none)
  }

  claim if groups.group(a) is some(first) and groups.group(b) is some(second) {
    groups.share_a_label(a, b) == any label: L {
      groups.labels.blame(first, label) is none and groups.labels.blame(second, label) is none
    }
  } else {
    groups.share_a_label(a, b)
  }

  claim if groups.are_together(a, b) { groups.share_a_label(a, b) }
}

// The groups with these roots are undecided.
spec fn Groups.is_open(self, first: Size, second: Size) -> Bool {
  first != second and @separations.entry(first, second) is none and any label: L {
    @labels.blame(first, label) is none and @labels.blame(second, label) is none
  }
}

proof fn undecided_is_in_tables<K: Key + Copy + Owned, L: Key + Copy + Owned>(
  groups: Groups<K, L>,
) {
  claim every a: K, b: K {
    if groups.group(a) is some(first) and groups.group(b) is some(second) {
      groups.is_undecided(a, b) == groups.is_open(first, second)
    }
  } by {
    shared_label_is_in_tables(groups, a, b)
  }
}

// The list has just those of the first `count` keys that are in the group with this root.
spec fn Groups.lists_members(self, keys: [K], root: Size, count: Int) -> Bool {
  every key: K {
    keys.has(key) == (@keys.position(key) is some(node) and node < count and @group(key) == root)
  }
}

// No earlier node is in this one's group.
spec fn Groups.is_first(self, node: Size) -> Bool {
  node < @keys.size
    and every earlier in 0..node { @partition.roots[earlier] != @partition.roots[node] }
}

// The map has the root and the first node of each group that starts before `end`, in order.
spec fn Groups.has_seen(self, seen: Map<Size, Size>, end: Int) -> Bool {
  seen.size <= end
    and (every root, node in seen {
      node < end and @is_first(node) and @partition.roots[node] == root
    })
    and (every node in 0..@keys.size {
      if node < end { seen.has(@partition.roots[node]) }
    })
    and every later in 0..seen.size {
      every at in 0..later { seen.value_at(at) < seen.value_at(later) }
    }
}

// The index has the groups that have been seen, and any that it has filed are under their labels.
spec fn Groups.has_indexed(self, index: LabelIndex<L>, seen: Map<Size, Size>) -> Bool {
  index.size == seen.size and every at in 0..seen.size {
    every label: L {
      if index.is_filed(at) {
        index.is_under(at, label) == (@labels.blame(seen.key_at(at), label) is none)
      }
    }
  }
}

// These are the first nodes of two undecided groups, with the older first.
spec fn Groups.is_question(self, older: Size, newer: Size) -> Bool {
  older < newer
    and @is_first(older)
    and @is_first(newer)
    and @is_open(@partition.roots[older], @partition.roots[newer])
}

// The list has just the questions that come before the one about these two nodes, in order.
spec fn Groups.lists_pairs_before(self, pairs: [(K, K)], older: Int, newer: Int) -> Bool {
  (every pair in pairs {
    @keys.position(pair.0) is some(first)
      and @keys.position(pair.1) is some(second)
      and @is_question(first, second)
      and (second < newer or (second == newer and first < older))
  })
    and (every first: Size, second: Size {
      if @is_question(first, second) and (second < newer or (second == newer and first < older)) {
        pairs.has((@keys.key_at(first), @keys.key_at(second)))
      }
    })
    and every later in 0..pairs.size {
      every at in 0..later { @comes_before(pairs[at], pairs[later]) }
    }
}

// The first node of the candidate at this position, or `end` if there's none left.
spec fn next_node(seen: Map<Size, Size>, candidates: [Size], at: Int, end: Int) -> Int {
  if candidates.get(at) is some(group) and group < seen.size { seen.value_at(group) } else { end }
}

proof fn one_more_pair<K: Key + Copy + Owned, L: Key + Copy + Owned>(
  groups: Groups<K, L>,
  pairs: [(K, K)],
  older: Size,
  next: Int,
  newer: Size,
) {
  require groups.lists_pairs_before(pairs, older, newer) and older < next
  require every first: Size {
    if groups.is_question(first, newer) and first > older { first >= next }
  }

  claim if groups.is_question(older, newer) {
    groups.lists_pairs_before(
      pairs + [(groups.keys.key_at(older), groups.keys.key_at(newer))],
      next,
      newer,
    )
  } else {
    groups.lists_pairs_before(pairs, next, newer)
  }
}

proof fn some_node_is_first<K: Key + Copy + Owned, L: Key + Copy + Owned>(
  groups: Groups<K, L>,
  node: Size,
) {
  require node < groups.keys.size
  decreases node
  claim any first: Size {
    groups.is_first(first) and groups.partition.are_joined(first, node)
  }

  prove every earlier in 0..node {
    any first: Size {
      groups.is_first(first) and groups.partition.are_joined(first, earlier)
    }
  } by {
    some_node_is_first(groups, earlier)
  }
}

proof fn no_question_is_left_out<K: Key + Copy + Owned, L: Key + Copy + Owned>(
  groups: Groups<K, L>,
  pairs: [(K, K)],
) {
  require groups.lists_pairs_before(pairs, 0, groups.keys.size)
  claim every a: K, b: K {
    if groups.knows(a) and groups.knows(b) and groups.is_undecided(a, b) {
      any pair in pairs { groups.straddle(pair.0, pair.1, a, b) }
    }
  } by {
    if groups.keys.position(a) is some(first) and groups.keys.position(b) is some(second) {
      undecided_is_in_tables(groups)
      some_node_is_first(groups, first)
      some_node_is_first(groups, second)
    }
  }
}

proof fn no_pair_is_skipped<K: Key + Copy + Owned, L: Key + Copy + Owned>(
  groups: Groups<K, L>,
  pairs: [(K, K)],
  older: Int,
  newer: Int,
) {
  require groups.lists_pairs_before(pairs, older, newer)
  claim groups.skips_no_pair(pairs)

  prove every a: K, b: K {
    if groups.is_older(a, b) and groups.is_undecided(a, b) {
      (any pair in pairs { groups.straddle(pair.0, pair.1, a, b) })
        or every pair in pairs { groups.comes_before(pair, (a, b)) }
    }
  } by {
    if groups.keys.position(a) is some(first) and groups.keys.position(b) is some(second) {
      undecided_is_in_tables(groups)
      some_node_is_first(groups, first)
      some_node_is_first(groups, second)
    }
  }
}
