// Ties the words in rules.stet to the tables that a Groups keeps. None of this is compiled.
//
// Keep `proved require` off this package's `pub` functions, and make one that needs it `internal`.
// Otherwise each importer would have to prove it again for their own types of keys and labels,
// which is slow and can fail.
part of apart

// Every cited statement is true in this world.
spec fn Groups.hold_in(self, cited: Cited, world: World<K, L>) -> Bool {
  every number in cited {
    number < @statements.size and world.bears_out(@statements[number])
  }
}

// Wherever the cited statements are all true, this one is false.
spec fn Groups.rules_out(self, cited: Cited, statement: Statement<K, L>) -> Bool {
  every world: World<K, L> {
    if @hold_in(cited, world) { not world.bears_out(statement) }
  }
}

// In this world, every key on the trail is the same as this one.
spec fn Groups.all_agree(self, trail: Trail, key: K, world: World<K, L>) -> Bool {
  every node in 0..@keys.size {
    if trail.has(node) { world.agrees(key, @keys.key_at(node)) }
  }
}

// The root of a key's group, or none if the key is unknown.
spec fn Groups.group(self, key: K) -> Size? { @partition.roots.get(try @keys.position(key)) }

// The tables have what a statement says.
spec fn Groups.has_applied(self, statement: Statement<K, L>) -> Bool {
  match statement {
    :same(a, b) => @group(a) is not none and @group(a) == @group(b)
    :different(a, b) => @group(a) is some(first)
      and @group(b) is some(second)
      and @separations.entry(first, second) is not none
    :one_of(key, labels) => @group(key) is some(group)
      and every label: L { labels.has(label) or @labels.blame(group, label) is not none }
  }
}

// The statement with this number is a separation of these two groups.
spec fn Groups.separates(self, number: Size, first: Size, second: Size) -> Bool {
  number < @statements.size
    and @statements[number] is :different(a, b)
    and ((@group(a) == first and @group(b) == second)
      or (@group(a) == second and @group(b) == first))
}

// The statement with this number is a restriction on this group, and doesn't name the label.
spec fn Groups.excludes(self, number: Size, group: Size, label: L) -> Bool {
  number < @statements.size
    and @statements[number] is :one_of(key, labels)
    and @group(key) == group
    and not labels.has(label)
}

spec fn Groups.restricts(self, number: Size, group: Size?) -> Bool {
  number < @statements.size and @statements[number] is :one_of(key, _) and @group(key) == group
}

spec fn Groups.has_numbers(self, cited: Cited) -> Bool {
  every number in cited { number < @statements.size }
}

// Each cited statement is about the group of one of these keys.
spec fn Groups.are_about(self, cited: Cited, keys: [K]) -> Bool {
  every number in cited {
    any key in keys { @is_about(number, key) }
  }
}

spec fn Groups.is_about(self, number: Size, key: K) -> Bool {
  number < @statements.size and @are_together(@statements[number].subject(), key)
}

spec fn Groups.omits(self, number: Size, label: L) -> Bool {
  number < @statements.size and @statements[number] is :one_of(_, labels) and not labels.has(label)
}

// Some label is wanted, and each one that is wanted is missing from one of these restrictions.
spec fn Groups.omit_all(self, numbers: [Size], wanted: Choice<L>) -> Bool {
  (any label: L { wanted.has(label) }) and every label: L {
    if wanted.has(label) {
      any number in numbers { @omits(number, label) }
    }
  }
}

// A link's statement is a merge of its two ends.
spec fn Groups.was_said(self, link: Link) -> Bool {
  link.statement < @statements.size
    and @statements[link.statement] is :same(a, b)
    and ((@keys.position(a) == link.start and @keys.position(b) == link.end)
      or (@keys.position(a) == link.end and @keys.position(b) == link.start))
}

// The obstacle keeps two keys' groups apart. Their labels only count if they aren't separated.
spec fn Groups.is_obstacle(self, obstacle: Obstacle, a: K, b: K) -> Bool {
  match obstacle {
    :separation(number) => number < @statements.size
      and @statements[number] is :different(x, y)
      and @straddle(x, y, a, b)
    :no_shared_label => not @are_separated(a, b) and not @share_a_label(a, b)
  }
}

proof fn shared_label_is_in_tables<K: Key + Copy + Owned, L: Key + Copy + Owned>(
  groups: Groups<K, L>,
  a: K,
  b: K,
) {
  claim every key: K, label: L {
    groups.may_take(key, label)
      == not (groups.group(key) is some(group) and groups.labels.blame(group, label) is not none)
  }

  claim if groups.group(a) is some(first) and groups.group(b) is some(second) {
    groups.share_a_label(a, b) == any label: L {
      groups.labels.blame(first, label) is none and groups.labels.blame(second, label) is none
    }
  } else {
    groups.share_a_label(a, b)
  }

  claim if groups.are_together(a, b) { groups.share_a_label(a, b) }
}

// No earlier node is in this one's group.
spec fn Groups.is_first(self, node: Size) -> Bool {
  node < @keys.size
    and every earlier in 0..node { @partition.roots[earlier] != @partition.roots[node] }
}
