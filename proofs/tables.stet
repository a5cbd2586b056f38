// Ties the words in rules.stet to the tables that a Groups keeps. None of this is compiled.
part of apart

// The root of a key's group, or none if the key is unknown.
spec fn Groups.group(self, key: K) -> Size? { @partition.roots.get(try @keys.position(key)) }

// No earlier node is in this one's group.
spec fn Groups.is_first(self, node: Size) -> Bool {
  node < @keys.size
    and every earlier in 0..node { @partition.roots[earlier] != @partition.roots[node] }
}

// The tables have what a statement says.
spec fn Groups.has_applied(self, statement: Statement<K, L>) -> Bool {
  match statement {
    :same(a, b) => @group(a) is not none and @group(a) == @group(b)
    :different(a, b) => @group(a) is some(first)
      and @group(b) is some(second)
      and @separations.entry(first, second) is not none
    :one_of(key, labels) => @group(key) is some(group)
      and every label: L { labels.has(label) or @labels.blame(group, label) is not none }
  }
}

// The statement with this number is a separation of these two groups.
spec fn Groups.separates(self, number: Size, first: Size, second: Size) -> Bool {
  number < @statements.size
    and @statements[number] is :different(a, b)
    and ((@group(a) == first and @group(b) == second)
      or (@group(a) == second and @group(b) == first))
}

// The statement with this number is a restriction on this group, and doesn't name the label.
spec fn Groups.excludes(self, number: Size, group: Size, label: L) -> Bool {
  number < @statements.size
    and @statements[number] is :one_of(key, labels)
    and @group(key) == group
    and not labels.has(label)
}

spec fn Groups.restricts(self, number: Size, group: Size?) -> Bool {
  number < @statements.size and @statements[number] is :one_of(key, _) and @group(key) == group
}

// A link's statement is a merge of its two ends.
spec fn Groups.was_said(self, link: Link) -> Bool {
  link.statement < @statements.size
    and @statements[link.statement] is :same(a, b)
    and ((@keys.position(a) == link.start and @keys.position(b) == link.end)
      or (@keys.position(a) == link.end and @keys.position(b) == link.start))
}

// The obstacle keeps two keys' groups apart. Their labels only count if they aren't separated.
spec fn Groups.is_obstacle(self, obstacle: Obstacle, a: K, b: K) -> Bool {
  match obstacle {
    :separation(number) => number < @statements.size
      and @statements[number] is :different(x, y)
      and @straddle(x, y, a, b)
    :no_shared_label => not @are_separated(a, b) and not @share_a_label(a, b)
  }
}

proof fn shared_label_is_in_tables<K: Key + Copy + Owned, L: Key + Copy + Owned>(
  groups: Groups<K, L>,
  a: K,
  b: K,
) {
  claim every key: K, label: L {
    groups.may_take(key, label)
      == not (groups.group(key) is some(group) and groups.labels.blame(group, label) is not none)
  }

  claim if groups.group(a) is some(first) and groups.group(b) is some(second) {
    groups.share_a_label(a, b) == any label: L {
      groups.labels.blame(first, label) is none and groups.labels.blame(second, label) is none
    }
  } else {
    groups.share_a_label(a, b)
  }

  claim if groups.are_together(a, b) { groups.share_a_label(a, b) }
}

proof fn same_keys_have_same_nodes<K: Key + Copy + Owned, L: Key + Copy + Owned>(
  groups: Groups<K, L>,
  other: Groups<K, L>,
) {
  require groups.has_keys_of(other)
  claim groups.keys.size == other.keys.size
  claim every node in 0..other.keys.size { groups.keys.key_at(node) == other.keys.key_at(node) }

  prove every node in 0..other.keys.size { groups.keys.position(other.keys.key_at(node)) == node }
  prove every node in 0..groups.keys.size { other.keys.position(groups.keys.key_at(node)) == node }
}
