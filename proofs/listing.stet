// Why `all` and `undecided` list just what they should, in order. None of this is compiled.
part of apart

// The list has just those of the first `count` keys that are in the group with this root.
spec fn Groups.lists_members(self, keys: [K], root: Size, count: Int) -> Bool {
  every key: K {
    keys.has(key) == (@keys.position(key) is some(node) and node < count and @group(key) == root)
  }
}

// The groups with these roots are undecided.
spec fn Groups.is_open(self, first: Size, second: Size) -> Bool {
  first != second and @separations.entry(first, second) is none and any label: L {
    @labels.blame(first, label) is none and @labels.blame(second, label) is none
  }
}

proof fn undecided_is_in_tables<K: Key + Copy + Owned, L: Key + Copy + Owned>(
  groups: Groups<K, L>,
) {
  claim every a: K, b: K {
    if groups.group(a) is some(first) and groups.group(b) is some(second) {
      groups.is_undecided(a, b) == groups.is_open(first, second)
    }
  } by {
    shared_label_is_in_tables(groups, a, b)
  }
}

spec fn Groups.is_head(self, head: Head) -> Bool {
  @is_first(head.oldest) and @partition.roots[head.oldest] == head.root
}

spec fn Heads.size(self) -> Int { @oldest_by_root.size }

// These are the heads of just the groups that start before `end`, in order.
spec fn Groups.are_heads_before(self, heads: Heads, end: Int) -> Bool {
  heads.size() <= end
    and (every root, oldest in heads.oldest_by_root {
      oldest < end and @is_head(Head { root, oldest })
    })
    and (every node in 0..@keys.size {
      if node < end { heads.has_root(@partition.roots[node]) }
    })
    and every later in 0..heads.size() {
      every at in 0..later { heads.at(at).oldest < heads.at(later).oldest }
    }
}

// The index has just these groups, and any that it has filed are under their labels.
spec fn Groups.has_indexed(self, index: LabelIndex<L>, heads: Heads) -> Bool {
  index.size == heads.size() and every at in 0..heads.size() {
    every label: L {
      if index.is_filed(at) {
        index.is_under(at, label) == (@labels.blame(heads.at(at).root, label) is none)
      }
    }
  }
}

// These are the first nodes of two undecided groups, with the older first.
spec fn Groups.is_question(self, older: Size, newer: Size) -> Bool {
  older < newer
    and @is_first(older)
    and @is_first(newer)
    and @is_open(@partition.roots[older], @partition.roots[newer])
}

// The list has just the questions that come before the one about these two nodes, in order.
spec fn Groups.lists_pairs_before(self, pairs: [(K, K)], older: Int, newer: Int) -> Bool {
  (every pair in pairs {
    @keys.position(pair.0) is some(first)
      and @keys.position(pair.1) is some(second)
      and @is_question(first, second)
      and (second < newer or (second == newer and first < older))
  })
    and (every first: Size, second: Size {
      if @is_question(first, second) and (second < newer or (second == newer and first < older)) {
        pairs.has((@keys.key_at(first), @keys.key_at(second)))
      }
    })
    and every later in 0..pairs.size {
      every at in 0..later { @comes_before(pairs[at], pairs[later]) }
    }
}

// The list has just the questions up to some point, in order.
spec fn Groups.starts_listing(self, pairs: [(K, K)]) -> Bool {
  any older: Int, newer: Int { @lists_pairs_before(pairs, older, newer) }
}

// The first node of the candidate at this position, or `end` if there's none left.
spec fn next_node(heads: Heads, candidates: [Number], at: Int, end: Int) -> Int {
  if candidates.get(at) is some(group) and group < heads.size() {
    heads.at(group).oldest
  } else {
    end
  }
}

proof fn one_more_pair<K: Key + Copy + Owned, L: Key + Copy + Owned>(
  groups: Groups<K, L>,
  pairs: [(K, K)],
  older: Size,
  next: Int,
  newer: Size,
) {
  require groups.lists_pairs_before(pairs, older, newer) and older < next
  require every first: Size {
    if groups.is_question(first, newer) and first > older { first >= next }
  }

  claim if groups.is_question(older, newer) {
    groups.lists_pairs_before(
      pairs + [(groups.keys.key_at(older), groups.keys.key_at(newer))],
      next,
      newer,
    )
  } else {
    groups.lists_pairs_before(pairs, next, newer)
  }
}

proof fn some_node_is_first<K: Key + Copy + Owned, L: Key + Copy + Owned>(
  groups: Groups<K, L>,
  node: Size,
) {
  require node < groups.keys.size
  decreases node
  claim any first: Size {
    groups.is_first(first) and groups.partition.are_joined(first, node)
  }

  prove every earlier in 0..node {
    any first: Size {
      groups.is_first(first) and groups.partition.are_joined(first, earlier)
    }
  } by {
    some_node_is_first(groups, earlier)
  }
}

// Whichever of its keys name an undecided pair, it's the question about its groups' first nodes.
proof fn each_pair_is_a_question<K: Key + Copy + Owned, L: Key + Copy + Owned>(
  groups: Groups<K, L>,
  a: K,
  b: K,
) {
  require groups.knows(a) and groups.knows(b) and groups.is_undecided(a, b)
  claim any older: Size, newer: Size {
    groups.is_question(older, newer)
      and groups.straddle(groups.keys.key_at(older), groups.keys.key_at(newer), a, b)
  }

  if groups.keys.position(a) is some(first) and groups.keys.position(b) is some(second) {
    undecided_is_in_tables(groups)
    some_node_is_first(groups, first)
    some_node_is_first(groups, second)
  }
}

proof fn no_pair_is_skipped<K: Key + Copy + Owned, L: Key + Copy + Owned>(
  groups: Groups<K, L>,
  pairs: [(K, K)],
) {
  require groups.starts_listing(pairs)
  claim groups.skips_no_pair(pairs)
  claim if groups.lists_pairs_before(pairs, 0, groups.keys.size) {
    every a: K, b: K {
      if groups.knows(a) and groups.knows(b) and groups.is_undecided(a, b) {
        any pair in pairs { groups.straddle(pair.0, pair.1, a, b) }
      }
    }
  }

  prove every a: K, b: K {
    if groups.knows(a) and groups.knows(b) and groups.is_undecided(a, b) {
      (any pair in pairs { groups.straddle(pair.0, pair.1, a, b) })
        or (not groups.lists_pairs_before(pairs, 0, groups.keys.size)
          and if groups.is_older(a, b) {
            every pair in pairs { groups.comes_before(pair, (a, b)) }
          })
    }
  } by {
    each_pair_is_a_question(groups, a, b)
  }
}
