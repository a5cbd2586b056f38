// Lists the undecided pairs. It takes the groups oldest first, and pairs each with the older ones.
part of apart

// The two nodes that stand for a group. The tables know it by its root, and a pair names it by its
// oldest key.
type Head { root: Size, oldest: Size }

// The groups that a listing has come to, oldest first. The label index knows each by its position
// here. A Map keeps its order, so one does the work of a list and a set, and saves an allocation.
type Heads { oldest_by_root: Map<Size, Size> = Map() }

// It's inlined because it runs for every key.
inline fn Heads.has_root(self, root: Size) -> Bool { @oldest_by_root.has(root) }

fn Heads.at(self, position: Size) -> Head {
  Head { root: @oldest_by_root.key_at(position), oldest: @oldest_by_root.value_at(position) }
}

fn Heads.push(edit self, head: Head) { @oldest_by_root[head.root] = head.oldest }

fn Groups.open_pairs(self, limit: Size?) -> List<(K, K)> {
  claim never panics
  claim terminates
  claim if limit is some(most) { result.size <= most }
  claim @starts_listing(result)
  claim limit == result.size or @lists_pairs_before(result, 0, @keys.size)

  var heads = Heads {}, index = LabelIndex<L>.new(), pairs = List<(K, K)>()
  for node in 0..@keys.size {
    invariant if limit is some(most) { pairs.size <= most }
    invariant @are_heads_before(heads, node) and @has_indexed(index, heads)
    invariant @lists_pairs_before(pairs, 0, node)

    root = @partition.root(node)
    if heads.has_root(root) { continue }
    head = Head { root, oldest: node }
    @pair_with_older(head, heads, edit index, edit pairs, limit)
    if limit == pairs.size { return pairs }
    heads.push(head)
    index.add()
  }

  pairs
}

// Appends the undecided pairs that a group makes with older ones, until the list is at its limit.
// It's inlined because a call for each group makes a short listing about a tenth slower.
inline fn Groups.pair_with_older(
  self,
  newer: Head,
  heads: Heads,
  edit index: LabelIndex<L>,
  edit pairs: List<(K, K)>,
  limit: Size?,
) {
  proved require @is_head(newer) and @are_heads_before(heads, newer.oldest)
  proved require @has_indexed(index, heads) and @lists_pairs_before(pairs, 0, newer.oldest)
  proved require if limit is some(most) { pairs.size <= most }
  claim never panics
  claim terminates
  claim if limit is some(most) { pairs.size <= most }
  claim @has_indexed(index, heads) and @starts_listing(pairs)
  claim limit == pairs.size or @lists_pairs_before(pairs, 0, newer.oldest + 1)

  labels = @labels.of(newer.root)
  candidates = index.candidates(labels)
  spec node = newer.oldest
  prove every first: Size {
    if @is_question(first, node) {
      heads.oldest_by_root.position(@partition.roots[first]) is some(position)
        and heads.at(position).oldest == first
        and candidates.has(position)
    }
  }

  for at, candidate in candidates {
    invariant if limit is some(most) { pairs.size <= most }
    invariant @has_indexed(index, heads)
    invariant every later in at..candidates.size { index.offers(candidates[later], labels) }
    invariant @lists_pairs_before(pairs, next_node(heads, candidates, at, node), node)

    if limit == pairs.size { return }
    older = heads.at(candidate)

    // `obstacle_between` would compare the labels of every pair, which the index can often skip.
    is_open = @separations.between(newer.root, older.root) is none
      and index.compare_and_charge(candidate, @labels.of(older.root), labels)
    spec next = next_node(heads, candidates, at + 1, node)
    prove is_open == @is_question(older.oldest, node)
    prove every first: Size {
      if @is_question(first, node) and first > older.oldest { first >= next }
    }

    prove older.oldest < next
    proof one_more_pair(self, pairs, older.oldest, next, node)
    if is_open {
      pairs.push((@keys.key_at(older.oldest), @keys.key_at(newer.oldest)))
    }
  }
}
