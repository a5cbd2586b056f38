// Why a correction reports just the groups that fell apart. None of this is compiled.
part of apart

// One of the first `count` nodes was under this root, and isn't in its group afterward.
spec fn Groups.is_broken(self, root: Size, count: Int, after: Groups<K, L>) -> Bool {
  any node: Size {
    node < count
      and @partition.roots.get(node) == root
      and not after.partition.are_joined(node, root)
  }
}

// The list has just the groups that fell apart and that start before `end`, in order.
spec fn Groups.lists_splits_before(
  self,
  splits: [List<List<K>>],
  end: Int,
  after: Groups<K, L>,
) -> Bool {
  (every pieces in splits {
    pieces.size > 1
      and not pieces[0].is_empty()
      and @are_pieces(pieces, pieces[0][0], after)
      and @keys.position(pieces[0][0]) is some(node)
      and node < end
      and @is_first(node)
  })
    and (every node in 0..@keys.size {
      if node < end and @is_broken(@partition.roots[node], @keys.size, after) {
        any pieces in splits { @group(pieces[0][0]) == @partition.roots[node] }
      }
    })
    and every later in 0..splits.size {
      every at in 0..later { @is_older(splits[at][0][0], splits[later][0][0]) }
    }
}

proof fn nothing_fell_apart<K: Key + Copy + Owned, L: Key + Copy + Owned>(
  before: Groups<K, L>,
  after: Groups<K, L>,
) {
  require every x: K, y: K {
    if before.are_together(x, y) { after.are_together(x, y) }
  }

  claim before.are_splits([], after)
}
