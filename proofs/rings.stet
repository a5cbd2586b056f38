// Why following `next` visits a whole set. None of this is compiled.
part of partition

spec data Steps { count: Int }

// A ring passes through every node of its set, and no other. Its steps count down to the root, and
// then start again from the farthest node.
spec fn Partition.has_rings(self) -> Bool {
  opaque  // Most proofs don't need this, and it slows them down.
  @steps.size == @nodes.size
    and @roots.size == @nodes.size
    and (every at in 0..@nodes.size { @is_in_ring(at) })
    and every a in 0..@nodes.size {
      every b in 0..@nodes.size {
        if @roots[a] == @roots[b] and @steps[a].count == @steps[b].count { a == b }
      }
    }
}

spec fn Partition.is_in_ring(self, node: Int) -> Bool {
  root = @roots[node]
  next = @nodes[node].next
  steps = @steps[node].count
  @roots.get(root) == root
    and @roots.get(next) == root
    and (if node == root { steps == 0 } else { steps > 0 and @steps[next].count == steps - 1 })
    and @steps.get(@nodes[root].next) is some(farthest)
    and steps <= farthest.count
}

// The way around a ring from start to end passes this node of the ring. It includes the start but
// not the end, and is the whole ring if they're one node.
spec fn Partition.is_passed(self, node: Size, start: Size, end: Size) -> Bool {
  is_from_start = @steps[node].count <= @steps[start].count
  is_before_end = @steps[node].count > @steps[end].count
  if @steps[end].count < @steps[start].count {
    is_from_start and is_before_end
  } else {
    is_from_start or is_before_end
  }
}

// How many steps it takes around a ring from start to end.
spec fn Partition.steps_between(self, start: Size, end: Size) -> Int {
  ring_size = @steps[@nodes[@roots[end]].next].count + 1
  difference = @steps[start].count - @steps[end].count
  if difference >= 0 { difference } else { difference + ring_size }
}

// The way from an absorbed node to its new root goes around all of the kept ring too.
spec fn steps_after_join(steps: [Steps], roots: [Size], absorbed: Size, kept_size: Int) -> [Steps] {
  range_list(0, steps.size).map(at => if roots.get(at) == absorbed {
    Steps { count: steps[at].count + kept_size }
  } else {
    steps[at]
  })
}
