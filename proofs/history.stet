// Why climbing a tree ends, and why `chain` does. A time is the number of a statement, and stands
// for the moment before it. None of this is compiled.
part of partition

// Every join so far was before this time.
pub spec fn Partition.time(self) -> Int { @history.size }

spec fn Partition.root_at(self, node: Size, time: Int) -> Size {
  (@history.get(time) else @roots).get(node) else node
}

spec fn Partition.were_joined(self, a: Size, b: Size, time: Int) -> Bool {
  @root_at(a, time) == @root_at(b, time)
}

// How long ago a node was put under another. It's 0 for a root.
spec fn Partition.time_since(self, node: Size) -> Int {
  if @nodes.get(node)?.edge is some(edge) { @time() - edge.link.statement } else { 0 }
}

spec fn Partition.has_history(self) -> Bool {
  opaque  // Most proofs don't need this, and it slows them down.
  (every roots in @history { roots.size <= @nodes.size })
    and @trees_tell_history()
    and @edges_match_joins()
    and @edges_never_tie()
}

// At any time, the trees had just the edges that are older than it.
spec fn Partition.trees_tell_history(self) -> Bool {
  every at in 0..@nodes.size {
    every time: Int {
      time < 0
        or @root_at(at, time)
          == if @nodes[at].edge is some(edge) and edge.link.statement < time {
            @root_at(edge.parent, time)
          } else {
            at
          }
    }
  }
}

spec fn Partition.edges_match_joins(self) -> Bool {
  every at, node in @nodes {
    if node.edge is some(edge) { @was_joined_by(at, edge) }
  }
}

spec fn Partition.edges_never_tie(self) -> Bool {
  every a, first in @nodes {
    every b, second in @nodes {
      if first.edge is some(one)
          and second.edge is some(other)
          and one.link.statement == other.link.statement {
        a == b
      }
    }
  }
}

// When the edge was made, its link led from this node's set to the parent's, and both were roots.
spec fn Partition.was_joined_by(self, node: Size, edge: Edge) -> Bool {
  time = edge.link.statement
  time < @time()
    and @root_at(edge.link.start, time) == node
    and @root_at(edge.link.end, time) == edge.parent
    and @time_since(edge.parent) < @time_since(node)
}

// A loose limit on the passes that `chain` takes between two nodes that were joined by this time.
spec fn most_passes(time: Int) -> Int {
  claim result >= 1

  if time <= 0 { 1 } else { 2 * most_passes(time - 1) + 2 }
}

proof fn passes_shrink(earlier: Int, later: Int) {
  claim if 0 <= earlier < later { 2 * most_passes(earlier) + 1 < most_passes(later) }
}

// Whatever each link's ends have in common, all the nodes of a set do.
pub proof fn sets_follow_links(partition: Partition, marks: [Bool], node: Size) {
  require partition.agrees_with(marks) and node < partition.roots.size
  decreases partition.time_since(node)
  claim marks[node] == marks[partition.roots[node]]

  if partition.nodes[node].edge is some(edge) {
    earlier_sets_follow_links(partition, marks, edge.link.start, edge.link.statement)
    earlier_sets_follow_links(partition, marks, edge.link.end, edge.link.statement)
    sets_follow_links(partition, marks, edge.parent)
  }
}

proof fn earlier_sets_follow_links(partition: Partition, marks: [Bool], node: Size, time: Int) {
  require partition.agrees_with(marks) and node < partition.roots.size and time >= 0
  decreases (time, partition.time_since(node))
  claim marks.get(partition.root_at(node, time)) == marks[node]

  if partition.nodes[node].edge is some(edge) and edge.link.statement < time {
    earlier_sets_follow_links(partition, marks, edge.link.start, edge.link.statement)
    earlier_sets_follow_links(partition, marks, edge.link.end, edge.link.statement)
    earlier_sets_follow_links(partition, marks, edge.parent, time)
  }
}

// Each node has a mark, and each link's ends have the same one.
pub spec fn Partition.agrees_with(self, marks: [Bool]) -> Bool {
  marks.size == @roots.size
    and every link in @links { marks.get(link.start) == marks.get(link.end) }
}
