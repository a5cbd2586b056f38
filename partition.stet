// Disjoint sets of nodes, which are numbered from 0. Each set is a tree, and is known by its root.
//
// Paths are never compressed, so a lookup only reads. The lighter of two trees goes under the
// heavier, which keeps a tree's height within the logarithm of its weight.

pub type Partition { nodes: List<Node> = [] }

type Node {
  parent: Size? = none,
  // The members of a set form a ring.
  next: Size,
  // For a root, this is the number of members.
  weight: Size = 1,
}

pub fn Partition.new() -> Partition { Partition {} }

// Adds the next node, in a set of its own.
pub fn Partition.add(edit self) { @nodes.push(Node { next: @nodes.size }) }

pub fn Partition.root(self, node: Size) -> Size {
  var at = node
  while @nodes[at].parent is some(parent) { at = parent }
  at
}

// Joins the sets of two nodes, which have to be in different sets.
pub fn Partition.join(edit self, a: Size, b: Size) {
  (near, far) = if @nodes[@root(a)].weight < @nodes[@root(b)].weight { (a, b) } else { (b, a) }
  absorbed = @root(near)
  kept = @root(far)
  @nodes[absorbed].parent = kept
  @nodes[kept].weight += @nodes[absorbed].weight

  // Exchanging two successors makes one ring out of two.
  after_kept = @nodes[kept].next
  @nodes[kept].next = @nodes[absorbed].next
  @nodes[absorbed].next = after_kept
}

// Returns the nodes in a node's set, in ascending order.
pub fn Partition.members(self, node: Size) -> List<Size> {
  var members: List<Size> = [node], at = @nodes[node].next
  while at != node {
    members.push(at)
    at = @nodes[at].next
  }

  members.sort()
  members
}
