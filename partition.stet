// Disjoint sets of nodes, which are numbered from 0. Each set is a tree, and is known by its root.
//
// Paths are never compressed, so a lookup only reads, and each edge still stands for the join that
// made it. The lighter of two trees goes under the heavier, which keeps a tree's height within the
// logarithm of its weight.

part trails, proofs/history, proofs/rings

pub type Partition {
  nodes: List<Node> = [],
  // Each node's root.
  pub readonly roots: ProofOnly<List<Size>> = proof_only([]),
  // Every link that has been joined, facing each way.
  pub readonly links: ProofOnly<List<Link>> = proof_only([]),
  // How many steps around its set's ring it takes to get from each node to the root.
  steps: ProofOnly<List<Steps>> = proof_only([]),
  // What `roots` was before each statement, up to that of the latest join.
  history: ProofOnly<List<List<Size>>> = proof_only([]),
}
  claim @roots.size == @nodes.size
  claim every root in @roots { root < @roots.size }
  claim every at, node in @nodes {
    match node.edge {
      none => @roots[at] == at
      some(edge) =>
        @roots[at] != at and edge.parent < @roots.size and @roots[edge.parent] == @roots[at]
    }
  }
  claim every node in @nodes {
    if node.edge is some(edge) { @links.has(edge.link) and @links.has(edge.link.reversed()) }
  }
  claim every at, node in @nodes {
    if node.edge is some(edge) {
      @are_joined(at, edge.link.start) and @are_joined(at, edge.link.end)
    }
  }
  claim @has_rings()
  claim @has_history()

type Node {
  edge: Edge? = none,
  // The members of a set form a ring.
  next: Size,
  // For a root, this is the number of members, plus the calls of `add_weight` for them.
  weight: Size = 1,
}

// The link's `start` is in the subtree below this edge, and its `end` is outside.
type Edge { parent: Size, link: Link }

// Two nodes that were joined, and the number of the statement that joined them.
pub data Link { start: Size, end: Size, statement: Size }

pub fn Link.reversed(self) -> Link { Link { start: @end, end: @start, statement: @statement } }

// The roots of two sets that were joined. The kept one is the root of the result.
pub data Joined { kept: Size, absorbed: Size }

pub fn Partition.new() -> Partition {
  claim result.roots.size == 0 and result.links.size == 0
  claim result.weight() == 0 and result.time() == 0

  Partition {}
}

// Adds the next node, in a set of its own.
pub fn Partition.add(edit self) {
  claim @roots == old @roots + [old @roots.size] and @links == old @links
  claim @weight() == (old self).weight() + 1 and @time() == (old self).time()

  node: Size = @nodes.size
  @nodes.push(Node { next: node })
  @roots = proof_only(@roots + [node])
  @steps = proof_only(@steps + [Steps { count: 0 }])
}

internal fn Partition.root(self, node: Size) -> Size {
  proved require node < @roots.size
  claim never panics
  claim terminates
  claim result == @roots[node]

  var at = node
  while @nodes[at].edge is some(edge) {
    decreases @time_since(at)

    at = edge.parent
  }

  at
}

// Notes that a set has one more thing to move if it's absorbed. Being absorbed at least doubles a
// weight, so nothing is moved more than a logarithmic number of times.
internal fn Partition.add_weight(edit self, root: Size) {
  proved require root < @roots.size and @roots[root] == root and @has_room()
  claim never panics
  claim @roots == old @roots and @links == old @links
  claim @weight() <= (old self).weight() + 1 and @time() == (old self).time()

  @nodes[root].weight += 1
}

// Joins the sets of a link's ends, or returns none if they're one set already. The link's statement
// has to be later than that of any other join.
internal fn Partition.join(edit self, link: Link) -> Joined? {
  proved require link.start < @roots.size and link.end < @roots.size and @has_room()
  proved require link.statement >= @time()
  claim never panics
  spec ends = ((old @roots)[link.start], (old @roots)[link.end])
  claim (result is none) == (ends.0 == ends.1)
  claim @weight() == (old self).weight() and @time() <= link.statement + 1
  claim match result {
    none => identical(self, old self)
    some(joined) => ((joined.kept, joined.absorbed) == ends
        or (joined.absorbed, joined.kept) == ends)
      and @roots
        == (old @roots).map(root => if root == joined.absorbed { joined.kept } else { root })
      and @links == old @links + [link, link.reversed()]
  }

  first = @root(link.start)
  second = @root(link.end)
  if first == second { return none }
  is_first_lighter = @nodes[first].weight < @nodes[second].weight
  (absorbed, kept) = if is_first_lighter { (first, second) } else { (second, first) }
  upward = if is_first_lighter { link } else { link.reversed() }
  proof two_sets_fit(self, kept, absorbed)
  @nodes[absorbed].edge = Edge { parent: kept, link: upward }
  @nodes[kept].weight += @nodes[absorbed].weight
  @history = proof_only(@history + range_list(@history.size, link.statement + 1).map(_ => @roots))
  @steps =
    proof_only(steps_after_join(@steps, @roots, absorbed, @steps[@nodes[kept].next].count + 1))
  @roots = proof_only(@roots.map(root => if root == absorbed { kept } else { root }))
  @links = proof_only(@links + [link, link.reversed()])

  // Exchanging two successors makes one ring out of two.
  after_kept = @nodes[kept].next
  @nodes[kept].next = @nodes[absorbed].next
  @nodes[absorbed].next = after_kept

  // The ring and the history both take in the new edge, one part of each claim at a time.
  prove every at in 0..@nodes.size { (old self).is_in_ring(at) }
  prove every at in 0..@nodes.size { @is_in_ring(at) }
  prove @has_rings()
  prove (old self).trees_tell_history()
    and (old self).edges_match_joins()
    and (old self).edges_never_tie()
    and every roots in old @history { roots.size <= @nodes.size }

  prove @trees_tell_history()
  prove @edges_match_joins()
  prove @edges_never_tie()
  Joined { kept, absorbed }
}

// Returns the nodes in a node's set, in ascending order.
pub fn Partition.members(self, node: Size) -> List<Size> {
  claim terminates
  claim every member: Size {
    result.has(member) == (member < @roots.size and @roots[member] == @roots[node])
  }

  claim every later in 0..result.size {
    every at in 0..later { result[at] < result[later] }
  }

  var members: List<Size> = [node], at = @nodes[node].next
  while at != node {
    decreases @steps_between(at, node)
    invariant node < @roots.size and at < @roots.size and @roots[at] == @roots[node]
    invariant every member: Size {
      members.has(member)
        == (member < @roots.size
          and @roots[member] == @roots[node]
          and @is_passed(member, node, at))
    }

    invariant every later in 0..members.size {
      every earlier in 0..later { members[earlier] != members[later] }
    }

    members.push(at)
    at = @nodes[at].next
  }

  members.sort()
  members
}

// Returns the links that lead from one node to another in its set, in order.
//
// The join that connected two nodes lies on the way between them, and splits it into two shorter
// ways. So the work depends on the length of the answer, and not on the size of the set.
internal fn Partition.chain(self, start: Size, end: Size) -> List<Link> {
  proved require @are_joined(start, end)
  claim never panics
  claim terminates
  claim leads(result, start, end)
  claim every link in result { @links.has(link) }

  var chain = List<Link>(), ahead = List<Link>(), at = start
  spec var time: Int = @time()  // By this time, `at` had been joined to the goal.
  loop {
    decreases most_passes(time) + ahead.sum(link => most_passes(link.statement) + 1)
    invariant time >= 0 and @were_joined(at, ahead.last()?.start else end, time)
    invariant every i, link in ahead {
      @were_joined(link.end, if i == 0 { end } else { ahead[i - 1].start }, link.statement)
    }

    invariant leads(chain, start, at)
    invariant every link in ahead { @links.has(link) }
    invariant every link in ahead {
      @are_joined(start, link.start) and @are_joined(start, link.end)
    }

    goal = ahead.last()?.start else end
    if at != goal {
      ahead.push(@connecting_link(at, goal))
      spec earlier = ahead[ahead.size - 1].statement
      proof passes_shrink(earlier, time)
      spec time = earlier
    } else {
      link = ahead.pop() else return chain
      chain.push(link)
      at = link.end
      spec time = link.statement
    }
  }
}

// Returns the link that first put two nodes in one set, facing from start to end. That's the newest
// edge between them in the tree. Edges get newer toward the root, so climbing the older edge each
// time reaches that one last.
fn Partition.connecting_link(self, start: Size, end: Size) -> Link {
  proved require start != end and @are_joined(start, end)
  claim never panics
  claim terminates
  claim @links.has(result)
  claim @are_joined(start, result.start) and @are_joined(start, result.end)
  claim @were_joined(start, result.start, result.statement)
    and @were_joined(result.end, end, result.statement)
  claim every time: Int {
    if time >= 0 and @were_joined(start, end, time) { result.statement < time }
  }

  var left = start, right = end
  spec var climbed: Int = -1  // The statement of the last edge that was climbed.
  loop {
    decreases @time_since(left) + @time_since(right)
    invariant climbed < @joined_at(left) and climbed < @joined_at(right)
    invariant every time: Int {
      if time > climbed {
        @were_joined(start, left, time) and @were_joined(end, right, time)
      } else {
        time < 0 or not @were_joined(start, end, time)
      }
    }

    invariant left != right and @are_joined(start, left) and @are_joined(start, right)

    is_left_older = @joined_at(left) < @joined_at(right)
    climber = if is_left_older { left } else { right }
    edge = @nodes[climber].edge else panic("a chain's ends are two nodes of one set")
    spec climbed = edge.link.statement
    if is_left_older { left = edge.parent } else { right = edge.parent }
    if left == right {
      return if is_left_older { edge.link } else { edge.link.reversed() }
    }
  }
}

// Returns the number of the statement that put a node under another. For a root, that's yet to
// come.
fn Partition.joined_at(self, node: Size) -> Int {
  @nodes[node].edge?.link.statement else Int.max_value()
}

// Each link starts where the one before it ended.
pub spec fn leads(chain: [Link], start: Size, end: Size) -> Bool {
  if chain.size == 0 { return start == end }
  chain[0].start == start
    and chain[chain.size - 1].end == end
    and every at in 1..chain.size { chain[at].start == chain[at - 1].end }
}

// Two nodes are in one set.
pub spec fn Partition.are_joined(self, a: Size, b: Size) -> Bool {
  a < @roots.size and b < @roots.size and @roots[a] == @roots[b]
}

// The weight of all the sets together.
pub spec fn Partition.weight(self) -> Int {
  opaque
  @nodes.sum(node => if node.edge is none { node.weight } else { 0 })
}

// Any set's weight can grow, and still fit in a Size.
pub spec fn Partition.has_room(self) -> Bool { @weight() < 1 << 56 }

proof fn two_sets_fit(partition: Partition, a: Size, b: Size) {
  require a != b and partition.roots.get(a) == a and partition.roots.get(b) == b
  claim partition.nodes[a].weight + partition.nodes[b].weight <= partition.weight()
}
