// Lets many chains set out from one node, without any of them retracing an earlier one.
part of partition

// The nodes that the chains so far have reached.
pub type Trail {
  // For each node with a reached one at or below it, the one of those that it was joined to first.
  nearest: Map<Size, Reached> = Map(),
}

// The time is the number of the statement that made the join, or -1 if none was needed.
type Reached { node: Size, time: Int }

pub fn Trail.new() -> Trail {
  claim every node: Size { not result.has(node) }

  Trail {}
}

// Adds a node to a trail.
internal fn Partition.mark(self, edit trail: Trail, node: Size) {
  proved require node < @roots.size and @is_trail(trail)
  claim never panics
  claim terminates
  claim @is_trail(trail)
  claim every other: Size {
    if trail.has(other) { other == node or (old trail).has(other) }
  }

  var at = node, time = -1
  loop {
    decreases @time_since(at)
    invariant @are_joined(at, node) and @is_trail(trail)

    if trail.nearest.get(at) is some(known) and known.time <= time { return }
    trail.nearest[at] = Reached { node, time }
    edge = @nodes[at].edge else return
    at = edge.parent
    time = edge.link.statement
  }
}

// Returns the node where the chain from start to end leaves a trail that set out from start.
//
// It works back from the end. Whichever reached node was joined to the goal first, the link that
// did so is off the trail. So the work depends on the rest of the chain, and not on the trail.
internal fn Partition.fork(self, trail: Trail, start: Size, end: Size) -> Size {
  proved require @are_joined(start, end) and @is_trail(trail)
  claim never panics
  claim terminates
  claim @are_joined(result, end) and (result == start or trail.has(result))

  var at = start, goal = end
  spec var time: Int = @time()  // By this time, `at` had been joined to the goal.
  while at != goal {
    decreases time
    invariant time >= 0 and @were_joined(at, goal, time)

    near = @nearest(trail, goal) else at
    if near == goal { return near }
    var link = @connecting_link(at, goal)
    shortcut = @connecting_link(near, goal)
    if shortcut.statement < link.statement {
      at = near
      link = shortcut
    }

    goal = link.start
    spec time = link.statement
  }

  at
}

// Returns the node on a trail that was joined to this one first, if any is in its set.
fn Partition.nearest(self, trail: Trail, node: Size) -> Size? {
  proved require node < @roots.size and @is_trail(trail)
  claim never panics
  claim terminates
  claim if result is some(near) { trail.has(near) and @are_joined(near, node) }

  var at = node
  loop {
    decreases @time_since(at)

    if trail.nearest.get(at) is some(reached) { return reached.node }
    at = (try @nodes[at].edge).parent
  }
}

pub spec fn Trail.has(self, node: Size) -> Bool {
  any _, reached in @nearest { reached.node == node }
}

// Each of the trail's entries names a node of its own set.
pub spec fn Partition.is_trail(self, trail: Trail) -> Bool {
  every at, reached in trail.nearest { @are_joined(at, reached.node) }
}
