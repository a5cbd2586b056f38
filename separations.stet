// Which groups have to stay apart, and which statement says so. A group is known by its root.

// Each separation is kept under both of its groups.
pub type Separations { by_group: List<Map<Size, Size>> }
  claim every a: Size, b: Size { @entry(a, b) == @entry(b, a) }
  claim every group: Size { @entry(group, group) is none }

pub spec fn Separations.size(self) -> Int { @by_group.size }

pub spec fn Separations.entry(self, a: Size, b: Size) -> Size? {
  if a < @by_group.size { @by_group[a].get(b) } else { none }
}

pub fn Separations.new() -> Separations {
  claim result.size() == 0

  Separations { by_group: [] }
}

// Adds the next group, which is separated from none.
pub fn Separations.add_group(edit self) {
  claim @size() == (old self).size() + 1
  claim every a: Size, b: Size { @entry(a, b) == (old self).entry(a, b) }

  @by_group.push(Map())
}

// Returns the number of a statement that separates two groups, if any does.
pub fn Separations.between(self, a: Size, b: Size) -> Size? {
  claim result == @entry(a, b)

  @by_group[a].get(b)
}

// Separates two groups. If they're separated already, the statement that did so stands.
pub fn Separations.add(edit self, a: Size, b: Size, statement: Size) {
  require a != b
  claim @size() == (old self).size()
  claim @entry(a, b) == ((old self).entry(a, b) else statement)
  claim every x: Size, y: Size {
    (x, y) == (a, b) or (x, y) == (b, a) or @entry(x, y) == (old self).entry(x, y)
  }

  if @between(a, b) is not none { return }
  @by_group[a][b] = statement
  @by_group[b][a] = statement
}

// Hands all of one group's separations to another, which it isn't separated from.
internal fn Separations.transfer(edit self, absorbed: Size, kept: Size) {
  proved require absorbed < @size() and kept < @size()
  require absorbed != kept and @between(absorbed, kept) is none
  claim never panics
  claim terminates
  claim @size() == (old self).size()
  claim every other: Size { @entry(absorbed, other) is none }
  claim every other: Size {
    @entry(kept, other) == ((old self).entry(kept, other) else (old self).entry(absorbed, other))
  }

  claim every x: Size, y: Size {
    x == absorbed
      or x == kept
      or y == absorbed
      or y == kept
      or @entry(x, y) == (old self).entry(x, y)
  }

  while @by_group[absorbed].size > 0 {
    decreases @by_group[absorbed].size
    invariant every other: Size {
      @entry(absorbed, other) is none
        or @entry(absorbed, other) == (old self).entry(absorbed, other)
    }

    invariant every other: Size {
      (@entry(kept, other) else @entry(absorbed, other))
        == ((old self).entry(kept, other) else (old self).entry(absorbed, other))
    }

    invariant every x: Size, y: Size {
      x == absorbed
        or x == kept
        or y == absorbed
        or y == kept
        or @entry(x, y) == (old self).entry(x, y)
    }

    last = @by_group[absorbed].size - 1
    other = @by_group[absorbed].key_at(last)
    statement = @by_group[absorbed].value_at(last)
    @by_group[absorbed].swap_remove(other)
    @by_group[other].swap_remove(absorbed)
    @add(kept, other, statement)
  }

  @by_group[absorbed].shrink_to_fit()
}
