// Which groups have to stay apart, and which statement says so. A group is known by its root.

// Each separation is kept under both of its groups.
pub type Separations { by_group: List<Map<Size, Size>> }

pub fn Separations.new() -> Separations { Separations { by_group: [] } }

// Adds the next group, which is separated from none.
pub fn Separations.add_group(edit self) { @by_group.push(Map()) }

// Returns the number of a statement that separates two groups, if any does.
pub fn Separations.between(self, a: Size, b: Size) -> Size? { @by_group[a].get(b) }

// Separates two groups. If they're separated already, the statement that did so stands.
pub fn Separations.add(edit self, a: Size, b: Size, statement: Size) {
  if @between(a, b) is not none { return }
  @by_group[a][b] = statement
  @by_group[b][a] = statement
}

// Hands all of one group's separations to another, which it isn't separated from.
pub fn Separations.transfer(edit self, absorbed: Size, kept: Size) {
  inherited = replace(edit @by_group[absorbed], Map())
  for other, statement in inherited {
    @by_group[other].swap_remove(absorbed)
    @add(kept, other, statement)
  }
}
