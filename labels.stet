// Which labels each group may take, and which statements rule out the others. A group is known by
// its root.

// A group with no entry may take any label.
pub type Labels<L: Key + Copy + Owned> { by_group: Map<Size, Permitted<L>> }

// The labels that some restrictions all permit.
type Permitted<L: Key + Copy + Owned> {
  labels: Set<L>,
  // The number of one of the restrictions. It rules out every label that it doesn't name.
  base: Size,
  // For each label that the base names and that's gone, a restriction that rules it out.
  struck: Map<L, Size>,
}

pub fn Labels.new() -> Labels<L> { Labels { by_group: Map() } }

// Returns a group's labels, or none if it may take any.
pub fn Labels.of(self, group: Size) -> read Set<L>? { (try @by_group.get(group)).labels }

pub fn Labels.permits(self, group: Size, label: L) -> Bool {
  permitted = @by_group.get(group) else return true
  permitted.labels.has(label)
}

// Says whether two groups have no label in common.
pub fn Labels.clash(self, a: Size, b: Size) -> Bool {
  first = @by_group.get(a) else return false
  second = @by_group.get(b) else return false
  not first.labels.has_any(second.labels)
}

// Takes away a group's labels other than the given ones.
pub fn Labels.restrict(edit self, group: Size, labels: [L], statement: Size) {
  @narrow(group, Permitted { labels: Set.of(labels), base: statement, struck: Map() })
}

// Hands one group's restrictions to another.
pub fn Labels.transfer(edit self, absorbed: Size, kept: Size) {
  if @by_group.swap_remove(absorbed) is some(inherited) { @narrow(kept, inherited) }
}

// Returns the numbers of restrictions on a group that rule out some labels, none of which it has.
pub fn Labels.ruling_out(self, group: Size, labels: [L]) -> List<Size> {
  labels.map(label => @by_group[group].why_not(label))
}

// Returns the numbers of restrictions that rule out every label, for two groups that clash.
pub fn Labels.behind_clash(self, a: Size, b: Size) -> List<Size> {
  first = @by_group[a]
  [first.base] + first.struck.values() + @ruling_out(b, first.labels.keys())
}

fn Labels.narrow(edit self, group: Size, take limit: Permitted<L>) {
  // Only the smaller set is visited. The larger is dropped, so it pays for the visit just once.
  @by_group[group] = match @by_group.swap_remove(group) {
    none => limit
    some(own) if own.labels.size <= limit.labels.size => own.within(limit)
    some(own) => limit.within(own)
  }
}

fn Permitted.within(take self, other: Permitted<L>) -> Permitted<L> {
  var struck = take @struck, labels = Set<L>()
  for label in @labels {
    if other.labels.has(label) { labels.add(label) } else { struck[label] = other.why_not(label) }
  }

  Permitted { labels, base: @base, struck }
}

// Returns the number of a restriction that rules out a label that isn't permitted.
fn Permitted.why_not(self, label: L) -> Size { @struck.get(label) else @base }
