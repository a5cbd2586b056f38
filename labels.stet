// Which labels each group may take, and which statements rule out the others. A group is known by
// its root.

// A group with no entry may take any label.
pub type Labels<L: Key + Copy + Owned> { by_group: Map<Size, Permitted<L>> }

// The labels that some restrictions all permit.
type Permitted<L: Key + Copy + Owned> {
  labels: Set<L>,
  // The number of one of the restrictions. It rules out every label that it doesn't name.
  base: Size,
  // For each label that the base names and that's gone, a restriction that rules it out.
  struck: Map<L, Size>,
}

// The number of a restriction that keeps a group from taking a label, or none if it may take it.
pub spec fn Labels.blame(self, group: Size, label: L) -> Size? {
  (try @by_group.get(group)).blame(label)
}

pub spec fn Labels.is_restricted(self, group: Size) -> Bool { @by_group.has(group) }

pub spec fn Labels.has_label(self, group: Size) -> Bool {
  any label: L { @blame(group, label) is none }
}

// A group's entry holds the number of this restriction.
pub spec fn Labels.cites(self, group: Size, number: Size) -> Bool {
  @by_group.get(group) is some(permitted) and permitted.cites(number)
}

spec fn Permitted.cites(self, number: Size) -> Bool {
  number == @base or any label: L { @struck.get(label) == number }
}

spec fn Permitted.blame(self, label: L) -> Size? {
  if @labels.has(label) { none } else { @struck.get(label) else @base }
}

// A label is ruled out if either side ruled it out, and for that side's reason.
spec fn is_either(blame: Size?, first: Size?, second: Size?) -> Bool {
  if blame is none { first is none and second is none } else { blame == first or blame == second }
}

pub fn Labels.new() -> Labels<L> {
  claim every group: Size, label: L { result.blame(group, label) is none }
  claim every group: Size, number: Size { not result.cites(group, number) }

  Labels { by_group: Map() }
}

// Returns a group's labels, or none if it may take any.
pub fn Labels.of(self, group: Size) -> read Set<L>? {
  claim every label: L {
    (@blame(group, label) is none)
      == (result is none or (result is some(labels) and labels.has(label)))
  }

  (try @by_group.get(group)).labels
}

pub fn Labels.permits(self, group: Size, label: L) -> Bool {
  claim result == (@blame(group, label) is none)

  permitted = @by_group.get(group) else return true
  permitted.labels.has(label)
}

// Says whether two groups have no label in common.
pub fn Labels.clash(self, a: Size, b: Size) -> Bool {
  claim if result {
    every label: L { @blame(a, label) is not none or @blame(b, label) is not none }
  }

  claim if not result and @has_label(a) and @has_label(b) {
    any label: L { @blame(a, label) is none and @blame(b, label) is none }
  }

  first = @by_group.get(a) else return false
  second = @by_group.get(b) else return false
  not first.labels.has_any(second.labels)
}

// Takes away a group's labels other than the given ones.
pub fn Labels.restrict(edit self, group: Size, labels: [L], statement: Size) {
  claim every label: L {
    is_either(
      @blame(group, label),
      (old self).blame(group, label),
      if labels.has(label) { none } else { statement },
    )
  }

  claim every other: Size, label: L {
    other == group or @blame(other, label) == (old self).blame(other, label)
  }

  claim every other: Size, number: Size {
    if @cites(other, number) {
      (old self).cites(other, number) or (other, number) == (group, statement)
    }
  }

  @narrow(group, Permitted { labels: Set.of(labels), base: statement, struck: Map() })
}

// Hands one group's restrictions to another.
pub fn Labels.transfer(edit self, absorbed: Size, kept: Size) {
  require absorbed != kept
  claim every label: L {
    is_either(@blame(kept, label), (old self).blame(kept, label), (old self).blame(absorbed, label))
  }

  claim every label: L { @blame(absorbed, label) is none }
  claim every other: Size, label: L {
    other == kept or other == absorbed or @blame(other, label) == (old self).blame(other, label)
  }

  claim every group: Size, number: Size {
    if @cites(group, number) {
      group != absorbed
        and ((old self).cites(group, number)
          or (group == kept and (old self).cites(absorbed, number)))
    }
  }

  if @by_group.swap_remove(absorbed) is some(inherited) { @narrow(kept, inherited) }
}

// Returns the numbers of restrictions on a group that rule out some labels, none of which it has.
internal fn Labels.ruling_out(self, group: Size, labels: [L]) -> List<Size> {
  proved require @is_restricted(group)
  claim never panics
  claim every label in labels {
    if @blame(group, label) is some(number) { result.has(number) }
  }

  claim every number in result { @cites(group, number) }

  labels.map(label => @by_group[group].why_not(label))
}

// Returns the numbers of restrictions that rule out every label, for two groups that clash.
internal fn Labels.behind_clash(self, a: Size, b: Size) -> List<Size> {
  proved require @is_restricted(a) and @is_restricted(b)
  claim never panics
  claim every label: L {
    if (@blame(a, label) else @blame(b, label)) is some(number) { result.has(number) }
  }

  claim every number in result { @cites(a, number) or @cites(b, number) }

  first = @by_group[a]
  [first.base] + first.struck.values() + @ruling_out(b, first.labels.keys())
}

fn Labels.narrow(edit self, group: Size, take limit: Permitted<L>) {
  claim every label: L {
    is_either(@blame(group, label), (old self).blame(group, label), (old limit).blame(label))
  }

  claim every other: Size, label: L {
    other == group or @blame(other, label) == (old self).blame(other, label)
  }

  claim every other: Size, number: Size {
    if @cites(other, number) {
      (old self).cites(other, number) or (other == group and (old limit).cites(number))
    }
  }

  // Only the smaller set is visited. The larger is dropped, so it pays for the visit just once.
  @by_group[group] = match @by_group.swap_remove(group) {
    none => limit
    some(own) if own.labels.size <= limit.labels.size => own.within(limit)
    some(own) => limit.within(own)
  }
}

fn Permitted.within(take self, other: Permitted<L>) -> Permitted<L> {
  claim every label: L {
    result.blame(label) == ((old self).blame(label) else other.blame(label))
  }

  claim every number: Size {
    if result.cites(number) { (old self).cites(number) or other.cites(number) }
  }

  var struck = take @struck, labels = Set<L>()
  for label in @labels {
    if other.labels.has(label) { labels.add(label) } else { struck[label] = other.why_not(label) }
  }

  Permitted { labels, base: @base, struck }
}

// Returns the number of a restriction that rules out a label that isn't permitted.
fn Permitted.why_not(self, label: L) -> Size { @struck.get(label) else @base }
