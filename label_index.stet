// Finds the groups that may share a label with another, without comparing it with each of them. A
// group is known by any number that the caller chooses.

pub type LabelIndex<L: Key + Copy + Owned> {
  pub readonly groups: List<Size>,
  // The groups that aren't filed under their labels, and so are found by every search.
  unfiled: List<Size>,
  by_label: Map<L, List<Size>>,
}
  claim every group in @unfiled { @groups.has(group) }
  claim every _, holders in @by_label {
    every group in holders { @groups.has(group) }
  }

// A search for this label finds this group.
pub spec fn LabelIndex.offers(self, group: Size, label: L) -> Bool {
  @unfiled.has(group) or (@by_label.get(label) is some(holders) and holders.has(group))
}

pub fn LabelIndex.new() -> LabelIndex<L> {
  claim result.groups.is_empty()

  LabelIndex { groups: [], unfiled: [], by_label: Map() }
}

// Adds a group, given its labels, or none if it may take any.
pub fn LabelIndex.add(edit self, group: Size, labels: read Set<L>?) {
  claim @groups == old @groups + [group]
  claim every other: Size, label: L {
    if (old self).offers(other, label) or (other == group and allows(labels, label)) {
      @offers(other, label)
    }
  }

  @groups.push(group)
  if labels is some(named) and @are_few(named) {
    for label in named {
      invariant every other: Size, done: L {
        if (old self).offers(other, done)
            or (other == group and named.has(done) and not _rest.has(done)) {
          @offers(other, done)
        }
      }

      @by_label.get_or_insert(label, []).push(group)
    }
  } else {
    @unfiled.push(group)
  }
}

// Returns every group that may take one of these labels, and perhaps others, in ascending order.
pub fn LabelIndex.candidates(self, labels: read Set<L>?) -> List<Size> {
  claim every group in result { @groups.has(group) }
  claim every group: Size, label: L {
    if allows(labels, label) and @offers(group, label) { result.has(group) }
  }

  claim every later in 0..result.size {
    every at in 0..later { result[at] < result[later] }
  }

  var found = @gather(labels)
  found.sort()
  found.dedup()
  found
}

fn LabelIndex.gather(self, labels: read Set<L>?) -> List<Size> {
  claim every group in result { @groups.has(group) }
  claim every group: Size, label: L {
    if allows(labels, label) and @offers(group, label) { result.has(group) }
  }

  named = labels else return @groups
  if not @are_few(named) { return @groups }
  var found = copy @unfiled
  for label in named {
    invariant every group: Size, done: L {
      if named.has(done) and not _rest.has(done) and @offers(group, done) { found.has(group) }
    }

    holders = @by_label.get(label) else continue

    // A group is found once for each label that it shares, so taking them all can be less work.
    if holders.size >= @groups.size - found.size { return @groups }
    found.extend(holders)
  }

  found
}

// A pass over more labels than there are groups could cost more than the comparisons that it saves.
fn LabelIndex.are_few(self, labels: Set<L>) -> Bool { labels.size <= @groups.size }

pub spec fn allows<L: Key + Copy + Owned>(labels: read Set<L>?, label: L) -> Bool {
  labels is none or (labels is some(named) and named.has(label))
}
