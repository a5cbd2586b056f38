// Finds the groups that share a label with another, without comparing it with each of them. Groups
// are numbered from 0, in the order in which they're added.
//
// Filing a group under its labels takes a pass over them all, which is wasted if it's quick to
// compare. So a group is only filed once comparing it has wasted as many lookups as filing it
// takes.

import ./packed { Number, PackedSet, Union }

pub type LabelIndex<L: Key + Copy + Owned> {
  pub readonly size: Size,
  // The groups that aren't filed, and so are found by every search, each with the number of
  // lookups that comparing it has wasted so far.
  unfiled: Map<Number, Size>,
  // A search meets a group once for each label that they share, so it takes up to 64 at a time.
  by_label: Map<L, PackedSet>,
  // This is empty between searches, and is only kept to save making it again.
  found: Union,
}
  claim every group: Number {
    if not @is_filed(group) { group < @size }
  }
  claim every group: Number, label: L {
    if @is_under(group, label) { group < @size and @is_filed(group) }
  }
  claim every group: Number { not @found.has(group) }

pub spec fn LabelIndex.is_filed(self, group: Number) -> Bool { not @unfiled.has(group) }

pub spec fn LabelIndex.is_under(self, group: Number, label: L) -> Bool {
  @by_label.get(label) is some(holders) and holders.has(group)
}

// A search for these labels finds this group.
pub spec fn LabelIndex.offers(self, group: Number, labels: read Set<L>?) -> Bool {
  labels is none
    or not @is_filed(group)
    or any label: L { allows(labels, label) and @is_under(group, label) }
}

// If the group is filed, it's under just these labels.
pub spec fn LabelIndex.agrees(self, group: Number, labels: read Set<L>?) -> Bool {
  if @is_filed(group) {
    every label: L { @is_under(group, label) == allows(labels, label) }
  }
}

pub spec fn LabelIndex.only_differs_in(self, group: Number, before: LabelIndex<L>) -> Bool {
  @size == before.size
    and (every other: Number { other == group or @is_filed(other) == before.is_filed(other) })
    and every other: Number, label: L {
      other == group or @is_under(other, label) == before.is_under(other, label)
    }
}

pub spec fn allows<L: Key + Copy + Owned>(labels: read Set<L>?, label: L) -> Bool {
  labels is none or (labels is some(named) and named.has(label))
}

pub fn LabelIndex.new() -> LabelIndex<L> {
  claim result.size == 0

  LabelIndex { size: 0, unfiled: Map(), by_label: Map(), found: Union() }
}

// Adds the next group.
pub fn LabelIndex.add(edit self) {
  claim @size == old @size + 1
  claim every group: Number {
    @is_filed(group) == ((old self).is_filed(group) and group != old @size)
  }

  claim every group: Number, label: L {
    @is_under(group, label) == (old self).is_under(group, label)
  }

  @unfiled[@size] = 0
  @size += 1
}

// Returns the filed groups that have one of these labels, and all the unfiled ones, in ascending
// order. None stands for any label.
pub fn LabelIndex.candidates(edit self, labels: read Set<L>?) -> List<Number> {
  claim packed.are_ascending(result) and every group in result { group < @size }
  claim every group: Number {
    result.has(group) == (group < @size and @offers(group, labels))
  }

  claim identical(self, LabelIndex { ..old self, found: @found })

  wanted = labels else return List.filled_by(@size, group => group)
  for group, _ in @unfiled {
    invariant every other: Number {
      @found.has(other) == (@unfiled.has(other) and not _rest.has(other))
    }

    @found.add(group)
  }

  // Only the smaller side is visited, so a search is quick while little has been filed.
  if wanted.size <= @by_label.size {
    for label in wanted {
      invariant every group: Number {
        @found.has(group)
          == (not @is_filed(group) or any done: L {
            wanted.has(done) and not _rest.has(done) and @is_under(group, done)
          })
      }

      if @by_label.get(label) is some(holders) { @found.add_all(holders) }
    }
  } else {
    for label, holders in @by_label {
      invariant every group: Number {
        @found.has(group)
          == (not @is_filed(group) or any done: L {
            wanted.has(done) and not _rest.has(done) and @is_under(group, done)
          })
      }

      if wanted.has(label) { @found.add_all(holders) }
    }
  }

  @found.drain()
}

// Says whether a candidate may really take one of the labels that were searched for. If that takes
// a comparison, it charges the wasted lookups to the candidate, which may get it filed.
internal fn LabelIndex.compare_and_charge(
  edit self,
  candidate: Number,
  its_labels: read Set<L>?,
  labels: read Set<L>?,
) -> Bool {
  proved require @agrees(candidate, its_labels) and @offers(candidate, labels)
  claim result
    == (its_labels is none
      or labels is none
      or any label: L { allows(its_labels, label) and allows(labels, label) })
  claim @agrees(candidate, its_labels) and @only_differs_in(candidate, old self)

  own = its_labels else return true
  wanted = labels else return true

  // A filed group is only a candidate if it was found under one of the labels.
  edit total_wasted = @unfiled.get(candidate) else return true
  Comparison { is_shared, wasted } = compare(own, wanted)
  if total_wasted + wasted < own.size { total_wasted += wasted } else { @file(candidate, own) }
  is_shared
}

fn LabelIndex.file(edit self, group: Number, labels: Set<L>) {
  proved require not @is_filed(group)
  claim @agrees(group, labels) and @only_differs_in(group, old self)

  @unfiled.swap_remove(group)
  for label in labels {
    invariant every other: Number, done: L {
      @is_under(other, done)
        == ((old self).is_under(other, done)
          or (other == group and labels.has(done) and not _rest.has(done)))
    }

    @by_label.get_or_insert(label, PackedSet()).add(group)
  }
}

// Whether two sets share a label, and how many lookups found nothing before that was known.
type Comparison { is_shared: Bool, wasted: Size }

// Looks up the smaller set's labels in the larger, until it finds one.
fn compare<L: Key + Copy + Owned>(first: Set<L>, second: Set<L>) -> Comparison {
  claim result.wasted <= min(first.size, second.size)
  claim result.is_shared == any label: L { first.has(label) and second.has(label) }

  smaller = if first.size < second.size { first } else { second }
  larger = if first.size < second.size { second } else { first }
  for at in 0..smaller.size {
    if larger.has(smaller.key_at(at)) { return Comparison { is_shared: true, wasted: at } }
  }

  Comparison { is_shared: false, wasted: smaller.size }
}
