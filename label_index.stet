// Finds the groups that share a label with another, without comparing it with each of them. Groups
// are numbered from 0, in the order in which they're added.
//
// Filing a group under its labels takes a pass over them all, which is wasted if it's quick to
// compare. So a group is only filed once comparing it has missed as many labels as it has.

import ./packed { PackedSet, Union }

pub type LabelIndex<L: Key + Copy + Owned> {
  pub readonly size: Size,
  // The groups that aren't filed, and so are found by every search, each with its misses so far.
  unfiled: Map<Size, Size>,
  // A search meets a group once for each label that they share, so it takes up to 64 at a time.
  by_label: Map<L, PackedSet>,
  // This is empty between searches, and is only kept to save making it again.
  found: Union,
}

pub fn LabelIndex.new() -> LabelIndex<L> {
  LabelIndex { size: 0, unfiled: Map(), by_label: Map(), found: Union() }
}

// Adds the next group.
pub fn LabelIndex.add(edit self) {
  @unfiled[@size] = 0
  @size += 1
}

// Returns the filed groups that have one of these labels, and all the unfiled ones, in ascending
// order. None stands for any label.
pub fn LabelIndex.candidates(edit self, labels: read Set<L>?) -> List<Size> {
  wanted = labels else return List.filled_by(@size, group => group)
  for group, _ in @unfiled { @found.add(group) }
  if wanted.size <= @by_label.size {
    for label in wanted {
      if @by_label.get(label) is some(holders) { @found.add_all(holders) }
    }
  } else {
    for label, holders in @by_label {
      if wanted.has(label) { @found.add_all(holders) }
    }
  }

  @found.drain()
}

// Says whether a candidate may really take one of the labels that were searched for.
pub fn LabelIndex.confirm(
  edit self,
  candidate: Size,
  its_labels: read Set<L>?,
  labels: read Set<L>?,
) -> Bool {
  own = its_labels else return true
  wanted = labels else return true
  edit missed = @unfiled.get(candidate) else return true
  misses = if own.size < wanted.size {
    count_misses(own, wanted)
  } else {
    count_misses(wanted, own)
  }

  if misses < own.size - missed { missed += misses } else { @file(candidate, own) }
  misses < min(own.size, wanted.size)
}

fn LabelIndex.file(edit self, group: Size, labels: Set<L>) {
  @unfiled.swap_remove(group)
  for label in labels { @by_label.get_or_insert(label, PackedSet()).add(group) }
}

// Counts the labels that come before the first one that the others have too.
fn count_misses<L: Key + Copy + Owned>(labels: Set<L>, others: Set<L>) -> Size {
  for at in 0..labels.size {
    if others.has(labels.key_at(at)) { return at }
  }

  labels.size
}
