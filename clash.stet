// Finds which of several restrictions are needed to rule out every label.

// With no restrictions, any label will do, even one that nobody has named.
pub type Choice<L: Key + Copy + Owned> = any_label | only(Set<L>)

// Takes lists that have none of the wanted labels in common. Returns the positions of some that
// still have none in common, and each of which is needed for that. The work is linear in the lists'
// total size.
pub fn needed<L: Key + Copy + Owned>(lists: [List<L>], wanted: Choice<L>) -> List<Size> {
  // rest[at] is what the lists from that position on have in common.
  var rest = List.filled(lists.size + 1, Choice<L>.any_label)
  for at in reverse 0..lists.size { rest[at] = rest[at + 1].within(lists[at]) }

  var positions = List<Size>(), left = wanted
  for at, labels in lists {
    if left.overlaps(rest[at + 1]) {
      positions.push(at)
      left = left.within(labels)
    }
  }

  positions
}

fn Choice.within(self, labels: [L]) -> Choice<L> {
  :only(Set.of(labels.filter(label => @has(label))))
}

fn Choice.has(self, label: L) -> Bool {
  match self {
    :any_label => true
    :only(labels) => labels.has(label)
  }
}

fn Choice.overlaps(self, other: Choice<L>) -> Bool {
  match (self, other) {
    (:any_label, :any_label) => true
    (:only(labels), :any_label) | (:any_label, :only(labels)) => not labels.is_empty()
    (:only(first), :only(second)) => first.has_any(second)
  }
}
