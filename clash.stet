// Finds which of several restrictions are needed to rule out every label.

// With no restrictions, any label will do, even one that nobody has named.
pub type Choice<L: Key + Copy + Owned> = any_label | only(Set<L>)

// Takes lists that have none of the wanted labels in common. Returns the positions of some that
// still have none in common, and each of which is needed for that. The work is linear in the lists'
// total size.
pub fn needed<L: Key + Copy + Owned>(lists: [List<L>], wanted: Choice<L>) -> List<Size> {
  claim every at in result { at < lists.size }
  claim every label: L {
    if rules_out(lists, wanted) and wanted.has(label) {
      any at in result { not lists[at].has(label) }
    }
  }

  // rest[at] is what the lists from that position on have in common.
  var rest = List.filled(lists.size + 1, Choice<L>.any_label)
  for at in reverse 0..lists.size {
    invariant rest.size == lists.size + 1 and rest[lists.size] is :any_label
    invariant every label: L {
      if rest[at].has(label) {
        every later in at..lists.size { lists[later].has(label) }
      }
    }

    invariant every i in at..lists.size {
      every label: L {
        rest[i].has(label) == (rest[i + 1].has(label) and lists[i].has(label))
      }
    }

    rest[at] = rest[at + 1].within(lists[at])
  }

  var positions = List<Size>(), left = wanted
  for at, labels in lists {
    invariant every position in positions { position < lists.size }
    invariant every label: L {
      left.has(label)
        or not wanted.has(label)
        or any position in positions { not lists[position].has(label) }
    }

    invariant if rules_out(lists, wanted) {
      every label: L { not (left.has(label) and rest[at].has(label)) }
    }

    if left.overlaps(rest[at + 1]) {
      positions.push(at)
      left = left.within(labels)
    }
  }

  positions
}

// None of the wanted labels is in all of the lists.
pub spec fn rules_out<L: Key + Copy + Owned>(lists: [List<L>], wanted: Choice<L>) -> Bool {
  every label: L {
    not wanted.has(label) or any labels in lists { not labels.has(label) }
  }
}

fn Choice.within(self, labels: [L]) -> Choice<L> {
  claim every label: L { result.has(label) == (@has(label) and labels.has(label)) }

  :only(Set.of(labels.filter(label => @has(label))))
}

pub fn Choice.has(self, label: L) -> Bool {
  match self {
    :any_label => true
    :only(labels) => labels.has(label)
  }
}

fn Choice.overlaps(self, other: Choice<L>) -> Bool {
  claim result or every label: L { not (@has(label) and other.has(label)) }

  match (self, other) {
    (:any_label, :any_label) => true
    (:only(labels), :any_label) | (:any_label, :only(labels)) => not labels.is_empty()
    (:only(first), :only(second)) => first.has_any(second)
  }
}
