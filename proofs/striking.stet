// Why retiring a label fails just when it has to. None of this is compiled.
part of apart

// Each of these is what's left of a standing statement without the label.
spec fn Groups.are_left(self, statements: [Statement<K, L>], label: L) -> Bool {
  every left in statements {
    any said in @statements { said.struck(label) == left }
  }
}

// Whatever is left of these statements stands in the collection, so it can all be true.
proof fn what_stands_can_do_without<K: Key + Copy + Owned, L: Key + Copy + Owned>(
  groups: Groups<K, L>,
  statements: [Statement<K, L>],
  label: L,
) {
  require every said in statements {
    if said.struck(label) is some(left) { groups.statements.has(left) }
  }

  claim can_do_without(statements, label)

  some_of_them_can_stand(groups, groups.statements)
}
