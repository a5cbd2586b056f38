// The words for what cited statements show, which reasons.stet uses. None of this is compiled.
part of apart

spec fn Groups.has_numbers(self, cited: Cited) -> Bool {
  every number in cited { number < @statements.size }
}

// Every cited statement is true in this world.
spec fn Groups.hold_in(self, cited: Cited, world: World<K, L>) -> Bool {
  every number in cited {
    number < @statements.size and world.bears_out(@statements[number])
  }
}

// Wherever the cited statements are all true, this one is false.
spec fn Groups.contradict(self, cited: Cited, statement: Statement<K, L>) -> Bool {
  every world: World<K, L> {
    if @hold_in(cited, world) { not world.bears_out(statement) }
  }
}

// In this world, every key on the trail is the same as this one.
spec fn Groups.all_agree(self, trail: Trail, key: K, world: World<K, L>) -> Bool {
  every node in 0..@keys.size {
    if trail.has(node) { world.agrees(key, @keys.key_at(node)) }
  }
}

// Each cited statement is about the group of one of these keys.
spec fn Groups.are_about(self, cited: Cited, keys: [K]) -> Bool {
  every number in cited {
    any key in keys { @is_about(number, key) }
  }
}

spec fn Groups.is_about(self, number: Size, key: K) -> Bool {
  number < @statements.size and @are_together(@statements[number].subject(), key)
}

spec fn Groups.omits(self, number: Size, label: L) -> Bool {
  number < @statements.size and @statements[number] is :one_of(_, labels) and not labels.has(label)
}

// Some label is wanted, and each one that is wanted is missing from one of these restrictions.
spec fn Groups.omit_all(self, numbers: [Size], wanted: Choice<L>) -> Bool {
  (any label: L { wanted.has(label) }) and every label: L {
    if wanted.has(label) {
      any number in numbers { @omits(number, label) }
    }
  }
}
