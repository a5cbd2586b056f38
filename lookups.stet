// Looks up keys in the tables.
part of apart

fn Groups.node(self, key: K) -> Size {
  @keys.position(key) else panic("a key that a statement names is known")
}

// Returns none for a key that isn't known.
fn Groups.root(self, key: K) -> Size? {
  claim result == @group(key)

  @partition.root(try @keys.position(key))
}

// Returns the root of the group that a statement is about.
fn Groups.root_of(self, said: Statement<K, L>) -> Size {
  proved require @knows_all(said)
  claim never panics
  claim @group(said.subject()) == result

  @partition.root(@node(said.first_key()))
}

fn Statement.first_key(self) -> read K {
  match self {
    :same(key, _) | :different(key, _) | :one_of(key, _) => key
  }
}

fn Groups.are_same(self, a: K, b: K) -> Bool {
  claim result == @are_together(a, b)

  a == b or (@root(a) is some(root) and @root(b) == root)
}

// Says whether the groups with these roots can never be merged.
fn Groups.must_differ(self, first: Size, second: Size) -> Bool {
  @separations.between(first, second) is not none or @labels.clash(first, second)
}

// Returns the number of a statement that separates two keys' groups, if any does.
fn Groups.separation(self, a: K, b: K) -> Size? {
  claim (result is not none) == @are_separated(a, b)
  claim if result is some(number) {
    number < @statements.size and @statements[number] is :different(x, y) and @straddle(x, y, a, b)
  }

  @separations.between(try @root(a), try @root(b))
}

fn Groups.labels_clash(self, a: K, b: K) -> Bool {
  claim result == not @share_a_label(a, b)

  proof shared_label_is_in_tables(self, a, b)
  @root(a) is some(first) and @root(b) is some(second) and @labels.clash(first, second)
}
