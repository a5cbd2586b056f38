// Looks up keys in the tables, and works out whether their groups have to differ.
part of apart

// Why two groups can never be merged.
type Obstacle =
  | separation(Size)  // The statement with this number separates them.
  | no_shared_label

fn Groups.node(self, key: K) -> Size {
  @keys.position(key) else panic("a key that a statement names is known")
}

// Returns none for a key that isn't known.
fn Groups.root(self, key: K) -> Size? {
  claim result == @group(key)

  @partition.root(try @keys.position(key))
}

// Returns the root of the group that a statement is about.
fn Groups.root_of(self, said: Statement<K, L>) -> Size {
  proved require @knows_all(said)
  claim never panics
  claim @group(said.subject()) == result

  @partition.root(@node(said.first_key()))
}

// `subject` says the same for claims. They're kept apart, so that one slip can't change both.
fn Statement.first_key(self) -> read K {
  claim result == @subject()

  match self {
    :same(key, _) | :different(key, _) | :one_of(key, _) => key
  }
}

fn Groups.are_same(self, a: K, b: K) -> Bool {
  claim result == @are_together(a, b)

  a == b or (@root(a) is some(root) and @root(b) == root)
}

// Returns what keeps two keys' groups from being merged, if anything does. It's inlined because
// it's most of the work of `classify`.
inline fn Groups.obstacle(self, a: K, b: K) -> Obstacle? {
  claim (result is none) == (not @are_separated(a, b) and @share_a_label(a, b))
  claim if result is some(obstacle) { @is_obstacle(obstacle, a, b) }

  proof shared_label_is_in_tables(self, a, b)
  @obstacle_between(try @root(a), try @root(b))
}

// Like `obstacle`, for the groups with these roots. If there are both kinds, it's the separation.
fn Groups.obstacle_between(self, first: Size, second: Size) -> Obstacle? {
  if @separations.between(first, second) is some(number) { return :separation(number) }
  if @labels.clash(first, second) { :no_shared_label } else { none }
}

fn Obstacle.conflict(self) -> Conflict {
  match self {
    :separation(_) => :separated
    :no_shared_label => :no_label_left
  }
}
