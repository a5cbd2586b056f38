// Disjoint sets that also record which keys must differ and which labels each group may take.

pub module

import ./partition { Link, Partition }

// Something that the user has said.
pub type Statement<K: Key + Copy + Owned> = same(K, K)

pub type Verdict = same | undecided

// Keys of type K, sorted into groups. A key that it hasn't been told of counts as being in a group
// of its own.
pub type Groups<K: Key + Copy + Owned> {
  // Every statement that was accepted, oldest first. The other fields refer to one by its position.
  pub readonly statements: List<Statement<K>>,
  // A key's position here is its node in the partition.
  keys: Set<K>,
  partition: Partition,
}

pub fn Groups.new() -> Groups<K> {
  Groups { statements: [], keys: Set(), partition: Partition() }
}

// Makes a key known without saying anything about it. A statement does this for the keys it names.
pub fn Groups.add(edit self, key: read K) { _ = @node_or_add(key) }

// Says that two keys are the same, which joins their groups.
pub fn Groups.merge(edit self, a: read K, b: read K) {
  first = @node_or_add(a)
  second = @node_or_add(b)
  statement = @statements.size
  @statements.push(:same(a, b))
  if @partition.root(first) == @partition.root(second) { return }
  @partition.join(Link { start: first, end: second, statement })
}

pub fn Groups.classify(self, a: read K, b: read K) -> Verdict {
  if a == b { return :same }
  first = @root(a) else return :undecided
  second = @root(b) else return :undecided
  if first == second { :same } else { :undecided }
}

// Returns the statements behind what `classify` says of two keys. For keys that are the same, those
// are the merges that lead from a to b. An undecided pair has none.
pub fn Groups.explain(self, a: read K, b: read K) -> List<Statement<K>> {
  var cited = Set<Size>()
  if @classify(a, b) == :same { @cite_merges(edit cited, a, b) }
  cited.map(number => @statements[number])
}

// Returns the keys in a key's group, oldest first.
pub fn Groups.members(self, key: read K) -> List<K> {
  node = @keys.position(key) else return [key]
  @partition.members(node).map(member => @keys.key_at(member))
}

// Returns every group's keys. Both the groups and their keys come oldest first.
pub fn Groups.all(self) -> List<List<K>> {
  var by_root = Map<Size, List<K>>()
  for node in 0..@keys.size {
    by_root.get_or_insert(@partition.root(node), []).push(@keys.key_at(node))
  }

  by_root.values()
}

// Cites the merges that lead from one key to another in its group.
fn Groups.cite_merges(self, edit cited: Set<Size>, start: read K, end: read K) {
  if start == end { return }
  for link in @partition.chain(@node(start), @node(end)) { cited.add(link.statement) }
}

fn Groups.node(self, key: read K) -> Size {
  @keys.position(key) else panic("a key that a statement names is known")
}

fn Groups.root(self, key: read K) -> Size? { @partition.root(try @keys.position(key)) }

fn Groups.node_or_add(edit self, key: read K) -> Size {
  if @keys.position(key) is some(node) { return node }
  @keys.add(key)
  @partition.add()
  @keys.size - 1
}
