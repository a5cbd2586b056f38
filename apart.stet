// Disjoint sets that also record which keys must differ and which labels each group may take.

pub module

part corrections
part listing
part lookups
part matching
part reasons
part recording
part retiring
part rules
part theorems
part trial
part wording
part proofs/citing
part proofs/facts
part proofs/forms
part proofs/listing
part proofs/restoring
part proofs/splits
part proofs/striking
part proofs/tables
part proofs/trials
part proofs/worlds

import ./clash { Choice }
import ./label_index { LabelIndex }
import ./labels { Labels }
import ./packed { Number }
import ./partition { Joined, Link, Partition, Trail }
import ./separations { Separations }

// Something that the user has said.
pub type Statement<K: Key + Copy + Owned, L: Key + Copy + Owned> =
  | same(K, K)
  | different(K, K)
  | one_of(K, List<L>)  // The key's label is one of these.

pub type Verdict = same | different | undecided

// A statement that wasn't accepted, and the earlier ones that it contradicts.
pub data Refusal<K: Key + Copy + Owned, L: Key + Copy + Owned> {
  statement: Statement<K, L>,
  conflict: Conflict,
  because: List<Statement<K, L>>,
}

pub type Conflict =
  | separated      // A merge would join keys that have to differ.
  | already_same   // A separation would split a group.
  | no_label_left  // A merge or a restriction would leave a group with no permitted label.

// What taking back or overruling did.
pub data Report<K: Key + Copy + Owned, L: Key + Copy + Owned> {
  // The statements that went, as they were made. They come oldest first, with any repeats.
  removed: List<Statement<K, L>>,
  // Each group that fell apart, as its pieces. A piece has only the old group's keys. The groups,
  // the pieces and their keys all come oldest first.
  splits: List<List<List<K>>>,
}

// A statement that can't be taken back, since it matches none that stands.
pub data Unmatched<K: Key + Copy + Owned, L: Key + Copy + Owned> { statement: Statement<K, L> }

// A label that can't be retired, since no standing restriction names it.
pub data UnusedLabel<L: Key + Copy + Owned> { label: L }

// A label that can't be retired, since that would leave some groups with no permitted label.
pub data NeededLabel<K: Key + Copy + Owned, L: Key + Copy + Owned> {
  label: L,
  // One reason for each of those groups, in the order in which they run out. A reason has
  // restrictions with no other label in common, and the merges that put them on one group. They're
  // as they stand, and come oldest first.
  reasons: List<List<Statement<K, L>>>,
} where not reasons.is_empty()

// Keys of type K, sorted into groups that take labels of type L. A key that it hasn't been told of
// counts as being in a group of its own.
pub type Groups<K: Key + Copy + Owned, L: Key + Copy + Owned> {
  // Every statement that stands, oldest first. The other fields refer to one by its position.
  pub readonly statements: List<Statement<K, L>>,
  // A key's position here is its node in the partition.
  keys: Set<K>,
  partition: Partition,
  separations: Separations,
  labels: Labels<L>,
}
  claim @partition.roots.size == @keys.size and @separations.size() == @keys.size
  // The tables have everything that stands.
  claim every statement in @statements { @has_applied(statement) }
  // They have nothing else.
  claim every first: Size, second: Size {
    if @separations.entry(first, second) is some(number) { @separates(number, first, second) }
  }
  claim every group: Size, label: L {
    if @labels.blame(group, label) is some(number) { @excludes(number, group, label) }
  }
  claim every group: Size, number: Size {
    if @labels.cites(group, number) { @restricts(number, group) }
  }
  claim every link in @partition.links { @was_said(link) }
  // No group is left without a label.
  claim every group: Size { @labels.has_label(group) }
  // No weight can overflow.
  claim @partition.weight() <= @keys.size + 2 * @statements.size
  // Each join is by a later statement than the one before.
  claim @partition.time() <= @statements.size
  // No key is forgotten, or loses its place in the order.
  claim every pub method { @knows_keys_of(old self) }
  claim every pub method { @keeps_ages_of(old self) }

pub fn Groups.new() -> Groups<K, L> {
  claim never panics
  claim terminates
  claim result.statements.is_empty()
  claim every key: K { not result.knows(key) }
  claim every a: K, b: K { result.are_together(a, b) == (a == b) }

  Groups {
    statements: [],
    keys: Set(),
    partition: Partition(),
    separations: Separations(),
    labels: Labels(),
  }
}

// Makes a key known without saying anything about it. A statement does this for the keys it names.
pub fn Groups.add(edit self, key: K) {
  claim never panics
  claim terminates
  claim @has_learned([key], old self)
  claim identical(@statements, old @statements) and @has_groups_of(old self)

  _ = @node_or_add(key)
}

// Says that two keys are the same, which joins their groups. It's refused if they're different.
pub fn Groups.merge(edit self, a: K, b: K) fails Refusal<K, L> {
  claim never panics
  claim terminates
  claim fails == ((old self).are_separated(a, b) or not (old self).share_a_label(a, b))
  claim if fails { identical(self, old self) }
  claim if fails Refusal(refusal) { @disproves(refusal.because, :same(a, b)) }
  claim if fails Refusal(refusal) { @is_refusal_of(refusal, :same(a, b)) }
  claim if succeeds { @statements == old @statements + [:same(a, b)] }
  claim if succeeds { @has_learned([a, b], old self) }

  // It joins these two groups, and no others.
  claim if succeeds {
    every x: K, y: K {
      @are_together(x, y) == ((old self).are_together(x, y) or (old self).straddle(x, y, a, b))
    }
  }

  // A new key is different from none, so a refusal never leaves one behind.
  proof shared_label_is_in_tables(self, a, b)
  _ = @node_or_add(a)
  _ = @node_or_add(b)
  prove @has_groups_of(old self)
  if @try_join(a, b) is some(obstacle) {
    prove (old self).knows(a) and (old self).knows(b)
    fail @refusal(:same(a, b), obstacle.conflict(), @obstacle_reasons(obstacle, a, b))
  }
}

// Says that two keys are different, which keeps their groups apart through any later merge. It's
// refused if they're the same.
pub fn Groups.separate(edit self, a: K, b: K) fails Refusal<K, L> {
  claim never panics
  claim terminates
  claim fails == (old self).are_together(a, b)
  claim if fails { identical(self, old self) }
  claim if fails Refusal(refusal) { @disproves(refusal.because, :different(a, b)) }
  claim if fails Refusal(refusal) { @is_refusal_of(refusal, :different(a, b)) }
  claim if succeeds { @statements == old @statements + [:different(a, b)] }
  claim if succeeds { @has_learned([a, b], old self) }
  claim @has_groups_of(old self)

  statement: Statement<K, L> = :different(a, b)
  if @are_same(a, b) {
    fail @refusal(statement, :already_same, @sameness_reasons(a, b))
  }

  first = @root_or_add(a)
  second = @root_or_add(b)
  prove @group(a) == first and @group(b) == second and first != second
  prove first < @separations.size() and second < @separations.size()
  spec before = self
  @separations.add(first, second, @statements.size)
  @statements.push(statement)
  @partition.add_weight(first)
  @partition.add_weight(second)
  prove every key: K { @group(key) == before.group(key) }
  prove every x: Size, y: Size {
    if before.separations.entry(x, y) is not none { @separations.entry(x, y) is not none }
  }
}

// Says that a key's label is one of these, so its group loses any others. It's refused if the group
// would have none left.
pub fn Groups.restrict(edit self, key: K, labels: [L]) fails Refusal<K, L> {
  claim never panics
  claim terminates
  claim succeeds == any label in labels { (old self).may_take(key, label) }
  claim if fails { identical(self, old self) }
  claim if fails Refusal(refusal) { @disproves(refusal.because, :one_of(key, labels)) }
  claim if fails Refusal(refusal) { @is_refusal_of(refusal, :one_of(key, labels)) }
  claim if succeeds { @statements == old @statements + [:one_of(key, labels)] }
  claim if succeeds { @has_learned([key], old self) }
  claim @has_groups_of(old self)

  statement: Statement<K, L> = :one_of(key, labels)
  if not labels.any(label => @permits(key, label)) {
    fail @refusal(statement, :no_label_left, @exclusion_reasons(key, labels))
  }

  root = @root_or_add(key)
  prove any label in labels { @labels.blame(root, label) is none }
  @labels.restrict(root, labels, @statements.size)
  prove @labels.has_label(root)
  @statements.push(statement)
}

// Makes a statement of any kind, such as one from another collection's `statements`.
pub fn Groups.record(edit self, statement: Statement<K, L>) fails Refusal<K, L> {
  claim never panics
  claim terminates
  claim succeeds == ((old self).conflict_with(statement) is none)
  claim if fails { identical(self, old self) }
  claim if fails Refusal(refusal) { @disproves(refusal.because, statement) }
  claim if fails Refusal(refusal) { @is_refusal_of(refusal, statement) }
  claim if succeeds { @statements == old @statements + [statement] }
  claim if succeeds { @has_learned(statement.keys(), old self) }
  claim if succeeds and statement is :same(a, b) {
    every x: K, y: K {
      @are_together(x, y) == ((old self).are_together(x, y) or (old self).straddle(x, y, a, b))
    }
  } else {
    @has_groups_of(old self)
  }

  match statement {
    :same(a, b) => @merge(a, b)
    :different(a, b) => @separate(a, b)
    :one_of(key, labels) => @restrict(key, labels)
  }
}

// Removes every standing statement that matches one of these. It fails at the first that matches
// none.
//
// Merges match if they name the same two keys in either order, and so do separations. Restrictions
// match if they have the same key and the same labels, whatever their order or repeats.
pub fn Groups.take_back(edit self, statements: [Statement<K, L>]) -> Report<K, L>
    fails Unmatched<K, L> {
  claim never panics
  claim terminates
  claim succeeds == every entry in statements { entry.is_on(old @statements) }
  claim if fails { identical(self, old self) }
  claim if fails Unmatched(unmatched) { @is_first_unmatched(unmatched.statement, statements) }
  claim if succeeds {
    @statements == (old @statements).filter(said => not said.is_on(statements))
  }

  claim if succeeds {
    result.removed == (old @statements).filter(said => said.is_on(statements))
  }

  claim if succeeds { (old self).are_splits(result.splits, self) }
  claim @has_keys_of(old self)

  // Its preview ends in the same way.
  claim if succeeds { result == (old self).preview_take_back(statements) }
  claim if fails Unmatched(unmatched) { @preview_take_back(statements) fails unmatched }

  Corrected { groups, report } = @taken_back(statements)
  self = groups
  report
}

// Returns the report that `take_back` would, or fails as it would, without changing anything.
pub fn Groups.preview_take_back(self, statements: [Statement<K, L>]) -> Report<K, L>
    fails Unmatched<K, L> {
  claim never panics
  claim terminates

  @taken_back(statements).report
}

// Makes a statement, and takes back the merges that are in its way, other than those that match a
// protected one. Of the rest it keeps each that fits with all that's kept so far, oldest first.
//
// It's refused if it contradicts the separations, restrictions and protected merges by themselves.
pub fn Groups.overrule(
  edit self,
  statement: Statement<K, L>,
  protected: [Statement<K, L>] = [],
) -> Report<K, L> fails Refusal<K, L> {
  claim never panics
  claim terminates
  claim succeeds == any world: World<K, L> {
    world.bears_out(statement) and (old self).firm_ones_hold(protected, world)
  }

  claim if fails { identical(self, old self) }
  claim if fails Refusal(refusal) { @is_firm_refusal(refusal, statement, protected) }
  claim if succeeds {
    @statements == (old @statements).filter(said => not result.removed.has(said)) + [statement]
      and result.removed == (old @statements).filter(said => result.removed.has(said))
  }

  claim if succeeds {
    every at, said in old @statements {
      if result.removed.has(said) {
        (old self).is_in_the_way(at, statement, protected, result.removed)
      }
    }
  }

  // Nothing goes needlessly.
  claim if succeeds {
    every said in result.removed {
      said.gives_way(protected) and @conflict_with(said) is not none
    }
  }

  claim if succeeds { (old self).are_splits(result.splits, self) }
  claim if succeeds { @has_learned(statement.keys(), old self) }

  // Its preview ends in the same way.
  claim if succeeds { result == (old self).preview_overrule(statement, protected) }
  claim if fails Refusal(refusal) { @preview_overrule(statement, protected) fails refusal }

  if @accepts(statement) {
    spec before = self
    @record(statement)
    proof some_of_them_can_stand(self, @statements)
    proof nothing_fell_apart(before, self)
    return Report { removed: [], splits: [] }
  }

  Corrected { groups, report } = @overruled(statement, protected)
  proof some_of_them_can_stand(groups, groups.statements)
  proof what_went_would_be_refused(self, groups, statement, protected, report.removed)
  self = groups
  report
}

// Returns the report that `overrule` would, or fails as it would, without changing anything.
pub fn Groups.preview_overrule(
  self,
  statement: Statement<K, L>,
  protected: [Statement<K, L>] = [],
) -> Report<K, L> fails Refusal<K, L> {
  claim never panics
  claim terminates

  if @accepts(statement) { return Report { removed: [], splits: [] } }
  @overruled(statement, protected).report
}

// Strikes a label from every standing restriction, and takes back those that name no other. Returns
// the restrictions that named it, as they stood, oldest first. The label may be named again later.
//
// It fails if no restriction names the label, or if a group would be left with no permitted label.
// That failure has a reason for each such group.
pub fn Groups.retire(edit self, label: L) -> List<Statement<K, L>>
    fails UnusedLabel<L> | NeededLabel<K, L> {
  claim never panics
  claim terminates
  claim (fails UnusedLabel(_)) == every said in old @statements { not said.names(label) }
  claim (fails NeededLabel(_)) == not can_do_without(old @statements, label)
  claim if fails { identical(self, old self) }
  claim if fails UnusedLabel(unused) { unused.label == label }
  claim if fails NeededLabel(needed) { @shows_need(needed, label) }
  claim if succeeds {
    @statements == (old @statements).filter_map(said => said.struck(label))
  }

  claim if succeeds {
    result == (old @statements).filter(said => said.names(label))
  }

  claim if succeeds {
    every said in @statements { not said.names(label) }
  }

  // No key, merge or separation is lost, and no group loses any other label.
  claim @has_keys_of(old self) and @has_groups_of(old self)
  claim every said in old @statements { said.names(label) or @statements.has(said) }
  claim every key: K, other: L {
    if other != label and (old self).may_take(key, other) { @may_take(key, other) }
  }

  // A group that could take another label is never in the way.
  claim if fails NeededLabel(needed) {
    every reason in needed.reasons { @may_only_take(reason[0].subject(), label) }
  }

  naming = @statements.filter(said => said is :one_of(_, labels) and labels.has(label))
  if naming.is_empty() {
    proof what_stands_can_do_without(self, @statements, label)
    fail UnusedLabel { label }
  }

  self = @retired(label)
  proof what_stands_can_do_without(self, old @statements, label)
  proof nothing_else_is_lost(old self, self, label)
  proof other_labels_stay(old self, self, label)
  naming
}

// Says what follows about two keys from the statements so far. They're different if their groups
// are separated or have no label in common.
pub fn Groups.classify(self, a: K, b: K) -> Verdict {
  claim never panics
  claim terminates
  claim (result == :same) == @are_together(a, b)
  claim (result == :different) == (@are_separated(a, b) or not @share_a_label(a, b))

  proof shared_label_is_in_tables(self, a, b)
  if @are_same(a, b) { return :same }
  if @obstacle(a, b) is not none { :different } else { :undecided }
}

// Returns the statements behind what `classify` says of two keys. An undecided pair has none.
//
// For keys that are the same, they're the merges that lead from a to b. For separated keys they
// lead from a to b too, and one of them is a separation. For groups with no label in common,
// they're restrictions, each after the merges that lead to it from a or b.
pub fn Groups.explain(self, a: K, b: K) -> List<Statement<K, L>> {
  claim never panics
  claim terminates
  claim if @are_together(a, b) { @disproves(result, :different(a, b)) }
  claim if @are_separated(a, b) or not @share_a_label(a, b) { @disproves(result, :same(a, b)) }
  claim if @is_undecided(a, b) { result.is_empty() }

  proof shared_label_is_in_tables(self, a, b)
  if @are_same(a, b) { return @quote(@sameness_reasons(a, b)) }
  obstacle = @obstacle(a, b) else return []
  @quote(@obstacle_reasons(obstacle, a, b))
}

// Returns the labels that a key's group may take, or none if it hasn't been restricted.
pub fn Groups.permitted(self, key: K) -> read Set<L>? {
  claim never panics
  claim terminates
  claim every label: L {
    @may_take(key, label) == (result is none or (result is some(labels) and labels.has(label)))
  }

  @labels.of(try @root(key))
}

// Says whether a key's group may take a label.
pub fn Groups.permits(self, key: K, label: L) -> Bool {
  claim never panics
  claim terminates
  claim result == @may_take(key, label)

  root = @root(key) else return true
  @labels.permits(root, label)
}

// Returns every known key, oldest first. To make a true copy, add these to a new collection and
// then record `statements`, each in order.
pub fn Groups.keys(self) -> List<K> {
  claim never panics
  claim terminates
  claim every key: K { result.has(key) == @knows(key) }
  claim @are_oldest_first(result)

  @keys.keys()
}

// Returns the keys in a key's group, oldest first.
pub fn Groups.members(self, key: K) -> List<K> {
  claim never panics
  claim terminates
  claim @is_group_of(key, result) and @are_oldest_first(result)

  node = @keys.position(key) else return [key]
  @partition.members(node).map(member => @keys.key_at(member))
}

// Returns every group's keys. Both the groups and their keys come oldest first.
pub fn Groups.all(self) -> List<List<K>> {
  claim never panics
  claim terminates
  claim every key: K {
    @knows(key) == any keys in result { keys.has(key) }
  }

  claim every keys in result {
    not keys.is_empty() and @is_group_of(keys[0], keys) and @are_oldest_first(keys)
  }

  claim every later in 0..result.size {
    every at in 0..later {
      @is_older(result[at][0], result[later][0])
        and not @are_together(result[at][0], result[later][0])
    }
  }

  var by_root = Map<Size, List<K>>()
  for node in 0..@keys.size {
    invariant every seen in 0..node { by_root.has(@partition.roots[seen]) }
    invariant every root, keys in by_root {
      not keys.is_empty() and @lists_members(keys, root, node) and @are_oldest_first(keys)
    }

    invariant every later in 0..by_root.size {
      every at in 0..later {
        @is_older(by_root.value_at(at)[0], by_root.value_at(later)[0])
      }
    }

    by_root.get_or_insert(@partition.root(node), []).push(@keys.key_at(node))
  }

  by_root.values()
}

// Returns the pairs of groups that are still undecided, naming each group by its oldest key. The
// older of the two comes first, and the pairs are ordered by their newer group and then their
// older.
//
// A thousand groups can make half a million pairs. With a limit, it stops after that many.
pub fn Groups.undecided(self, limit: Size? = none) -> List<(K, K)> {
  claim never panics
  claim terminates
  claim every pair in result { @is_undecided(pair.0, pair.1) }
  claim every pair in result { @knows(pair.0) and @knows(pair.1) }
  claim every later in 0..result.size {
    every at in 0..later {
      not @straddle(result[at].0, result[at].1, result[later].0, result[later].1)
    }
  }

  claim @are_in_order(result)
  claim if limit is some(most) { result.size <= most }
  claim limit == result.size or every a: K, b: K {
    if @knows(a) and @knows(b) and @is_undecided(a, b) {
      any pair in result { @straddle(pair.0, pair.1, a, b) }
    }
  }

  claim @skips_no_pair(result)

  pairs = @open_pairs(limit)
  proof undecided_is_in_tables(self)
  proof no_pair_is_skipped(self, pairs)
  pairs
}
