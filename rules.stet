// The words that the claims on Groups and in theorems.stet use. None of this is compiled.
part of apart

// ---- Keys and their ages ----

pub spec fn Statement.keys(self) -> [K] {
  match self {
    :same(a, b) | :different(a, b) => [a, b]
    :one_of(key, _) => [key]
  }
}

// The key whose group a statement is about.
pub spec fn Statement.subject(self) -> K { @keys()[0] }

// The key has been added, or named by a statement.
pub spec fn Groups.knows(self, key: K) -> Bool { @keys.has(key) }

pub spec fn Groups.knows_keys_of(self, other: Groups<K, L>) -> Bool {
  every key: K {
    if other.knows(key) { @knows(key) }
  }
}

// It knows these keys and those that it knew before, and no others.
pub spec fn Groups.has_learned(self, keys: [K], before: Groups<K, L>) -> Bool {
  every key: K { @knows(key) == (before.knows(key) or keys.has(key)) }
}

// Both keys are known, and a became known first.
pub spec fn Groups.is_older(self, a: K, b: K) -> Bool {
  @keys.position(a) is some(first) and @keys.position(b) is some(second) and first < second
}

// No key comes after a newer one, or comes twice.
pub spec fn Groups.are_oldest_first(self, keys: [K]) -> Bool {
  every later in 0..keys.size {
    every at in 0..later { @is_older(keys[at], keys[later]) }
  }
}

// The keys that it knew before have kept their places, so any that it has learned come after them.
pub spec fn Groups.keeps_ages_of(self, before: Groups<K, L>) -> Bool {
  every key: K {
    if before.knows(key) { @keys.position(key) == before.keys.position(key) }
  }
}

// It knows the same keys, and they have the same ages.
pub spec fn Groups.has_keys_of(self, other: Groups<K, L>) -> Bool {
  every key: K { @keys.position(key) == other.keys.position(key) }
}

// ---- Groups, separations and labels ----

// Two keys are in one group.
pub spec fn Groups.are_together(self, a: K, b: K) -> Bool {
  a == b or (@group(a) is not none and @group(a) == @group(b))
}

pub spec fn Groups.has_groups_of(self, other: Groups<K, L>) -> Bool {
  every a: K, b: K { @are_together(a, b) == other.are_together(a, b) }
}

// The list has every key that's in this key's group, and no other.
pub spec fn Groups.is_group_of(self, key: K, keys: [K]) -> Bool {
  every other: K { keys.has(other) == @are_together(key, other) }
}

// One of x and y is in a's group, and the other is in b's.
pub spec fn Groups.straddle(self, x: K, y: K, a: K, b: K) -> Bool {
  (@are_together(x, a) and @are_together(y, b)) or (@are_together(x, b) and @are_together(y, a))
}

// Some key in a's group was said to differ from some key in b's.
pub spec fn Groups.are_separated(self, a: K, b: K) -> Bool {
  any statement in @statements { statement is :different(x, y) and @straddle(x, y, a, b) }
}

// Every restriction on a key's group names this label.
pub spec fn Groups.may_take(self, key: K, label: L) -> Bool {
  every statement in @statements {
    if statement is :one_of(other, labels) and @are_together(key, other) { labels.has(label) }
  }
}

pub spec fn Groups.may_only_take(self, key: K, label: L) -> Bool {
  every other: L { @may_take(key, other) == (other == label) }
}

pub spec fn Groups.share_a_label(self, a: K, b: K) -> Bool {
  any label: L { @may_take(a, label) and @may_take(b, label) }
}

pub spec fn Groups.is_undecided(self, a: K, b: K) -> Bool {
  not @are_together(a, b) and not @are_separated(a, b) and @share_a_label(a, b)
}

// What's wrong with a statement, or none if it can be accepted.
pub spec fn Groups.conflict_with(self, statement: Statement<K, L>) -> Conflict? {
  match statement {
    :same(a, b) if @are_separated(a, b) => :separated
    :same(a, b) if not @share_a_label(a, b) => :no_label_left
    :different(a, b) if @are_together(a, b) => :already_same
    :one_of(key, labels) if every label in labels { not @may_take(key, label) } => :no_label_left
    else => none
  }
}

// The refusal names this statement, and what's wrong with it.
pub spec fn Groups.is_refusal_of(self, refusal: Refusal<K, L>, statement: Statement<K, L>) -> Bool {
  refusal.statement == statement and refusal.conflict == @conflict_with(statement)
}

// ---- Worlds and reasons ----

// A way that things could really be: for each key, the number of the thing that it stands for, and
// that thing's label. It has nothing to do with how a Groups is stored.
pub spec data World<K: Key + Copy + Owned, L: Key + Copy + Owned> { things: SpecMap<K, (Int, L)> }

pub spec fn World.bears_out(self, statement: Statement<K, L>) -> Bool {
  match statement {
    :same(a, b) => @agrees(a, b)
    :different(a, b) => not @agrees(a, b)
    :one_of(key, labels) => @things.get(key) is some(thing) and labels.has(thing.1)
  }
}

pub spec fn World.bears_out_all(self, statements: [Statement<K, L>]) -> Bool {
  every statement in statements { @bears_out(statement) }
}

pub spec fn World.agrees(self, a: K, b: K) -> Bool { @things.get(a) == @things.get(b) }

// The reasons are standing statements, and wherever they're all true, this one is false.
pub spec fn Groups.disproves(self, reasons: [Statement<K, L>], statement: Statement<K, L>) -> Bool {
  (every reason in reasons { @statements.has(reason) }) and every world: World<K, L> {
    if every reason in reasons { world.bears_out(reason) } { not world.bears_out(statement) }
  }
}

// In some world, this statement is true along with every one that stands.
pub spec fn Groups.could_be_true(self, statement: Statement<K, L>) -> Bool {
  any world: World<K, L> {
    world.bears_out(statement) and every said in @statements { world.bears_out(said) }
  }
}

// ---- Listing pairs ----

pub spec fn Groups.is_oldest(self, key: K) -> Bool {
  every other: K {
    if @are_together(key, other) { not @is_older(other, key) }
  }
}

// Pairs are ordered by their newer key, and then their older.
pub spec fn Groups.comes_before(self, pair: (K, K), other: (K, K)) -> Bool {
  @is_older(pair.1, other.1) or (pair.1 == other.1 and @is_older(pair.0, other.0))
}

// Each pair has two groups' oldest keys, with the older first, and comes before the next pair.
pub spec fn Groups.are_in_order(self, pairs: [(K, K)]) -> Bool {
  (every pair in pairs {
    @is_oldest(pair.0) and @is_oldest(pair.1) and @is_older(pair.0, pair.1)
  }) and every at in 1..pairs.size { @comes_before(pairs[at - 1], pairs[at]) }
}

// Any undecided pair of groups that's missing from the list would come after all of it.
pub spec fn Groups.skips_no_pair(self, pairs: [(K, K)]) -> Bool {
  opaque  // Most proofs don't need this, and it slows them down.
  every a: K, b: K {
    if @is_older(a, b) and @is_undecided(a, b) {
      (any pair in pairs { @straddle(pair.0, pair.1, a, b) })
        or every pair in pairs { @comes_before(pair, (a, b)) }
    }
  }
}

// ---- Taking back ----

// Two statements say the same thing of the same keys.
pub spec fn Statement.matches(self, other: Statement<K, L>) -> Bool {
  match (self, other) {
    (:same(a, b), :same(x, y)) | (:different(a, b), :different(x, y)) =>
      (a == x and b == y) or (a == y and b == x)
    (:one_of(key, labels), :one_of(its_key, its_labels)) => key == its_key
      and every label: L { labels.has(label) == its_labels.has(label) }
    else => false
  }
}

// The statement matches one on the list.
pub spec fn Statement.is_on(self, list: [Statement<K, L>]) -> Bool {
  any entry in list { @matches(entry) }
}

// This is the first statement on the list that matches none that stands.
pub spec fn Groups.is_first_unmatched(
  self,
  statement: Statement<K, L>,
  list: [Statement<K, L>],
) -> Bool {
  not statement.is_on(@statements) and any at, entry in list {
    entry == statement and every earlier in 0..at { list[earlier].is_on(@statements) }
  }
}

// ---- Overruling ----

// The statement is a merge that isn't protected.
pub spec fn Statement.gives_way(self, protected: [Statement<K, L>]) -> Bool {
  self is :same(_, _) and not @is_on(protected)
}

// In this world, every standing statement is true, except perhaps for unprotected merges.
pub spec fn Groups.firm_ones_hold(self, protected: [Statement<K, L>], world: World<K, L>) -> Bool {
  every said in @statements { said.gives_way(protected) or world.bears_out(said) }
}

// The statement at this position can't be true along with the overruling one, those that can't give
// way, and the older ones that were kept.
pub spec fn Groups.is_in_the_way(
  self,
  at: Int,
  statement: Statement<K, L>,
  protected: [Statement<K, L>],
  removed: [Statement<K, L>],
) -> Bool {
  0 <= at < @statements.size and every world: World<K, L> {
    if world.bears_out(statement) and @firm_ones_hold(protected, world) and every older in 0..at {
      removed.has(@statements[older]) or world.bears_out(@statements[older])
    } {
      not world.bears_out(@statements[at])
    }
  }
}

// It's a refusal that a collection could give if it had only the statements that can't give way.
pub spec fn Groups.is_firm_refusal(
  self,
  refusal: Refusal<K, L>,
  statement: Statement<K, L>,
  protected: [Statement<K, L>],
) -> Bool {
  refusal.statement == statement
    and @disproves(refusal.because, statement)
    and (every reason in refusal.because { not reason.gives_way(protected) })
    and every firm: Groups<K, L> {
      if firm.statements == @statements.filter(said => not said.gives_way(protected)) {
        firm.is_refusal_of(refusal, statement)
      }
    }
}

// ---- Reports ----

// The list has just the groups whose keys aren't all together afterward, each once and as its
// pieces, oldest first.
pub spec fn Groups.are_splits(self, splits: [List<List<K>>], after: Groups<K, L>) -> Bool {
  opaque  // Most proofs don't need this, and it slows them down.
  (every pieces in splits {
    pieces.size > 1 and not pieces[0].is_empty() and @are_pieces(pieces, pieces[0][0], after)
  })
    and (every a: K, b: K {
      if @are_together(a, b) and not after.are_together(a, b) {
        any pieces in splits { @are_together(pieces[0][0], a) }
      }
    })
    and every later in 0..splits.size {
      every at in 0..later {
        @is_older(splits[at][0][0], splits[later][0][0])
          and not @are_together(splits[at][0][0], splits[later][0][0])
      }
    }
}

// The pieces have just the keys of this key's group, sorted by the groups that they're in
// afterward. Both the pieces and their keys come oldest first, and none comes twice.
pub spec fn Groups.are_pieces(self, pieces: [List<K>], key: K, after: Groups<K, L>) -> Bool {
  opaque  // Most proofs don't need this, and it slows them down.
  (every piece in pieces {
    not piece.is_empty() and @are_oldest_first(piece) and every other: K {
      piece.has(other) == (@are_together(key, other) and after.are_together(piece[0], other))
    }
  })
    and (every other: K {
      if @are_together(key, other) {
        any piece in pieces { piece.has(other) }
      }
    })
    and every later in 0..pieces.size {
      every at in 0..later {
        @is_older(pieces[at][0], pieces[later][0])
          and not after.are_together(pieces[at][0], pieces[later][0])
      }
    }
}

// ---- Retiring ----

pub spec fn Statement.names(self, label: L) -> Bool {
  self is :one_of(_, labels) and labels.has(label)
}

// What's left of a statement once a label is struck from it, or none if it's taken back.
pub spec fn Statement.struck(self, label: L) -> Statement<K, L>? {
  match self {
    :one_of(_, labels) if every named in labels { named == label } => none
    :one_of(key, labels) => :one_of(key, labels.filter(named => named != label))
    else => self
  }
}

// In some world, all that's left of these statements without the label is true.
pub spec fn can_do_without<K: Key + Copy + Owned, L: Key + Copy + Owned>(
  statements: [Statement<K, L>],
  label: L,
) -> Bool {
  any world: World<K, L> {
    every said in statements {
      if said.struck(label) is some(left) { world.bears_out(left) }
    }
  }
}

// Of the first `count` statements, those about this key's group can't do without the label.
pub spec fn Groups.runs_out(self, key: K, label: L, count: Int) -> Bool {
  opaque  // Most proofs don't need this, and it slows them down.
  not any world: World<K, L> {
    every at, said in @statements {
      if at < count and @are_together(said.subject(), key) and said.struck(label) is some(left) {
        world.bears_out(left)
      }
    }
  }
}

// Going through the statements in order, a's group runs out while b's still has a label.
pub spec fn Groups.runs_out_sooner(self, a: K, b: K, label: L) -> Bool {
  not @are_together(a, b) and any count: Int {
    @runs_out(a, label, count) and not @runs_out(b, label, count)
  }
}

// These are standing statements about one group, and they can't do without the label.
pub spec fn Groups.is_reason_to_keep(self, reason: [Statement<K, L>], label: L) -> Bool {
  not reason.is_empty()
    and (every said in reason {
      @statements.has(said) and @are_together(said.subject(), reason[0].subject())
    })
    and not can_do_without(reason, label)
}

// One of the reasons is about this key's group.
pub spec fn Groups.has_reason(self, reasons: [List<Statement<K, L>>], key: K) -> Bool {
  any reason in reasons {
    not reason.is_empty() and @are_together(reason[0].subject(), key)
  }
}

// The failure names this label. It has one reason for each group that runs out, in the order in
// which they do, and none for any other.
pub spec fn Groups.shows_need(self, needed: NeededLabel<K, L>, label: L) -> Bool {
  reasons = needed.reasons
  needed.label == label
    and (every reason in reasons { @is_reason_to_keep(reason, label) })
    and (every key: K {
      @runs_out(key, label, @statements.size) == @has_reason(reasons, key)
    })
    and every later in 0..reasons.size {
      every at in 0..later {
        @runs_out_sooner(reasons[at][0].subject(), reasons[later][0].subject(), label)
      }
    }
}
