// Why a trial keeps just the merges that fit. None of this is compiled.
part of apart

// The trial joins no keys that were separated. Outside the center's group, it only joins those that
// were together already.
spec fn Groups.is_trial(self, trial: Groups<K, L>, center: Size) -> Bool {
  trial.has_keys_of(self)
    and center < @keys.size
    and (every said in @statements {
      if said is :different(x, y) { not trial.are_together(x, y) }
    })
    and every x: K, y: K {
      if trial.are_together(x, y) {
        @are_together(x, y) or trial.are_together(x, @keys.key_at(center))
      }
    }
}

// The trial has the overruling statement, the restrictions and the protected merges.
spec fn Groups.has_firm_ones(
  self,
  trial: Groups<K, L>,
  statement: Statement<K, L>,
  protected: [Statement<K, L>],
) -> Bool {
  trial.statements.has(statement) and every said in @statements {
    said is :different(_, _) or said.gives_way(protected) or trial.statements.has(said)
  }
}

// It has all the statements and the joins that it had before.
spec fn Groups.builds_on(self, before: Groups<K, L>) -> Bool {
  (every said in before.statements { @statements.has(said) }) and every x: K, y: K {
    if before.are_together(x, y) { @are_together(x, y) }
  }
}

spec fn Groups.separations_hold(self, world: World<K, L>) -> Bool {
  every said in @statements {
    if said is :different(x, y) { not world.agrees(x, y) }
  }
}

// The lists have just the separations among the first `count` statements, under both their nodes.
spec fn Groups.are_rivals(self, rivals: Rivals, count: Int) -> Bool {
  rivals.size == @keys.size
    and (every node, nodes in rivals {
      every rival in nodes {
        rival < @keys.size
          and (@statements.has(:different(@keys.key_at(node), @keys.key_at(rival)))
            or @statements.has(:different(@keys.key_at(rival), @keys.key_at(node))))
      }
    })
    and every at, said in @statements {
      if at < count and said is :different(x, y) {
        @keys.position(x) is some(first)
          and @keys.position(y) is some(second)
          and rivals[first].has(second)
          and rivals[second].has(first)
      }
    }
}

// The list has some of the first `count` statements, in order and with their repeats. Each is an
// unprotected merge that was in the way.
spec fn Groups.has_sifted(
  self,
  count: Int,
  statement: Statement<K, L>,
  protected: [Statement<K, L>],
  removed: [Statement<K, L>],
) -> Bool {
  opaque  // Most proofs don't need this, and it slows them down.
  0 <= count <= @statements.size
    and removed == @statements[..count].filter(said => removed.has(said))
    and (every said in removed { said.gives_way(protected) })
    and every at in 0..count {
      if removed.has(@statements[at]) { @is_in_the_way(at, statement, protected, removed) }
    }
}

proof fn one_more_stays<K: Key + Copy + Owned, L: Key + Copy + Owned>(
  groups: Groups<K, L>,
  at: Int,
  statement: Statement<K, L>,
  protected: [Statement<K, L>],
  removed: [Statement<K, L>],
) {
  require 0 <= at < groups.statements.size and not removed.has(groups.statements[at])
  require groups.has_sifted(at, statement, protected, removed)
  claim groups.has_sifted(at + 1, statement, protected, removed)
}

proof fn one_more_goes<K: Key + Copy + Owned, L: Key + Copy + Owned>(
  groups: Groups<K, L>,
  at: Int,
  statement: Statement<K, L>,
  protected: [Statement<K, L>],
  standing: [Statement<K, L>],
  removed: [Statement<K, L>],
) {
  require 0 <= at < groups.statements.size and groups.has_sifted(at, statement, protected, removed)
  require standing == groups.statements[..at].filter(said => not removed.has(said))
  require groups.statements[at].gives_way(protected) and not standing.has(groups.statements[at])
  require every world: World<K, L> {
    if world.bears_out(statement)
        and groups.firm_ones_hold(protected, world)
        and world.bears_out_all(standing) {
      not world.bears_out(groups.statements[at])
    }
  }

  spec more = removed + [groups.statements[at]]
  claim groups.has_sifted(at + 1, statement, protected, more)
  claim standing == groups.statements[..at + 1].filter(said => not more.has(said))

  prove every said in groups.statements[..at] { more.has(said) == removed.has(said) }
  prove groups.statements[..at].filter(said => more.has(said)) == removed
  prove groups.statements[..at].filter(said => not more.has(said)) == standing
  prove groups.is_in_the_way(at, statement, protected, more)
}

// Leaving out the separations that aren't cited doesn't change what's wrong with a statement.
proof fn conflict_is_the_usual_one<K: Key + Copy + Owned, L: Key + Copy + Owned>(
  groups: Groups<K, L>,
  part: Groups<K, L>,
  statement: Statement<K, L>,
  protected: [Statement<K, L>],
) {
  require groups.is_firm_part(part, statement, protected)
  claim every firm: Groups<K, L> {
    if firm.statements == groups.statements.filter(said => not said.gives_way(protected)) {
      firm.conflict_with(statement) == part.conflict_with(statement)
    }
  } by {
    prove every said in firm.statements {
      groups.statements.has(said) and not said.gives_way(protected)
    }

    prove every said in part.statements { firm.statements.has(said) }
    joins_nothing_new(firm, part)
    joins_nothing_new(part, firm)
    prove every key: K, label: L { firm.may_take(key, label) == part.may_take(key, label) }
  }
}

// The part has just the statements that can't give way, but for separations that change nothing
// about this statement.
spec fn Groups.is_firm_part(
  self,
  part: Groups<K, L>,
  statement: Statement<K, L>,
  protected: [Statement<K, L>],
) -> Bool {
  (every said in part.statements { @statements.has(said) and not said.gives_way(protected) })
    and every said in @statements {
      if said is :different(x, y) {
        if statement is :same(a, b) and part.straddle(x, y, a, b) { part.are_separated(a, b) }
      } else {
        said.gives_way(protected) or part.statements.has(said)
      }
    }
}

proof fn what_is_kept_can_stand<K: Key + Copy + Owned, L: Key + Copy + Owned>(
  groups: Groups<K, L>,
  trial: Groups<K, L>,
  center: Size,
  statement: Statement<K, L>,
  protected: [Statement<K, L>],
  standing: [Statement<K, L>],
) {
  require groups.is_trial(trial, center) and groups.has_firm_ones(trial, statement, protected)
  require every kept in standing {
    groups.statements.has(kept) and if kept is :same(a, b) { trial.are_together(a, b) }
  }

  claim groups.could_stand(standing + [statement])

  statements_stay_true(groups)
  statements_stay_true(trial)
  some_world_is_exact(trial, groups.keys.key_at(center))
  prove every world: World<K, L> {
    if trial.is_exact(world) { world.bears_out_all(standing + [statement]) }
  }
}

proof fn what_went_would_be_refused<K: Key + Copy + Owned, L: Key + Copy + Owned>(
  before: Groups<K, L>,
  after: Groups<K, L>,
  statement: Statement<K, L>,
  protected: [Statement<K, L>],
  removed: [Statement<K, L>],
) {
  require before.has_sifted(before.statements.size, statement, protected, removed)
  require after.statements == before.statements.filter(said => not removed.has(said)) + [statement]
  claim every said in removed {
    said.gives_way(protected) and after.conflict_with(said) is not none
  } by {
    prove before.statements.has(said) and said.gives_way(protected)
    prove every world: World<K, L> {
      if world.bears_out_all(after.statements) { before.firm_ones_hold(protected, world) }
    }

    prove every world: World<K, L> {
      if world.bears_out_all(after.statements) { not world.bears_out(said) }
    }

    if said is :same(a, b) and after.conflict_with(said) is none {
      some_world_merges(after, a, b, a, b)
    }
  }
}

// A node in the first root's group has a rival in the second's.
spec fn Groups.links_rivals(self, first: Size, second: Size, rivals: Rivals) -> Bool {
  any node, nodes in rivals {
    @partition.roots.get(node) == first
      and any rival in nodes { @partition.roots.get(rival) == second }
  }
}

// A separation is only in the way of a merge with the center's group, and both sides know of it.
proof fn rivals_tell_separations<K: Key + Copy + Owned, L: Key + Copy + Owned>(
  groups: Groups<K, L>,
  trial: Groups<K, L>,
  a: K,
  b: K,
  center: Size,
  rivals: Rivals,
) {
  require groups.is_trial(trial, center) and groups.are_rivals(rivals, groups.statements.size)
  require groups.are_together(a, b)

  spec is_blocked = any said in groups.statements {
    said is :different(x, y) and trial.straddle(x, y, a, b)
  }

  claim if is_blocked {
    trial.are_together(a, groups.keys.key_at(center))
      or trial.are_together(b, groups.keys.key_at(center))
  }

  claim if trial.group(a) is some(first) and trial.group(b) is some(second) {
    is_blocked == trial.links_rivals(first, second, rivals)
      and is_blocked == trial.links_rivals(second, first, rivals)
  }

  same_keys_have_same_nodes(trial, groups)
  statements_stay_true(groups)
  prove every node in 0..groups.keys.size {
    trial.group(groups.keys.key_at(node)) == trial.partition.roots[node]
  }
}
