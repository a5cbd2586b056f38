// Enters keys and statements in the tables, without the cost of finding a refusal's reasons.
part of apart

// Says whether `record` would succeed.
fn Groups.accepts(self, statement: Statement<K, L>) -> Bool {
  claim result == (@conflict_with(statement) is none)

  match statement {
    :same(a, b) => @obstacle(a, b) is none
    :different(a, b) => not @are_same(a, b)
    :one_of(key, labels) => labels.any(label => @permits(key, label))
  }
}

// Accepts a statement about known keys, or returns false if it would be refused.
fn Groups.try_record(edit self, statement: Statement<K, L>) -> Bool {
  proved require @knows_all(statement)
  claim never panics
  claim result == ((old self).conflict_with(statement) is none)
  claim if result {
    @statements == old @statements + [statement]
  } else {
    identical(self, old self)
  }

  claim @has_keys_of(old self)

  if statement is :same(a, b) { return @try_join(a, b) is none }
  if not @accepts(statement) { return false }
  @record(statement) catch _ { panic("a statement that it accepts isn't refused") }
  true
}

// Accepts a merge of two known keys, or else returns what's in its way.
fn Groups.try_join(edit self, a: K, b: K) -> Obstacle? {
  proved require @knows(a) and @knows(b)
  claim never panics
  claim (result is none) == (not (old self).are_separated(a, b) and (old self).share_a_label(a, b))
  claim if result is some(obstacle) { identical(self, old self) and @is_obstacle(obstacle, a, b) }
  claim if result is none { @statements == old @statements + [:same(a, b)] }
  claim identical(@keys, old @keys)
  claim if result is none {
    every x: K, y: K {
      @are_together(x, y) == ((old self).are_together(x, y) or (old self).straddle(x, y, a, b))
    }
  }

  proof shared_label_is_in_tables(self, a, b)
  link = Link { start: @node(a), end: @node(b), statement: @statements.size }
  obstacle = @obstacle_between(@partition.root(link.start), @partition.root(link.end))
  if obstacle is not none { return obstacle }

  @statements.push(:same(a, b))
  Joined { kept, absorbed } = @partition.join(link) else return none

  @separations.transfer(absorbed, kept)
  @labels.transfer(absorbed, kept)
  prove @labels.has_label(kept)
  prove @labels.has_label(absorbed)
  prove every key: K {
    @group(key)
      == if (old self).group(key) == absorbed { some(kept) } else { (old self).group(key) }
  }

  none
}

fn Groups.node_or_add(edit self, key: K) -> Size {
  claim @keys.position(key) == result and identical(@statements, old @statements)
  claim @group(key) == ((old self).group(key) else old @keys.size)
  claim every other: K {
    other == key
      or (@keys.position(other) == (old @keys).position(other)
        and @group(other) == (old self).group(other))
  }

  claim if (old self).knows(key) { identical(self, old self) }
  claim identical(@labels, old @labels)
  claim every a: Size, b: Size { @separations.entry(a, b) == (old @separations).entry(a, b) }

  if @keys.position(key) is some(node) { return node }
  @keys.add(key)
  @partition.add()
  @separations.add_group()
  @keys.size - 1
}

fn Groups.root_or_add(edit self, key: K) -> Size {
  claim @group(key) == result and @partition.roots.get(result) == result
  claim @has_groups_of(old self) and @keeps_ages_of(old self) and @has_learned([key], old self)
  claim identical(@statements, old @statements)
  claim every other: K {
    if (old self).knows(other) { @group(other) == (old self).group(other) }
  }

  node = @node_or_add(key)
  @partition.root(node)
}
