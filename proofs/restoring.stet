// Why a collection can be copied from its own answers. Nothing calls this.
part of apart

// A new collection accepts the listed keys and then the standing statements. It ends up with the
// same of both, and each key has its age. From there, see `only_standing_statements_count`.
internal fn Groups.restored(self) -> Groups<K, L> fails Refusal<K, L> {
  claim succeeds and result.statements == @statements and result.has_keys_of(self)

  var groups = Groups<K, L>.new()
  for done, key in @keys() {
    invariant groups.statements.is_empty() and groups.keys.size == done
    invariant every other: K {
      groups.keys.position(other)
        == if @keys.position(other) is some(at) and at < done { some(at) } else { none }
    }

    groups.add(key)
  }

  proof some_of_them_can_stand(self, @statements)
  for done, statement in @statements {
    invariant groups.statements == @statements[..done] and groups.has_keys_of(self)

    groups.record(statement)
  }

  groups
}
