// Times `explain`, and finding a refusal's reasons. The baseline is recording the statements.
import random
import ./timing { Said, recorded, span, verify_time }

pub fn verify_all(edit rng: random.Rng) {
  for reach in [1, 3, 1_000] {
    for order in Order.all { drawn_tree(edit rng, reach, order) }
  }

  far_restrictions()
}

type Order = forward | backward | shuffled

// Draws one group as a tree, in which each key is merged with one of the `reach` keys before it.
// Restrictions all over it leave only the label 0, which the key -1 doesn't have.
fn drawn_tree(edit rng: random.Rng, reach: Int, order: Order) {
  size = 100_000
  all = span(0, 500)
  var statements = List<Said>()
  for key in 1..size {
    statements.push(:same(key, key - 1 - rng.below(min(key, reach))))
  }

  for label in all {
    key = if label == 0 { -1 } else { rng.below(size) }
    statements.push(:one_of(key, all.filter(other => other != label)))
  }

  match order {
    :forward => {}
    :backward => statements.reverse()
    :shuffled => rng.shuffle(edit statements)
  }

  var (groups, recording) = recorded(statements)
  what = "finding a reason in a tree of reach {reach}, built {order}"
  for key in [0, rng.below(size), size - 1] {
    verify_time(what, recording, () => { _ = groups.explain(key, size / 2) })
    verify_time(what, recording, () => { _ = groups.explain(-1, key) })
    contradictions: List<Said> = [:same(key, -1), :one_of(key, copy all[1..])]
    for refused in contradictions {
      verify_time(what, recording, () => {
        groups.record(refused) catch _ { return }
        panic("a contradiction was accepted")
      })
    }
  }
}

// Each of many restrictions takes away one label, and they're all at the far end of a long chain.
fn far_restrictions() {
  length = 100_000
  all = span(0, 400)
  var statements: List<Said> = List.filled_by(length, key => :same(key, key + 1))
  for label in all {
    key = if label == 0 { -1 } else { length - label }
    statements.push(:one_of(key, all.filter(other => other != label)))
  }

  (groups, recording) = recorded(statements)
  verify_time("explaining by far restrictions", recording, () => {
    if groups.explain(0, -1).size != statements.size - 1 { panic("the reason is wrong") }
  })
}
