// Times `retire`. It builds the collection again, so the baseline is recording it.
import apart { NeededLabel }
import ./timing { Said, verify_correction }

pub fn verify_all() {
  long_chain()
  for chain_count in [10, 1_000, 30_000, 60_000] { stuck_chains(chain_count) }
}

// Each key of a long chain may take 0, 1 or a label of its own.
fn long_chain() {
  length = 50_000
  var statements: List<Said> = List.filled_by(length + 1, key => :one_of(key, [0, 1, key + 2]))
  for key in 0..length { statements.push(:same(key, key + 1)) }
  for label in [0, 2] {
    verify_correction("retiring {label}", statements, (edit groups) => {
      _ = groups.retire(label) catch _ { panic("it wasn't retired") }
    })
  }

  // Now its ends share only 0, so the failure cites the whole chain.
  statements.retain(statement => statement is :same(_, _))
  statements.extend([:one_of(0, [0, 1]), :one_of(length, [0, 2])])
  verify_correction("failing to retire a label", statements, (edit groups) => {
    _ = groups.retire(0) catch failure {
      if failure is NeededLabel(needed) and needed.reasons == [statements] { return }
    }

    panic("the whole chain wasn't cited")
  })
}

// The keys are dealt into chains, each of whose ends share only the retired label.
fn stuck_chains(chain_count: Int) {
  size = 60_000
  var statements: List<Said> =
    List.filled_by(size - chain_count, key => :same(key, key + chain_count))
  for key in 0..chain_count {
    statements.extend([:one_of(key, [0, 1]), :one_of(size - 1 - key, [0, 2])])
  }

  verify_correction("failing to retire from {chain_count} groups", statements, (edit groups) => {
    _ = groups.retire(0) catch failure {
      if failure is NeededLabel(needed) and needed.reasons.size == chain_count { return }
    }

    panic("a chain wasn't cited")
  })
}
