// Times a call against a baseline. Both are timed in one run, so the speed of the machine doesn't
// matter.
import apart { Groups, Statement }

pub type Said = Statement<Int, Int>

// Listing and correcting have both been measured at up to five times their baselines. The rest is
// left for noise.
const slack = 10

pub fn time_of(work: fn()) -> Duration {
  start = Clock.monotonic()
  work()
  Clock.monotonic() - start
}

// Returns a collection of the statements that aren't refused, and how long it took to record them.
pub fn recorded(statements: [Said]) -> (Groups<Int, Int>, Duration) {
  var groups = Groups<Int, Int>.new()
  time = time_of(() => {
    for statement in statements {
      groups.record(statement) catch _ {}
    }
  })

  (groups, time)
}

// A busy machine can hold up any one run, so a question gets three.
pub fn verify_time(what: Str, baseline: Duration, question: fn()) {
  for _ in 0..3 {
    if time_of(question) <= baseline * slack { return }
  }

  panic("{what} took over {slack} times its baseline of {baseline}")
}

// A correction changes the collection, so each try records a new one.
pub fn verify_correction(
  what: Str,
  statements: [Said],
  correct: fn(edit Groups<Int, Int>),
  ratio: Int = slack,
) {
  for _ in 0..3 {
    var (groups, recording) = recorded(statements)
    if time_of(() => correct(edit groups)) <= recording * ratio { return }
  }

  panic("{what} took over {ratio} times as long as recording")
}

// Returns `count` numbers in a row.
pub fn span(first: Int, count: Int) -> List<Int> { List.filled_by(count, at => first + at) }
