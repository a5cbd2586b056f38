// Checks that a question takes about as long as recording the statements and reading the answer.
// Both are timed in one run, so the speed of the machine doesn't matter.
import apart { Groups }

// A question that's in order takes up to a few times its baseline. The rest is left for noise.
const slack = 25

fn time_of(work: fn()) -> Duration {
  start = Clock.monotonic()
  work()
  Clock.monotonic() - start
}

// A busy machine can hold up any one run, so a question gets three.
fn verify_time(what: Str, baseline: Duration, question: fn()) {
  for _ in 0..3 {
    if time_of(question) <= baseline * slack { return }
  }

  panic("{what} took over {slack} times its baseline of {baseline}")
}

// Each record is restricted to its postcode, which only three others have.
fn postcodes() {
  var groups = Groups<Int, Int>.new()
  recording = time_of(() => {
    for key in 0..20_000 {
      groups.restrict(key, [key / 4]) catch _ { panic("it was refused") }
    }
  })

  verify_time("listing pairs by postcode", recording, () => {
    if groups.undecided().size != 30_000 { panic("the pairs are wrong") }
  })
}

fn main() { postcodes() }
