// Checks that a call takes about as long as the work that it can't avoid, on many shapes of input.
// It's one script because scripts run side by side, and would upset each other's timings.
import random
import ./speed/corrections
import ./speed/listing
import ./speed/reasons
import ./speed/retiring

fn main() {
  var rng = random.new(1)
  listing.verify_all(edit rng)
  reasons.verify_all(edit rng)
  corrections.verify_all(edit rng)
  retiring.verify_all()
}
