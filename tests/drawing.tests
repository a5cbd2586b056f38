// Draws the calls that are made on both the package and the model.
import random
import ./model { Said, label_count }

// A call on any keys and labels. Every review is run as a list of these.
pub type Call =
  | add(Int)
  | record(Said)
  | take_back(List<Pick>)
  | overrule(Said, List<Pick>)
  | retire(Int)

// A statement for a list. Any other would seldom match, so most are found by their positions.
pub type Pick = standing(Size) | reworded(Size) | given(Said)

pub fn picked(picks: [Pick], said: [Said]) -> List<Said> {
  picks.filter_map(pick => match pick {
    :given(statement) => some(statement)
    _ if said.is_empty() => none
    :standing(at) => said[at % said.size]
    :reworded(at) => reworded(said[at % said.size])
  })
}

fn reworded(statement: Said) -> Said {
  match statement {
    :same(a, b) => :same(b, a)
    :different(a, b) => :different(b, a)
    :one_of(key, labels) => :one_of(key, labels.reversed() + labels.first_items(1))
  }
}

// ---- Calls that Stet generates ----

type SmallKey = Int where 0 <= it < 5
type Label = Int where 0 <= it < label_count

// Stet generates a value from its type alone, and the Ints of a Call would seldom meet, or be
// labels that the model knows. So it generates these, with few keys and labels, and each becomes a
// Call.
pub type Step =
  | add(SmallKey)
  | same(SmallKey, SmallKey)
  | different(SmallKey, SmallKey)
  | one_of(SmallKey, List<Label>)
  | take_back(List<u8>)
  | overrule(Step, List<u8>)
  | retire(Label)

pub fn call_of(step: Step) -> Call {
  match step {
    :add(key) => :add(key)
    :same(a, b) => :record(:same(a, b))
    :different(a, b) => :record(:different(a, b))
    :one_of(key, labels) => :record(:one_of(key, labels.map(label => Int(label))))
    :take_back(positions) => :take_back(positions.map(at => Pick.reworded(at)))
    :overrule(inner, positions) => match call_of(inner) {
      :record(statement) => :overrule(statement, positions.map(at => Pick.reworded(at)))
      other => other
    }
    :retire(label) => :retire(label)
  }
}

// ---- Calls that are drawn from a seed ----

// How often each kind of statement is drawn, and what a restriction names.
pub data Mix {
  merges: Int,
  separations: Int,
  restrictions: Int,
  // A restriction draws from the fewest to the most labels, which are below `pool` and may repeat.
  fewest_labels: Int,
  most_labels: Int,
  pool: Int = label_count,
  always_named: List<Int> = [],
}

// Restrictions are short, so they often clash, and some are empty.
const mostly_merges = Mix {
  merges: 4,
  separations: 1,
  restrictions: 1,
  fewest_labels: 0,
  most_labels: 4,
  pool: 4,
}

// Groups lose their labels a few at a time.
pub const long_restrictions = Mix {
  merges: 4,
  separations: 1,
  restrictions: 3,
  fewest_labels: label_count + 1,
  most_labels: label_count + 1,
}

const only_restrictions = Mix {
  merges: 0,
  separations: 0,
  restrictions: 1,
  fewest_labels: 1,
  most_labels: label_count,
}

// Every restriction names the label 0, so several groups often need it, and some in several ways.
pub const one_common_label = Mix {
  merges: 2,
  separations: 1,
  restrictions: 5,
  fewest_labels: 0,
  most_labels: label_count - 1,
  always_named: [0],
}

pub fn drawn_statement(edit rng: random.Rng, key_count: Int, mix: Mix) -> Said {
  key = rng.below(key_count)
  kind = rng.below(mix.merges + mix.separations + mix.restrictions)
  if kind < mix.merges { return :same(key, rng.below(key_count)) }
  if kind < mix.merges + mix.separations { return :different(key, rng.below(key_count)) }
  size = mix.fewest_labels + rng.below(mix.most_labels - mix.fewest_labels + 1)
  :one_of(key, List.filled_by(size, _ => rng.below(mix.pool)) + mix.always_named)
}

pub fn drawn_picks(edit rng: random.Rng, key_count: Int) -> List<Pick> {
  List.filled_by(rng.below(5), _ => match rng.below(7) {
    0 => :given(drawn_statement(edit rng, key_count, mostly_merges))
    1..=3 => :standing(rng.below(1_000))
    else => :reworded(rng.below(1_000))
  })
}

fn drawn_overruling(edit rng: random.Rng, key_count: Int) -> Call {
  :overrule(drawn_statement(edit rng, key_count, mostly_merges), drawn_picks(edit rng, key_count))
}

// A third of these are corrections, and none retires a label.
pub fn drawn_correcting_call(edit rng: random.Rng, key_count: Int) -> Call {
  match rng.below(12) {
    0 => :add(rng.below(key_count))
    1 => :take_back(drawn_picks(edit rng, key_count))
    2..=4 => drawn_overruling(edit rng, key_count)
    else => :record(drawn_statement(edit rng, key_count, mostly_merges))
  }
}

// There are many restrictions, so that a group is often down to the label that's being retired.
pub fn drawn_retiring_call(edit rng: random.Rng, key_count: Int) -> Call {
  match rng.below(12) {
    0 => :take_back(drawn_picks(edit rng, key_count))
    1 => drawn_overruling(edit rng, key_count)
    2..=3 => :retire(rng.below(label_count))
    4..=7 => :record(drawn_statement(edit rng, key_count, only_restrictions))
    else => :record(drawn_statement(edit rng, key_count, mostly_merges))
  }
}
