// Draws the calls that are made on both the package and the model.
import random
import ./model { Said, label_count }

pub type Call =
  | add(Int)
  | record(Said)
  | take_back(List<Pick>)
  | overrule(Said, List<Pick>)
  | retire(Int)

// A statement for a list. Any other would seldom match, so most are found by their positions.
pub type Pick = standing(Size) | reworded(Size) | given(Said)

pub fn picked(picks: [Pick], said: [Said]) -> List<Said> {
  picks.filter_map(pick => match pick {
    :given(statement) => some(statement)
    _ if said.is_empty() => none
    :standing(at) => said[at % said.size]
    :reworded(at) => reworded(said[at % said.size])
  })
}

fn reworded(statement: Said) -> Said {
  match statement {
    :same(a, b) => :same(b, a)
    :different(a, b) => :different(b, a)
    :one_of(key, labels) => :one_of(key, labels.reversed() + labels.first_items(1))
  }
}

type SmallKey = Int where 0 <= it < 5
type Label = Int where 0 <= it < label_count

pub type Step =
  | add(SmallKey)
  | same(SmallKey, SmallKey)
  | different(SmallKey, SmallKey)
  | one_of(SmallKey, List<Label>)
  | take_back(List<u8>)
  | overrule(Step, List<u8>)
  | retire(Label)

pub fn call_of(step: Step) -> Call {
  match step {
    :add(key) => :add(key)
    :same(a, b) => :record(:same(a, b))
    :different(a, b) => :record(:different(a, b))
    :one_of(key, labels) => :record(:one_of(key, labels.map(label => Int(label))))
    :take_back(positions) => :take_back(positions.map(at => Pick.reworded(at)))
    :overrule(inner, positions) => match call_of(inner) {
      :record(statement) => :overrule(statement, positions.map(at => Pick.reworded(at)))
      other => other
    }
    :retire(label) => :retire(label)
  }
}

pub fn drawn_statement(edit rng: random.Rng, key_count: Int) -> Said {
  a = rng.below(key_count)
  match rng.below(6) {
    0 => :different(a, rng.below(key_count))
    1 => :one_of(a, List.filled_by(rng.below(5), _ => rng.below(4)))
    else => :same(a, rng.below(key_count))
  }
}

pub fn drawn_picks(edit rng: random.Rng, key_count: Int) -> List<Pick> {
  List.filled_by(rng.below(5), _ => match rng.below(7) {
    0 => :given(drawn_statement(edit rng, key_count))
    1..=3 => :standing(rng.below(1_000))
    else => :reworded(rng.below(1_000))
  })
}

// There are many restrictions, so that a group is often down to the label that's being retired.
pub fn drawn_call(edit rng: random.Rng, key_count: Int) -> Call {
  labels = List.filled_by(1 + rng.below(label_count), _ => rng.below(label_count))
  match rng.below(12) {
    0 => :take_back(drawn_picks(edit rng, key_count))
    1 => :overrule(drawn_statement(edit rng, key_count), drawn_picks(edit rng, key_count))
    2..=3 => :retire(rng.below(label_count))
    4..=7 => :record(:one_of(rng.below(key_count), labels))
    else => :record(drawn_statement(edit rng, key_count))
  }
}
