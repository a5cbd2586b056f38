// Times `undecided`. A shape adds up its baseline from these parts:
// - Recording the statements, since a listing may pass over them all.
// - `classifying` the pairs, which pays for the length of the answer. A shape that asks for few
//   pairs goes without it.
// - `filing` the labels, which listing has to do if groups with many labels share none. A shape
//   goes without it if it has too few labels for that to matter, or if all of its groups plainly
//   share one, so that filing them would be a waste.
import apart { Groups }
import random
import ./timing { Said, recorded, span, time_of, verify_time }

pub fn verify_all(edit rng: random.Rng) {
  for labels_per_key in [1, 3, 20] {
    for partners_per_key in [1, 10] {
      pool = 10_000 * labels_per_key * labels_per_key / partners_per_key
      drawn_labels(edit rng, 10_000, labels_per_key, pool)
    }
  }

  // Here most pairs are open, and many share more than one label.
  for pool in [2, 200, 10_000] { drawn_labels(edit rng, 600, 200, pool) }
  for layout in Layout.all {
    for place_count in [1, 5, 200] {
      for least in [1, 50, 500] {
        drawn_layout(edit rng, layout, least + rng.below(least + 10), place_count)
      }
    }
  }

  postcodes()
  for postcode_count in [101, 365] { districts(postcode_count) }
  sliding_years()
  no_label_shared()
  every_label_shared()
  ragged_lists(edit rng)
  first_question()
  one_at_a_time()
}

// Returns how long it takes to file each key under its labels. With a million labels that's far
// longer than recording them, since one table of them all doesn't fit in the processor's cache.
fn filing(groups: Groups<Int, Int>) -> Duration {
  time_of(() => {
    var by_label = Map<Int, List<Int>>()
    for statement in groups.statements {
      :one_of(key, labels) = statement else continue
      for label in labels { by_label.get_or_insert(label, []).push(key) }
    }
  })
}

// Returns how long it takes to check that each of these pairs is undecided.
fn classifying(groups: Groups<Int, Int>, pairs: [(Int, Int)]) -> Duration {
  time_of(() => {
    if pairs.any(((a, b)) => groups.classify(a, b) != :undecided) { panic("a pair is wrong") }
  })
}

// Checks that a collection lists these pairs in time, and the first half of them too.
fn verify_listing(what: Str, groups: Groups<Int, Int>, baseline: Duration, pairs: [(Int, Int)]) {
  verify_time(what, baseline, () => {
    if groups.undecided() != pairs { panic("{what} gave the wrong pairs") }
  })

  half = pairs[..pairs.size / 2]
  verify_time(what, baseline, () => {
    if groups.undecided(limit: half.size) != half { panic("{what} gave the wrong batch") }
  })
}

// Asks for the first pair so often that a pass over its groups' labels would show.
fn verify_first_pair(what: Str, groups: Groups<Int, Int>, baseline: Duration) {
  verify_time(what, baseline, () => {
    for _ in 0..1_000 {
      if groups.undecided(limit: 1) != [(0, 1)] { panic("the first pair is wrong") }
    }
  })
}

// Lists the pairs of keys that pass a test, in the order in which `undecided` should.
fn pairs_where(key_count: Int, is_open: fn(Int, Int) -> Bool) -> List<(Int, Int)> {
  var pairs = List<(Int, Int)>()
  for newer in 0..key_count {
    for older in 0..newer {
      if is_open(older, newer) { pairs.push((older, newer)) }
    }
  }

  pairs
}

// Draws each key's labels from a pool, whose size decides how many pairs are open. A few keys have
// no restriction, and some are merged or separated.
fn drawn_labels(edit rng: random.Rng, key_count: Int, labels_per_key: Int, pool: Int) {
  var statements = List<Said>()
  for key in 0..key_count {
    if rng.below(2_000) == 0 {
      statements.push(:same(key, key))
    } else {
      statements.push(:one_of(key, List.filled_by(labels_per_key, _ => rng.below(pool))))
    }

    match rng.below(8) {
      0 => statements.push(:same(key, rng.below(key + 1)))
      1 => statements.push(:different(key, rng.below(key + 1)))
      2 => statements.push(:same(key, -1 - key))
      else => {}
    }
  }

  (groups, recording) = recorded(statements)
  what = "listing pairs of {key_count} keys with {labels_per_key} labels each, out of {pool}"
  pairs = groups.undecided()
  verify_listing(what, groups, recording + classifying(groups, pairs), pairs)
}

// How the keys' labels overlap.
type Layout =
  | districts  // Keys in one place have the same labels, and others share none.
  | windows    // Keys share fewer labels the further apart they are.
  | scattered  // Keys in one place share some of their labels.
  | needle     // Keys in one place share just one label, which may be anywhere on their lists.
  | uneven     // Like districts, but half the keys have only one label.
  | outliers   // Like districts, but a few keys share nothing.

// Listing is as quick whatever the number of labels, and however they overlap. Each key is in one
// of some places, so the more places there are, the fewer pairs are open.
fn drawn_layout(edit rng: random.Rng, layout: Layout, label_count: Int, place_count: Int) {
  var statements = List<Said>()
  for key in 0..1_500 {
    local = span(rng.below(place_count) * label_count, label_count)
    own = span((place_count + key) * label_count, label_count)
    var labels = match layout {
      :districts => local
      :windows => span(rng.below(place_count * label_count), label_count)
      :scattered => local.map(_ => local[rng.below(label_count)])
      :needle => [local[0]] + own[1..]
      :uneven => if rng.below(2) == 0 { copy own[..1] } else { local }
      :outliers => if rng.below(100) == 0 { own } else { local }
    }

    rng.shuffle(edit labels)
    statements.push(:one_of(key, labels))
  }

  (groups, recording) = recorded(statements)
  pairs = groups.undecided()

  // `classify` may pass over the labels for each pair, so it would be too kind a baseline.
  (unlabeled, _) = recorded(List.filled_by(statements.size, key => :same(key, key)))
  baseline = recording + filing(groups) + classifying(unlabeled, pairs)
  what = "listing {layout} of {label_count} labels in {place_count} places"
  verify_time(what, baseline, () => { _ = groups.undecided() })
}

// Each record is restricted to its postcode, which only three others have.
fn postcodes() {
  (groups, recording) = recorded(List.filled_by(20_000, key => :one_of(key, [key / 4])))
  verify_time("listing pairs by postcode", recording, () => {
    if groups.undecided().size != 30_000 { panic("the pairs are wrong") }
  })
}

// Each record is restricted to its district's postcodes, which no other district has.
fn districts(postcode_count: Int) {
  var statements: List<Said> =
    List.filled_by(10_000, key => :one_of(key, span(key % 100 * postcode_count, postcode_count)))
  pairs = pairs_where(10_000, (older, newer) => older % 100 == newer % 100)
  (groups, recording) = recorded(statements)
  what = "listing districts of {postcode_count} postcodes"
  verify_listing(what, groups, recording + filing(groups) + classifying(groups, pairs), pairs)

  for (a, b) in pairs[..pairs.size - 99] { statements.push(:different(a, b)) }
  (reviewed, reviewing) = recorded(statements)
  verify_time("asking for a late batch", reviewing + filing(reviewed), () => {
    if reviewed.undecided(limit: 1_000) != pairs.last_items(99) { panic("the batch is wrong") }
  })
}

// Each record is restricted to a year of days, which starts four days after the last one's.
fn sliding_years() {
  (groups, recording) = recorded(List.filled_by(10_000, key => :one_of(key, span(4 * key, 365))))
  pairs = pairs_where(10_000, (older, newer) => newer - older <= 91)
  baseline = recording + filing(groups) + classifying(groups, pairs)
  verify_listing("listing years that overlap", groups, baseline, pairs)
}

fn no_label_shared() {
  (groups, recording) =
    recorded(List.filled_by(2_000, key => :one_of(key, span(1_000 * key, 1_000))))
  verify_listing("listing keys that share no label", groups, recording + filing(groups), [])
}

fn every_label_shared() {
  (groups, recording) = recorded(List.filled_by(2_000, key => :one_of(key, span(0, 1_000))))
  pairs = pairs_where(2_000, (_, _) => true)
  baseline = recording + classifying(groups, pairs)
  verify_listing("listing keys that share every label", groups, baseline, pairs)
  verify_first_pair("asking for the first of many pairs", groups, recording)
}

// The keys share most of their labels, on lists of many lengths. The shorter lists are filed
// first, so the index gets the keys out of order.
fn ragged_lists(edit rng: random.Rng) {
  statements: List<Said> =
    List.filled_by(3_000, key => :one_of(key, span(rng.below(20), 500 + rng.below(1_500))))
  (groups, recording) = recorded(statements)
  pairs = pairs_where(3_000, (_, _) => true)
  verify_listing("listing ragged lists", groups, recording + classifying(groups, pairs), pairs)
}

// There are just two groups, which have very many labels.
fn first_question() {
  labels = span(0, 100_000)
  (groups, recording) = recorded([:one_of(0, labels), :one_of(1, labels)])
  verify_first_pair("asking for the first pair", groups, recording)
}

// If groups plainly share a label, asking one question at a time doesn't pass over their others.
// So this shape's baseline is the same review with just one label.
fn one_at_a_time() {
  review = time_of(() => separate_all(1))
  verify_time("asking one question at a time", review, () => separate_all(2_000))
}

fn separate_all(label_count: Int) {
  var (groups, _) = recorded(List.filled_by(80, key => :one_of(key, span(0, label_count))))
  while groups.undecided(limit: 1) is [(a, b)] {
    groups.separate(a, b) catch _ { panic("it was refused") }
  }
}
