# apart
Disjoint sets that also record which keys must differ and which labels each group may take. Tell it
that two keys are the same, that two are different, or that a key has one of some labels. It says
whether any pair is the same, different or undecided, and which of your statements make it so. It
suits a reviewer who is sorting duplicates, and shouldn't be asked what already follows.

Add it with `stet add PATH/TO/THIS/FOLDER dedupe/apart`, and then:

```stet
import dedupe/apart { Groups }

fn main() {
  var book = Groups<Text, Text>.new()  // The types of the keys and of the labels.
  book.merge("Ann Lee", "A. Lee")
  book.separate("A. Lee", "Anna Lee")
  book.restrict("Ann Lee", ["person"])
  book.restrict("Lee & Co", ["company", "charity"])

  Console.print("{book.classify("Ann Lee", "Anna Lee")}")
  for reason in book.explain("Ann Lee", "Anna Lee") { Console.print("  {reason}") }
  for (a, b) in book.undecided() { Console.print("Is {a} the same as {b}?") }

  book.merge("A. Lee", "Lee & Co") catch refusal {
    Console.print("Refused:")
    for reason in refusal.because { Console.print("  {reason}") }
  }
}
```
```text
different
  Ann Lee is the same as A. Lee
  A. Lee is different from Anna Lee
Is Anna Lee the same as Lee & Co?
Refused:
  Ann Lee is the same as A. Lee
  Ann Lee is one of [person]
  Lee & Co is one of [company, charity]
```

[demo/main.stet](demo/main.stet) runs a whole review, one question at a time.

## Calls
Keys and labels can be of any type that a Map can have as a key, and that owns its data.

| Call | What it does |
|-|-|
| `merge(a, b)` | Joins two keys' groups, which keep both sides' separations and only their shared labels. It's refused if they're separated or share no label. |
| `separate(a, b)` | Keeps two keys' groups apart for good. It's refused if they're one group. |
| `restrict(key, labels)` | Takes any other labels away from a key's group. It's refused if none would be left. |
| `record(statement)` | Does one of those three, given `:same(a, b)`, `:different(a, b)` or `:one_of(key, labels)`. |
| `add(key)` | Makes a key known, so that it's listed. An accepted statement does this for its keys. |
| `classify(a, b)` | Returns `:same`, `:different` or `:undecided`. Groups that share no label are different. |
| `explain(a, b)` | Returns the statements behind that answer. An undecided pair has none. |
| `undecided(limit: n)` | Lists the undecided pairs of groups, each group by its oldest key. The limit is optional. |
| `permits(key, label)` | Says whether a key's group may take a label. |
| `permitted(key)` | Returns the Set of its labels, or none if it may take any. |
| `members(key)`, `all()` | List the keys of one group, or of every group, oldest first. |
| `statements` | Holds every accepted statement, in order. |

A refused call fails with a `Refusal`. That has the `statement`, the kind of `conflict`, and in
`because` the earlier statements that it contradicts. Statements and refusals print in plain words.

A label is a kind, and not a name, so two different groups may take the same one. A statement can't
be taken back. To undo one, `record` the others in a new collection, and `add` any other keys again.

## Speed
`merge`, `separate` and `restrict` take amortized logarithmic time, plus a pass over the labels.
`classify` takes logarithmic time, plus a pass over the smaller set of labels. `explain` takes time
by the statements that it considers, and not by the size of the groups. `undecided` starts afresh on
each call, and may look at every key and every pair of groups. So in a large collection, take the
pairs in batches, and `classify` each before you ask, since an earlier answer may have settled it.

## What's proved
The proofs cover every call that returns or is refused. They're checked with Int keys and labels,
and other types run the same generic code. [rules.stet](rules.stet) defines their terms.
- A merge is refused exactly when it would join separated keys or leave a group with no permitted
  label. A separation is refused exactly when its keys are in one group, and a restriction exactly
  when it would leave no label.
- A refusal changes nothing.
- A merge joins its two groups and no others, and no other statement changes the groups.
- Every accepted statement stays true. Merged keys stay together, separated keys stay apart, and
  each group has a label left. Its labels are exactly those that all of its restrictions name.
- `classify` says same exactly for keys in one group, and different exactly for those whose merge
  would be refused.
- `explain` and each refusal cite only accepted statements, and those are enough: however the keys
  are grouped and labeled, if the cited statements hold, so does the answer or the refusal.
- `undecided` lists only undecided pairs of groups, and none twice. It lists all of them, unless it
  has reached its limit.

## What's only tested
These are compared with a slow model of the spec, or checked by examples and large inputs:
- Every call ends, and doesn't panic. Indexes and a few internal assumptions are checked at run time.
- No cited statement can be left out. A different and shorter reason may still exist.
- A refusal's `statement` and `conflict`, `members` and `all`, the order of every list, the printed
  wording, and the speed.
