# apart
This Stet package keeps track of a review of duplicate records. You tell it that two records are the
same, that two are different, or that a record has one of some labels, such as person or company. It
works out what follows, so the reviewer is only asked about pairs that are still open. It refuses an
answer that contradicts earlier ones, and says which. A slip can be taken back, wrong merges can be
overruled, and a label can be retired.

It's proved that its answers follow from what you said, and that it lists every open pair and no
other. Its speed, its printing and its choice among several reasons are only tested. The details are
under [What's proved](#whats-proved) and [What's only tested](#whats-only-tested).

## Running a review
A record goes by its *key*, such as a name or an id. Keys that are the same make a *group*. Each
thing that you say is a *statement*, which is a merge, a separation or a restriction to some labels.

Make a program, and add this package to it:

```sh
stet new review tool empty
cd review
stet add PATH/TO/THIS/FOLDER dedupe/apart
```

Put this in src/main.stet:

```stet
import dedupe/apart { Groups }

// Stands in for the reviewer, who knows that only these two records are duplicates.
fn reviewer_says_same(a: Text, b: Text) -> Bool { a == "Ann Lee" and b == "A. Lee" }

fn main() {
  // Add the records. The two types are those of the keys and of the labels.
  var book = Groups<Text, Text>.new()
  for name in ["Ann Lee", "A. Lee", "Anna Lee", "Lee & Co"] { book.add(name) }
  book.restrict("A. Lee", ["person"])
  book.restrict("Lee & Co", ["company", "charity"])

  // Ask about one open pair at a time, and record each answer.
  while book.undecided(limit: 1) is [(a, b)] {
    is_same = reviewer_says_same(a, b)
    Console.print("Is {a} the same as {b}? {if is_same { "Yes." } else { "No." }}")
    if is_same { book.merge(a, b) } else { book.separate(a, b) }
  }

  // Read off the groups.
  for group in book.all() { Console.print("Group: {group.join(", ")}") }

  Console.print("Nobody was asked about Ann Lee and Lee & Co, because:")
  for reason in book.explain("Ann Lee", "Lee & Co") { Console.print("  {reason}") }
}
```

Then `stet run` prints the following. Four records make six pairs, but three answers settle them
all.

```text
Is Ann Lee the same as A. Lee? Yes.
Is Ann Lee the same as Anna Lee? No.
Is Anna Lee the same as Lee & Co? No.
Group: Ann Lee, A. Lee
Group: Anna Lee
Group: Lee & Co
Nobody was asked about Ann Lee and Lee & Co, because:
  Ann Lee is the same as A. Lee
  A. Lee is one of [person]
  Lee & Co is one of [company, charity]
```

For a longer review that's then corrected, run `stet run demo/main.stet` in this folder.

## Calls
Keys and labels can be of any type that a Map can have as a key, and that owns its data.

| Call | What it does |
|-|-|
| `merge(a, b)` | Joins two keys' groups, which keep both sides' separations and only their shared labels. It's refused if they're separated or share no label. |
| `separate(a, b)` | Keeps two keys' groups apart through any later merge. It's refused if they're one group. |
| `restrict(key, labels)` | Takes any other labels away from a key's group. It's refused if none would be left. |
| `record(statement)` | Does one of those three, given `:same(a, b)`, `:different(a, b)` or `:one_of(key, labels)`. |
| `take_back(statements)` | Removes every standing statement that matches one on the list, and returns a report. |
| `overrule(statement, protected: merges)` | Records a statement, takes back the merges in its way, and returns a report. The merges to protect are optional. |
| `preview_take_back(…)`, `preview_overrule(…)` | Return the same report, or fail in the same way, and change nothing. |
| `retire(label)` | Strikes a label from every standing restriction, and returns those that named it. It fails if none does, or if a group would have no label left. |
| `add(key)` | Makes a key known, so that it's listed. An accepted statement does this for its keys. |
| `classify(a, b)` | Returns `:same`, `:different` or `:undecided`. Groups that share no label are different. |
| `explain(a, b)` | Returns the statements behind that answer. An undecided pair has none. |
| `undecided(limit: n)` | Lists the undecided pairs of groups, each group by its oldest key. The limit is optional. |
| `permits(key, label)` | Says whether a key's group may take a label. |
| `permitted(key)` | Returns the Set of its labels, or none if it may take any. |
| `members(key)`, `all()` | List the keys of one group, or of every group, oldest first. |
| `keys()` | Lists every known key once, oldest first. |
| `statements` | Holds every statement that stands, in order. |

A label is a kind, and not a name, so two different groups may take the same one.

## Refusals and corrections
A refused statement fails with a `Refusal`, and changes nothing. That has the `statement`, the kind
of `conflict`, and in `because` the earlier statements that it contradicts. If one of those was the
mistake, you can overrule it or take it back. To try that, add these lines to the end of `main`:

```stet
  book.merge("A. Lee", "Anna Lee") catch refusal {
    Console.print("Refused, because:")
    for reason in refusal.because { Console.print("  {reason}") }
  }

  // A. Lee really is Anna Lee, so the merge that's in the way has to go.
  report = book.overrule(:same("A. Lee", "Anna Lee"))
  for statement in report.removed { Console.print("Overruled: {statement}") }
  for pieces in report.splits { Console.print("Unmerge: {pieces}") }

  for statement in book.take_back([:different("Anna Lee", "Ann Lee")]).removed {
    Console.print("Taken back: {statement}")
  }
```
```text
Refused, because:
  Ann Lee is the same as A. Lee
  Ann Lee is different from Anna Lee
Overruled: Ann Lee is the same as A. Lee
Unmerge: [["Ann Lee"], ["A. Lee"]]
Taken back: Ann Lee is different from Anna Lee
```

Merges match if they name the same two keys, in either order, and so do separations. Restrictions
match if they have the same key and the same labels, whatever their order or repeats.

`take_back` fails with `Unmatched` if anything on its list matches no standing statement, even if it
follows from others. That has the first such `statement`.

`overrule` starts from your statement, the separations, the restrictions and the merges that match
a protected one. If those contradict each other, it fails with a `Refusal` that cites only them.
Otherwise it goes through the other merges, oldest first, and keeps each that fits. So record your
best merges first. Your statement then stands last, like any other, and if it's a merge, a later
`overrule` will remove it sooner than the older ones unless you protect it.

In a `Report`, `removed` has the statements that went, as you made them and with any repeats.
`splits` has each group that fell apart, as a list of pieces, each of which is a list of the old
group's keys. All of these come oldest first.

Afterwards every key is still known and keeps its age, and every answer is what a new collection
would give, with the same keys and just the standing statements.

## Retiring a label
`retire` strikes a label from every standing restriction. Each keeps its place and its other labels,
and from then on is listed, cited and matched as if you had made it that way. One that names no
other label is taken back. The call returns them as they stood before it, oldest first, with any
repeats. Merges, separations and keys all stay. It isn't a ban, so you can name the label again.

It can fail in two ways, each of which names the `label` and changes nothing:
- `UnusedLabel`, if no standing restriction names it.
- `NeededLabel`, if a group would be left with no label. Say that a is a person or a charity, b is a
  charity or a company, and they're the same. Then they can only be a charity, and those three
  statements are the reason. `reasons` has one for each such group, in the order in which they run
  out, going through the statements in order. Each lists its statements as they stand, oldest first.
  Take back a statement from each, and try again. A group that's stuck in several ways only gets the
  first reason that arises, so it may need another try.

## Printing
Statements and failures print in plain words, as in the examples above. A label prints in double
quotes if it's empty, or has a comma, a square bracket or a double quote. Each double quote or
backslash inside then gets a backslash before it. So a restriction to two labels may print as
`a is one of ["x, y", z]`.

## Saving and restoring a review
To save a review, store `keys()` and `statements`. To restore it, `add` the keys to a new collection
and then `record` the statements, each in order. The copy answers as the original does, also after
the same later calls.

## Speed
`merge`, `separate` and `restrict` take amortized logarithmic time, plus a pass over the labels.
`classify` takes logarithmic time, plus a pass over the smaller set of labels. `explain` takes time
by the merges that it cites and the restrictions that it reads, and not by the size of the groups.
It may read restrictions that it doesn't cite. A refused call takes as long as `explain`.

`undecided` starts afresh on each call, and may pass over every key, label and separation again. So
in a large collection, take the pairs in batches, and `classify` each before you ask, since an
earlier answer may have settled it. Beyond that pass, groups that share no label cost it nothing,
however many labels they have. So restricting each record to its district's postcodes, say, keeps a
large review quick. Any other pair may cost a few nanoseconds for each label that it shares.

A correction or its preview builds the collection again, and holds the old one meanwhile. However
many statements go, that takes up to about five times as long as recording the collection afresh, as
it is before or after the correction, whichever is slower. So take many statements back in one call.
With nothing in its way, `overrule` is about as quick as `record`.

`retire` builds the collection again too, and is about as quick as `take_back`. Failing with
`NeededLabel` takes up to about four times as long as recording, however many groups it covers.

## What's proved
Run `stet prove` to check the proofs. It uses Int keys and labels, and other types run the same
generic code. The claims are on the calls in [apart.stet](apart.stet), with a few more in
[theorems.stet](theorems.stet) and [proofs/restoring.stet](proofs/restoring.stet).
[rules.stet](rules.stet) defines their terms. Below, a statement *stands* from when it's accepted
until it's removed, and a *correction* is a call of `take_back` or `overrule`.

Every call in the table ends, and doesn't panic, as long as there's memory for it.

### Making statements
- A merge is refused exactly when it would join separated keys or leave a group with no permitted
  label. A separation is refused exactly when its keys are in one group, and a restriction exactly
  when it would leave no label. `record` follows the same rules.
- A refusal changes nothing. It names the statement that was refused, and the right `conflict`.
- A merge joins its two groups and no others. Otherwise only a correction changes the groups.
- Every statement stays true for as long as it stands. Merged keys stay together, separated keys
  stay apart, and each group has a label left. A group's labels are exactly those that all of its
  restrictions name.
- A new collection knows no keys. `add` or an accepted statement makes its own keys known, and no
  others. No key is ever forgotten, or changes its age.

### Asking questions
- `classify` says same exactly for keys in one group, and different exactly for those whose merge
  would be refused.
- An undecided pair is really open. Either answer could be true along with all that stands.
- `explain` and each refusal cite only standing statements, and those are enough: however the keys
  are grouped and labeled, if the cited statements hold, so does the answer or the refusal. For an
  undecided pair, `explain` cites nothing.
- `undecided` lists each undecided pair of known groups once, and no other pair. It names each group
  by its oldest key, and orders the pairs by their newer key and then their older. With a limit of
  n, it returns just the first n.
- `members` lists exactly the keys of a key's group. `all` lists each group of known keys once, with
  exactly its keys. Both put the oldest first, and repeat no key.
- `keys` lists exactly the known keys, each once, oldest first.

### Correcting
- `take_back` removes exactly the statements that match, and keeps the rest in order. It fails
  exactly when something on its list matches nothing, and names the first such.
- `overrule` is refused exactly when its statement can't be true along with the separations,
  restrictions and protected merges. Its `conflict` and its reasons come from those alone.
- `overrule` removes only unprotected merges. One goes only if it can't be true along with the new
  statement, the separations, the restrictions, the protected merges and the older merges that were
  kept. It would be refused if it were said again. The rest stay in order, and the new statement
  stands last.
- A report has exactly what went, and exactly the groups that fell apart, as their pieces, all
  oldest first. A preview gives the same report or failure. A correction that fails changes nothing.

### Retiring
- `retire` strikes the label from each restriction in place, takes back those that name no other,
  and returns exactly those that named it, as they stood and in order. Then none names it. Every
  other statement stays, the groups are unchanged, and no group loses any other label. A group may
  gain labels, if one of its restrictions is taken back.
- It fails with `UnusedLabel` exactly when no standing restriction names the label.
- It fails with `NeededLabel` exactly when the statements that it would leave couldn't all be true.
- That failure has one reason for each group whose own statements couldn't then all be true, and
  none for any other group. Such a group may take no other label. A reason cites only standing
  statements about its group, and those alone are enough to cause the failure. The reasons come in
  the order in which their groups run out.
- Either failure names the label and changes nothing.

### After correcting or retiring
The groups, their labels, the answers of `classify` and what's refused are the same as in a new
collection with the same keys and standing statements.

### Restoring
A new collection accepts the listed keys and then the standing statements. It then has the same keys
with the same ages, and the same statements. So its groups, their labels, the answers of `classify`
and what's refused are the same too.

## What's only tested
`stet test --scripts` checks these, by a slow model of the rules, by examples and by large inputs:
- No cited statement can be left out. A different and shorter reason may still exist.
- When there are several reasons, the expected one is given, with its statements in order. For a
  group that's stuck in several ways, `retire` gives the first that arises. After a correction or
  `retire`, the reasons and the order of a `permitted` Set are those that a new collection would
  give.
- A restored copy gives the same reasons as its original, and stays like it after later calls.
- When one statement makes two keys known, the first counts as the older.
- Statements and failures print as described above.
- The calls are quick on the shapes of input in [test/](test). Those would show a step that had
  become quadratic, but not a small slowdown.
