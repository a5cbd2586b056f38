# Reviews

## 2027-01-07, at ac4c5e5
**No bug found.** I tried these through callers that aren't committed:
- 4,650 random reviews (2.3 million calls) against a separate model in Python, with up to 150 Text
  keys and 25 labels. They mixed statements, questions, corrections, previews and `retire`, which
  succeeded 9,545 times and failed with `NeededLabel` 1,268 times. Every answer agreed with the
  model, and every reason was enough, with none to spare. At the end of each review, a new
  collection of the standing statements gave the same reasons and labels.
- Odd keys and labels, from an importing package: empty text, newlines, combining accents, the
  extreme Ints, `none`, records, variants, tuples and lists. README's example prints what it shows.
- Passing a collection's own statements and labels back into it, and changing one after copying it.
- Up to a million statements, as a hub of separations, one statement repeated, 200,000 labels on one
  key, keys spaced 2^32 apart and a random mix. No correction or `retire` took half a second, or
  five times as long as recording. The ticket's case 7 took 0.1 s to retire.

### For the owner to decide
These follow the tickets and the documents, so they aren't bugs, but they could hurt a user.

1. **Retiring a label can turn a charity into a person.** Say a:[charity], b:[person, charity], a=b
   and e:[person]. Then a is a charity, and is different from e. Retiring charity succeeds, and now
   a may only be a person, and (a, e) is undecided. The list names the restrictions that changed, but
   doesn't point out the group. The ticket's rules give this. Should such a group be reported, or
   stop the call, as one that would have no label does (the open question in NOTES.md)?
2. **`NeededLabel` shows one group at a time.** With 10,000 groups like a:[person, charity],
   b:[charity, company], a=b, README's "take one back, and try again" needs 10,000 failed calls. That
   took 44 s, against 0.3 s for 1,000 groups, and the caller never learns how many are left. Should
   one failure list them all?

### Other known gaps
The owner has already accepted the first two, and README.md's "Speed" allows for the others.
- Listing pairs doesn't resume. On 20,000 records, four to a postcode, asking one question at a time
  as the demo does took 15 s. One batch took 4 ms.
- A reason needn't be the shortest. After a chain of 100,000 merges and then a direct merge of its
  ends, `explain` cites the whole chain.
- `undecided` is slow when groups have many labels. With 2,000 groups of 1,000 labels each, none
  shared, it took 5 s to find no pair.
- `explain` may read a restriction that it doesn't cite. One of 100,000 labels cost 0.15 ms a call.

## 2027-01-07, second review, at 5b658b0
**One bug found, in speed.** I saw no wrong answer, lost data or panic.

### Bug: `undecided` can take minutes where one label fewer takes seconds
There are 20,000 records in 100 districts, and each is restricted to its district's postcodes. No
two districts share one.

```stet
var book = Groups<Text, Text>.new()
for n in 0..20_000 {
  book.restrict("r{n}", List.filled_by(postcodes, i => "D{n % 100}-{i}"))
}

pairs = book.undecided()
```

The right answer is the 1,990,000 pairs within districts, in a few seconds. It's the same answer
with 100 postcodes to a district as with 101. Recording takes 0.2 s at most, and `classify` confirms
every pair in 0.5 s. In an optimized build, **listing took 4.8 s with 100 postcodes, and 225 s with
101.** Other inputs show it too:
- With 10,000 such records and Int keys and labels, 100 postcodes took 0.8 s, and 101 took 25 s.
- Batches don't avoid it. With those 10,000, separate every listed pair but the last record's 99.
  Then `undecided(limit: 1000)` took 0.9 s with 100 postcodes, and 23 s with 101.
- Restrict each of 10,000 people to the 365 days of a birth year, drawn from 100 years. Listing the
  500,003 pairs took 87 s.

The first review counted slowness with many labels as a known gap, having seen 5 s, and README.md
only promises speed with "just a few labels". I count this as a bug because it's minutes of work on
input that a user could have, and nearly the same input shows that seconds would do.

### What else I tried
I looked where the first review didn't, through a caller that isn't committed. All of this held:
- Reasons with a known answer: 20,000 pairs of trees, of up to 3,000 keys each, with up to 41
  restrictions that are all needed. `explain` and the refusal cited exactly those and the merges
  that lead to them, in reading order.
- A new project that adds the package. `stet release` passes with README's example, and so does
  `stet prove deps`, although `stet add` leaves out the saved proofs.
- Eight tasks that merge and overrule in one shared collection, against a new one of its statements.
- Bool labels, and `()` as both key and label, including retiring them.
- Overruling in a star of 200,000 merges that are all in the way, with and without a protected rim,
  and in a clique of 700 keys. None took over 0.3 s, or much over four times as long as recording.
- Listing pairs among 200,000 groups of one label each, with and without a group that has them all.

### For the owner to decide
No ticket asks for these, so they aren't bugs, but they could hurt a user.

1. **A collection can't be saved and restored exactly from its own answers.** No call lists all the
   keys by age. Add a, b and c, say a=c, and restore it from `all()` and `statements`. It looks the
   same, but c is now older than b. Take back a=c and say b=c in both: the group is [b, c] in the
   original and [c, b] in the copy, so it goes by another key. Also, the compiler refuses to write a
   `Statement` as JSON, so a caller needs a type of its own. Should the package help to save a review?
2. **A label with a comma prints as two labels.** Say a:["x, y"], and then a:["x", "y"]. The refusal
   is right, but reads "can't accept that a is one of [x, y], as it would leave no permitted label:
   a is one of [x, y]". Should labels be quoted?
