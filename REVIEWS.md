# Reviews

## 2027-01-07, at ac4c5e5
**No bug found.** I tried these through callers that aren't committed:
- 4,650 random reviews (2.3 million calls) against a separate model in Python, with up to 150 Text
  keys and 25 labels. They mixed statements, questions, corrections, previews and `retire`, which
  succeeded 9,545 times and failed with `NeededLabel` 1,268 times. Every answer agreed with the
  model, and every reason was enough, with none to spare. At the end of each review, a new
  collection of the standing statements gave the same reasons and labels.
- Odd keys and labels, from an importing package: empty text, newlines, combining accents, the
  extreme Ints, `none`, records, variants, tuples and lists. README's example prints what it shows.
- Passing a collection's own statements and labels back into it, and changing one after copying it.
- Up to a million statements, as a hub of separations, one statement repeated, 200,000 labels on one
  key, keys spaced 2^32 apart and a random mix. No correction or `retire` took half a second, or
  five times as long as recording. The ticket's case 7 took 0.1 s to retire.

### For the owner to decide
These follow the tickets and the documents, so they aren't bugs, but they could hurt a user.

1. **Retiring a label can turn a charity into a person.** Say a:[charity], b:[person, charity], a=b
   and e:[person]. Then a is a charity, and is different from e. Retiring charity succeeds, and now
   a may only be a person, and (a, e) is undecided. The list names the restrictions that changed, but
   doesn't point out the group. The ticket's rules give this. Should such a group be reported, or
   stop the call, as one that would have no label does (the open question in NOTES.md)?
2. **`NeededLabel` shows one group at a time.** With 10,000 groups like a:[person, charity],
   b:[charity, company], a=b, README's "take one back, and try again" needs 10,000 failed calls. That
   took 44 s, against 0.3 s for 1,000 groups, and the caller never learns how many are left. Should
   one failure list them all?

### Other known gaps
The owner has already accepted the first two, and README.md's "Speed" allows for the others.
- Listing pairs doesn't resume. On 20,000 records, four to a postcode, asking one question at a time
  as the demo does took 15 s. One batch took 4 ms.
- A reason needn't be the shortest. After a chain of 100,000 merges and then a direct merge of its
  ends, `explain` cites the whole chain.
- `undecided` is slow when groups have many labels. With 2,000 groups of 1,000 labels each, none
  shared, it took 5 s to find no pair.
- `explain` may read a restriction that it doesn't cite. One of 100,000 labels cost 0.15 ms a call.
