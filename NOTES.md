# Notes

## Open questions about the spec
- **May two separated groups take the same label?** The spec doesn't say that they can't, so they
  may. A label is a kind, such as "person", and not a name. So sharing a label never makes two keys
  the same, and a separation never takes a label away.
- **Are two groups that share no label different?** Yes. They can never be merged, so the reviewer
  shouldn't be asked about them.
- **Can a separation or a restriction be refused?** The spec only speaks of refusing a merge. Both
  are refused here if they contradict what was said before, since rule 2 would break otherwise.
- **Should a reason be the shortest one?** The spec only asks for enough, so the first reason
  stands. If a long chain of merges joined two keys, and I later merge them directly, `explain`
  still cites the whole chain. The shortest reason would take a search of the whole group.
- **Should a review be able to carry on from its last question?** `undecided` starts afresh, so each
  call passes over all the separations so far. A person won't notice, but a program that asks with
  `limit: 1` about 400 keys that all differ takes over half a minute. Batches avoid most of that. A
  call that resumes would avoid it all, but would add to the interface.

## Rules that must always hold
1. A merge is refused exactly when it would join separated keys or leave a group with no permitted
   label.
2. What I said stays true. Keys that I merged stay together, keys that I separated stay apart
   through every later merge, and each group has a label left that all of its keys permit.
3. A refusal changes nothing.
4. Every answer and every refusal cites only statements that I made, and they're enough to justify
   it.
5. I'm never asked what already follows, and no open question is left out: each pair of groups
   that's undecided is listed once, and no other pair is.
6. I only see keys that I added, or named in a statement that was accepted. `all` lists each of
   them once, in the group that `members` and `classify` say it's in.

## Other rules
- A key that was never mentioned can be asked about. It's the same as itself, undecided against
  every other key, and may take any label. Neither a question nor a refusal makes it known.
- A statement that already follows is accepted and kept in `statements`. Saying again that two
  keys are the same, or that two separated groups differ, leaves the first reason in place.
- If two groups are separated and also share no label, the separation is the reason that's given.
- Separating a key from itself, or restricting one to no labels, is refused with nothing cited,
  since the statement is impossible by itself.
- A restriction is cited as it was given, with its labels in their order and any repeats. The Set
  from `permitted` is in no particular order.
