# Notes

## Open questions about the spec
None.

## Rules that must always hold
1. What I said stays true until it's taken back or overruled. Keys that I merged stay together, keys
   that I separated stay apart, and each group has a label left that all of its keys permit. A merge
   is refused exactly when it would break one of those last two.
2. A call that fails changes nothing, and nor does a preview.
3. Every reason cites only statements that I made and that still stand, and they're enough to
   justify it. That goes for an answer, a refusal and a failure to retire, which has one reason for
   each group that needs the label and none for any other. A restriction that was shortened counts
   as if I had made it so.
4. I'm never asked what already follows, and no open question is left out: each pair of groups
   that's undecided is listed once, and no other pair is.
5. I only see keys that I added, or named in a statement that was accepted. `all` lists each of
   them once, in the group that `members` and `classify` say it's in.
6. A collection answers as a new one would that's given its listed keys and then its standing
   statements, each in order. That holds after I take back, overrule or retire a label, and the two
   stay alike after the same later calls.
7. Nothing goes needlessly. Taking back removes only what matches. Overruling removes only
   unprotected merges, and each would be refused if I said it again.
8. Retiring a label leaves no standing restriction that names it. Every merge and separation still
   stands, and every key is still known, with its age.

## Other rules
- A key that was never mentioned can be asked about, which doesn't make it known. It's the same as
  itself, undecided against every other key, and may take any label.
- A statement that already follows is accepted and kept in `statements`. Saying again that two
  keys are the same, or that two separated groups differ, leaves the first reason in place.
- If two groups are separated and also share no label, the separation is the reason that's given.
- Separating a key from itself, or restricting one to no labels, is refused with nothing cited,
  since the statement is impossible by itself.
- A restriction is cited as it was given, with its labels in their order and any repeats. The Set
  from `permitted` is in no particular order.
- If a list to take back has a statement that matches nothing, the failure names it as it's written
  on the list. Two entries on the list may match the same statement.
- If several separations stand in the way of a merge that I overrule with, its refusal cites the
  oldest.
- A group's pieces are ordered by their own oldest keys, even if one has joined an older group.
