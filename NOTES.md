# Notes

## Open questions about the spec
None.

## Rules that must always hold
1. A merge is refused exactly when it would join separated keys or leave a group with no permitted
   label.
2. What I said stays true until it's taken back or overruled. Keys that I merged stay together, keys
   that I separated stay apart through every later merge, and each group has a label left that all
   of its keys permit.
3. A call that fails changes nothing, and nor does a preview.
4. Every answer and every refusal cites only statements that I made and that still stand, and
   they're enough to justify it. A restriction that was shortened counts as if I had made it so.
5. I'm never asked what already follows, and no open question is left out: each pair of groups
   that's undecided is listed once, and no other pair is.
6. I only see keys that I added, or named in a statement that was accepted. `all` lists each of
   them once, in the group that `members` and `classify` say it's in.
7. After I take back, overrule or retire a label, every answer is what a new collection would give
   if I added the same keys in the same order, and recorded the standing statements in order.
8. Nothing goes needlessly. Taking back removes only what matches. Overruling removes only
   unprotected merges, and each would be refused if I said it again.
9. Retiring a label leaves no standing restriction that names it. Every merge and separation still
   stands, and every key is still known, with its age.
10. When retiring fails because groups need the label, it gives a sufficient reason for each of
    those groups once, and for no other.
11. A new collection that's given the listed keys and then the standing statements, each in order,
    answers as the original does, also after the same later calls.

## Other rules
- A key that was never mentioned can be asked about. It's the same as itself, undecided against
  every other key, and may take any label. Neither a question nor a refusal makes it known.
- A statement that already follows is accepted and kept in `statements`. Saying again that two
  keys are the same, or that two separated groups differ, leaves the first reason in place.
- If two groups are separated and also share no label, the separation is the reason that's given.
- Separating a key from itself, or restricting one to no labels, is refused with nothing cited,
  since the statement is impossible by itself.
- A restriction is cited as it was given, with its labels in their order and any repeats. The Set
  from `permitted` is in no particular order.
- If a list to take back has a statement that matches nothing, the failure names it as it's written
  on the list. Two entries on the list may match the same statement.
- If several separations stand in the way of a merge that I overrule with, its refusal cites the
  oldest.
- A group's pieces are ordered by their own oldest keys, even if one has joined an older group.
- Taking back removes every standing statement that matches one on my list. Merges match if they
  name the same two keys in either order, and so do separations. Restrictions match if they have the
  same key and the same set of labels.
- Overruling starts from the separations, the restrictions, the protected merges and my statement,
  and is refused if those contradict each other. It keeps each other merge that fits, oldest first.
- Either call reports what went and the pieces of each group that fell apart, all oldest first. It
  takes at most a few times as long as recording the collection afresh, as it is before or after the
  correction, whichever is slower.
- Retiring a label strikes it from each restriction in place, and takes back those that name no
  other. It lists them as they stood, oldest first, and fails if there are none. It isn't a ban, and
  it's about as quick as taking back.
