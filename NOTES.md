# Notes

## Open questions
- **Which families "would also collapse together"?** Taken to be those that the merge leaves with the
  same couple. Where a partner is unknown, they also have to share a child, since a man's two families
  with unknown mothers may be two marriages. A merge never joins people whom the volunteer didn't
  name, so the merged person may have two sets of parents until those are merged too.
- **May merges be separated in any order?** Yes, unless a later merge was built on this one. Then the
  separation is refused, and names the merge to separate first, so that nobody's work is undone unasked.
- **What about relationships added since a merge?** The spec only speaks of facts. They wait for a
  volunteer in the same way, and are in nobody's file until then.

## Rules that always hold
1. A kill or a power cut leaves all of my merge, separation or edit, or none of it.
2. Every relationship points to a person and a family that exist, and is in the files of both.
3. Nobody is ever their own ancestor.
4. If I separate a merge and have edited nothing else, I get back exactly the facts and
   relationships that I had.
5. A merge or a separation never loses a fact or a relationship, or forgets whose it was.
6. What was added since a merge goes to nobody until a volunteer says whose it is.
7. Volunteers who work at the same time don't overwrite each other, or see half of a change.
