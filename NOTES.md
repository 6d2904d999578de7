# Notes

## Rules that always hold
1. A kill or a power cut leaves all of my change or none of it, and recovery never puts a file in place
   that differs from its plan's text.
2. Every relationship points to a person and a family that exist, and is in the files of both.
3. Nobody is ever their own ancestor.
4. A merge or a separation never loses a fact or a relationship, or forgets whose it was. So if I
   separate a merge and have edited nothing else, I get back exactly what I had, with any dropped repeats.
5. Whatever a separation doesn't give back as it was, because I corrected or removed it, is listed with
   what it said, and I can read that list even after a kill.
6. What was added since a merge goes to nobody until a volunteer says whose it is.
7. I can't separate a merge while a later one that was built on it stands, whenever the families were
   entered and whatever I've edited since. But by following the refusals, I can separate every merge.
8. Two families that were alike before a merge are still two after it.
9. Straight after a merge with `--drop-repeats`, the merged person and each family that it collapsed have
   exactly one of each different fact that their parts had.
10. Volunteers who work at once, on one machine, don't overwrite each other or see half of a change.
11. An import changes no record that I had, and a refused one changes nothing.
12. If I import an export into an empty tree, I get back the same people, families, facts and
    relationships, apart from ids, origins, repeated relationships, control characters and unassigned
    items.
13. Every line within an imported fact is used, counted as left out, or beneath one that's counted. But
    a HEAD, SUBM or TRLR, and what's beneath it, is neither imported nor counted, even within a fact.

## Other rules
These are the ones that neither SPEC.md nor README.md gives.

### People and families
- A family has two partners at most. A person may be a child in several, and all of those are ancestry.
- People and families can't be deleted, though all their facts and relationships can. No id is used again.
- `list` searches the line that it prints, so an id matches too. The words that I search for may be any
  bytes, and keep their slashes, so `/Smith/` finds only surnames.

### Merging and separating
- A merge never joins people whom I didn't name, so the merged person may have two sets of parents until
  those are merged too.
- A merge keeps both of two relationships that say the same, each with its own origin.
- The groups of families that stay apart are named after the "become" lines, lowest ids first. The line of
  dropped repeats comes after all the merge's others, and before a dry run's.
- A merge is built on an earlier one if a family that it collapsed takes in one that the earlier merge
  collapsed. So it is if the earlier merge's person is in several parts of that family, and would be
  different people there if separated: as a partner, or as a child where a partner is unknown.
  Relationships that would then wait to be assigned count as different people's.
- That's judged by the tree as it stood when the later merge was made, and includes an earlier merge
  that was then part of another. So an edit neither lifts such a refusal nor brings one about.
- A dropped repeat comes back only when the merge that dropped it is separated, and a later merge takes no
  account of it. Neither that separation nor `changes` lists it.
- Repeats are dropped just once, even those that one part had both of. A fact that's corrected or assigned
  later may be a repeat again.

### Assigning
- An unassigned item can only go to a record that its owner came apart into, or to the merged record
  that now holds one. If it belongs to neither, or the relationship is there already, I can `remove` it.
- A relationship whose person and family were both separated waits until both ends are assigned.
- An item that's assigned to a merged record itself counts as added since that merge, however old it is.

### The list of changes
- A merge lists a correction or a removal if the item was in the file of the merged person or of a family
  that collapsed with them, and wasn't added since that merge or waiting to be assigned.
- While those records are part of a later merge, edits to their own items are listed for both merges.
  Edits to what only the later merge brought in are listed for that one alone.
- An item has one line, with its origin and its value before the first correction that's listed. If it
  was then removed it's listed as removed, and if it's back at that value it isn't listed.
- The list has facts and then relationships, each by number. It has no heading if it's empty.
- `changes` refuses a person whom no merge made, even one who is now part of a merged person.

### The files
- Files that disagree stop every command, which names the first problem and repairs nothing. So does a
  history in which a record is merged again before it was made, or a merge leaves out an earlier one that
  its families or their partners show it was built on.
- In a tree, .journal/ is the editor's to delete. So `init` refuses a folder that already has one.
- Recovery stops at a file that was edited by hand after the kill, until that file is moved away. One that
  was removed, or put back as it was, is written anew.
- A command that finishes an interrupted change says so, even if it only reads or is a dry run.
- A read that starts while an edit is waiting for other reads waits for that edit. Edits that wait
  together aren't taken in any order, and the reads that gather during one may go before the next.
- An edit that has to wait in a tree with no people/ makes that folder, even if it's then refused.
- Volunteers who share a tree all need to be able to write its folders, as with one group and umask 002.

### GEDCOM
- A line is a level with no leading zero, perhaps a label, a tag of letters, digits and `_`, and perhaps a
  text, with one space between them. Any other is malformed, as is a relationship that has no pointer.
- Blank lines count when a refusal numbers a line. CR LF and LF CR are each one line ending.
- Spaces around a text are kept. A lone `@` stands for itself. Tags and labels are case-sensitive.
- A text with a place and no date is `Weaver; at Leeds`. FACT and EVEN aren't events, so their `Y` counts.
- Each line straight beneath a relationship is counted as left out, apart from a HEAD, SUBM or TRLR. So
  are a HUSB, WIFE or CHIL in an INDI, and a FAMS or FAMC in a FAM.
- What the header says, even of the character set, is ignored.
- An INDI or a FAM needs no label, and a person needs no name. A refusal names such a record by its line.
- An exported line has 255 bytes at most, with its line feed. A long text is broken between two characters
  that aren't spaces, if it has any there, and never inside a character, an `@@` or a calendar's escape.
- A line break beside a calendar's escape isn't a space or an end of the DATE, so that escape is doubled.
