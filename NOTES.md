# Notes

## Rules that always hold
1. A kill or a power cut leaves all of my merge, separation, import or edit, or none of it.
2. Every relationship points to a person and a family that exist, and is in the files of both.
3. Nobody is ever their own ancestor.
4. If I separate a merge and have edited nothing else, I get back exactly the facts and
   relationships that I had, including any that it dropped as repeats.
5. A merge or a separation never loses a fact or a relationship, or forgets whose it was. A dropped
   repeat is only set aside, for as long as its merge stands.
6. What was added since a merge goes to nobody until a volunteer says whose it is.
7. Volunteers who work at once, on one machine, don't overwrite each other or see half of a change.
8. I can't separate a merge while a later one that was built on it stands, whenever the families were
   entered and whatever I've edited since.
9. By following the refusals, I can always separate every merge.
10. Two families that were alike before a merge are still two after it.
11. Whatever a separation doesn't give back as it was, because I corrected or removed it, is listed
    with what it said, and I can read that list even after a kill.
12. An import changes no record that I had, and a refused one changes nothing.
13. If I import an export into an empty tree, I get back the same people, families, facts and
    relationships, apart from ids, origins, repeated relationships, control characters and unassigned
    items.
14. Straight after a merge with `--drop-repeats`, neither the merged person nor a family that it
    collapsed has the same fact twice.
15. Each of those still has every different fact that its parts had.
16. Recovery never puts a file in place that differs from its plan's text.
17. Every line within an imported fact is used, counted as left out, or beneath one that's counted. But
    a HEAD, SUBM or TRLR, and what's beneath it, is neither imported nor counted, even within a fact.

## Other rules
- A merge collapses the families that it leaves with the same couple. Where a partner is unknown, they
  also have to share a child, since a man's two families with unknown mothers may be two marriages.
- A merge never joins people whom the volunteer didn't name, so the merged person may have two sets of
  parents until those are merged too.
- Merges may be separated in any order, unless a later merge was built on this one. Then the separation
  is refused, in a dry run too, and names a merge to separate first.
- A merge is built on an earlier one if a family that it collapsed takes in one that the earlier merge
  collapsed. So it is if the earlier merge's person is in several parts of that family, and would be
  different people there if separated: as a partner, or as a child where a partner is unknown.
  Relationships that would then wait to be assigned count as different people's.
- That's judged by the tree as it stood when the later merge was made, and includes an earlier merge
  that was then part of another. So an edit neither lifts such a refusal nor brings one about.
- Relationships that were added since a merge wait for a volunteer as facts do, and are in nobody's
  file until then.
- A merged person or family gets a new id, and the old ids lead to it. No id is ever used again.
- What's added by an old id while it's merged counts as added since the merge.
- A correction or a removal that's made while two people are merged outlasts their separation.
- The separation lists it if the item was in the file of the merged person or of a family that collapsed
  with them, and wasn't added since that merge or waiting to be assigned.
- An item that's assigned to a merged record itself counts as added since that merge, however old it is.
- A correction that's made while a fact waits to be assigned isn't listed. If the fact is then assigned
  and corrected again, its line has the value that it was assigned with.
- While those records are part of a later merge, edits to their own items are listed for both merges.
  Edits to what only the later merge brought in are listed for that one alone.
- An item has one line, with its origin and its value before the first correction under that merge. If
  it was then removed it's listed as removed, and if it's back at that value it isn't listed.
- That list has facts and then relationships, each by number. It has no heading if it's empty.
- `changes` refuses a person whom no merge made, even one who is now part of a merged person.
- A merge keeps both of two relationships that say the same, each with its own origin. So it does with
  facts, unless it's given `--drop-repeats`.
- A family has two partners at most, and two partners in one family can't be merged with each other.
- A person may be a child in several families. All of those count as ancestry.
- Families that were alike before a merge, as when a couple married twice, don't collapse for that reason.
- If a group that would collapse has two such families, none of it does. The merge names each such group
  after its "become" lines, lowest ids first. Groups that an older version collapsed stay collapsed.
- A name, kind or value that isn't UTF-8 is a wrong command line. One that's in a tree already stays
  until it's corrected or removed, and `list` still takes any bytes.
- An unassigned item can only go to a record that its owner came apart into, or to the merged record
  that now holds one. If it belongs to neither, or the relationship is there already, `remove` drops it.
- A relationship whose person and family were both separated waits until both ends are assigned.
- `list` searches the line that it prints, so an id matches too. It also searches that line without the
  slashes in its names. The words that I search for keep theirs, so `/Smith/` finds only surnames.
- A line break in a fact is a line feed, and prints as `¶`. A carriage return is a control character.
- People and families can't be deleted, though all their facts and relationships can.
- Files that disagree stop every command, which names the first problem. Nothing is repaired by guessing.
- So does a history that contradicts itself, as when a record is merged again before it was made, or a
  merge leaves out an earlier one that its families or their partners show it was built on.
- In a tree, .journal/ is the editor's to delete. So `init` refuses a folder that already has one.
- Recovery stops at a file that was edited by hand after the kill, until that file is moved away.
- If one of the change's files was removed since the kill, or put back as it was, recovery writes it anew.
- A command that only reads, or a dry run, still finishes an interrupted change, and says so.
- A read that starts while an edit is waiting for other reads waits for that edit. Edits that wait
  together aren't taken in any order, and the reads that gather during one may go before the next.
- An edit that has to wait in a tree with no people/ makes that folder, even if it's then refused.
- Volunteers who share a tree all need to be able to write its folders, as with one group and umask 002.

### Repeats
- Facts are repeats if they're in one record and have exactly the same kind and value. The one with the
  lowest number stays, even if one part had them both.
- Only the merged person and the families that this merge collapses lose their repeats, and only once. A
  fact that's added, corrected or assigned later may be a repeat again.
- The line that lists the dropped facts comes after all the merge's others, and before a dry run's.
- A dropped fact is in no record's file, `show`, `export` or count, and can't be corrected or removed.
- It comes back, as it was, only when the merge that dropped it is separated. That's so even if the one
  that stayed has been corrected or removed. The separation doesn't list it, and a later merge takes no
  account of it.
- Dropping a fact is neither a correction nor a removal, so `changes` doesn't list it.

### GEDCOM
- An event that has only a text is exported as a DATE, and a kind keeps its tag in any record.
- A line is a level with no leading zero, perhaps a label, a tag of letters, digits and `_`, and perhaps a
  text, with one space between them. Any other is malformed, as is a relationship that has no pointer.
- Blank lines count when a refusal numbers a line. CR LF and LF CR are each one line ending.
- Spaces around a text are kept. A lone `@` stands for itself. Tags and labels are case-sensitive.
- A text with a place and no date is `Weaver; at Leeds`. FACT and EVEN aren't events, so their `Y` counts.
- Within a fact or a relationship that's imported, each line that isn't used is counted as left out, such
  as a second DATE. So are a HUSB, WIFE or CHIL in an INDI, and a FAMS or FAMC in a FAM.
- HEAD, SUBM and TRLR are never counted, wherever they are. What the header says, even of the character
  set, is ignored.
- An INDI or a FAM needs no label, and a person needs no name. A refusal names such a record by its line.
- Importing a file twice adds everyone twice.
- An exported line's 255 bytes include its line feed. A long text is broken between two characters that
  aren't spaces, if it has any there, and never inside a character, an `@@` or a calendar's escape.
- A line break beside a calendar's escape isn't a space or an end of the DATE, so that escape is doubled.
