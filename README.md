# Two Ancestors Become One

`ancestors` edits a family tree that's kept as one JSON file for each person and family. It merges
duplicate people, and can separate them again. Either survives a kill or a power cut. It also imports
and exports GEDCOM.

Build it with `stet build`, and put tmp/main on your PATH as `ancestors`.

    $ ancestors smiths init
    $ ancestors smiths person 'John Smith'
    P1
    $ ancestors smiths person 'Jon Smyth'
    P2
    $ ancestors smiths person 'Mary Hill'
    P3
    $ ancestors smiths family --partner P1 --partner P3
    F1
    $ ancestors smiths family --partner P2 --partner P3
    F2
    $ ancestors smiths merge P1 P2
    P1 and P2 become P4
    F1 and F2 become F3
    $ ancestors smiths fact P4 death '1870, Leeds'
    N4
    $ ancestors smiths show P4
    P4 John Smith / Jon Smyth
      merged from P1 and P2
      N1 name: John Smith [from P1]
      N2 name: Jon Smyth [from P2]
      N4 death: 1870, Leeds
      R1 partner in F3 John Smith & Mary Hill [from P1 in F1]
      R3 partner in F3 John Smith & Mary Hill [from P2 in F2]
    $ ancestors smiths correct N2 'John Smyth'
    $ ancestors smiths separate P4
    P4 becomes P1 and P2 again
    F3 becomes F1 and F2 again
    added since the merge, for you to assign:
      N4 death: 1870, Leeds (P1 or P2)
    corrected or removed since the merge, for you to check:
      N2 name: Jon Smyth [from P2] was corrected to John Smyth
    $ ancestors smiths assign N4 P2
    $ ancestors smiths check
    the tree is sound: 3 people, 2 families, 4 facts, 4 relationships

P is a person, F a family, N a fact and R a relationship. With `--dry-run`, `merge`, `separate` and
`import` only say what they would do. `ancestors --help` has the other commands: `relate`, `correct`,
`remove`, `list`, `merges`, `changes` and `unassigned`.

The exit code is 1 for a refusal, 2 for a wrong command line, 3 for trouble with the files, and 4 if
the command worked but its output was lost. If that's because a pipe was closed, it's 141. A name,
kind or value that isn't UTF-8 gets a 2.

If two of the families that would collapse into one were alike before the merge, as when a couple
married twice, that whole group stays apart, and the merge says so.

A correction or a removal outlasts a separation, which lists it for you to check. `changes P4` prints
that list at any time: so far while the merge stands, and afterward as it was at the separation.

A merge can't be separated while a later one that was built on it stands, as when two families
collapsed because first the husbands and then the wives were merged, even if the families were entered
after the husbands' merge. That's judged when the later merge is made, and no edit changes it. The
refusal names a merge to separate first.

## Repeated facts
    $ ancestors smiths merge P2 P5 --drop-repeats
    P2 and P5 become P8
    F1 and F2 become F3
    dropped as repeats: N17, N18, N20

`--drop-repeats` makes the same merge, but drops repeated facts from the merged person and from each
family that it collapses. Facts are repeats if they're in one record and have exactly the same kind and
value, so `Weaver` and `weaver` differ. The one with the lowest number stays, with its origin.
Relationships, other records' facts and facts that are added later are left alone.

A dropped fact isn't shown, exported or counted, and `correct` and `remove` refuse it. Separating the
merge gives it back to its owner as it was, whatever has become of the one that stayed.

## GEDCOM
    $ ancestors smiths import society.ged
    imported 3 people, 1 family, 9 facts, 3 relationships
    left out: 1 OBJE, 2 SOUR
    $ ancestors smiths export > smiths.ged

`import` reads GEDCOM 5.5.1 in UTF-8. Each INDI becomes a new person and each FAM a new family, in the
file's order, and nobody is merged. HUSB, WIFE and FAMS make partners, and CHIL and FAMC children.

| Tags | Kinds of fact |
|-|-|
| NAME, SEX, OCCU, NOTE | name, sex, occupation, note |
| The events BIRT, CHR, BAPM, DEAT, BURI | birth, christening, baptism, death, burial |
| The events CENS, RESI, MARR, DIV | census, residence, marriage, divorce |
| FACT, EVEN | whatever their TYPE says |

A value is `TEXT; DATE at PLACE` without its blank parts, as in `Weaver; 1851` or `at Leeds`. An event's
text `Y` doesn't count, and an event with nothing is `yes`. Names keep their slashes, and `list` finds
them with or without. Except in an export, a line break in a fact prints as `¶`.

A CONC or a CONT continues a text, and so does one that's directly beneath it, to any depth, in the
file's order. Any other line directly beneath them, even a DATE, is counted as left out.

The whole file is refused if a line is malformed, isn't UTF-8 or skips a level, or if HEAD or TRLR is
missing. So it is for a label that's defined twice, a relationship to a missing or wrong kind of record,
a third partner, or an ancestry loop. The refusal names the line, or the file's own labels. A file that
can't be read gets a 3.

`export` splits an event's value at its last `; `, and then at the first word `at`. A fact of any other
kind is a FACT with a TYPE, or an EVEN in a family, and so is one that wouldn't otherwise come back the
same. A family's first partner is HUSB and its second WIFE, unless the first's earliest sex fact is `F`
or the second's is `M`. Importing an export into an empty tree gives back all but what's listed here.

**An import loses**
- what it counts as left out, and all that's beneath those lines: sources, media, note records and
  pointers to them, a name's parts, a second DATE or PLAC, facts with no kind or value, and any other tag
- how a child belongs to a family. PEDI is left out, so adoptive and foster parents count as ancestors
- the header and the submitters, which it doesn't count, and the file's labels
- which partner was HUSB and which WIFE, whether a fact was a FACT or an EVEN, and repeated relationships
- which part of a value was the text, the date or the place. So `1 OCCU Weaver` with a DATE is exported
  as `1 OCCU Weaver; 1851`, and `1 DEAT Drowned` with `Drowned` as its DATE

**An export loses**
- merges, origins and old values. A merged record appears once with all its facts, and can't be
  separated in a tree that imports it
- the ids of facts and relationships. People and families are labeled like `@P4@`, but an import gives
  them new ids
- all but the first of repeated relationships
- unassigned items. Standard error says how many there are
- facts that were dropped as repeats
- control characters other than line feeds, which become U+FFFD as in `show`. That includes tabs,
  carriage returns, direction marks and the bytes that an older version garbled

Dates aren't checked or converted, so another program may not understand one that this one reads back.
In an exported DATE, a calendar's escape keeps its single `@` signs if it has a space or an end of the
DATE on each side. The escapes are `@#DGREGORIAN@`, `@#DJULIAN@`, `@#DHEBREW@`, `@#DFRENCH R@`,
`@#DROMAN@` and `@#DUNKNOWN@`. Every other `@` is doubled, as in a date that goes out in an OCCU's text.

## Limits
- Volunteers who work at once have to use one machine. NFS and SMB aren't supported.
- A command that's suspended while it waits, as by Ctrl-Z, may hold up later ones until it's resumed or
  killed. Reads by an older version of this program can still hold off an edit.
- A tree is made private by its folder's permissions. One file's permissions needn't outlast a merge.
- An event that has only a text is exported as a DATE, so `1 DEAT Drowned` goes out as `2 DATE Drowned`.
  This program reads that back, but another may reject it.
- A kind keeps its tag in any record, even where GEDCOM doesn't allow it. So a person's marriage is a
  MARR and a family's name is a NAME, both ways.

## The files
people/ and families/ have a file for each record, in which every fact and relationship names its
origin. tree.json has the history of merges, what each was built on, and what waits to be assigned.
A command locks the folder with flock, writes every affected file to .journal/, commits by saving a
plan there, and then renames the files into place. After a kill, the next command finishes a
committed change before it does anything else. The plan has each file's old and new text. If a new file
in the journal differs from that, as after a copy that didn't finish, recovery uses the plan's text.

What you correct or remove under a merge isn't erased. The old values that `changes` lists, and any
that came between, stay in tree.json for good, even after the separation. A dropped repeat isn't erased
either: it's kept in tree.json until its merge is separated.

Reads run side by side, and work in a tree that you can't write to. An edit waits about as long as the
reads that were already under way, however many follow. That's because each command locks people/ while
it waits for the tree's own lock. One that's killed while it waits holds nobody up.

Every command reads and audits the whole tree. With 100,000 people that took about 2 s and 230 MB.
Importing 100,000 people with 550,000 facts took 7 s and 730 MB, and exporting them 1.5 s and 500 MB.

### Trees from an older version
Older trees open, with any garbled words and collapsed marriages that they have. The corrections and
removals that an older version made can't be listed, since it kept no old values, but new ones are.
Once this version has written tree.json, an older one can't open the tree. The first versions can't
finish a change that this one began, either.

Their plans have no new text. So if one of those versions was interrupted, recovery can't check the
journal's new files, and puts them in place even if they've been damaged since.

A merge keeps what an older version recorded it as built on. Those versions overlooked a merged person
who was entered in each of the collapsed families after their own merge. So that person can still be
separated first, and the family then stays whole, which can give a child the wrong parent. If a
separation, or its dry run, lists one person's relationships twice for one family, separate the merge
that collapsed that family before you assign them.

The first version's tree.json doesn't say what its merges were built on. That's worked out from the
files, and saved with the first change.

The files can't always settle it, since they don't say what a removed relationship was, or when one
was assigned. Then the answer goes by the relationships as they are just before that first change,
as that version's did. So such a separation may be wrongly allowed, or needlessly refused.
A partner who joined a family after it collapsed is seen through, unless enough relationships have
been removed that they may have replaced another. If in doubt, separate the later merge first.

## How sure it is
A tree is *sound* (src/soundness.stet) if nobody is their own ancestor, no family has three partners,
no two items share an id, its history doesn't contradict itself, and each merge is recorded as built
only on earlier ones that still stand.

The proofs are about a tree in memory, the contents that its files should have, and the order of the
journal's steps. They say what's true when a step finishes, so they don't rule out a crash. These parts
are only tested:
- that the command line's ids and options, such as `--dry-run` and `--drop-repeats`, reach the proved code
- that a refused command saves nothing
- that a harmless merge, relationship, import or assignment is accepted
- writing the files as JSON, putting a tree together from them again, and what the disk does
- reading and writing GEDCOM's text, and all that's printed, including `check`'s counts and the order
  of each list

**Proved of the files**
- Each person and family has a file, unless it has become part of another or been separated. Nothing
  else has one.
- A file holds just the facts and relationships that belong to it after the merges, each with its
  origin. tree.json keeps the rest, which are dropped repeats or wait to be assigned. So nothing is lost.
- Every relationship in a file points to a person and a family that have files, and is in both.

**Proved of merging and separating**
- A merge joins the two people who were named. Neither a merge nor a separation changes a fact, a
  relationship or an origin, though a merge may set repeats aside. A refused one leaves the tree in
  memory as it was.
- In a sound tree, two families that were alike before a merge are still two after it. Families are
  alike if they have the same partners and, unless both partners are known, share a child.
- In a sound tree, separating a merge straight after it's made is never refused. It brings back exactly
  the old people's and families' files, with any repeats that it dropped, and the same items wait as
  before. That repeats come back after other edits and merges is only tested.
- What's added to a merged person or family, by any of its ids, is in nobody's file after the
  separation, and waits to be assigned.
- A merge is never separated while another is recorded as built on it. In a sound tree, a merge that
  stands is either separated when you ask, or the refusal names a later one that stands.
- Only a merge or a separation changes the history, apart from filling in what an older tree's merges
  were built on.

**Proved of repeats**
- A merge drops nothing unless it's asked to. In a sound tree, it then drops a fact if, and only if,
  it's in the merged person or a family that the merge collapsed, and that record has a lower-numbered
  fact with the same kind and value.
- Straight after such a merge, none of those records has the same fact twice, each has every different
  fact that its parts had, and every other file has the facts that it had.
- A dropped fact can't be corrected or removed.

**Proved of edits**
- `correct` changes only its fact's value, `remove` only its item, and `assign` only the origin of an
  item that was waiting. Neither they nor adding something changes any other item.
- When an item is corrected or removed, what it said is kept for each merge whose separation would
  have handed it to another record. That it's kept for no merge that shouldn't list it is only tested.
- Only `correct` and `remove` add to what's kept, and only for merges that stand. No command drops or
  changes any of it.
- A merge's list of changes has each relationship that was kept for it. It has each such fact too, with
  its first and last value, unless those are the same.

**Proved of GEDCOM**
- An import adds just the records, facts and relationships that were found in the file, in order and
  with new ids. In a sound tree, every person's and family's file stays as it was, and the same items
  wait. Finding them in the file is only tested.
- A fact's exported tag, text, TYPE, DATE and PLAC are imported as the same kind and value, apart from
  control characters. That it gets the proper tag, such as BIRT for a birth, is only tested.

**Proved of soundness**
- Every tree that's read or journaled has passed the audit, which passes only sound ones.
- Every command but `separate` keeps a sound tree sound, even without the audit. So no merge,
  relationship, import or assignment that's accepted makes anyone their own ancestor.
- A separation makes nobody their own ancestor. It keeps the rest of soundness too, except for the two
  things that are checked below.

**Proved of saving**
- A change's plan lists every file that differs, and a dry run makes no plan.
- The steps come in a safe order. The new files are synced to the disk before the plan is saved, and
  the plan is saved before it's carried out. Carrying it out deletes the journal only if no rename or
  removal failed, and once the changed folders are synced.
- That each step is carried out, so that every file ends up with its new text, is only tested. So is
  that recovery finishes every plan that it finds.
- A tree is only read once its folder has been locked, and either recovery has run or there's no plan.
  An edit's lock is one that nobody shares, and the edit succeeds only if saving it did. That the lock
  is held to the end is only tested.

**Checked on every load and before every save**
- The audit checks soundness, and that each merge records the earlier ones that its families and their
  partners show it was built on. On a load it also checks that the files agree, and exits with 3 if
  anything is wrong. Before a save it panics, and nothing is saved.
- It checks that each dropped fact is still kept, and came from a record that its merge took in. It
  doesn't check that it was a repeat, since the one that stayed may have been corrected or removed.
- If a merge was built on another only through a child, through a relationship that has since been
  removed, or through ones that were all entered after the earlier merge, the audit can't tell when
  that's deleted from tree.json by hand.
- The audit doesn't check the old values in tree.json, so it can't tell if those are edited by hand.
- Two things rest on that check and on tests, since they need the record of what each merge was built
  on to be right: that a separation leaves no family with a third partner, and that it takes apart no
  family that a later merge has collapsed again.
- Loops are looked for by a library. Its "no loop" is checked on every call. That a loop which it
  reports is real is only tested.

**Only tested**
- A command is all or nothing. A merge, a separation, an assignment, a correction, a removal, an
  import and `init` are tried with a simulated kill, power cut or disk failure at each file operation.
  Every command that writes, and its recovery, is killed for real after each system call that creates,
  writes, renames or removes a file. That script is skipped on a machine that doesn't allow ptrace.
- Recovery finishes a merge though one of its files was removed or put back after the kill, or was
  edited and then moved away.
- Recovery puts only the plan's text in place, whatever has become of the journal's new files, even if
  the power fails again meanwhile.
- Commands that run at once act as if one ran after the other.
- No read goes ahead of an edit that's waiting for earlier reads. Reads run side by side, and in a tree
  that can't be written to, though that's only tried on a simulated disk. An edit that's killed while it
  waits holds nobody up.
- Which families collapse or are said to stay apart, what a merge is built on, who may be assigned an
  item, and which merges, relationships and assignments are refused: by examples, and by random
  sessions against a plain model that works each answer out by itself.
- The lines that `changes` prints are compared with that model's, and with what differs between the
  files before a merge and after its separation.
- Words that aren't UTF-8 are refused.
- Importing an export gives the tree back, and no exported line is over 255 bytes: by random trees with
  merges and awkward words, and by a file of 100,000 people, whose import is killed partway.
- Just a DATE's calendar escapes keep their single `@` signs: by random dates.
- Each line within an imported fact is used, counted as left out, or beneath one that's counted: by
  random nestings.
- Which GEDCOM files are refused, what else is counted as left out, and who is HUSB or WIFE: by examples.
- No order of merges and separations changes who a child's parents are, whenever each family was
  entered, if what waits is assigned to the people whom it was meant for.
- Following the refusals to the end separates every merge, and no id is given out twice.
