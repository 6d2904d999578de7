# Two Ancestors Become One

Volunteers at a genealogy society often find that two people in a family tree are the same ancestor, and
sometimes find later that they were wrong. `ancestors` is a tree editor for Linux that merges two such
people, and can separate them again, because it remembers whose each fact and relationship was. A kill or
a power cut leaves all of a change or none of it. It also imports and exports GEDCOM.

Build it with `stet build`, and put tmp/main on your PATH as `ancestors`. The examples on this page
follow on from each other, starting in an empty folder.

## Starting a tree
A tree is a folder, here smiths. In this one, Mary's husband is entered twice.

    $ ancestors smiths init
    $ ancestors smiths person 'John Smith'
    P1
    $ ancestors smiths person 'Jon Smyth'
    P2
    $ ancestors smiths person 'Mary Hill'
    P3
    $ ancestors smiths family --partner P1 --partner P3
    F1
    $ ancestors smiths family --partner P2 --partner P3
    F2

Everything gets an id, which begins with P for a person, F for a family, N for a fact and R for a
relationship. A name is a fact like any other. `ancestors --help` lists all the commands, including
`relate`, `remove` and `list`. With `--dry-run`, `merge`, `separate` and `import` only say what they
would do.

## Merging two people
    $ ancestors smiths merge P1 P2
    P1 and P2 become P4
    F1 and F2 become F3
    $ ancestors smiths fact P4 death '1870, Leeds'
    N4
    $ ancestors smiths show P4
    P4 John Smith / Jon Smyth
      merged from P1 and P2
      N1 name: John Smith [from P1]
      N2 name: Jon Smyth [from P2]
      N4 death: 1870, Leeds
      R1 partner in F3 John Smith & Mary Hill [from P1 in F1]
      R3 partner in F3 John Smith & Mary Hill [from P2 in F2]

The merged person has a new id, and the old ids lead to it. They have all the facts and relationships of
both people, each marked with where it came from. A merge is refused if it would make someone their own
ancestor, or if the two are each other's partners.

Families that the merge makes alike collapse into one, as F1 and F2 did. Two families are *alike* if they
have the same partners and, unless both partners are known, share a child. If two of the families that
would collapse were alike before the merge, as when a couple married twice, that whole group stays apart,
and the merge says so.

## Separating them again
    $ ancestors smiths correct N2 'John Smyth'
    $ ancestors smiths separate P4
    P4 becomes P1 and P2 again
    F3 becomes F1 and F2 again
    added since the merge, for you to assign:
      N4 death: 1870, Leeds (P1 or P2)
    corrected or removed since the merge, for you to check:
      N2 name: Jon Smyth [from P2] was corrected to John Smyth
    $ ancestors smiths assign N4 P2
    $ ancestors smiths check
    the tree is sound: 3 people, 2 families, 4 facts, 4 relationships

A separation gives each fact and relationship back to its owner. One that was added since the merge, by
any of the merged ids, is in nobody's file until you `assign` it. `unassigned` lists those that wait.

A correction or a removal outlasts the separation, which lists it for you to check. `changes P4` prints
that list at any time: so far while the merge stands, and afterward as it was at the separation.

`merges` lists the merges that stand. You can separate them in any order, unless a later merge took in
the merged person or was *built on* their merge. For example, if two families collapsed because first the
husbands and then the wives were merged, the wives have to be separated first, even if the families were
entered after the husbands' merge. The refusal names a merge to separate first.

## Repeated facts
    $ ancestors smiths fact P1 birth 1801
    N5
    $ ancestors smiths fact P2 birth 1801
    N6
    $ ancestors smiths merge P1 P2 --drop-repeats
    P1 and P2 become P5
    F1 and F2 become F4
    dropped as repeats: N6

`--drop-repeats` makes the same merge, but drops repeated facts from the merged person and from each
family that it collapses. Facts are repeats if they're in one record and have exactly the same kind and
value, so `Weaver` and `weaver` differ. The one with the lowest number stays, with its origin.
Relationships, other records' facts and facts that are added later are left alone.

A dropped fact is only set aside. It isn't shown, exported or counted, and `correct` and `remove` refuse
it. Separating the merge gives it back to its owner as it was, whatever has become of the one that
stayed.

## GEDCOM
    $ cat > society.ged <<'END'
    0 HEAD
    0 @I1@ INDI
    1 NAME Ann /Lee/
    1 BIRT
    2 DATE 1803
    2 PLAC Leeds
    2 SOUR Parish register
    0 @F1@ FAM
    1 CHIL @I1@
    0 TRLR
    END
    $ ancestors smiths import society.ged
    imported 1 person, 1 family, 2 facts, 1 relationship
    left out: 1 SOUR
    $ ancestors smiths export > smiths.ged

`import` reads GEDCOM 5.5.1 in UTF-8. Each INDI becomes a new person and each FAM a new family, in the
file's order, and nobody is merged. HUSB, WIFE and FAMS make partners, and CHIL and FAMC children.

| Tags | Kinds of fact |
|-|-|
| NAME, SEX, OCCU, NOTE | name, sex, occupation, note |
| The events BIRT, CHR, BAPM, DEAT, BURI | birth, christening, baptism, death, burial |
| The events CENS, RESI, MARR, DIV | census, residence, marriage, divorce |
| FACT, EVEN | whatever their TYPE says |

A value is `TEXT; DATE at PLACE` without its blank parts, as in `Weaver; 1851` or `at Leeds`. An event's
text `Y` doesn't count, and an event with nothing is `yes`. Names keep their slashes, and `list` finds
them with or without. Except in an export, a line break in a fact prints as `¶`.

A CONC or a CONT continues a text, and so does one that's directly beneath it, to any depth, in the
file's order. Any other line directly beneath them, even a DATE, is counted as left out.

The whole file is refused if a line is malformed, isn't UTF-8 or skips a level, or if HEAD or TRLR is
missing. So it is for a label that's defined twice, a relationship to a missing or wrong kind of record,
a third partner, or an ancestry loop. The refusal names the line, or the file's own labels. A file that
can't be read gets a 3.

`export` splits an event's value at its last `; `, and then at the first word `at`. A fact of any other
kind is a FACT with a TYPE, or an EVEN in a family, and so is one that wouldn't otherwise come back the
same. A family's first partner is HUSB and its second WIFE, unless the first's earliest sex fact is `F`
or the second's is `M`. Importing an export into an empty tree gives back all but what's listed under
Limits.

In an exported DATE, a calendar's escape keeps its single `@` signs if it has a space or an end of the
DATE on each side. The escapes are `@#DGREGORIAN@`, `@#DJULIAN@`, `@#DHEBREW@`, `@#DFRENCH R@`,
`@#DROMAN@` and `@#DUNKNOWN@`. Every other `@` is doubled, as in a date that goes out in an OCCU's text.

## Exit codes
The exit code is 1 for a refusal, 2 for a wrong command line, 3 for trouble with the files, and 4 if
the command worked but its output was lost. If that's because a pipe was closed, it's 141. A name,
kind or value that isn't UTF-8 gets a 2.

## The files
people/ and families/ have a JSON file for each person and family. tree.json has the history of merges,
what each was built on, what waits to be assigned, the dropped repeats and the old values that `changes`
lists.

A command locks the folder, writes every affected file to .journal/, commits by saving a plan there, and
then renames the files into place. After a kill, the next command finishes a committed change before it
does anything else. The plan has each file's old and new text, so recovery can write a new file again if
it has been lost or damaged since.

Several volunteers can work at once. Reads run side by side, and work in a tree that you can't write to.
An edit waits about as long as the reads that were already under way, however many follow. A command
that's killed while it waits holds nobody up.

## Limits
### Size and speed
- Every command reads and checks the whole tree. With 100,000 people that took about 2 s and 230 MB.
  Importing 100,000 people with 550,000 facts took 7 s and 730 MB, and exporting them 1.5 s and 500 MB.
- Removing very many items at once takes minutes in a large tree.
- Merging hundreds of copies of one couple slows every command.

### Sharing and privacy
- Volunteers who work at once have to use one machine. NFS and SMB aren't supported.
- A command that's suspended while it waits, as by Ctrl-Z, may hold up later ones until it's resumed or
  killed.
- A tree is made private by its folder's permissions. One file's permissions needn't outlast a merge.
- What you correct or remove under a merge isn't erased. Its old values stay in tree.json for good, even
  after the separation.

### Typing and damaged files
- The private-use characters from U+10FE80 to U+10FEFF are garbled in an argument.
- If you put back an older copy of one person's file, that isn't noticed if its relationships are the
  same, and its newer facts are lost.
- Not every hand edit to tree.json is noticed. Its old values aren't checked, or whether a dropped fact
  was a repeat. Nor is it noticed if the record that one merge was built on another is deleted, where
  that was only through a child, a relationship that has since been removed, or ones that were all
  entered after the earlier merge.
- Recovery stops if an empty people/ or families/ is gone, as after a copy by git, until it's made again.

### What an import loses
- It loses what it counts as left out, and all that's beneath those lines: sources, media, note records
  and pointers to them, a name's parts, a second DATE or PLAC, facts with no kind or value, and any other
  tag.
- It loses the file's labels, and any HEAD, SUBM or TRLR with all that's beneath it, and doesn't count
  them.
- PEDI is left out, so adoptive and foster parents count as ancestors.
- RESN is left out, so a private record is exported unmarked.
- It doesn't keep which partner was HUSB and which WIFE, whether a fact was a FACT or an EVEN, or
  repeated relationships.
- It doesn't keep which part of a value was the text, the date or the place. So `1 OCCU Weaver` with a
  DATE is exported as `1 OCCU Weaver; 1851`.

### What an export loses or gets wrong
- It loses merges, origins and old values. A merged record appears once with all its facts, and can't be
  separated in a tree that imports it.
- It loses the ids of facts and relationships. People and families are labeled like `@P4@`, but an import
  gives them new ids.
- It leaves out dropped repeats, all but the first of repeated relationships, and unassigned items.
  Standard error says how many items are unassigned.
- Control characters other than line feeds become U+FFFD, as in `show`. That includes tabs, carriage
  returns, direction marks and the bytes that an older version garbled.
- An event that has only a text is exported as a DATE. So `1 DEAT Drowned` goes out with `2 DATE
  Drowned`, and `1 DIV N`, which means not divorced, goes out as a divorce with `2 DATE N`.
- A place that has `; ` is split wrongly. A birth in 1801 at `Leeds; Yorks` goes out as
  `1 BIRT 1801 at Leeds` with `2 DATE Yorks`.
- Dates aren't checked or converted, so another program may reject one that this one reads back.
- A kind keeps its tag in any record, even where GEDCOM doesn't allow it. So a person's marriage is a
  MARR and a family's name is a NAME, both ways.

### Trees from an older version
- Older trees open, with any garbled words and collapsed marriages that they have. The corrections and
  removals that an older version made can't be listed, since it kept no old values.
- Once this version has written tree.json, an older one can't open the tree. The first versions can't
  finish a change that this one began, either. Reads by an older version can hold off an edit.
- The first versions' plans have no new text. So if one of those was interrupted, recovery can't check
  the journal's new files, and puts them in place even if they've been damaged since.
- A merge keeps what an older version recorded it as built on. Those versions overlooked a merged person
  who was entered in each of the collapsed families after their own merge. So that person can still be
  separated first, and the family then stays whole, which can give a child the wrong parent. If a
  separation, or its dry run, lists one person's relationships twice for one family, separate the merge
  that collapsed that family before you assign them.
- The first version didn't record what its merges were built on. That's worked out from the
  relationships as they are now, and saved with the first change. The files don't say what a removed
  relationship was, or when one was assigned, so such a separation may be wrongly allowed or needlessly
  refused. A partner who joined a family after it collapsed doesn't mislead it, unless enough
  relationships have been removed that they may have replaced another. If in doubt, separate the later
  merge first.

## What is proved, and what is only tested
### Proved
The compiler proves these rules for every tree that the program will open. The proofs are about the tree
in memory and what its files should hold. They say what's true when a step finishes, so they don't rule
out a crash.

- No command makes anyone their own ancestor. That relies on a library's search for loops, whose "no
  loop" is checked on every call.
- Each person's and family's file holds just what belongs to them, with where it came from. tree.json
  holds the rest, so nothing is lost. Every relationship in a file is in the files of both of its ends.
- A merge joins just the two people whom you named, and leaves apart families that were alike before it.
  Neither a merge nor a separation changes a fact or a relationship, or forgets whose it was.
- If you separate a merge straight after making it, that's never refused, and you get exactly the old
  people's and families' files back, with any repeats that it dropped.
- What you added to a merged person or family waits to be assigned once they're separated.
- A merge can't be separated while another is recorded as built on it. If you're refused the separation
  of a merge that stands, you're told of a later one that stands. No edit changes what's recorded.
- A merge drops facts only if you ask, and then just the repeats. Each merged record is left with one of
  each different fact that its parts had, and a dropped fact can't be corrected or removed.
- Adding, correcting, removing or assigning an item changes no other item.
- If you correct or remove something that a separation would have handed back, its old value is saved for
  good, and is in that merge's list of changes unless you've put it back.
- An import adds just what was found in the file, and changes nobody's file that you had. The parts that
  a fact is exported as are imported as the same kind and value, apart from control characters.
- A command locks the tree, and runs recovery if there's a plan, before it reads. A dry run saves no
  change of its own. An edit lists every changed file in its plan, syncs the new files before it saves
  the plan, and deletes the journal only once its renames and removals have succeeded and been synced.

### Checked every time
Every command audits the tree that it reads, and stops with exit code 3 if the files disagree or break a
rule. An edit is audited again before it's saved, and if that fails, the program crashes and saves
nothing. It's proved that no tree passes if someone is their own ancestor, a family has three partners,
two items share an id or the history of merges contradicts itself.

It's also proved that every command but `separate` keeps those rules by itself. That a separation leaves
no third partner, and takes apart no family that a later merge has collapsed again, rests on the audit
and on tests. The audit's checks of what merges were built on, and of their dropped facts, are only
tested.

### Only tested
- A command happens completely or not at all, and a refused one saves nothing. The tests simulate kills,
  power cuts and disk failures at each file operation. They also kill the real program after each system
  call that changes a file, if the machine allows ptrace.
- Recovery finishes the change, with only the plan's text, though files were removed, put back or
  damaged.
- Commands that run at once act as if one ran after the other, and later reads don't hold off an edit.
  Reading a tree that can't be written to is only tried on a simulated disk.
- The right families collapse, a merge is recorded as built on the right ones, harmless commands aren't
  refused, an item can go to just the right owners, and `changes` lists nothing extra. Random sessions
  compare these with a plain model, which works each answer out by itself.
- Repeats come back after other edits and merges, following the refusals separates every merge, no id is
  used twice, and no order of merges and separations changes who a child's parents are.
- GEDCOM's text is read and written rightly, and importing an export gives the tree back. That's tried on
  examples, on random trees and on 100,000 people.
- The command line's ids and options reach the proved code, the files are written and read back as JSON,
  and all that's printed is right. The examples on this page are run as a test too.

## For the next programmer
NOTES.md has the rules that must always hold, and the finer ones that aren't here. `stet prove` checks
the proofs, and `stet test --scripts` runs the tests. The rules that span several commands are stated in
src/promises.stet.

A module's tests are beside it. src/commands/ has the tests that run whole commands, src/model.tests is
the plain model, and src/sessions.tests draws the random sessions. The scripts in test/ run the built
program.
