# Reviews

## 2027-01-08, of 807f65e

I found three bugs, none of them in `--drop-repeats`.

### What I tried
- 5,160 random sessions through the built program, with 73,000 merges, many of them dropping repeats,
  among edits, assignments and separations. Each merge dropped and printed just the repeats, no item
  was lost, nothing panicked, and following the refusals separated every merge.
- Every Unicode character through import, export and import. A 40 MB note. Piping an export into an
  import, named pipes, the same file twice, two files joined, and a tree inside a tree.
- Real kills, and then files that were cut short, removed or edited. Symbolic and hard links, a file
  that can't be written, closed or full output, and 18 commands at once.
- 115,000 people, in lines of up to 50,000 generations.
- I didn't try a real power cut, volunteers with different accounts, or an older build.

### Bugs
**1. Recovery puts a damaged file from the journal in place, and deletes every good copy.** It takes a
kill and then damage from outside, such as a copy of the folder that didn't finish. A kill alone didn't
do it.

    ancestors t init; ancestors t person John; ancestors t person Jon; ancestors t fact P1 birth 1801
    ancestors t merge P1 P2         # kill -9 once t/.journal/plan.json exists, while t/.journal/0 does
    truncate -s 50 t/.journal/0
    ancestors t check

- Right: finish the merge, since plan.json has the whole new text, or else stop and keep the journal.
  Those are what happens if `.journal/0` is removed, and if plan.json is cut short. By rule 5 in
  NOTES.md, a merge never loses a fact.
- Seen: `finished a change that had been interrupted`, then `people/P3.json can't be read: must be JSON,
  but ends too soon`, and exit 3 from then on. P1.json, P2.json and .journal/ are gone, and the birth
  is in no file. Cutting the journal's copy of tree.json loses the whole history of merges in that way.

**2. An import drops whatever is beneath a CONT line, and doesn't say so.** Such a file isn't
strict GEDCOM, but it's accepted.

    0 HEAD
    0 @I1@ INDI
    1 NAME Ann /Lee/
    1 NOTE Tom was
    2 CONT her son
    3 CONC -in-law
    0 TRLR

- Right: `left out: 1 CONC`, or else the whole note. NOTES.md says that within an imported fact "each
  line that isn't used is counted as left out", and README.md lists no such loss.
- Seen: only `imported 1 person, 0 families, 2 facts, 0 relationships`, and the note is
  `Tom was¶her son`. A `3 SOUR` beneath a CONT vanishes too, as does a CONC beneath a PLAC's CONT.

**3. Removing many items from a large tree takes minutes.** That's the only way to take back the facts
and relationships of a mistaken import. Import 100,000 people (549,999 facts, 149,997 relationships)
and then 15,000 more, and run:

    ancestors t remove $(seq -f N%.0f 550000 632498) $(seq -f R%.0f 149998 172494)

- Right: a few seconds. Importing those same items took 2.5 s, and `check` takes about 3 s.
- Seen: the right counts after 120 s. The items of 5,000 people took 29 s.

### For the owner to decide
These look deliberate, or README.md or NOTES.md names them, but each could hurt someone.
- **A fact that was removed or corrected comes back unannounced, through its dropped repeat.** Give P1
  and P2 the same private note, merge with `--drop-repeats`, and remove the one note that's shown. The
  separation says `N3 note: secret [from P1] was removed`, but P2 has the note again, and it's exported.
  A birth that was corrected from 1801 to 1810 is 1801 again for P2. Should the separation list the
  repeats that it gives back? This is the open question in NOTES.md.
- **Nothing can erase what was removed under a merge.** That private note stays in tree.json, and
  `changes` prints it, for good.
- **Putting back an older copy of one person's file loses its newer facts unnoticed,** if its
  relationships are the same. `check` says that the tree is sound, with fewer facts.
- **A foster child is exported as any other child,** since `2 PEDI foster` is left out. A tab in a note
  is exported as U+FFFD, and `@#DJULIAN@ 1700` as `@@#DJULIAN@@ 1700`.
- **Emptying a `built_on` in tree.json by hand can give a child the wrong mother.** With two
  one-parent families, merge the sons and then the mothers, and empty the second merge's list. The sons
  can then be separated, and stay in one family. With no `built_on` at all, as in an older tree, that
  was rightly refused.
