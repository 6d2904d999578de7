# Reviews

## 2027-01-08, of 807f65e

I found three bugs, none of them in `--drop-repeats`.

### What I tried
- 5,160 random sessions through the built program, with 73,000 merges, many of them dropping repeats,
  among edits, assignments and separations. Each merge dropped and printed just the repeats, no item
  was lost, nothing panicked, and following the refusals separated every merge.
- Every Unicode character through import, export and import. A 40 MB note. Piping an export into an
  import, named pipes, the same file twice, two files joined, and a tree inside a tree.
- Real kills, and then files that were cut short, removed or edited. Symbolic and hard links, a file
  that can't be written, closed or full output, and 18 commands at once.
- 115,000 people, in lines of up to 50,000 generations.
- I didn't try a real power cut, volunteers with different accounts, or an older build.

### Bugs
**1. Recovery puts a damaged file from the journal in place, and deletes every good copy.** It takes a
kill and then damage from outside, such as a copy of the folder that didn't finish. A kill alone didn't
do it.

    ancestors t init; ancestors t person John; ancestors t person Jon; ancestors t fact P1 birth 1801
    ancestors t merge P1 P2         # kill -9 once t/.journal/plan.json exists, while t/.journal/0 does
    truncate -s 50 t/.journal/0
    ancestors t check

- Right: finish the merge, since plan.json has the whole new text, or else stop and keep the journal.
  Those are what happens if `.journal/0` is removed, and if plan.json is cut short. By rule 5 in
  NOTES.md, a merge never loses a fact.
- Seen: `finished a change that had been interrupted`, then `people/P3.json can't be read: must be JSON,
  but ends too soon`, and exit 3 from then on. P1.json, P2.json and .journal/ are gone, and the birth
  is in no file. Cutting the journal's copy of tree.json loses the whole history of merges in that way.

**2. An import drops whatever is beneath a CONT line, and doesn't say so.** Such a file isn't
strict GEDCOM, but it's accepted.

    0 HEAD
    0 @I1@ INDI
    1 NAME Ann /Lee/
    1 NOTE Tom was
    2 CONT her son
    3 CONC -in-law
    0 TRLR

- Right: `left out: 1 CONC`, or else the whole note. NOTES.md says that within an imported fact "each
  line that isn't used is counted as left out", and README.md lists no such loss.
- Seen: only `imported 1 person, 0 families, 2 facts, 0 relationships`, and the note is
  `Tom was¶her son`. A `3 SOUR` beneath a CONT vanishes too, as does a CONC beneath a PLAC's CONT.

**3. Removing many items from a large tree takes minutes.** That's the only way to take back the facts
and relationships of a mistaken import. Import 100,000 people (549,999 facts, 149,997 relationships)
and then 15,000 more, and run:

    ancestors t remove $(seq -f N%.0f 550000 632498) $(seq -f R%.0f 149998 172494)

- Right: a few seconds. Importing those same items took 2.5 s, and `check` takes about 3 s.
- Seen: the right counts after 120 s. The items of 5,000 people took 29 s.

### For the owner to decide
These look deliberate, or README.md or NOTES.md names them, but each could hurt someone.
- **A fact that was removed or corrected comes back unannounced, through its dropped repeat.** Give P1
  and P2 the same private note, merge with `--drop-repeats`, and remove the one note that's shown. The
  separation says `N3 note: secret [from P1] was removed`, but P2 has the note again, and it's exported.
  A birth that was corrected from 1801 to 1810 is 1801 again for P2. Should the separation list the
  repeats that it gives back? This is the open question in NOTES.md.
- **Nothing can erase what was removed under a merge.** That private note stays in tree.json, and
  `changes` prints it, for good.
- **Putting back an older copy of one person's file loses its newer facts unnoticed,** if its
  relationships are the same. `check` says that the tree is sound, with fewer facts.
- **A foster child is exported as any other child,** since `2 PEDI foster` is left out. A tab in a note
  is exported as U+FFFD, and `@#DJULIAN@ 1700` as `@@#DJULIAN@@ 1700`.
- **Emptying a `built_on` in tree.json by hand can give a child the wrong mother.** With two
  one-parent families, merge the sons and then the mothers, and empty the second merge's list. The sons
  can then be separated, and stay in one family. With no `built_on` at all, as in an older tree, that
  was rightly refused.

## 2027-01-08, second review, of d2aa199

The code is the same as in the review above, so its three bugs are still open. I looked elsewhere, and
found three more. None of them loses a file or a fact.

### What I tried
- Six older builds, from 86bad1a to cadcb9e. I began 4,000 random sessions with those, went on with this
  build, and followed the refusals until every merge was separated. Every tree opened, and this build
  never panicked. Each older build refuses a tree that has dropped repeats.
- 12,683 real faults, one to a run: EIO, ENOSPC, EACCES, SIGINT or SIGTERM at each file call of a merge,
  a separation and an import, and kills of four older builds, which this one recovered. Each change was
  all or nothing. After an error, the exit code and the message said rightly which.
- Every Unicode character as an argument, misplaced options, and words that look like options.
- Readers that keep running beside a writer. A shared group's folder, and a refused `fchown`.
- A person in 30,000 families, an ancestry loop of 100,000, 300 copies of one couple, and a large import
  with only 32 open files allowed.
- I didn't try a real power cut, or commands that really run as different users.

### Bugs
**1. A separation can leave a son with the wrong father, if the families were entered after the merge.**

    ancestors t init
    for name in John Jon Mary Maria Tom Will; do ancestors t person $name; done
    ancestors t merge P1 P2                 # P7
    ancestors t family -p P1 -p P3 -c P5    # John and Mary have Tom
    ancestors t family -p P2 -p P4 -c P6    # Jon and Maria have Will
    ancestors t merge P3 P4                 # P8, and F1 and F2 become F3
    ancestors t separate P7
    ancestors t assign R1 P1
    ancestors t assign R4 P2

- Right: refuse the separation with `so separate P8 first`, as happens if F1 is entered before the first
  merge. README.md says that a merge can't be separated "when two families collapsed because first the
  husbands and then the wives were merged". At the least, Will mustn't get a father whom nobody chose.
- Seen: the separation succeeds, with no warning in a dry run either, and F3 stays whole. It lists both R1
  and R4 as `(P1 or P2) is a partner in F3`. Once R1 is John's, `show P6` has Will as the child of
  `John & Mary`, and so does the export. R4 can't go to Jon (`F3 has two partners already`) or to John
  (`P1 is a partner in F3 already`). Separating P8 lets it go to Jon, but nothing says so.
- NOTES.md's "would be different people there if separated" can be read as allowing this, and the model
  in the tests reads it that way. I count it because it's the harm that the ticket in 967af29 reported.

**2. Commands that only read can hold off an edit for minutes.** In a tree of 100,000 people, run two or
three copies of this loop, as when scripts print a page for everyone, and then add a fact:

    for n in $(seq 100000); do ancestors t show P$n; done > /dev/null &
    ancestors t fact P1 birth 1801

- Right: a few seconds, once the reads that were under way have finished. Alone, it takes 1.7 s.
- Seen: 46 s beside two loops. Beside three it waited 151 s, until I stopped them, while about 270 later
  reads went ahead of it. It varies: with 10,000 people (0.1 s alone), three loops held it for 2 s in one
  run, and in another for 119 s, until I stopped them. One loop did no harm there. Meanwhile it prints
  `waiting for the lock on t: end the run that has it`, and advice about WASI.

**3. A few valid characters in an argument are saved garbled.** It's minor, since they're only the 128
private-use characters from U+10FE80 to U+10FEFF.

    ancestors t person $'A\xf4\x8f\xba\x80B'    # A, U+10FE80, B

- Right: save the name as it was given, as `import` does, or refuse it.
- Seen: exit 0, and the file has U+10FEF4 U+10FE8F U+10FEBA U+10FE80 in that one character's place. `show`
  and `export` print four U+FFFD. The same name, imported, prints one, and `list` doesn't find it by name.

### For the owner to decide
- **An older tree can still give a son the wrong father, unannounced.** README.md names this limit. With
  the first build, follow the ticket in 967af29 as far as `remove R4`. This build then allows `separate
  P7`, and Will becomes John's son. Should it warn when the files can't settle the answer?
- **What was marked private goes out unmarked.** An import counts `1 RESN confidential` as left out, and
  the export has that person without it. A person's file with mode 600 is 644 after a merge, and stays
  so after the separation.
- **An export can say what the imported file didn't.** `2 DATE 1801` with `2 PLAC Leeds; Yorks` goes out as
  `1 BIRT 1801 at Leeds` with `2 DATE Yorks`. `1 DIV N`, meaning not divorced, goes out as a divorce
  with `2 DATE N`.
- **Merging many copies of one couple slows every command.** With 100, 200 and 300 copies merged, the next
  merge took 0.08, 0.4 and 1.2 s, in a tree of only 1,800 people. `check` took half of that. Merging two
  placeholders named Unknown, with 30,000 families between them, took 16 s.
- **Recovery stops if an empty folder is gone,** as after a copy by git. Kill the first `family` once its
  plan is saved, and remove the empty families/. `check` then says `"t/families/F1.json": no such file
  or folder`. Making the folder again lets it finish.
