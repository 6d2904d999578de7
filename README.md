# Two Ancestors Become One

`ancestors` edits a family tree that's kept as one JSON file for each person and family. It merges
duplicate people, and can separate them again. Either survives a kill or a power cut.

Build it with `stet build`, and put tmp/main on your PATH as `ancestors`.

    $ ancestors smiths init
    $ ancestors smiths person 'John Smith'
    P1
    $ ancestors smiths person 'Jon Smyth'
    P2
    $ ancestors smiths person 'Mary Hill'
    P3
    $ ancestors smiths family --partner P1 --partner P3
    F1
    $ ancestors smiths family --partner P2 --partner P3
    F2
    $ ancestors smiths merge P1 P2
    P1 and P2 become P4
    F1 and F2 become F3
    $ ancestors smiths fact P4 death '1870, Leeds'
    N4
    $ ancestors smiths show P4
    P4 John Smith / Jon Smyth
      merged from P1 and P2
      N1 name: John Smith [from P1]
      N2 name: Jon Smyth [from P2]
      N4 death: 1870, Leeds
      R1 partner in F3 John Smith & Mary Hill [from P1 in F1]
      R3 partner in F3 John Smith & Mary Hill [from P2 in F2]
    $ ancestors smiths separate P4
    P4 becomes P1 and P2 again
    F3 becomes F1 and F2 again
    added since the merge, for you to assign:
      N4 death: 1870, Leeds (P1 or P2)
    $ ancestors smiths assign N4 P2
    $ ancestors smiths check
    the tree is sound: 3 people, 2 families, 4 facts, 4 relationships

P is a person, F a family, N a fact and R a relationship. With `--dry-run`, `merge` and `separate`
only say what they would do. `ancestors --help` has the other commands: `relate`, `correct`,
`remove`, `list`, `merges` and `unassigned`. The exit code is 1 for a refusal, 2 for a wrong command
line, 3 for trouble with the files, and 4 if the command worked but its output was lost.

A merge can't be separated while a later one that was built on it stands, as when two families
collapsed because first the husbands and then the wives were merged. That's judged when the later
merge is made, and no edit changes it. The refusal names a merge to separate first.

## The files
people/ and families/ have a file for each record, in which every fact and relationship names its
origin. tree.json has the history of merges, what each was built on, and what waits to be assigned.
A command locks the folder with flock, writes every affected file to .journal/, commits by saving a
plan there, and then renames the files into place. After a kill, the next command finishes a
committed change before it does anything else.

Every command reads and audits the whole tree. With 100,000 people that took about 2 s and 230 MB.

### Trees from an older version
An older tree.json doesn't say what its merges were built on. That's worked out from the files, and
saved with the first change, after which the older version can't open the tree.

The files can't always settle it, since they don't say what a removed relationship was, or when one
was assigned. Then the answer is the older version's, which goes by the relationships as they are
just before that first change. So such a separation may be wrongly allowed, or needlessly refused.
A partner who joined a family after it collapsed is seen through, unless enough relationships have
been removed that they may have replaced another. If in doubt, separate the later merge first.

## How sure it is
**Proved**
- In the files that a tree is laid out as, every relationship points to a person and a family that
  have files, and is in both. Every fact and relationship is in a file with its origin, or waits to
  be assigned. That it's the right file, and that the files reach the disk, is only tested.
- A merge or a separation changes no fact, relationship or origin, and a refused one changes nothing.
- Separating a merge straight after it's made leaves the facts, the relationships and the other
  merges as they were. That it's never refused, and brings the same files back, is only tested.
- A merge is never separated while another is recorded as built on it, and a refusal for that reason
  names such a merge. That the record is right, and that edits leave it alone, is only tested.
- A dry run journals no change. A new change is carried out only if preparing its journal succeeded.

**Checked on every load and before every save**
- Nobody is their own ancestor. The check is proved to miss no loop among the relationships that
  it's given, and to have passed for every tree that's journaled.
- A family has two partners at most, and no id is used twice. A load also checks that the files agree.
- Whatever a merge is recorded as built on is an earlier merge that still stands.

**Only tested**
- A merge or a separation is all or nothing: with a simulated kill, power cut or disk failure at
  each file operation, and with real kills, including during recovery.
- Commands that run at once act as if one ran after the other.
- Following the refusals separates every merge.
- Which families collapse, which merges and separations are refused, and where each fact and
  relationship ends up: by examples, and by random sessions against a plain model.
