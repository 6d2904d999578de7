// The command line: ancestors TREE COMMAND.
import cli
import io
import system
import ./ancestry { Role, Tie }
import ./assigning
import ./audit
import ./exporting
import ./gedcom/records
import ./ids { FactId, FamilyId, ItemId, PersonId, RecordId }
import ./importing
import ./journal
import ./layout { lay_out }
import ./merging
import ./refusals { Refusal }
import ./report
import ./separating
import ./soundness { is_sound }
import ./store
import ./tree { Tree, Words }

// No command journals a tree that hasn't passed the audit.
claim before store.save(_, _, saved) { audit.check_tree(saved) returned _ }
claim never uses journal.commit except [store.save]

// No command jumps the queue for the tree's lock.
claim never uses io.Folder.lock except [store.lock_in_turn]

// Edits a family tree. It merges duplicate people, and can separate them again.
data Options {
  folder: cli.File,  // the folder that holds the tree
  command: Command,
}

// An argument's stray bytes arrive as escapes. Older trees have those, so `Words` still allows
// them.
type NewWords = Words where system.raw_name_bytes(it).utf8() is not none, "has to be UTF-8"

type Command =
  | init  // start an empty tree
  | person(name: NewWords)  // add a person
  | family(Members)  // add a family
  | relate(family: FamilyId, Members)  // add people to a family
  | fact(owner: RecordId, kind: NewWords, value: NewWords)  // add a fact about a person or a family
  | correct(fact: FactId, value: NewWords)  // change what a fact says
  | remove(items: Items)  // remove facts or relationships
  | merge(first: PersonId, second: PersonId, MergeOptions)  // make two people one
  | separate(merged: PersonId, Proposal)  // undo the merge that made a person
  | assign(item: ItemId, owners: Owners)  // say whose an unassigned item is
  | unassigned  // list what separations have left to assign
  | merges  // list the merges that stand
  | changes(merged: PersonId)  // list what was corrected or removed while a merge stood
  | list(name: Text?)  // list people and families, or search them by name
  | show(record: RecordId)  // print a person or a family
  | import(file: cli.File, Proposal)  // add the people and families in a GEDCOM file
  | export  // print the tree as a GEDCOM file
  | check  // check that all the files agree

data Members {
  partners: List<PersonId>,  // a parent or a spouse
  children: List<PersonId>,  // a child
}

data Proposal {
  dry_run: Bool,  // say what would happen, and change nothing
}

data MergeOptions {
  dry_run: Bool,       // say what would happen, and change nothing
  drop_repeats: Bool,  // keep only the first of facts that say exactly the same
}

type Owners = List<RecordId> where it.size > 0
type Items = List<ItemId> where it.size > 0

Options is cli.Cli { folder as "TREE", command as "COMMAND" }

Proposal is cli.Cli { dry_run as "-n --dry-run" }

MergeOptions is cli.Cli { dry_run as "-n --dry-run", drop_repeats as "--drop-repeats" }

Members is cli.Cli {
  partners as "-p --partner PERSON", children as "-c --child PERSON"
}

const exit_refused: u8 = 1
const exit_bad_files: u8 = 3
const exit_output_lost: u8 = 4

// Returns the new relationships' ids, one on each line.
fn add_members(edit tree: Tree, family: FamilyId, members: Members) -> Text {
  claim tree.history == old tree.history and tree.revisions == old tree.revisions
  claim if is_sound(old tree) { is_sound(tree) }

  _ = tree.find(family)
  ties = members.partners.map(person => Tie { person, role: :partner, family })
    + members.children.map(person => Tie { person, role: :child, family })

  var added = ""
  for tie in ties { added.add("{tree.relate(tie)}\n") }
  added
}

fn propose(folder: Path, dry_run: Bool, edit_tree: fn(edit Tree) -> Text fails Refusal) -> Text {
  claim if dry_run { journal.commit never called }

  if not dry_run { return store.change(folder, edit_tree) }
  var tree = store.view(folder)
  edit_tree(edit tree) + "this was a dry run, so nothing has changed\n"
}

fn export(tree: Tree) -> Text {
  layout = lay_out(tree)
  if report.left_out_of_export(layout) is some(message) { Log.line(signed(message)) }
  exporting.file_for(layout)
}

// Returns what to print. By then the lock has been released, so a slow reader holds nobody up.
fn run(folder: Path, command: Command) -> Text {
  // Only a merge or a separation changes the history, which says what may be separated.
  claim before store.save(_, _, saved) {
    command is :merge(_, _, _) | :separate(_, _)
      or (last store.tree_in returned loaded and saved.history == loaded.history)
  }

  // No command loses an old value, or adds to the list of a merge that has been separated.
  claim before store.save(_, _, saved) {
    last store.tree_in returned loaded
      and saved.revisions.continues(loaded.revisions, loaded.history)
      and (command is :correct(_, _) | :remove(_) or saved.revisions == loaded.revisions)
  }

  // What's about to be saved is sound without the audit's help, except perhaps after a separation.
  claim before store.audit_edited(edited) { command is :separate(_, _) or is_sound(edited) }

  match command {
    :init => {
      store.create(folder)
      ""
    }
    :person(name) => store.change(folder, (edit tree) => "{tree.add_person(name)}\n")
    :family(members) => store.change(folder, (edit tree) => {
      family = tree.add_family()
      _ = add_members(edit tree, family, members)
      "{family}\n"
    })
    :relate(family, members) =>
      store.change(folder, (edit tree) => add_members(edit tree, family, members))
    :fact(owner, kind, value) =>
      store.change(folder, (edit tree) => "{tree.add_fact(owner, kind, value)}\n")
    :correct(fact, value) => store.change(folder, (edit tree) => {
      tree.correct(fact, value)
      ""
    })
    :remove(items) => store.change(folder, (edit tree) => {
      for item in items { tree.remove(item) }
      ""
    })
    :merge(first, second, options) => propose(folder, options.dry_run, (edit tree) => {
      outcome = merging.merge(edit tree, first, second, options.drop_repeats)
      report.merged(tree, outcome)
    })
    :separate(person, proposal) => propose(folder, proposal.dry_run, (edit tree) => {
      undone = separating.separate(edit tree, person)
      report.separated(tree, undone)
    })
    :assign(item, owners) => store.change(folder, (edit tree) => {
      for owner in owners { assigning.assign(edit tree, item, owner) }
      ""
    })
    :unassigned => report.unassigned(store.view(folder))
    :merges => report.merges(store.view(folder))
    :changes(person) => report.changes(store.view(folder), person)
    :list(name) => report.list(store.view(folder), name)
    :show(record) => report.show(store.view(folder), record)
    :import(file, proposal) => {
      contents = records.read(io.read(file.path()))
      propose(folder, proposal.dry_run, (edit tree) => {
        importing.add(edit tree, contents)
        report.imported(contents)
      })
    }
    :export => export(store.view(folder))
    :check => report.summary(store.view(folder))
  }
}

// A line for standard error. Without `unquoted_line`, a message of several words would be taken for
// data, and put in quotes.
fn signed(message: Str) -> LogLine { "ancestors: {system.unquoted_line(message)}" }

fn complain(exit_code: u8, message: Str) -> u8 { io.report(exit_code, signed(message)) }

fn main() -> u8 {
  options = cli.read<Options>("ancestors") catch e { return cli.report(e) }
  output = run(options.folder.path(), options.command) catch e {
    return complain(if e is Refusal(_) { exit_refused } else { exit_bad_files }, "{e}")
  }

  io.with_stdout(add => add(output)) catch e {
    return complain(exit_output_lost, "the command succeeded, but its output was lost: {e}")
  }

  0
}
