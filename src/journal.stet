// Changes several files in a folder, all or none, whenever the program is killed or the power
// fails. Callers hold the folder's lock.
//
// The new files are staged in .journal/ first, so that a full disk stops a change before it has
// touched anything. Saving the plan beside them commits it. Then they're renamed into place, and
// the files that go are removed. If that's interrupted, any later run finishes it, and writes from
// the plan any new file that has been lost or spoiled since. `action_for` has each case.
import io { Folder }
import json { Json }

pub const journal_path = ".journal"
const plan_path = ".journal/plan.json"

// `before` is none for a new file.
pub data Change { path: Text, before: Text?, after: After }

pub type After =
  | removed
  | text(Text)
  | unrecorded  // It's from an older version's plan, so only the staged file has the new text.

// A change as it's saved. Older versions saved no `after`, even for a file that they wrote.
data Step { path: Text, before: Text?, is_removal: Bool, after: Text? = none }
data Plan { steps: List<Step> }

Plan is Json { is_saved = true }

fn Change.step(self) -> Step {
  claim result.change() == self

  after = if @after is :text(text) { some(text) } else { none }
  Step { path: @path, before: @before, is_removal: @after is :removed, after }
}

fn Step.change(take self) -> Change {
  Step { path, before, is_removal, after } = take self
  if is_removal { return Change { path, before, after: :removed } }
  Change { path, before, after: if take after is some(text) { :text(text) } else { :unrecorded } }
}

pub type Trouble =
  | edited(path: Text)
  | lost(path: Text)
  | unreadable_plan
  | unfinished(cause: io.Error)

pub Trouble is Shown {
  fn text(self) -> Text {
    match self {
      :edited(path) => "{path} was edited while a change to it was under way. If this happens again, move that file out of the tree"
      :lost(path) => "the new {path} is gone, so an interrupted change can't be finished without it"
      :unreadable_plan => "{plan_path} is damaged, so an interrupted change can't be finished"
      :unfinished(cause) =>
        "{cause}. The change is in the journal, and the next command will finish it"
    }
  }
}

fn staged_path(step: Int) -> Text { "{journal_path}/{step}" }

// The folders that hold these files, apart from the top one.
fn folders_of(changes: [Change]) -> List<Text> {
  claim covers_folders(result, changes)

  var folders = List<Text>()
  for change in changes {
    if change.path.cut_last('/') is (parent, some(_)) { folders.push_unique(parent) }
  }

  folders
}

spec fn covers_folders(folders: [Text], changes: [Change]) -> Bool {
  every change in changes {
    if change.path.cut_last('/') is (parent, some(_)) { folders.any(each => each == parent) }
  }
}

pub fn commit(folder: Folder, changes: [Change]) {
  require changes.all(change => change.after is not :unrecorded)

  // No file is replaced or removed until the whole change is safely in the journal.
  claim before carry_out(_, planned, _) { prepare(_, planned) returned _ }

  if changes.is_empty() { return }
  prepare(folder, changes) catch io.Error(cause) {
    // A save that fails in its last sync has still put the plan there.
    if folder.exists(plan_path) { fail Trouble.unfinished(cause) }
    fail cause
  }

  actions = changes.map(change => action_for(change.after, :old_or_missing, :intact))
  carry_out(folder, changes, actions) catch cause { fail Trouble.unfinished(cause) }
}

fn prepare(folder: Folder, changes: [Change]) {
  // The plan is for just these changes, and is saved last, once every new file is on the disk.
  claim if succeeds { plan_for(changes) returned _ }
  claim if succeeds { Folder.save(_, plan_path, _) returned _ }
  claim before Folder.stage(_, _, _, _, _) { not Folder.sync_all called and not Folder.save called }
  claim before Folder.save(_, _, _, _) {
    last Folder.sync_all(_, synced) returned _
      and synced.has(journal_path)
      and every at, change in changes {
        change.after is not :text(_) or synced.has(staged_path(at))
      }
  }

  folder.make_folders(journal_path)
  for parent in folders_of(changes) { folder.make_folders(parent) }
  var written: List<Text> = [journal_path]
  for at, change in changes {
    invariant every done in 0..at {
      changes[done].after is not :text(_) or written.has(staged_path(done))
    }

    :text(contents) = change.after else continue
    folder.stage(change.path, contents, at: staged_path(at), durable: false)
    written.push(staged_path(at))
  }

  folder.sync_all(written)
  _ = check_unedited(folder, changes)
  folder.save(plan_path, json.encode(plan_for(changes)))
}

fn plan_for(changes: [Change]) -> Plan {
  claim result.steps.size == changes.size and every at, change in changes {
    result.steps[at].path == change.path
      and result.steps[at].before == change.before
      and result.steps[at].after == (if change.after is :text(text) { some(text) } else { none })
      and result.steps[at].is_removal == (change.after is :removed)
  }

  Plan { steps: changes.map(change => change.step()) }
}

// Whether the files may show part of a change.
pub fn needs_recovery(folder: Folder) -> Bool { folder.exists(plan_path) }

// Whether there's an interrupted change to this file.
pub fn is_changing(folder: Folder, path: Str) -> Bool {
  saved = read_if_present(folder, plan_path) else return false
  plan = json.decode_saved<Plan>(saved) catch _ { return false }  // It may be another program's.
  plan.steps.any(step => step.path == path)
}

// Finishes a change that was committed, or discards one that wasn't. Returns true if it finished
// one.
pub fn recover(folder: Folder) -> Bool {
  // It goes on only once it has looked for edited, spoiled and lost files, and synced the journal.
  claim before rewrite_lost(_, _, actions) { remove_spoiled(_, actions) returned _ }
  claim before carry_out(_, changes, actions) {
    last check_unedited(_, changes) returned in_tree
      and choose_actions(_, changes, in_tree) returned actions
      and rewrite_lost(_, changes, actions) returned _
      and Folder.sync(_, journal_path) returned _
  }

  if not folder.exists(journal_path) { return false }
  saved = read_if_present(folder, plan_path) else {
    folder.remove_tree(journal_path)
    return false
  }

  plan = json.decode_saved<Plan>(saved) catch _ { fail Trouble.unreadable_plan }
  var changes = List<Change>()
  for step in take plan.steps { changes.push(step.change()) }
  in_tree = check_unedited(folder, changes)

  // The last run may have been killed before it synced the plan, or a rename.
  sync_names(folder, changes)
  folder.sync(journal_path)

  actions = choose_actions(folder, changes, in_tree)
  remove_spoiled(folder, actions)
  rewrite_lost(folder, changes, actions)
  carry_out(folder, changes, actions)
  true
}

// The state of a changed file, and of its staged copy. Since the kill, someone may have removed or
// put back the first, or damaged the second.
type InTree = old_or_missing | new
type InJournal = intact | spoiled | missing

type Action =
  | remove
  | rename
  | rename_durably
  | leave
  | discard_staged
  | rewrite(Text)
  | discard_staged_and_rewrite(Text)
  | stop_as_lost

// What recovery does with each state of a file. One that's neither old nor new has been edited by
// hand, and `check_unedited` stops there before anything is touched.
//
// A sync for each rename would make a large import very slow. So a rename is only made durable if a
// power cut could lose the one copy of the new text.
table action_for(after: After, in_tree: InTree, in_journal: InJournal) -> Action {
  :removed    | _               | _        => :remove
  :text(_)    | _               | :intact  => :rename
  :text(_)    | :new            | :missing => :leave
  :text(_)    | :new            | :spoiled => :discard_staged
  :text(text) | :old_or_missing | :missing => :rewrite(text)
  :text(text) | :old_or_missing | :spoiled => :discard_staged_and_rewrite(text)
  :unrecorded | _               | :intact  => :rename_durably
  :unrecorded | :new            | _        => :leave
  :unrecorded | :old_or_missing | _        => :stop_as_lost
}

// Returns the state of each file in the tree. Fails if one has been edited by hand.
fn check_unedited(folder: Folder, changes: [Change]) -> List<InTree> {
  var states = List<InTree>()
  for at, change in changes {
    states.push(
      state_in_tree(folder, change, staged_path(at)) else fail Trouble.edited(change.path)
    )
  }

  states
}

// It's none if the file is neither the old one nor the new.
fn state_in_tree(folder: Folder, change: Change, staged_at: Str) -> InTree? {
  current = read_if_present(folder, change.path) else return :old_or_missing
  if change.before is some(before) and current == before.bytes { return :old_or_missing }

  is_new = match change.after {
    :removed => false
    :text(text) => current == text.bytes
    // Once the staged file has been renamed, there's nothing left to compare it with.
    :unrecorded => if read_if_present(folder, staged_at) is some(staged) {
      current == staged
    } else {
      true
    }
  }

  if is_new { :new } else { none }
}

fn state_in_journal(folder: Folder, change: Change, staged_at: Str) -> InJournal {
  match change.after {
    :removed => :missing
    :text(text) => {
      staged = read_if_present(folder, staged_at) else return :missing
      if staged == text.bytes { :intact } else { :spoiled }
    }
    // It's taken on trust.
    :unrecorded => if folder.exists(staged_at) { :intact } else { :missing }
  }
}

fn choose_actions(folder: Folder, changes: [Change], in_tree: [InTree]) -> List<Action> {
  var actions = List<Action>()
  for at, change in changes {
    in_journal = state_in_journal(folder, change, staged_path(at))
    actions.push(action_for(change.after, in_tree[at], in_journal))
  }

  actions
}

// This comes before any file is written, so that there's room for it.
fn remove_spoiled(folder: Folder, actions: [Action]) {
  for at, action in actions {
    if action is :discard_staged | :discard_staged_and_rewrite(_) { folder.remove(staged_path(at)) }
  }
}

// This comes before any old file is removed, since that may be the last copy of what's lost.
fn rewrite_lost(folder: Folder, changes: [Change], actions: [Action]) {
  for at, change in changes {
    match actions[at] {
      :rewrite(text) | :discard_staged_and_rewrite(text) => folder.save(change.path, text)
      :stop_as_lost => fail Trouble.lost(change.path)
      :remove | :rename | :rename_durably | :leave | :discard_staged => {}
    }
  }
}

// Makes the removals and the renames, and ends the change.
fn carry_out(folder: Folder, changes: [Change], actions: [Action]) {
  // The journal is only deleted once every rename and removal has succeeded, and is on the disk.
  claim before Folder.remove_tree(_, _, _) {
    last Folder.sync_all(_, synced) returned _
      and covers_folders(synced, changes)
      and Folder.sync(_, "") returned _
      and Folder.rename never failed
      and Folder.remove never failed
  }

  claim before Folder.rename(_, _, _, _) { not Folder.sync_all called }
  claim before Folder.remove(_, _, _) { not Folder.sync_all called }

  for at, change in changes {
    match actions[at] {
      :remove => folder.remove(change.path, durable: false)
      :rename => folder.rename(staged_path(at), change.path, durable: false)
      :rename_durably => folder.rename(staged_path(at), change.path)
      :leave | :discard_staged | :rewrite(_) | :discard_staged_and_rewrite(_) | :stop_as_lost => {}
    }
  }

  sync_names(folder, changes)
  folder.remove_tree(journal_path)
}

fn sync_names(folder: Folder, changes: [Change]) {
  folder.sync_all(folders_of(changes))
  folder.sync()
}

fn read_if_present(folder: Folder, path: Str) -> List<u8>? {
  folder.read(path) catch io.Error { reason: :missing, .. } { return none }
}
