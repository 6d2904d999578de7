// Changes several files in a folder, all or none, whenever the program is killed or the power
// fails.
//
// The new files are written to .journal/ first, so that a full disk stops a change before it has
// touched anything. Saving the plan beside them commits it. What's left then is renames and
// removals, which any later run can finish. Callers hold the folder's lock.
import io { Folder }
import json { Json }

pub const journal_path = ".journal"
const plan_path = ".journal/plan.json"

// `before` is none for a new file, and `after` is none for one that's removed.
pub data Change { path: Text, before: Text?, after: Text? }

// An older version's plan has no `after`.
data Step { path: Text, before: Text?, is_removal: Bool, after: Text? = none }
data Plan { steps: List<Step> }

Plan is Json { is_saved = true }

pub type Trouble =
  | edited(path: Text)
  | lost(path: Text)
  | unreadable_plan
  | unfinished(cause: io.Error)

pub Trouble is Shown {
  fn text(self) -> Text {
    match self {
      :edited(path) => "{path} was edited while a change to it was under way. If this happens again, move that file out of the tree"
      :lost(path) => "the new {path} is gone, so an interrupted change can't be finished without it"
      :unreadable_plan => "{plan_path} is damaged, so an interrupted change can't be finished"
      :unfinished(cause) =>
        "{cause}. The change is in the journal, and the next command will finish it"
    }
  }
}

fn staged_path(step: Int) -> Text { "{journal_path}/{step}" }

// The folders that hold these files, apart from the top one.
fn folders_of(steps: [Step]) -> List<Text> {
  claim covers_folders(result, steps)

  var folders = List<Text>()
  for step in steps {
    if step.path.cut_last('/') is (parent, some(_)) { folders.push_unique(parent) }
  }

  folders
}

spec fn covers_folders(folders: [Text], steps: [Step]) -> Bool {
  every step in steps {
    if step.path.cut_last('/') is (parent, some(_)) { folders.any(each => each == parent) }
  }
}

pub fn commit(folder: Folder, changes: [Change]) {
  // No file is replaced or removed until the whole change is safely in the journal.
  claim before carry_out(_, plan) { prepare(_, _) returned plan }

  if changes.is_empty() { return }
  plan = prepare(folder, changes) catch io.Error(cause) {
    // A save that fails in its last sync has still put the plan there.
    if folder.exists(plan_path) { fail Trouble.unfinished(cause) }
    fail cause
  }

  carry_out(folder, plan) catch cause { fail Trouble.unfinished(cause) }
}

fn prepare(folder: Folder, changes: [Change]) -> Plan {
  // The plan has a step for each change, and is saved last, once every new file is on the disk.
  claim if succeeds {
    result.steps.size == changes.size and every at, change in changes {
      result.steps[at].path == change.path
        and result.steps[at].before == change.before
        and result.steps[at].after == change.after
        and result.steps[at].is_removal == (change.after is none)
    }
  }

  claim if succeeds { Folder.save(_, plan_path, _) returned _ }
  claim before Folder.stage(_, _, _, _, _) { not Folder.sync_all called and not Folder.save called }
  claim before Folder.save(_, _, _, _) {
    last Folder.sync_all(_, synced) returned _
      and synced.has(journal_path)
      and every at, change in changes { change.after is none or synced.has(staged_path(at)) }
  }

  plan = Plan {
    steps: changes.map(change => Step {
      path: change.path,
      before: change.before,
      is_removal: change.after is none,
      after: change.after,
    }),
  }

  folder.make_folders(journal_path)
  for parent in folders_of(plan.steps) { folder.make_folders(parent) }
  var written: List<Text> = [journal_path]
  for at, change in changes {
    invariant every done in 0..at {
      changes[done].after is none or written.has(staged_path(done))
    }

    contents = change.after else continue
    folder.stage(change.path, contents, at: staged_path(at), durable: false)
    written.push(staged_path(at))
  }

  folder.sync_all(written)
  check_unedited(folder, plan)
  folder.save(plan_path, json.encode(plan))
  plan
}

// Whether the files may show part of a change.
pub fn needs_recovery(folder: Folder) -> Bool { folder.exists(plan_path) }

// Whether there's an interrupted change to this file.
pub fn is_changing(folder: Folder, path: Str) -> Bool {
  saved = read_if_present(folder, plan_path) else return false
  plan = json.decode_saved<Plan>(saved) catch _ { return false }  // It may be another program's.
  plan.steps.any(step => step.path == path)
}

// Finishes a change that was committed, or drops one that wasn't. Returns true if it finished one.
pub fn recover(folder: Folder) -> Bool {
  // It goes on only once it has looked for edited, spoiled and lost files, and synced the journal.
  claim before rewrite_lost(_, plan) { remove_spoiled(_, plan) returned _ }
  claim before carry_out(_, plan) {
    check_unedited(_, plan) returned _
      and rewrite_lost(_, plan) returned _
      and Folder.sync(_, journal_path) returned _
  }

  if not folder.exists(journal_path) { return false }
  saved = read_if_present(folder, plan_path) else {
    folder.remove_tree(journal_path)
    return false
  }

  plan = json.decode_saved<Plan>(saved) catch _ { fail Trouble.unreadable_plan }
  check_unedited(folder, plan)

  // The last run may have been killed before it synced the plan, or a rename.
  sync_names(folder, plan)
  folder.sync(journal_path)
  remove_spoiled(folder, plan)
  rewrite_lost(folder, plan)
  carry_out(folder, plan)
  true
}

// Fails if a file is neither the old one nor the new, since someone has then edited it by hand.
fn check_unedited(folder: Folder, plan: Plan) {
  for at, step in plan.steps {
    current = read_if_present(folder, step.path) else continue
    if step.is_old(current) { continue }
    if step.is_removal { fail Trouble.edited(step.path) }

    after = step.after?.into_bytes() else read_if_present(folder, staged_path(at))
    if after is some(wanted) and current != wanted { fail Trouble.edited(step.path) }
  }
}

fn Step.is_old(self, contents: [u8]) -> Bool {
  @before is some(before) and contents == before.bytes
}

// A staged file may have been damaged since the kill. Without it, its step is done from the plan.
fn remove_spoiled(folder: Folder, plan: Plan) {
  for at, step in plan.steps {
    after = step.after else continue
    staged = read_if_present(folder, staged_path(at)) else continue
    if staged != after.bytes { folder.remove(staged_path(at)) }
  }
}

// Since the kill, someone may have removed a file that was in place, or put the old one back.
fn rewrite_lost(folder: Folder, plan: Plan) {
  for at, step in plan.steps {
    if step.is_removal or folder.exists(staged_path(at)) { continue }
    if read_if_present(folder, step.path) is some(current) and not step.is_old(current) { continue }
    after = step.after else fail Trouble.lost(step.path)
    folder.save(step.path, after)
  }
}

// This may be run again at any point. A staged file that's gone has been renamed already.
fn carry_out(folder: Folder, plan: Plan) {
  // The journal is only dropped once every rename and removal has succeeded, and is on the disk.
  claim before Folder.remove_tree(_, _, _) {
    last Folder.sync_all(_, synced) returned _
      and covers_folders(synced, plan.steps)
      and Folder.sync(_, "") returned _
      and Folder.rename never failed
      and Folder.remove never failed
  }

  claim before Folder.rename(_, _, _, _) { not Folder.sync_all called }
  claim before Folder.remove(_, _, _) { not Folder.sync_all called }

  for at, step in plan.steps {
    if step.is_removal {
      folder.remove(step.path, durable: false)
    } else if folder.exists(staged_path(at)) {
      // A sync for each file would make a large import very slow. If a power cut loses one,
      // recovery writes it from the plan, unless that's an older version's.
      folder.rename(staged_path(at), step.path, durable: step.after is none)
    }
  }

  sync_names(folder, plan)
  folder.remove_tree(journal_path)
}

fn sync_names(folder: Folder, plan: Plan) {
  folder.sync_all(folders_of(plan.steps))
  folder.sync()
}

fn read_if_present(folder: Folder, path: Str) -> List<u8>? {
  folder.read(path) catch io.Error { reason: :missing, .. } { return none }
}
