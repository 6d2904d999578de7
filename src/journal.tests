import sim
import system { FakeDisk }

with Fs, Disk, FileInfo, FileControl = FakeDisk.new()

const changes: List<Change> = [
  Change { path: "a/gone", before: "old", after: :removed },
  Change { path: "b/made", before: none, after: :text("new") },
  Change { path: "changed", before: "old", after: :text("new") },
]

fn old_folder() -> Folder {
  folder = Folder.open_or_create("tree")
  folder.make_folders("a")
  for path in ["a/gone", "changed"] { folder.save(path, "old") }
  folder
}

fn contents(folder: Folder) -> Text {
  changes.map(change => read_if_present(folder, change.path)?.utf8_lossy() else "-").join(" ")
}

test "a change removes, makes and replaces files, and leaves no journal" {
  folder = old_folder()
  commit(folder, changes)
  expect contents(folder) == "- new new"
  expect not folder.exists(journal_path)
}

test "wherever the power fails, recovery leaves all of a change or none" {
  folder = old_folder()
  Disk.power_loss_after = each(0..45)
  var is_acknowledged = true
  commit(folder, changes) catch _ { is_acknowledged = false }
  Disk.restart(each(0..10))

  reopened = Folder.open_to_edit("tree")
  _ = recover(reopened)
  expect contents(reopened) == "- new new"
    or (not is_acknowledged and contents(reopened) == "old - old")
  expect not reopened.exists(journal_path)
}

test "a full disk stops a change before it begins, and recovery needs no room" {
  folder = old_folder()
  Fs.free_bytes = each(0, 4, 20)
  expect commit(folder, changes) fails io.Error { reason: :full, .. }
  expect not recover(folder)
  expect contents(folder) == "old - old"
}

test "a file that was edited since it was read isn't overwritten" {
  folder = old_folder()
  folder.save("changed", "mine")
  expect commit(folder, changes) fails Trouble.edited("changed")
  expect not recover(folder)
  expect contents(folder) == "old - mine"
}

test "a file that was edited after a kill holds recovery up until it's moved away" {
  folder = old_folder()
  prepare(folder, changes)
  edited = each("a/gone", "changed")
  folder.save(edited, "mine")
  expect recover(folder) fails Trouble.edited(_)

  folder.rename(edited, "kept")
  expect recover(folder)
  expect contents(folder) == "- new new" and folder.read_text("kept") == "mine"
}

test "a new file that's removed or put back after a kill is written again" {
  folder = old_folder()
  prepare(folder, changes)
  for at in [1, 2] { folder.rename(staged_path(at), changes[at].path) }
  if each(true, false) { folder.remove("b/made") } else { folder.save("changed", "old") }

  expect recover(folder)
  expect contents(folder) == "- new new"
}

type Mishap = spared | missing | cut(size: u8) | altered(at: u8) | extended | replaced(List<u8>)

// What a copy that didn't finish, or a failing disk, may make of a file.
fn Mishap.befall(self, folder: Folder, path: Str) {
  var bytes = folder.read(path)
  match self {
    :spared => {}
    :missing => return folder.remove(path)
    :cut(size) => bytes.truncate(size % bytes.size)
    :altered(at) => bytes[at % bytes.size] ^= 1
    :extended => bytes.push('\n')
    :replaced(other) => bytes = other
  }

  folder.save(path, bytes)
}

test "whatever befalls the journal's new files, only the plan's text is put in place" (
  mishaps: [Mishap; 2],
  are_in_place: [Bool; 2],
) {
  folder = old_folder()
  prepare(folder, changes)
  for at, mishap in mishaps {
    if are_in_place[at] { folder.save(changes[at + 1].path, "new") }
    mishap.befall(folder, staged_path(at + 1))
  }

  // The recovery may be interrupted too.
  Disk.power_loss_after = Sim.below(40)
  _ = recover(folder) catch _ {}
  Disk.restart(Sim.below(10))
  reopened = Folder.open_to_edit("tree")
  expect contents(reopened).split(' ').all(text => text is "old" | "new" | "-")

  _ = recover(reopened)
  expect contents(reopened) == "- new new"
  expect not reopened.exists(journal_path)
}

const older_plan = """
  \{"steps":[\{"path":"a/gone","before":"old","is_removal":true},
  \{"path":"b/made","is_removal":false},\{"path":"changed","before":"old","is_removal":false}]}
  """

test "an older version's plan is finished, but removes nothing while a new file is lost" {
  folder = old_folder()
  prepare(folder, changes)
  folder.save(plan_path, older_plan)

  if each(false, true) {
    folder.rename(staged_path(1), "kept")
    expect recover(folder) fails Trouble.lost("b/made")
    expect contents(folder) == "old - old"
    folder.rename("kept", "b/made")
  }

  expect recover(folder)
  expect contents(folder) == "- new new"
}

// The last file's text in the tree and in the journal, with "-" for none, and what's in the tree
// after recovery by this version's plan and by an older one's.
const recoveries: List<(Str, Str, Str, Str)> = [
  ("old", "new", "new", "new"),
  ("old", "bad", "new", "bad"),
  ("old", "-", "new", "stops as lost"),
  ("-", "new", "new", "new"),
  ("-", "bad", "new", "bad"),
  ("-", "-", "new", "stops as lost"),
  ("new", "new", "new", "new"),
  ("new", "bad", "new", "stops as edited"),
  ("new", "-", "new", "new"),
  ("mine", "new", "stops as edited", "stops as edited"),
  ("mine", "bad", "stops as edited", "stops as edited"),
  ("mine", "-", "stops as edited", "mine"),
]

test "each state of a file is recovered, or stops recovery before anything has changed" {
  (in_tree, in_journal, by_plan, by_older_plan) = recoveries[each(0..recoveries.size)]
  folder = old_folder()
  prepare(folder, changes)
  is_older = each(false, true)
  if is_older { folder.save(plan_path, older_plan) }
  for (path, text) in [("changed", in_tree), (".journal/2", in_journal)] {
    if text == "-" { folder.remove(path) } else { folder.save(path, text) }
  }

  match if is_older { by_older_plan } else { by_plan } {
    "stops as lost" => expect recover(folder) fails Trouble.lost("changed")
    "stops as edited" => expect recover(folder) fails Trouble.edited("changed")
    text => {
      expect recover(folder) and contents(folder) == "- new {text}"
      return
    }
  }

  expect contents(folder) == "old - {in_tree}" and needs_recovery(folder)
}

test "a plan is saved in the form that earlier versions read" {
  folder = old_folder()
  prepare(folder, changes)
  expect folder.read_text(plan_path)
    == `{"steps":[{"path":"a/gone","before":"old","is_removal":true},`
      + `{"path":"b/made","is_removal":false,"after":"new"},`
      + `{"path":"changed","before":"old","is_removal":false,"after":"new"}]}`
}

test "a damaged plan is reported, and kept" {
  folder = old_folder()
  prepare(folder, changes)
  folder.save(plan_path, "rubbish")
  expect recover(folder) fails Trouble.unreadable_plan
  expect needs_recovery(folder)
}
