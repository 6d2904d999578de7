// Keeps a tree in a folder, as tree.json, people/P1.json, families/F1.json and so on.
import io { Folder, Lock }
import json { Json }
import ./audit
import ./hindsight
import ./ids { Id, Kind }
import ./journal { Change, journal_path }
import ./layout { Index, Layout, Sheet, lay_out, record_kinds }
import ./soundness { is_sound }
import ./tree { Tree }

const index_path = "tree.json"

pub type Trouble = no_tree | tree_exists | journal_exists | unreadable(path: Text, why: Text)

pub Trouble is Shown {
  fn text(self) -> Text {
    match self {
      :no_tree => "that folder has no {index_path}, so it isn't a tree"
      :tree_exists => "that folder has a tree's files already"
      :journal_exists => "that folder has a {journal_path} already, and a tree needs that name"
      :unreadable(path, why) => "{path} can't be read: {why}"
    }
  }
}

fn folder_for(kind: Kind) -> Str {
  if kind == :person { "people" } else { "families" }
}

fn sheet_path(record: Id) -> Text { "{folder_for(record.kind)}/{record}.json" }

fn encode<T: Json>(value: T) -> Text { json.pretty(json.encode(value)) + "\n" }

// What was read. The texts let the journal notice a file that has been edited since.
data Loaded { layout: Layout, index_text: Text, sheet_texts: Map<Id, Text> }

// Waiters for a lock aren't served in order, so reads that keep overlapping would keep an edit out.
// So each command holds the lock of people/ while it waits for the tree's, and an edit that's
// waiting keeps later reads back there. That folder serves since it's never replaced or removed.
fn lock_in_turn(folder: Folder, shared: Bool) -> Lock {
  queue = folder_for(:person)
  if folder.stat(queue)?.kind != :folder {
    if shared or not folder.exists(index_path) { return folder.lock(shared: shared) }

    // A tree with no people may lack it. An edit may yet be refused, so it's made only to wait in.
    if lock_if_free(folder) is some(lock) { return lock }
    folder.make_folders(queue)
  }

  _turn = folder.subfolder(queue).lock(shared: shared)
  folder.lock(shared: shared)
}

fn lock_if_free(folder: Folder) -> Lock? {
  folder.lock(wait: 0s) catch io.Error { reason: :busy, .. } { return none }
}

pub fn create(path: Path) {
  folder = Folder.open_or_create(path)
  _lock = lock_in_turn(folder, shared: false)
  if folder.exists(index_path) or not list_records(folder).is_empty() { fail Trouble.tree_exists }
  if folder.exists(journal_path) { fail Trouble.journal_exists }  // Recovery would delete it.
  folder.save_new(index_path, encode(lay_out(Tree {}).index))
}

pub fn view(path: Path) -> Tree {
  claim before recover(locked) { Folder.lock(locked, shared: false) returned _ }
  claim before load(_) {
    journal.recover returned _ or journal.needs_recovery returned false
  }

  if view_if_settled(Folder.open_to_read(path)) is some(tree) { return tree }

  folder = Folder.open_to_edit(path)
  _lock = lock_in_turn(folder, shared: false)
  recover(folder)
  tree_in(load(folder).layout)
}

// Readers share the lock and write nothing, unless there's an interrupted change to finish.
fn view_if_settled(folder: Folder) -> Tree? {
  claim before journal.needs_recovery(locked) { Folder.lock(locked) returned _ }
  claim before load(_) { last journal.needs_recovery returned false }

  _lock = lock_in_turn(folder, shared: true)
  check_is_tree(folder)
  if journal.needs_recovery(folder) { return none }
  tree_in(load(folder).layout)
}

// Every command that edits a tree goes through here. Returns what `edit_tree` has to say.
pub fn change<E>(path: Path, edit_tree: fn(edit Tree) -> Text fails E) -> Text {
  claim before recover(locked) { Folder.lock(locked, shared: false) returned _ }
  claim before load(_) { journal.recover returned _ }
  claim if succeeds { journal.commit returned _ }

  folder = Folder.open_to_edit(path)
  _lock = lock_in_turn(folder, shared: false)
  recover(folder)

  loaded = load(folder)
  var tree = tree_in(loaded.layout)
  output = edit_tree(edit tree)
  audit_edited(tree)
  save(folder, loaded, tree)
  output
}

fn audit_edited(tree: Tree) {
  audit.check_tree(tree) catch _ {
    panic("an edit would have damaged the tree, and wasn't saved")
  }
}

// Recovery may have asked a volunteer to move the index away, and then the journal has the new one.
fn check_is_tree(folder: Folder) {
  if not folder.exists(index_path) and not journal.is_changing(folder, index_path) {
    fail Trouble.no_tree
  }
}

fn recover(folder: Folder) {
  check_is_tree(folder)  // In any other folder, a journal would be another program's.
  if journal.recover(folder) {
    Log.line("ancestors: finished a change that had been interrupted")
  }
}

// Other files, such as an editor's backups, are left alone.
fn list_records(folder: Folder) -> List<Id> {
  var records = List<Id>()
  for kind in record_kinds {
    names = folder.list_names(folder_for(kind)) catch io.Error { reason: :missing, .. } { continue }
    for name in names {
      stem = name.strip_suffix(".json") else continue
      if Id.read(stem) is some(record) and record.kind == kind { records.push(record) }
    }
  }

  records
}

fn load(folder: Folder) -> Loaded {
  index_text = folder.read_text(index_path)
  index = json.decode_saved<Index>(index_text) catch e {
    fail Trouble.unreadable(index_path, "{e}")
  }

  var sheets = Map<Id, Sheet>(), sheet_texts = Map<Id, Text>()
  for record in list_records(folder) {
    path = sheet_path(record)
    text = folder.read_text(path)
    sheets[record] = json.decode_saved<Sheet>(text) catch e { fail Trouble.unreadable(path, "{e}") }
    sheet_texts[record] = text
  }

  Loaded { layout: Layout { index, sheets }, index_text, sheet_texts }
}

fn tree_in(found: Layout) -> Tree {
  claim if succeeds { is_sound(result) }

  var tree = audit.sound_tree(found)
  hindsight.record_missing(edit tree)
  tree
}

fn save(folder: Folder, loaded: Loaded, tree: Tree) {
  journal.commit(folder, changes_between(loaded, lay_out(tree)))
}

// Comparing all the sheets finds every affected file, so no command has to know which it touches.
fn changes_between(was: Loaded, now: Layout) -> List<Change> {
  claim every record, sheet in now.sheets {
    was.layout.sheets.get(record) == sheet
      or result.any(
        change => change.path == sheet_path(record) and change.after == :text(encode(sheet))
      )
  }

  claim every record, _ in was.sheet_texts {
    now.sheets.has(record)
      or result.any(change => change.path == sheet_path(record) and change.after is :removed)
  }

  claim now.index == was.layout.index
    or result.any(change => change.path == index_path and change.after == :text(encode(now.index)))

  var changes = List<Change>()
  for record, sheet in now.sheets {
    if was.layout.sheets.get(record) == sheet { continue }
    changes.push(Change {
      path: sheet_path(record),
      before: was.sheet_texts.get(record),
      after: :text(encode(sheet)),
    })
  }

  for record, text in was.sheet_texts {
    if not now.sheets.has(record) {
      changes.push(Change { path: sheet_path(record), before: text, after: :removed })
    }
  }

  if now.index != was.layout.index {
    changes.push(Change {
      path: index_path,
      before: was.index_text,
      after: :text(encode(now.index)),
    })
  }

  changes
}
