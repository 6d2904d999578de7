import file_details
import sim
import system { FakeDisk }
import tasks
import ./history { Union }
import ./merging { merge }
import ./refusals { Refusal }
import ./samples { id, id_list, partner, sample }
import ./separating { separate }

with Fs, Disk, FileInfo, FileControl = FakeDisk.new()

fn edit_saved<E>(edit_tree: fn(edit Tree) fails E) {
  _ = change("t", (edit tree) => {
    edit_tree(edit tree)
    ""
  })
}

fn save_sample() -> Tree {
  saved = sample(5, ["P1 P3 > P4", "P2 P3"])
  create("t")
  edit_saved((edit tree) => tree = saved)
  saved
}

fn loaded() -> Loaded { load(Folder.open_to_read("t")) }

test "a saved tree reads back, whatever other files are beside it" {
  saved = save_sample()
  for stray in ["P1.json~", "F1.json", "notes.json"] { io.save("t/people/{stray}", "rubbish") }
  expect view("t") == saved
}

test "any words read back" (kind: tree.Words, value: tree.Words) {
  _ = save_sample()
  edit_saved((edit edited) => { _ = edited.add_fact(id("P1"), kind, value) })
  expect view("t").facts.last() is some(fact) and fact.kind == kind and fact.value == value
}

test "a merge journals the files that it affects, and no others" {
  var merged = save_sample()
  _ = merge(edit merged, id("P1"), id("P2"))
  expect changes_between(loaded(), lay_out(merged)).map(each => each.path).sorted() == [
    "families/F1.json", "families/F2.json", "families/F3.json",
    "people/P1.json", "people/P2.json", "people/P3.json", "people/P4.json", "people/P6.json",
    "tree.json",
  ]
}

test "a separation brings back every person's and family's file, byte for byte" {
  _ = save_sample()
  before = loaded().sheet_texts
  edit_saved((edit edited) => { _ = merge(edit edited, id("P1"), id("P2")) })
  expect loaded().sheet_texts != before

  edit_saved((edit edited) => { _ = separate(edit edited, id("P6")) })
  expect loaded().sheet_texts == before
}

test "an older version's tree records what its merges were built on, before an edit hides it" {
  var saved = sample(4, ["P1 P3", "P2 P4"])
  _ = merge(edit saved, id("P1"), id("P2"))
  _ = merge(edit saved, id("P3"), id("P4"))
  create("t")
  edit_saved((edit edited) => {
    edited = copy saved
    for edit made in edited.history.merges { made.built_on = none }
  })

  expect view("t") == saved
  expect not loaded().index_text.contains("built_on")

  edit_saved((edit edited) => edited.remove(id("R3")))
  expect edit_saved((edit edited) => {
    _ = separate(edit edited, id("P5"))
  }) fails Refusal.built_on(_, _)
}

test "a merge that an older version didn't see was built on another still opens, and comes apart" {
  var saved = sample(4, ["P3", "P4"])
  _ = merge(edit saved, id("P1"), id("P2"))
  for family in ["F1", "F2"] { _ = saved.relate(partner("P5", family)) }
  _ = merge(edit saved, id("P3"), id("P4"))
  saved.history.merges[1].built_on = []
  create("t")
  edit_saved((edit edited) => edited = copy saved)
  expect view("t") == saved

  for person in id_list(each("P5 P6", "P6 P5")) {
    edit_saved((edit edited) => { _ = separate(edit edited, person) })
  }

  expect view("t").history.merges.is_empty()
}

test "old values are saved in the index, which an edit outside every merge leaves alone" {
  var expected = save_sample()
  _ = merge(edit expected, id("P1"), id("P2"))
  edit_saved((edit edited) => edited = copy expected)
  index_text = loaded().index_text
  edit_saved((edit edited) => edited.correct(id("N3"), "Mary"))
  expect loaded().index_text == index_text

  expected.correct(id("N1"), "John")
  for item in id_list("N2 R1") { expected.remove(item) }
  edit_saved((edit edited) => edited = copy expected)
  expect view("t") == expected and expected.revisions.facts.size == 2
}

test "two marriages that an older version collapsed still open, and come apart" {
  before = sample(3, ["P1 P3", "P1 P3", "P2 P3"])
  var saved = copy before
  _ = merge(edit saved, id("P1"), id("P2"))
  collapsed = Union { whole: saved.add_family(), parts: id_list("F1 F2 F3") }
  saved.history.merges[0].families = [collapsed]
  create("t")
  edit_saved((edit edited) => edited = copy saved)
  expect view("t") == saved

  edit_saved((edit edited) => { _ = separate(edit edited, id("P4")) })
  expect loaded().layout.sheets == lay_out(before).sheets
}

test "a field that this version doesn't know stops it, since a save would lose it" {
  _ = save_sample()
  io.save("t/people/P5.json", `{"portrait": "p5.png"}`)
  expect view("t") fails Trouble.unreadable("people/P5.json", _)
}

test "a tree isn't made over another, even one that has lost its index" {
  _ = save_sample()
  expect create("t") fails Trouble.tree_exists

  io.remove("t/tree.json")
  expect create("t") fails Trouble.tree_exists
  expect view("t") fails Trouble.no_tree
}

test "a tree isn't made beside another program's journal" {
  io.make_folders("t/.journal")
  io.save("t/.journal/diary.txt", "dear diary")
  expect create("t") fails Trouble.journal_exists
  expect not io.exists("t/tree.json")
}

test "whatever else a folder holds, making a tree there and editing it leaves that alone" {
  parent = each("", ".journal/", ".journal/0/", ".git/", "people/", "families/", "photos/")
  stray = parent + each("0", "plan.json", "notes.txt", "P01.json", "P1.json.bak", ".journal")
  contents = each("mine", `{"steps": []}`)
  folder = Folder.open_or_create("t")
  if parent != "" { folder.make_folders(parent.trim_suffix("/")) }
  folder.save(stray, contents)

  var is_made = true
  _ = save_sample() catch _ { is_made = false }
  if is_made {
    edit_saved((edit edited) => { _ = merge(edit edited, id("P1"), id("P2")) })
  }

  expect folder.read_text(stray) == contents
  expect is_made == not stray.starts_with(".journal")
}

fn is_interrupted() -> Bool { journal.needs_recovery(Folder.open_to_read("t")) }

// Leaves a merge of P1 and P2 in the journal, by cutting the power as soon as it's committed.
fn interrupt_merge() {
  for changes in 0..100 {
    Disk.power_loss_after = changes
    edit_saved((edit edited) => { _ = merge(edit edited, id("P1"), id("P2")) }) catch _ {}
    Disk.restart(0)
    if is_interrupted() { return }
  }

  panic("the merge was never committed")
}

test "recovery goes on once an edited index has been moved away, as it asks" {
  _ = save_sample()
  interrupt_merge()
  io.save("t/tree.json", "mine")
  expect view("t") fails journal.Trouble.edited("tree.json")

  io.rename("t/tree.json", "kept")
  expect view("t").history.merges.size == 1
}

test "a merge is finished with the plan's text, though the journal's files were spoiled" {
  _ = save_sample()
  edit_saved((edit edited) => { _ = edited.add_fact(id("P1"), "birth", "1801") })
  var merged = view("t")
  _ = merge(edit merged, id("P1"), id("P2"))
  changes = changes_between(loaded(), lay_out(merged))
  interrupt_merge()

  folder = Folder.open_to_edit("t")
  spoiled = each("people/P6.json", "tree.json")
  at = changes.find_where(change => change.path == spoiled) else panic("the merge leaves it alone")
  text = folder.read_text(".journal/{at}")
  folder.save(".journal/{at}", each(copy text[..50], text.replace("1801", "1999")))
  expect view("t") == merged
  expect not is_interrupted()
}

type Meddling = edited | removed | put_back

test "whichever file is meddled with after a kill, following the advice finishes the merge" {
  set_time_limit(120s)
  var merged = save_sample()
  _ = merge(edit merged, id("P1"), id("P2"))
  changes = changes_between(loaded(), lay_out(merged))
  interrupt_merge()

  // The kill may have come after any number of the plan's steps.
  folder = Folder.open_to_edit("t")
  for at, done in changes[..each(0..=changes.size)] {
    if done.after is :removed {
      folder.remove(done.path)
    } else {
      folder.rename(".journal/{at}", done.path)
    }
  }

  victim = changes[each(0..changes.size)]
  match each(Meddling.all) {
    :removed => folder.remove(victim.path)
    :put_back => folder.save(victim.path, victim.before else return)
    :edited => {
      folder.save(victim.path, "mine")
      expect view("t") fails journal.Trouble.edited(_)
      folder.rename(victim.path, "kept")
      expect folder.read_text("kept") == "mine"
    }
  }

  if each(false, true) {
    edit_saved(_ => {})
  }

  expect view("t") == merged
  expect not is_interrupted()
}

test "a journal is left alone in a folder that isn't a tree" {
  plan = each("mine", `{"steps": []}`, `{"steps": [{"path": "notes", "is_removal": true}]}`)
  io.make_folders("t/.journal")
  io.save("t/.journal/plan.json", plan)
  expect view("t") fails Trouble.no_tree
  expect edit_saved(_ => {}) fails Trouble.no_tree
  expect io.read_text("t/.journal/plan.json") == plan
}

// A new tree has no folders for records, until it has one of that kind.
type Holding = nothing | a_family | a_person

fn save_holding(holding: Holding) {
  create("t")
  edit_saved((edit edited) => match holding {
    :nothing => {}
    :a_family => _ = edited.add_family()
    :a_person => _ = edited.add_person("John")
  })
}

// Holds the lock as a command does that takes this long.
fn occupy(time: Duration, shared: Bool) {
  _lock = Folder.open_to_edit("t").lock(shared: shared)
  _ = tasks.sleep(time)
}

test "an edit waits for the reads that were under way, and no later read goes ahead of it" (
  holding: Holding,
  under_way: [u8; 2],
  later: [u8; 4],
) {
  set_time_limit(120s)
  sim.set_max_delay(0ms)  // The disk takes no time, so all that's measured is waiting.
  save_holding(holding)
  families = view("t").issued.families
  start = Clock.monotonic()
  _ = tasks.all(
    () => {
      _ = tasks.sleep(1s)
      edit_saved((edit edited) => { _ = edited.add_family() })
      last_read = max(1s, 100ms * max(under_way[0], under_way[1]))
      expect last_read <= Clock.monotonic() - start <= last_read + 100ms
    },
    () => tasks.map(under_way, tenths => occupy(100ms * tenths, shared: true)),
    () => tasks.map(later, tenths => {
      _ = tasks.sleep(1.1s + 100ms * tenths)
      expect view("t").issued.families == families + 1
    }),
  )
}

test "a read that waits for one edit goes ahead of the next" {
  save_holding(:a_person)
  _ = tasks.all(
    () => occupy(5s, shared: false),
    () => {
      _ = tasks.sleep(1s)
      expect view("t").facts.size == 1
    },
    () => {
      _ = tasks.sleep(4.9s)
      edit_saved((edit edited) => { _ = edited.add_person("Jon") })
    },
  )
}

test "an edit that's refused leaves a new tree's folder as it was" {
  create("t")
  expect edit_saved((edit edited) => edited.remove(id("N1"))) fails Refusal.unknown(_)
  expect io.list_names("t") == ["tree.json"]
}

test "reads run side by side, in a tree that can't be written to" (holding: Holding) {
  save_holding(holding)
  expected = view("t")
  top: Path = "t"
  read_only = 0x16d  // r-xr-xr-x
  for entry in io.walk(top, _ => true) {
    file_details.chmod(top.inside(entry.name) else panic("it's outside the tree"), read_only)
  }

  file_details.chmod(top, read_only)
  _other_read = Folder.open_to_read("t").lock(shared: true)
  expect view("t") == expected
}
