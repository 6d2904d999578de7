import ./assigning { assign }
import ./layout { lay_out }
import ./report
import ./samples { child, id, id_list, merged, sample }
import ./separating { separate }
import ./sessions { Session, Start, session_with_leftovers }
import ./tree { Tree }

// P6 is the merge of P1 and P2, whose F1 and F2 became F4. P4 is a child in F1 and F3.
fn merged_tree() -> Tree {
  var tree = sample(5, ["P1 P3 > P4", "P2 P3", "P1 > P4"])
  _ = merged(edit tree, "P1 P2")
  tree
}

// Removes an item, and returns the merges that it's noted for.
fn noted_for(take tree: Tree, item: Id) -> List<Id> {
  tree.revisions = Revisions {}
  tree.remove(item)
  tree.revisions.facts.flat_map(each => each.merges)
    + tree.revisions.relationships.flat_map(each => each.merges)
}

test "a correction keeps what the fact said, unless it changes nothing" {
  var tree = merged_tree()
  was = copy tree.facts[0]
  tree.correct(was.id, was.value)
  tree.correct(was.id, "John")
  expect tree.revisions.facts == [FactRevision { was, now: "John", merges: id_list("P6") }]
}

test "an edit is noted if it's in the file of the merged person or of a collapsed family" {
  expect noted_for(merged_tree(), id(each("N1", "N2", "R1", "R2", "R3", "R6"))) == id_list("P6")
  expect noted_for(merged_tree(), id(each("N3", "N4", "R7"))).is_empty()
}

test "an item that was added since the merge, or that waits, isn't noted" {
  var tree = merged_tree()
  added: Id = match each(0..3) {
    0 => tree.add_fact(id(each("P1", "F1")), "note", "new")
    1 => tree.relate(child("P5", "F1"))
    else => tree.relate(child("P1", "{tree.add_family()}"))
  }

  expect noted_for(tree, added).is_empty()
  _ = separate(edit tree, id("P6"))
  _ = merged(edit tree, each("P1 P2", "P5 P2"))
  expect noted_for(tree, added).is_empty()
}

test "an item that waited is noted once it's assigned to a part, and not to the whole" {
  var tree = merged_tree()
  added = tree.add_fact(id("P6"), "death", "1870")
  _ = separate(edit tree, id("P6"))
  _ = merged(edit tree, "P1 P2")
  (owner, expected) = each(("P2", "P7"), ("P7", ""))
  assign(edit tree, added, id(owner))
  expect noted_for(tree, added) == id_list(expected)
}

test "inside a later merge, an item is noted for each merge that took it in" {
  var tree = merged_tree()
  between = tree.add_fact(id("P6"), "death", "1870")
  _ = merged(edit tree, "P6 P5")
  expect noted_for(tree, id("N1")) == id_list("P6 P7")
  expect noted_for(tree, id("R2")) == id_list("P6")
  expect noted_for(tree, each(between, id("N5"))) == id_list("P7")
}

fn changes(tree: Tree, person: Id) -> List<Text> {
  report.changes(tree, person).lines().map(line => copy line)
}

fn Session.compare_changes(self) {
  for merge in @model.merges { expect changes(@tree, merge.person) == @model.changes(merge) }
  for person, lines in @model.final_changes { expect changes(@tree, person) == lines }
}

test "each merge lists the changes that the model does" (seed: u64, start: Start) {
  var session = session_with_leftovers(seed, start)
  for _ in 0..80 {
    match session.rng.below(6) {
      0 | 1 => session.correct()
      2 => session.assign_any()
      else => session.step()
    }

    session.compare_changes()
  }

  session.compare()
}

// The model shares the program's rules, so this judges by the files before and after.
test "a separation lists just what it doesn't give back as it was" (seed: u64, start: Start) {
  var session = session_with_leftovers(seed, start)
  before = lay_out(session.tree).sheets
  earlier = session.model.merges.size
  session.merge(session.pick(:person), session.pick(:person))
  merge = copy (session.model.merges.get(earlier) else return)
  for _ in 0..30 {
    match session.rng.below(6) {
      0 => session.merge(session.pick(:person), session.pick(:person))
      1 => session.relate_any()
      2 | 3 => session.remove()
      else => session.correct()
    }
  }

  while session.model.merges[earlier..].last() is some(latest) { session.separate(latest.person) }
  after = lay_out(session.tree).sheets
  var lost = Set<Text>()
  for part in merge.unions.flat_map(union => union.parts) {
    for fact in before[part].facts {
      if not after[part].facts.has(fact) { lost.add("{fact.id} {fact.kind}: {fact.value}") }
    }

    for link in before[part].relationships {
      if not after[part].relationships.has(link) { lost.add("{link.id} {link.now.role.name}") }
    }
  }

  listed = changes(session.tree, merge.person).map(line => copy line.cut_text(" [from ").0)
  expect Set.of(listed) == lost and listed.size == lost.size
}
