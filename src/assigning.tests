import ./samples { child, id, id_list, merged, partner, sample }
import ./separating { separate }
import ./sessions { Start, session_with_leftovers }

// P1 and P2 were P5, and F1 and F2 were F3. In that time, P5 got the fact N5, and F3 the child P4,
// by R5.
fn separated_after_edits() -> Tree {
  var tree = sample(4, ["P1 P3", "P2 P3"])
  _ = merged(edit tree, "P1 P2")
  _ = tree.add_fact(id("P5"), "death", "1870")
  _ = tree.relate(child("P4", "F3"))
  _ = separate(edit tree, id("P5"))
  tree
}

test "what was added since the merge waits until it's assigned" {
  var tree = separated_after_edits()
  expect unassigned(tree).facts.map(fact => fact.id) == [id("N5")]
  expect unassigned(tree).relationships.map(each => each.id) == [id("R5")]

  assign(edit tree, id("N5"), id("P2"))
  assign(edit tree, id("R5"), id("F1"))
  expect unassigned(tree) == Unassigned {}
  expect tree.facts[4].origin == id("P2")
  expect tree.ties().has(child("P4", "F1"))
}

test "only what waits is assigned, and only to a record that it could belong to" {
  var tree = separated_after_edits()
  expect assign(edit tree, id(each("N1", "R1")), id("P2")) fails :not_waiting(_)
  expect assign(edit tree, id("N5"), id(each("P3", "P5", "P9", "F1"))) fails :not_an_heir(_, _)
  expect assign(edit tree, id("R5"), id("P1")) fails :not_an_heir(_, _)
  expect assign(edit tree, id("N9"), id("P1")) fails :unknown(_)
}

test "an assignment can't make someone their own ancestor" {
  var tree = separated_after_edits()
  _ = tree.add_family()
  _ = tree.relate(partner("P4", "F4"))
  _ = tree.relate(child("P1", "F4"))
  expect assign(edit tree, id("R5"), id("F1")) fails :own_ancestor(_)
  assign(edit tree, id("R5"), id("F2"))
}

test "a fact still waits after a new merge, and may go to its whole or to a part" {
  var tree = separated_after_edits()
  _ = merged(edit tree, "P1 P2")
  expect unassigned(tree).facts.size == 1

  owner = each("P1", "P6")
  assign(edit tree, id("N5"), id(owner))
  expect unassigned(tree).facts.is_empty()

  _ = separate(edit tree, id("P6"))
  expect unassigned(tree).facts.is_empty() == (owner == "P1")
}

test "a fact can't go to someone who was only merged with an heir later" {
  var tree = separated_after_edits()
  _ = merged(edit tree, "P1 P4")
  expect assign(edit tree, id("N5"), id("P4")) fails :not_an_heir(_, _)
}

test "a relationship that lost both of its ends waits for both" {
  var tree = sample(3, ["P3 > P1", "P3 > P2"])
  _ = merged(edit tree, "P1 P2")
  for removed in ["R2", "R4"] { tree.remove(id(removed)) }
  added = tree.relate(child("P4", "F3"))
  _ = separate(edit tree, id("P4"))

  assign(edit tree, added, id("F2"))
  expect unassigned(tree).relationships.size == 1
  assign(edit tree, added, id("P1"))
  expect tree.ties() == [partner("P3", "F1"), partner("P3", "F2"), child("P1", "F2")]
}

test "of all the ways to assign an item, just the model's are allowed" (seed: u64, start: Start) {
  session = session_with_leftovers(seed, start)
  records = session.model.issued.filter(id => id.kind is :person | :family)
  for id in session.model.issued.filter(id => not records.has(id)) {
    for owner in records + id_list("P99 F99") {
      var tried = copy session
      tried.assign(id, owner)
      if tried.tree != session.tree { tried.compare() }
    }
  }
}
