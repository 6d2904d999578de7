import ./merging { merge }
import ./samples { id, id_list, partner, sample }
import ./separating { separate }

test "a merged person's sheet takes the place of two, and says where everything came from" {
  var tree = sample(3, ["P1 P3", "P2 P3"])
  _ = merge(edit tree, id("P1"), id("P2"))
  sheets = lay_out(tree).sheets

  expect sheets.keys() == id_list("P3 P4 F3")
  expect sheets[id("P4")].facts.map(fact => fact.origin) == id_list("P1 P2")
  expect sheets[id("P4")].relationships == [
    Link { id: id("R1"), now: partner("P4", "F3"), origin: partner("P1", "F1") },
    Link { id: id("R3"), now: partner("P4", "F3"), origin: partner("P2", "F2") },
  ]
  expect sheets[id("F3")].relationships.map(link => link.id) == id_list("R1 R2 R3 R4")
  expect lay_out(tree).gather() == tree
}

test "a separation brings the old sheets back, and leaves a new fact in the index" {
  before = sample(3, ["P1 P3", "P2 P3"])
  var tree = copy before
  _ = merge(edit tree, id("P1"), id("P2"))
  added = tree.add_fact(id("P4"), "death", "1870")
  _ = separate(edit tree, id("P4"))
  layout = lay_out(tree)

  expect layout.sheets == lay_out(before).sheets
  expect layout.index.unassigned.facts.map(fact => fact.id) == [added]
  expect layout.gather() == tree
}

test "a dropped fact is in the index, and can't be edited, until its merge is separated" {
  before = sample(3)
  var tree = copy before
  _ = merge(edit tree, id("P1"), id("P2"))
  tree.history.merges[0].dropped = id_list("N2")
  layout = lay_out(tree)

  expect layout.sheets[id("P4")].facts == [before.facts[0]]
  expect layout.index.dropped == [before.facts[1]]
  expect tree.correct(id("N2"), "Jon") fails :dropped(_)
  expect tree.remove(id("N2")) fails :dropped(_)
  expect layout.gather() == tree

  _ = separate(edit tree, id("P4"))
  expect lay_out(tree).sheets == lay_out(before).sheets and lay_out(tree).index.dropped.is_empty()
}
