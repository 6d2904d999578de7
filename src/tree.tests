import ./ancestry { Role }
import ./samples { child, id, id_list, partner, sample }
import ./sessions { Start, answer, session_with_leftovers }

test "a fact is added, corrected and removed, and its id isn't used again" {
  var tree = sample(1)
  birth = tree.add_fact(id("P1"), "birth", "1801")
  tree.correct(birth, "1810")
  expect tree.facts[1] == Fact { id: id("N2"), kind: "birth", value: "1810", origin: id("P1") }

  tree.remove(birth)
  expect tree.remove(birth) fails :unknown(_)
  expect tree.correct(birth, "1811") fails :unknown(_)
  expect tree.add_fact(id("P1"), "death", "1870") == id("N3")
}

test "a fact or a relationship needs records that exist" {
  var tree = sample(1, [""])
  expect tree.add_fact(id("P2"), "birth", "1801") fails :unknown(_)
  expect tree.relate(child("P2", "F1")) fails :unknown(_)
  expect tree.relate(child("P1", "F2")) fails :unknown(_)
  expect tree == sample(1, [""])
}

test "a family has two partners at most, and each member once" {
  var tree = sample(4, ["P1 P2 > P3"])
  expect tree.relate(child("P3", "F1")) fails :already_recorded(_)
  expect tree.relate(partner("P4", "F1")) fails :third_partner(_)

  tree.remove(id("R2"))
  _ = tree.relate(partner("P4", "F1"))
  expect tree.ties() == [partner("P1", "F1"), child("P3", "F1"), partner("P4", "F1")]
}

test "a relationship can't make someone their own ancestor" {
  var tree = sample(3, ["P1 > P2", "P2 > P3", "P3"])
  expect tree.relate(child("P1", each("F1", "F2", "F3"))) fails :own_ancestor(_)
}

test "cousins may marry" {
  tree = sample(6, ["P1 > P2 P3", "P2 > P4", "P3 > P5", "P4 P5 > P6"])
  expect tree.relationships.size == 10
}

test "a fact is refused once there's no id left for it" {
  var tree = sample(1)
  tree.issued.facts = 1 << 56
  expect tree.add_fact(id("P1"), "birth", "1801") fails :no_ids_left(:fact)
}

test "of all the ways to relate someone, just the model's are allowed" (seed: u64, start: Start) {
  session = session_with_leftovers(seed, start)
  for person in session.model.issued.filter(id => id.kind == :person) {
    for family in session.model.issued.filter(id => id.kind == :family) {
      for role in Role.all {
        var tree = copy session.tree, model = copy session.model
        tie = Tie { person, role, family }
        expect answer(() => tree.relate(tie)) == answer(() => model.relate(tie))
      }
    }
  }
}
