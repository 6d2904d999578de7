import ./assigning { assign }
import ./layout { lay_out }
import ./report
import ./samples { id, id_list, merge_dropping, merged, sample }
import ./separating { separate }
import ./sessions { Start, merged_session }

// Each of the facts reads like "P1 birth 1801".
fn Tree.record(edit self, facts: [Str]) {
  for fact in facts {
    [owner, kind, value] = fact.split(' ').list() else panic("a test has a misspelled fact")
    _ = @add_fact(id(owner), kind, value)
  }
}

fn Tree.facts_in(self, record: Str) -> List<Id> {
  lay_out(self).sheets[id(record)].facts.map(fact => fact.id)
}

test "the lowest number stays, whoever is named first and whoever had the repeat" {
  var tree = sample(2)
  tree.record(["P2 sex M", "P1 sex M", "P1 note twin", "P1 note twin", "P2 sex M"])
  expect merge_dropping(edit tree, each("P1 P2", "P2 P1")) == id_list("N4 N6 N7")
  expect tree.facts_in("P3") == id_list("N1 N2 N3 N5")
}

test "facts that differ at all aren't repeats" {
  var tree = sample(2)
  _ = tree.add_fact(id("P1"), "note", "Zoë")
  (kind, value) = each(
    ("note", "zoë"),
    ("note", "Zoë "),
    ("note", "Zoe\u{308}"),
    ("Note", "Zoë"),
    ("not", "eZoë"),
  )
  _ = tree.add_fact(id("P2"), kind, value)
  expect merge_dropping(edit tree, "P1 P2").is_empty()
}

test "each record that the merge makes is judged alone, and no other is touched" {
  // F1 and F2 collapse, and so do F3 and F4. F5, F6 and F7 stay apart.
  var tree = sample(5, ["P1 P3", "P2 P3", "P1 P4", "P2 P4", "P1 P5", "P1 P5", "P2 P5"])
  owners = "F4 F2 P2 F1 P1 F3 P3 P3 F5 F5 F7".words()
  for owner in owners { tree.record(["{owner} note same"]) }
  expect merge_dropping(edit tree, "P1 P2") == id_list("N9 N10 N11")
}

test "a fact that's added, corrected or assigned later may be a repeat" {
  var tree = sample(2)
  _ = merged(edit tree, "P1 P2")
  tree.record(["P3 sex M", "P3 sex M"])
  _ = separate(edit tree, id("P3"))
  tree.record(["P1 sex M", "P2 sex F"])
  expect merge_dropping(edit tree, "P1 P2").is_empty()

  assign(edit tree, id("N3"), id("P2"))
  tree.correct(id("N6"), "M")
  tree.record(["P4 sex M"])
  expect tree.facts_in("P4") == id_list("N1 N2 N3 N5 N6 N7")
}

test "a later merge takes no account of a dropped fact, and its separation leaves that dropped" {
  var tree = sample(3)
  tree.record(["P1 sex M", "P2 sex M", "P3 sex M", "P3 sex M"])
  expect merge_dropping(edit tree, "P1 P2") == id_list("N5")
  tree.remove(id("N4"))
  expect merge_dropping(edit tree, "P4 P3") == id_list("N7")
  expect tree.facts_in("P5") == id_list("N1 N2 N3 N6")

  _ = separate(edit tree, id("P5"))
  expect tree.facts_in("P4") == id_list("N1 N2") and tree.facts_in("P3") == id_list("N3 N6 N7")
  _ = separate(edit tree, id("P4"))
  expect tree.facts_in("P1") == id_list("N1") and tree.facts_in("P2") == id_list("N2 N5")
}

test "a fact that was added under one merge and dropped by the next still comes to wait" {
  var tree = sample(3)
  _ = merged(edit tree, "P1 P2")
  tree.record(["P3 death 1870", "P4 death 1870"])
  expect merge_dropping(edit tree, "P4 P3") == id_list("N5")
  for person in id_list("P5 P4") { _ = separate(edit tree, person) }
  expect assigning.unassigned(tree).facts.map(fact => fact.id) == id_list("N5")
}

test "a session with many repeats agrees with the model" (seed: u64, start: Start) {
  var session = merged_session(seed, start)
  for _ in 0..60 {
    match session.rng.below(4) {
      0 => session.correct()
      else => session.step()
    }

    session.compare()
    facts = session.model.items.count(item => item.role is none)
    expect report.summary(session.tree).contains(" {facts.with_noun("fact", "facts")},")
  }
}
