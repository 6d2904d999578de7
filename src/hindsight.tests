import ./assigning { assign }
import ./samples { child, id, merge_each, partner, reopened_as_older, sample }
import ./separating { separate }
import ./sessions { Start, late_session, merged_session, separable }

fn Tree.add_and_remove_two(edit self) {
  family = @add_family()
  for _ in 0..2 { @remove(@relate(child("P5", "{family}"))) }
}

test "an older tree's files show that a mother was added after the fathers were merged" {
  var tree = sample(5, ["P1 > P3", "P2 > P4"])
  merge_each(edit tree, ["P3 P4", "P1 P2"])
  _ = tree.relate(partner("P5", "F3"))
  if each(false, true) { tree.remove(id("R3")) }
  if each(false, true) { tree.add_and_remove_two() }
  expect reopened_as_older(tree).history.merges[1].is_built_on(id("P6"))
}

test "an older tree's files show that a mother was assigned after the fathers were merged" {
  var tree = sample(6, ["P1 > P3", "P2 > P4"])
  merge_each(edit tree, ["P5 P6"])
  mother = tree.relate(partner("P7", "F1"))
  _ = separate(edit tree, id("P7"))
  merge_each(edit tree, ["P3 P4", "P1 P2"])
  assign(edit tree, mother, id("P5"))
  expect reopened_as_older(tree).history.merges[1].is_built_on(id("P8"))
}

test "in an older tree, a mother who may have replaced another doesn't hold the children up" {
  var tree = sample(6, ["P1 P5 > P3", "P2 P5 > P4"])
  merge_each(edit tree, ["P3 P4", "P1 P2"])
  for removed in ["R2", "R5"] { tree.remove(id(removed)) }
  _ = tree.relate(partner("P6", "F3"))
  expect not reopened_as_older(tree).history.merges[1].is_built_on(id("P7"))
}

test "in an older tree, a relationship that may have been assigned doesn't date a collapse" {
  var tree = sample(6, ["P1 > P6", "P2 > P6"])
  merge_each(edit tree, ["P1 P2"])
  early = tree.relate(partner("P5", "F3"))
  _ = separate(edit tree, id("P7"))
  for tie in [partner("P5", "F1"), partner("P5", "F2"), child("P3", "F1"), child("P4", "F2")] {
    _ = tree.relate(tie)
  }

  merge_each(edit tree, ["P3 P4", "P1 P2"])
  for removed in ["R6", "R7"] { tree.remove(id(removed)) }
  assign(edit tree, early, id("F4"))
  expect not reopened_as_older(tree).history.merges[1].is_built_on(id("P8"))
}

test "an older tree gets the right answer, unless its edits have made that look wrong" (
  seed: u64,
  start: Start,
) {
  var session = merged_session(seed, start)
  for _ in 0..30 {
    session.step()
    allowed = separable(reopened_as_older(session.tree))
    for merge in session.model.merges {
      is_free = session.model.obstacles(merge.person).is_empty()
      seems_free =
        session.model.records.has(merge.person) and not session.model.seems_built_on_now(merge)
      if is_free == seems_free { expect allowed.has(merge.person) == is_free }
    }
  }
}

test "an older tree that was only added to and merged loses nothing" (seed: u64, start: Start) {
  var session = merged_session(seed, start)
  for _ in 0..30 {
    if session.rng.below(5) == 0 {
      session.merge(session.pick(:person), session.pick(:person))
    } else {
      session.relate_any()
    }

    expect reopened_as_older(session.tree) == session.tree
  }
}

test "straight after a merge, the guess agrees with what the merge recorded" (
  seed: u64,
  start: Start,
) {
  var session = late_session(seed, start)
  for _ in 0..40 {
    at = session.tree.history.merges.size
    session.step()
    if session.tree.history.merges.get(at) is some(made) {
      expect reopened_as_older(session.tree).history.merges[at] == made
    }
  }
}
