import ./hindsight
import ./samples { child, id, id_list, merged, partner, sample }
import ./separating
import ./sessions { Session, Start, merged_session, separable }
import ./tree { Relationship }

// P5 is the merge of P1 and P2. With P3, it's a partner in F3, whose child is P4.
fn merged_tree() -> Tree {
  var tree = sample(4, ["P1 P3 > P4", "P2 P3"])
  _ = merged(edit tree, "P1 P2")
  tree
}

fn verdict(spoil: fn(edit Layout)) -> Text {
  var found = lay_out(merged_tree())
  spoil(edit found)
  tree = sound_tree(found) catch damage { return "{damage}" }
  if tree == merged_tree() { "sound" } else { "changed" }
}

test "sound files give the tree back, whatever the order within one" {
  expect verdict(_ => {}) == "sound"
  expect verdict(found => found.sheets[id("P5")].facts.reverse()) == "sound"
}

test "a missing file, or one that's left over, is found" {
  expect verdict(found => { _ = found.sheets.swap_remove(id("P4")) }) == "the file of P4 is missing"
  expect verdict(found => found.index.issued.people = 1 << 50) == "the file of P6 is missing"
  expect verdict(found => found.sheets[id("P1")] = Sheet {})
    == "P1 has a file, but isn't in the tree"
}

test "a relationship that only one end records, or that points elsewhere, is found" {
  expect verdict(
    found => found.sheets[id(each("P4", "F3"))].relationships.retain(link => link.id != id("R3"))
  ) == "the file of F3 disagrees with the others about R3"
  expect verdict(found => found.sheets[id("P4")].relationships[0].now = child("P4", "F1"))
    == "the file of P4 disagrees with the others about R3"
  expect verdict(found => found.sheets[id("P4")].relationships[0].origin = child("P4", "F9"))
    == "F9 is used, but the index never gave it out"
}

test "a fact with another's origin or id is found" {
  expect verdict(found => found.sheets[id("P3")].facts[0].origin = id("P4"))
    == "the file of P3 disagrees with the others about N3"
  expect verdict(found => found.sheets[id("P3")].facts[0].id = id("N1")) == "N1 is used twice"
}

test "a history that can't have happened is found" {
  expect verdict(
    found => found.index.history.merges[0].people.parts = id_list(each("P1", "P1 P5", "P1 F1"))
  ) == "the history has an impossible merge, of P5"
  expect verdict(found => found.index.history.merges[0].people.parts = id_list("P1 P1"))
    == "P1 is used twice"
  expect verdict(found => found.index.history.merges[0].built_on = id_list(each("P1", "P5", "F3")))
    == "the history has an impossible merge, of P5"
}

test "a history that's out of order, or mixes people up with families, is found" {
  var tree = sample(3)
  _ = merged(edit tree, "P1 P2")
  _ = merged(edit tree, "P4 P3")
  var reordered = lay_out(tree)
  reordered.index.history.merges.reverse()
  expect sound_tree(reordered) fails :impossible_merge(Id { number: 4, .. })

  expect verdict(found => {
    edit made = found.index.history.merges[0]
    swap(edit made.people, edit made.families[0])
  }) == "the history has an impossible merge, of F3"
}

test "a third partner and a loop are found, even if both ends record them" {
  var tree = sample(3, ["P1 P2", "P3"])
  tree.relationships[2].origin = partner("P3", "F1")
  expect sound_tree(lay_out(tree)) fails :third_partner(_)

  tree.relationships[2].origin = child("P1", "F1")
  expect sound_tree(lay_out(tree)) fails :own_ancestor(_)
}

test "a merge that denies what its families are built on is found" {
  var tree = sample(4, ["P1 P3", "P2 P4"])
  _ = merged(edit tree, "P1 P2")
  _ = merged(edit tree, "P3 P4")
  tree.history.merges[1].built_on = []
  expect sound_tree(lay_out(tree)) fails :impossible_merge(Id { number: 6, .. })
}

test "a merge of two partners of one family is found" {
  var tree = merged_tree()
  tree.relationships[3].origin = partner("P2", "F1")
  expect sound_tree(lay_out(tree)) fails :impossible_merge(Id { number: 5, .. })
}

// Moves N2 from the file of P5 to the index, as if the merge had dropped it.
fn Layout.drop_name(edit self) {
  @index.dropped.push(@sheets[id("P5")].facts.remove(1))
  @index.history.merges[0].dropped.push(id("N2"))
}

fn verdict_after_drop(spoil: fn(edit Layout)) -> Text {
  verdict(found => {
    found.drop_name()
    spoil(edit found)
  })
}

test "a dropped fact that's lost, or that its merge never held, is found" {
  lost = "the merge of P5 dropped N2, but can't give it back"
  expect verdict_after_drop(_ => {}) == "changed"
  expect verdict_after_drop(found => found.index.dropped.clear()) == lost
  expect verdict_after_drop(found => found.index.dropped[0].origin = id(each("P3", "P5"))) == lost

  other = id(each("N3", "N5", "R1"))
  expect verdict(found => found.index.history.merges[0].dropped = [other])
    == "the merge of P5 dropped {other}, but can't give it back"
}

test "a dropped fact that no merge names, or that's in a file too, is found" {
  expect verdict_after_drop(found => found.index.history.merges[0].dropped.clear())
    == "the file of P5 disagrees with the others about N2"
  expect verdict_after_drop(found => found.sheets[id("P5")].facts.extend(found.index.dropped))
    == "N2 is used twice"
}

// Makes one change that no command would, as a volunteer might in a text editor.
fn Session.edit_by_hand(edit self) {
  edit merges = @tree.history.merges
  if merges.is_empty() { return }
  (at, other) = (@rng.below(merges.size), @rng.below(merges.size))
  match @rng.below(7) {
    0 => merges[at].built_on = []
    1 => merges[at].built_on = none
    2 => merges[at].built_on = [merges[other].people.whole]
    3 => merges.swap(at, other)
    4 => if merges[at].families.pop() is some(union) { merges[other].families.push(union) }
    5 => if merges[at].dropped.pop() is some(fact) { merges[other].dropped.push(fact) }
    else => {
      edit all = @tree.relationships
      (from, to) = (@rng.below(all.size), @rng.below(all.size))
      all[to].origin.family = all[from].origin.family
    }
  }
}

fn couples(tree: Tree) -> List<(Id, Id)> {
  partners = tree.ties().filter(tie => tie.role == :partner)
  partners.flat_map(a => {
    others = partners.filter(b => b.family == a.family and b.person != a.person)
    others.map(b => (a.person, b.person))
  })
}

test "a hand-edited tree that passes the audit comes apart safely" (seed: u64, start: Start) {
  var session = merged_session(seed, start)
  for _ in 0..30 {
    before = copy session.tree
    session.edit_by_hand()
    var tree = {
      check_sound(session.tree)  // Otherwise it may have no layout.
      sound_tree(lay_out(session.tree))
    } catch _ {
      session.tree = before
      continue
    }

    hindsight.record_missing(edit tree)
    while not tree.history.merges.is_empty() {
      allowed = separable(tree)
      whole = copy tree
      _ = separating.separate(edit tree, allowed[session.rng.below(allowed.size)])
      expect sound_tree(lay_out(tree)) == tree
      for (a, b) in couples(tree) { expect whole.find(a) != whole.find(b) }
    }
  }
}
