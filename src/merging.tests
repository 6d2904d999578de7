import ./samples { child, id, id_list, partner, sample }
import ./sessions { Session }

// Merges P1 and P2 in a tree of six people, and returns the groups of families that collapse.
fn collapsed(families: [Str]) -> List<List<Id>> {
  var tree = sample(6, families)
  merge(edit tree, id("P1"), id("P2")).made.families.map(union => union.parts)
}

fn kept_apart(families: [Str]) -> List<List<Id>> {
  var tree = sample(6, families)
  merge(edit tree, id("P1"), id("P2")).kept_apart
}

test "a merged person has the relationships of both, in one family" {
  var tree = sample(5, ["P1 P3 > P4", "P2 P3 > P5"])
  expect merge(edit tree, id("P1"), id("P2")).made == Merge {
    people: Union { whole: id("P6"), parts: id_list("P1 P2") },
    families: [Union { whole: id("F3"), parts: id_list("F1 F2") }],
    built_on: [],
  }

  expect Set.of(tree.ties())
    == Set.of([partner("P6", "F3"), partner("P3", "F3"), child("P4", "F3"), child("P5", "F3")])
}

test "each couple's families collapse by themselves" {
  expect collapsed(["P1 P3", "P1 P4", "P4 P2", "P2 P3", "P2 P5"])
    == [id_list("F1 F4"), id_list("F2 F3")]
}

test "families with an unknown partner collapse only if they share a child" {
  expect collapsed(["P1 > P3", "P2 > P4"]).is_empty()
  expect collapsed(["P1 > P3", "P2 P5 > P3"]).is_empty()
  expect collapsed(["P1 > P3", "P2 > P3 P4", "P1 > P4"]) == [id_list("F1 F2 F3")]
  expect collapsed(["P3 > P1", "P3 > P2"]) == [id_list("F1 F2")]
}

test "different parents stay apart" { expect collapsed(["P3 P4 > P1", "P5 P6 > P2"]).is_empty() }

test "a couple who married twice keep both families" {
  expect collapsed(["P1 P3", "P1 P3"]).is_empty()
  expect kept_apart(["P1 P3", "P1 P3"]).is_empty()
  expect kept_apart(["P3 P4 > P1", "P3 P4 > P2"]).is_empty()
}

test "no family collapses in a group that has two marriages, and other groups still do" {
  families = ["P2 P4", "P1 P3", "P1 P5", "P1 P3", "P2 P5", "P2 P3", "P2 P4", "P1 P4"]
  expect kept_apart(families) == [id_list("F1 F7 F8"), id_list("F2 F4 F6")]
  expect collapsed(families) == [id_list("F3 F5")]
}

test "families that were alike by a child keep their whole group apart" {
  families = ["P1 > P3", "P1 > P3", "P2 > P3 P4", "P1 > P4"]
  expect kept_apart(families) == [id_list("F1 F2 F3 F4")] and collapsed(families).is_empty()
}

test "a family may collapse though it was like one outside its group" {
  families = ["P1 > P3", "P1 > P3 P4", "P2 > P4"]
  expect collapsed(families) == [id_list("F2 F3")] and kept_apart(families).is_empty()
}

test "nobody is merged with an ancestor or a descendant" {
  before = sample(4, ["P1 > P2", "P2 > P3", "P3 > P4"])
  var tree = copy before
  descendant = id(each("P2", "P3", "P4"))
  expect merge(edit tree, id("P1"), descendant) fails :own_ancestor(_)
  expect merge(edit tree, descendant, id("P1")) fails :own_ancestor(_)
  expect tree == before
}

test "a loop that runs through an earlier merge is refused" {
  var tree = sample(4, ["P1 > P2", "P3 > P4"])
  _ = merge(edit tree, id("P2"), id("P3"))
  expect merge(edit tree, id("P1"), id("P4")) fails :own_ancestor(_)
}

test "nobody is merged with their partner, themselves or a stranger" {
  var tree = sample(2, ["P1 P2"])
  expect merge(edit tree, id("P1"), id("P2")) fails :own_partner(_)
  expect merge(edit tree, id("P1"), id("P1")) fails :same_person(_)
  expect merge(edit tree, id("P1"), id("P3")) fails :unknown(_)
}

test "an old id leads to the merged person, however many merges ago it was" {
  var tree = sample(3)
  _ = merge(edit tree, id("P1"), id("P2"))
  expect merge(edit tree, id("P1"), id("P3")).made.people.parts == id_list("P4 P3")
  expect tree.find(id(each("P1", "P2", "P3", "P4", "P5"))) == id("P5")
  expect merge(edit tree, id("P2"), id("P3")) fails :same_person(_)
}

// P1 and P2 are the duplicates. Each family has one of these sets of partners, and of children.
const small_couples: List<Str> = ["", "P1", "P2", "P3", "P1 P3", "P2 P3"]
const small_broods: List<Str> = ["", "P4", "P4 P5", "P5", "P1", "P2"]

test "any three small families collapse as the model's do" {
  set_time_limit(120s)
  shapes = small_couples.flat_map(couple => {
    broods = small_broods.filter(brood => brood == "" or not couple.contains(brood))
    broods.map(brood => "{couple} > {brood}")
  })

  for at, first in shapes {
    for next, second in shapes[at..] {
      for third in shapes[at + next..] {
        tree = sample(5, [first, second, third]) catch Refusal.own_ancestor(_) { continue }
        var session = Session.of(tree, 0)
        session.merge(id("P1"), id("P2"))
      }
    }
  }
}
