import ./ancestry { Role, Tie }
import ./samples { child, id, id_list, merged, partner, sample }
import ./sessions { Session, Start, late_session, merged_session, separable }

test "a separation gives each person and family their own relationships back" {
  before = sample(6, ["P1 P3 > P4", "P2 P3 > P4 P5", "P6 > P1 P2"])
  var tree = copy before
  person = merged(edit tree, "P1 P2")
  _ = separate(edit tree, person)
  expect tree.ties() == before.ties()
  expect tree.find(id(each("P7", "F4"))) fails :separated(_, _)
  expect separate(edit tree, person) fails :separated(_, _)
}

test "a relationship that was added since the merge goes to neither" {
  var tree = sample(3, ["P3"])
  person = merged(edit tree, "P1 P2")
  _ = tree.relate(child(each("P1", "P4"), "F1"))
  _ = separate(edit tree, person)
  expect tree.ties() == [partner("P3", "F1")]
}

test "a person who was merged twice comes apart from the outside in" {
  var tree = sample(3)
  inner = merged(edit tree, "P1 P2")
  outer = merged(edit tree, "P4 P3")
  expect separate(edit tree, inner) fails :part_of(_, _)

  _ = separate(edit tree, outer)
  _ = separate(edit tree, inner)
  expect separate(edit tree, id("P1")) fails :not_merged(_)
}

test "a merge waits for a later one that collapsed families because of it" {
  before = match each(0..3) {
    0 => sample(4, ["P1 P3", "P2 P4"])
    1 => sample(4, ["P3 > P1", "P4 > P2"])
    else => sample(4, ["P1 P3", "P2 P3", "P2 P4"])
  }

  var tree = copy before
  earlier = merged(edit tree, "P1 P2")
  later = merged(edit tree, "P3 P4")
  expect separate(edit tree, earlier) fails :built_on(_, Id { number: 6, .. })

  _ = separate(edit tree, later)
  _ = separate(edit tree, earlier)
  expect tree.ties() == before.ties()
}

test "merged children come apart as siblings, though their parents were merged later" {
  var tree = sample(6, ["P3 P4 > P1", "P5 P6 > P2"])
  children = merged(edit tree, "P1 P2")
  _ = merged(edit tree, "P3 P5")
  _ = merged(edit tree, "P4 P6")
  _ = separate(edit tree, children)
  expect Set.of(tree.ties())
    == Set.of([partner("P8", "F3"), partner("P9", "F3"), child("P1", "F3"), child("P2", "F3")])
}

test "a merge that was part of another waits too, even with its relationships gone" {
  var tree = sample(5, ["P1 P4", "P2 P5"])
  inner = merged(edit tree, "P1 P2")
  outer = merged(edit tree, "P6 P3")
  _ = merged(edit tree, "P4 P5")
  tree.remove(id("R3"))

  _ = separate(edit tree, outer)
  expect separate(edit tree, inner) fails :built_on(_, Id { number: 8, .. })
}

test "a merge that was part of another waits for families that were entered after it" {
  var tree = sample(5, ["P4", "P5"])
  inner = merged(edit tree, "P1 P2")
  role = each(Role.all)
  for family in id_list("F1 F2") { _ = tree.relate(Tie { person: inner, role, family }) }
  outer = merged(edit tree, "P6 P3")
  _ = merged(edit tree, "P4 P5")

  _ = separate(edit tree, outer)
  expect separate(edit tree, inner) fails :built_on(_, Id { number: 8, .. })
}

test "children that a merge wasn't built on still come apart once their father is removed" {
  var tree = sample(5, ["P3 P4 > P1", "P3 P5 > P2"])
  children = merged(edit tree, "P1 P2")
  _ = merged(edit tree, "P4 P5")
  for removed in ["R1", "R4"] { tree.remove(id(removed)) }
  expect separate(edit tree, children).people.whole == children
}

test "of several merges that were built on one, a refusal prefers the first that still shows it" {
  var tree = sample(6, ["P1 P3", "P2 P4", "P1 P5", "P2 P6"])
  husband = merged(edit tree, "P1 P2")
  _ = merged(edit tree, "P3 P4")
  second_wife = merged(edit tree, "P5 P6")
  expect separate(edit tree, husband) fails :built_on(_, Id { number: 8, .. })

  tree.remove(id("R1"))
  expect separate(edit tree, husband) fails :built_on(_, Id { number: 9, .. })
  _ = separate(edit tree, second_wife)
  expect separate(edit tree, husband) fails :built_on(_, Id { number: 8, .. })
}

test "a refusal still prefers the first merge once its family has gained a partner" {
  var tree = sample(7, ["P3 > P1", "P4 > P2", "P5 > P1", "P6 > P2"])
  son = merged(edit tree, "P1 P2")
  _ = merged(edit tree, "P3 P4")
  _ = merged(edit tree, "P5 P6")
  _ = tree.relate(partner("P7", "F5"))
  expect separate(edit tree, son) fails :built_on(_, Id { number: 9, .. })
}

test "following the refusals separates every merge" (seed: u64, start: Start) {
  var session = merged_session(seed, start)
  for _ in 0..session.rng.below(40) { session.step() }
  while session.model.merges.first() is some(oldest) { session.separate(oldest.person) }
  session.compare()
  expect session.tree.history.merges.is_empty()
}

fn parents(ties: [Tie]) -> List<(Id, Id)> {
  ties.filter(tie => tie.role == :child).flat_map(child => {
    partners = ties.filter(tie => tie.role == :partner and tie.family == child.family)
    partners.map(parent => (child.person, parent.person))
  })
}

// The model shares the program's rules, so this judges by the parents that were first entered.
test "no order of merges and separations changes a child's parents" (seed: u64, start: Start) {
  entered = parents(Session(seed, start).tree.ties())
  var session = merged_session(seed, start)
  for _ in 0..30 {
    allowed = separable(session.tree)
    if session.rng.below(3) == 0 and session.rng.choice(allowed) is some(person) {
      session.separate(person)
    } else {
      session.merge(session.pick(:person), session.pick(:person))
    }

    tree = session.tree
    expected: List<(Id, Id)> = entered.map(pair => (tree.find(pair.0), tree.find(pair.1)))
    expect Set.of(parents(tree.ties())) == Set.of(expected)
  }
}

// Tries to give each relationship that waits to the person whom it was meant for.
fn Session.assign_as_meant(edit self) {
  for end in @model.items.filter(item => item.trail.is_empty()) {
    trail = @model.trail_from(@meant[end.id].person)
    @assign(end.id, end.heirs.first_where(heir => trail.has(heir)) else panic("nobody inherits"))
  }
}

// This too judges without the model's rule for what a merge is built on.
test "whenever a family is entered, its children get the parents that were meant" (
  seed: u64,
  start: Start,
) {
  var session = late_session(seed, start)
  for _ in 0..30 {
    match session.rng.below(5) {
      0 => session.enter_family()
      1 => session.merge_counterparts(start)
      2 => session.merge(session.pick(:person), session.pick(:person))
      else => if session.rng.choice(separable(session.tree)) is some(person) {
        session.separate(person)
      }
    }

    session.assign_as_meant()
    tree = session.tree
    meant = session.meant.values().map(tie => Tie { ..tie, person: tree.find(tie.person) })
    expect Set.of(parents(tree.ties())) == Set.of(parents(meant))
  }
}
