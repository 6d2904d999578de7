// Who descends from whom. People are related only through families: each partner in a family is a
// parent of each of its children.
import graph
import json { Json }
import ./ids { FamilyId, Id, PersonId }

pub type Role = partner | child

// A person's place in a family.
pub data Tie { person: PersonId, role: Role, family: FamilyId }

pub Tie is Json

pub Tie is Shown {
  fn text(self) -> Text { "{@person} is a {@role.name} in {@family}" }
}

pub fn count_partners(ties: [Tie], family: Id) -> Size {
  Set.of(ties.filter(tie => tie.family == family and tie.role == :partner)).size
}

pub fn families_of(ties: [Tie], person: Id) -> List<Id> {
  Set.of(ties.filter(tie => tie.person == person).map(tie => tie.family)).keys()
}

// The step toward the ancestors that a tie allows: from a child to its family, or from a family to
// a partner in it.
fn Tie.upward(self) -> (Id, Id) {
  match @role {
    :child => (@person, @family)
    :partner => (@family, @person)
  }
}

// Each record on the path is a step up from the one before it.
pub spec fn leads_up(ties: [Tie], path: [Id]) -> Bool {
  every at in 1..path.size {
    any tie in ties { tie.upward() == (path[at - 1], path[at]) }
  }
}

pub spec fn nobody_is_own_ancestor(ties: [Tie]) -> Bool {
  every path: [Id] {
    if path.size > 1 and leads_up(ties, path) { path[0] != path[path.size - 1] }
  }
}

// Finds people who are their own ancestors. Each is a child of the next, and the last of the first.
pub fn find_loop(ties: [Tie]) -> List<Id>? {
  claim if result is none { nobody_is_own_ancestor(ties) }

  steps = ties.map(tie => tie.upward())
  elders_first = match graph.dependency_order(steps.map(step => step.0), steps) {
    :cycle(ring) => return ring.filter(id => id.kind == :person)
    :sorted(order) => order
  }

  // The library doesn't prove its order, so that's checked here.
  var ranks = Map<Id, Int>()
  for rank, record in elders_first { ranks[record] = rank }
  if not ties.all(tie => is_younger(ranks, tie.upward().0, tie.upward().1)) {
    panic("the generations are out of order")
  }

  prove every path: [Id] {
    if path.size > 1 and leads_up(ties, path) { path[0] != path[path.size - 1] }
  } by {
    paths_lead_to_elders(ties, ranks, path)
  }

  none
}

fn is_younger(ranks: Map<Id, Int>, record: Id, other: Id) -> Bool {
  ranks.get(record) is some(rank) and ranks.get(other) is some(other_rank) and rank > other_rank
}

proof fn paths_lead_to_elders(ties: [Tie], ranks: Map<Id, Int>, path: [Id]) {
  require every tie in ties { is_younger(ranks, tie.upward().0, tie.upward().1) }
  claim if path.size > 1 and leads_up(ties, path) {
    is_younger(ranks, path[0], path[path.size - 1])
  }

  if path.size > 2 { paths_lead_to_elders(ties, ranks, path[..path.size - 1]) }
}
