// Who descends from whom. People are related only through families: each partner in a family is a
// parent of each of its children.
import graph
import json { Json }
import ./ids { FamilyId, Id, PersonId }
import ./tree { max_partners }

pub type Role = partner | child

// A person's place in a family.
pub data Tie { person: PersonId, role: Role, family: FamilyId }

pub Tie is Json

pub Tie is Shown {
  fn text(self) -> Text { "{@person} is a {@role.name} in {@family}" }
}

pub fn count_partners(ties: [Tie], family: Id) -> Size {
  claim every a in ties {
    every b in ties {
      every c in ties {
        if a.family == family and are_couple(a, b) and are_couple(b, c) and are_couple(a, c) {
          result >= 3
        }
      }
    }
  }

  Set.of(ties.filter(tie => tie.family == family and tie.role == :partner)).size
}

// No family has three different partners.
pub spec fn has_couples_only(ties: [Tie]) -> Bool {
  every a in ties {
    every b in ties {
      every c in ties {
        not (are_couple(a, b) and are_couple(b, c) and are_couple(a, c))
      }
    }
  }
}

pub spec fn are_couple(a: Tie, b: Tie) -> Bool {
  a.role == :partner and b.role == :partner and a.family == b.family and a.person != b.person
}

// Finds a family that has more than two partners.
pub fn find_third_partner(ties: [Tie]) -> Id? {
  claim (result is none) == has_couples_only(ties)

  var couples = Map<Id, List<Id>>()
  for at, tie in ties {
    invariant every family, couple in couples {
      couple.size <= 2 and couple.all_distinct(person => person) and every person in couple {
        any done in ties {
          done.role == :partner and done.family == family and done.person == person
        }
      }
    }

    invariant every done in ties[..at] {
      if done.role == :partner {
        couples.get(done.family) is some(couple) and couple.has(done.person)
      }
    }

    if tie.role != :partner { continue }
    edit couple = couples.get_or_insert(tie.family, [])
    couple.push_unique(tie.person)
    if couple.size > max_partners { return tie.family }
  }

  none
}

pub fn families_of(ties: [Tie], person: Id) -> List<Id> {
  claim result.all_distinct(family => family)
  claim every family in result { ties.any(tie => tie.family == family) }

  Set.of(ties.filter(tie => tie.person == person).map(tie => tie.family)).keys()
}

// The step toward the ancestors that a tie allows: from a child to its family, or from a family to
// a partner in it.
fn Tie.upward(self) -> (Id, Id) {
  match @role {
    :child => (@person, @family)
    :partner => (@family, @person)
  }
}

pub spec fn is_partner_in(ties: [Tie], person: Id, family: Id) -> Bool {
  ties.any(tie => tie.role == :partner and tie.person == person and tie.family == family)
}

pub spec fn is_child_of(ties: [Tie], child: Id, parent: Id) -> Bool {
  ties.any(
    tie => tie.role == :child and tie.person == child and is_partner_in(ties, parent, tie.family)
  )
}

// Each person in the line is a child of the next.
pub spec fn leads_up(ties: [Tie], line: [Id]) -> Bool {
  every at in 1..line.size { is_child_of(ties, line[at - 1], line[at]) }
}

pub spec fn nobody_is_own_ancestor(ties: [Tie]) -> Bool {
  every line: [Id] {
    if line.size > 1 and leads_up(ties, line) { line[0] != line[line.size - 1] }
  }
}

// Finds people who are their own ancestors. Each is a child of the next, and the last of the first.
pub fn find_loop(ties: [Tie]) -> List<Id>? {
  claim if result is none { nobody_is_own_ancestor(ties) }

  steps = ties.map(tie => tie.upward())
  elders_first = match graph.dependency_order(steps.map(step => step.0), steps) {
    :cycle(ring) => return ring.filter(id => id.kind == :person)
    :sorted(order) => order
  }

  // The library doesn't prove its order, so that's checked here.
  var ranks = Map<Id, Int>()
  for rank, record in elders_first { ranks[record] = rank }
  if not ties.all(tie => is_younger(ranks, tie.upward().0, tie.upward().1)) {
    panic("the generations are out of order")
  }

  prove every line: [Id] {
    if line.size > 1 and leads_up(ties, line) { line[0] != line[line.size - 1] }
  } by {
    lines_lead_to_elders(ties, ranks, line)
  }

  none
}

fn is_younger(ranks: Map<Id, Int>, record: Id, other: Id) -> Bool {
  ranks.get(record) is some(rank) and ranks.get(other) is some(other_rank) and rank > other_rank
}

proof fn lines_lead_to_elders(ties: [Tie], ranks: Map<Id, Int>, line: [Id]) {
  require every tie in ties { is_younger(ranks, tie.upward().0, tie.upward().1) }
  claim if line.size > 1 and leads_up(ties, line) {
    is_younger(ranks, line[0], line[line.size - 1])
  }

  if line.size > 2 { lines_lead_to_elders(ties, ranks, line[..line.size - 1]) }
}

pub proof fn fewer_ties_are_safe(ties: [Tie], fewer: [Tie]) {
  claim if fewer.all(tie => ties.has(tie)) and has_couples_only(ties) { has_couples_only(fewer) }
  claim if fewer.all(tie => ties.has(tie)) and nobody_is_own_ancestor(ties) {
    nobody_is_own_ancestor(fewer)
  }
}

// If `image` takes each child and parent to a child and parent, it takes a loop to a loop.
pub proof fn loops_carry_over(ties: [Tie], others: [Tie], image: fn(Id) -> Id) {
  require every child: Id {
    every parent: Id {
      if is_child_of(ties, child, parent) { is_child_of(others, image(child), image(parent)) }
    }
  }

  require nobody_is_own_ancestor(others)
  claim nobody_is_own_ancestor(ties)

  prove every line: [Id] {
    if line.size > 1 and leads_up(ties, line) { line[0] != line[line.size - 1] }
  } by {
    prove leads_up(others, line.map(image))
  }
}
