// Who descends from whom. People are related only through families: each partner in a family is a
// parent of each of its children.
import graph
import json { Json }
import ./ids { FamilyId, Id, PersonId }

pub type Role = partner | child

// A person's place in a family.
pub data Tie { person: PersonId, role: Role, family: FamilyId }

pub Tie is Json

pub Tie is Shown {
  fn text(self) -> Text { "{@person} is a {@role.name} in {@family}" }
}

pub fn count_partners(ties: [Tie], family: Id) -> Size {
  Set.of(ties.filter(tie => tie.family == family and tie.role == :partner)).size
}

// The step toward the ancestors that a tie allows: from a child to its family, or from a family to
// a partner in it.
fn Tie.upward(self) -> (Id, Id) {
  match @role {
    :child => (@person, @family)
    :partner => (@family, @person)
  }
}

// Finds people who are their own ancestors. Each is a child of the next, and the last of the first.
pub fn find_loop(ties: [Tie]) -> List<Id>? {
  steps = ties.map(tie => tie.upward())
  match graph.dependency_order(steps.map(step => step.0), steps) {
    :cycle(ring) => ring.filter(id => id.kind == :person)
    :sorted(_) => none
  }
}
