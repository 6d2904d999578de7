// What was added to a merged record has no owner once that's separated, until a volunteer names
// one.
import ./ancestry { Tie, fewer_ties_are_safe }
import ./history { Whereabouts }
import ./ids { Id, RecordId }
import ./refusals { Refusal }
import ./soundness { is_sound }
import ./tree { Fact, Relationship, Tree, check_new_tie }

pub data Unassigned { facts: List<Fact> = [], relationships: List<Relationship> = [] }

pub spec fn Unassigned.is_all_that_waits_in(self, tree: Tree) -> Bool {
  @facts == tree.facts.filter(fact => tree.history.holder(fact.origin) is none)
    and @relationships
      == tree.relationships.filter(each => tree.history.current(each.origin) is none)
}

pub fn unassigned(tree: Tree) -> Unassigned {
  claim result.is_all_that_waits_in(tree)

  whereabouts = Whereabouts(tree.history)
  Unassigned {
    facts: tree.facts.filter(fact => whereabouts.holder(fact.origin) is none),
    relationships: tree.relationships.filter(each => whereabouts.current(each.origin) is none),
  }
}

// All that has changed is the origin of this fact, which nobody held.
spec fn gives_fact(before: Tree, after: Tree, id: Id, owner: RecordId) -> Bool {
  after.relationships == before.relationships and any at, was in before.facts {
    was.id == id
      and before.history.holder(was.origin) is none
      and after.facts == before.facts.with_item_at(at, Fact { ..was, origin: owner })
  }
}

// All that has changed is one end of this relationship's origin, which nobody held.
spec fn gives_relationship(before: Tree, after: Tree, id: Id, owner: RecordId) -> Bool {
  after.facts == before.facts and any at, was in before.relationships {
    was.id == id
      and before.history.current(was.origin) is none
      and after.relationships == before.relationships.with_item_at(at, Relationship {
        id: was.id,
        origin: with_end(was.origin, owner),
      })
  }
}

spec fn with_end(tie: Tie, end: RecordId) -> Tie {
  if end.kind == :person { Tie { ..tie, person: end } } else { Tie { ..tie, family: end } }
}

// Gives an unassigned fact, or one end of an unassigned relationship, to `owner`.
pub fn assign(edit tree: Tree, id: Id, owner: RecordId) {
  claim if is_sound(old tree) { is_sound(tree) }
  claim tree.history == old tree.history and tree.issued == old tree.issued
  claim tree.revisions == old tree.revisions
  claim if fails { tree == old tree }
  claim if succeeds {
    gives_fact(old tree, tree, id, owner) or gives_relationship(old tree, tree, id, owner)
  }

  whereabouts = Whereabouts(tree.history)
  if tree.facts.find_where(fact => fact.id == id) is some(at) {
    check_inherits(whereabouts, id, [tree.facts[at].origin], owner)
    tree.facts[at].origin = owner
    return
  }

  at = tree.relationships.find_where(each => each.id == id) else fail Refusal.unknown(id)
  was = tree.relationships[at].origin
  check_inherits(whereabouts, id, [was.person, was.family], owner)
  origin = if owner.kind == :person {
    Tie { ..was, person: owner }
  } else {
    Tie { ..was, family: owner }
  }

  if whereabouts.current(origin) is some(tie) { check_new_tie(tree.ties(), tie) }
  tree.relationships[at].origin = origin
  spec had = (old tree).current_ties()
  proof fewer_ties_are_safe(
    if tree.history.current(origin) is some(now) { had + [now] } else { had },
    tree.current_ties(),
  )
}

// Fails unless `owner` came out of a separated one of `ends`, or is a later merge of one that did.
fn check_inherits(whereabouts: Whereabouts, item: Id, ends: [Id], owner: Id) {
  claim if succeeds { ends.any(end => whereabouts.holder(end) is none) }
  claim if succeeds {
    any heir: Id {
      whereabouts.was_part(heir) and (heir == owner or whereabouts.holder(heir) == owner)
    }
  }

  heirs =
    ends.filter(end => whereabouts.holder(end) is none).flat_map(end => whereabouts.heirs(end))
  if heirs.is_empty() { fail Refusal.not_waiting(item) }
  if not heirs.any(heir => heir == owner or whereabouts.holder(heir) == owner) {
    fail Refusal.not_an_heir(item, heirs)
  }
}
