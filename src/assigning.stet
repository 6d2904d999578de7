// What was added to a merged record has no owner once that's separated, until a volunteer names
// one.
import ./ancestry { Tie }
import ./history { Whereabouts }
import ./ids { Id, RecordId }
import ./refusals { Refusal }
import ./tree { Fact, Relationship, Tree, check_new_tie }

pub data Unassigned { facts: List<Fact> = [], relationships: List<Relationship> = [] }

pub fn unassigned(tree: Tree) -> Unassigned {
  whereabouts = Whereabouts(tree.history)
  Unassigned {
    facts: tree.facts.filter(fact => whereabouts.holder(fact.origin) is none),
    relationships: tree.relationships.filter(each => whereabouts.current(each.origin) is none),
  }
}

// Gives an unassigned fact, or one end of an unassigned relationship, to `owner`.
pub fn assign(edit tree: Tree, id: Id, owner: RecordId) {
  claim if fails { tree == old tree }

  whereabouts = Whereabouts(tree.history)
  if tree.facts.find_where(fact => fact.id == id) is some(at) {
    check_inherits(whereabouts, id, [tree.facts[at].origin], owner)
    tree.facts[at].origin = owner
    return
  }

  at = tree.relationships.find_where(each => each.id == id) else fail Refusal.unknown(id)
  was = tree.relationships[at].origin
  check_inherits(whereabouts, id, [was.person, was.family], owner)
  origin = if owner.kind == :person {
    Tie { ..was, person: owner }
  } else {
    Tie { ..was, family: owner }
  }

  if whereabouts.current(origin) is some(tie) { check_new_tie(tree.ties(), tie) }
  tree.relationships[at].origin = origin
}

// Fails unless `owner` came out of a separated one of `ends`, or is a later merge of one that did.
fn check_inherits(whereabouts: Whereabouts, item: Id, ends: [Id], owner: Id) {
  heirs =
    ends.filter(end => whereabouts.holder(end) is none).flat_map(end => whereabouts.heirs(end))
  if heirs.is_empty() { fail Refusal.not_waiting(item) }
  if not heirs.any(heir => heir == owner or whereabouts.holder(heir) == owner) {
    fail Refusal.not_an_heir(item, heirs)
  }
}
