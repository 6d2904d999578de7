// Takes a merge apart again.
import ./ancestry { Tie }
import ./history { History, Merge, Whereabouts }
import ./ids { Id, PersonId }
import ./merging
import ./refusals { Refusal }
import ./tree { Tree, max_partners }

// Separates a merged person, and the families that collapsed with them, and returns that merge.
// Whatever was recorded for those records themselves is left for a volunteer to assign.
pub fn separate(edit tree: Tree, person: PersonId) -> Merge {
  claim tree.facts == old tree.facts and tree.relationships == old tree.relationships
  claim if fails { tree == old tree }
  claim if succeeds {
    tree.history.separated == old tree.history.separated + result.unions()
  }

  claim if succeeds
      and (old tree.history.merges).last() is some(latest)
      and latest.people.whole == person {
    result == latest and tree.history.merges + [latest] == old tree.history.merges
  }

  holder = tree.find(person)
  if holder != person { fail Refusal.part_of(person, holder) }
  at = tree.history.merges.find_last_where(merge => merge.people.whole == person)
    else fail Refusal.not_merged(person)

  var after = copy tree.history
  undone = after.merges.remove(at)
  after.separated.append(undone.unions())
  if find_dependent(tree, undone, after) is some(later) { fail Refusal.built_on(person, later) }

  tree.history = after
  undone
}

// Finds the person of a later merge whose collapsed families can't stand without `undone`.
fn find_dependent(tree: Tree, undone: Merge, after: History) -> Id? {
  whereabouts = Whereabouts(tree.history)
  absorbing = undone.families.filter_map(union => whereabouts.holder(union.whole))
  for family in absorbing + families_held_together(tree, undone.people.whole, after) {
    maker = tree.history.maker_of(family) else continue
    if maker.people.whole.number > undone.people.whole.number { return maker.people.whole }
  }

  none
}

// The families whose parts count as one because `person` is in several of them, and which would
// have different people there afterward.
fn families_held_together(tree: Tree, person: Id, after: History) -> List<Id> {
  today = Whereabouts(tree.history)
  afterward = Whereabouts(after)
  var origins_by_tie = Map<Tie, List<Tie>>()
  for relationship in tree.relationships {
    if today.current(relationship.origin) is some(tie) and tie.person == person {
      origins_by_tie.get_or_insert(tie, []).push(relationship.origin)
    }
  }

  ties = tree.ties()
  var families = List<Id>()
  for tie, origins in origins_by_tie {
    first = origins[0]
    is_in_several = origins.any(origin => origin.family != first.family)
    divides =
      origins.any(origin => afterward.holder(origin.person) != afterward.holder(first.person))
    if is_in_several and divides and identifies_family(ties, tie) { families.push(tie.family) }
  }

  families
}

// A family is known by its couple, and by its children only if a partner is unknown.
fn identifies_family(ties: [Tie], tie: Tie) -> Bool {
  tie.role == :partner or ancestry.count_partners(ties, tie.family) < max_partners
}

// Nothing calls this. It states, for the prover, that separating an unedited merge undoes it.
pub fn separation_undoes_merge(before: Tree, first: PersonId, second: PersonId) -> Bool {
  claim if succeeds { result }

  var tree = copy before
  made = merging.merge(edit tree, first, second)
  _ = separate(edit tree, made.people.whole)
  tree.facts == before.facts
    and tree.relationships == before.relationships
    and tree.history.merges == before.history.merges
    and tree.history.separated == before.history.separated + made.unions()
}
