// Guesses what a merge was built on, when the tree may have been edited since it was made. That
// fills in an older tree's history, and chooses which merge a refusal names. It has no part in what
// a new merge records.
//
// The rule is the one in foundations.stet. All that's guessed is whether a family lacked a partner
// when it collapsed.
import ./ancestry
import ./foundations
import ./history { Merge, Whereabouts, standing, stands, unions_of }
import ./ids { Id }
import ./soundness { is_sound }
import ./survey { Survey }
import ./tree { Tree, max_partners }

// An older version didn't record what a merge was built on. This does, before any edit can hide it.
pub fn record_missing(edit tree: Tree) {
  claim if is_sound(old tree) { is_sound(tree) }
  claim tree.facts == old tree.facts and tree.relationships == old tree.relationships
  claim tree.revisions == old tree.revisions
  claim tree.issued == old tree.issued and tree.history.separated == old tree.history.separated
  claim fills_in(old tree.history.merges, tree.history.merges)

  if tree.history.merges.all(merge => merge.built_on is not none) { return }

  survey = Survey(tree)
  removals = Removals(tree, survey.whereabouts)
  for edit merge in tree.history.merges {
    if merge.built_on is not none { continue }
    merge.built_on =
      foundations.of_merge(survey, merge, family => lacked_partner(survey, removals, family))
  }

  proof flat_map_same(
    old tree.history.merges,
    merge => unions_of(merge),
    tree.history.merges,
    merge => unions_of(merge),
  )
  prove standing(tree.history.merges) == standing(old tree.history.merges)
  prove tree.current_ties() == (old tree).current_ties()
  prove every person: Id {
    stands(tree.history.merges, person) == stands(old tree.history.merges, person)
  }
}

// Each merge is as it was, except that one with no record of what it was built on now has one.
spec fn fills_in(before: [Merge], after: [Merge]) -> Bool {
  after.size == before.size and every at, was in before {
    after[at].built_on is not none
      and after[at] == Merge { ..was, built_on: was.built_on else after[at].built_on }
  }
}

// Finds the person of a merge that's recorded as built on `earlier`. Of several, it prefers one
// whose family still shows why.
pub fn find_dependent(tree: Tree, earlier: Merge) -> Id? {
  person = earlier.people.whole
  dependents = tree.history.merges.filter(merge => merge.is_built_on(person))
  latest = try dependents.last()

  survey = Survey(tree)
  removals = Removals(tree, survey.whereabouts)
  absorbing = earlier.families.filter_map(union => survey.whereabouts.holder(union.whole))
  for family in absorbing + ancestry.families_of(tree.ties(), person) {
    maker = survey.makers.get(family) else continue
    if not dependents.any(merge => merge.people.whole == maker) { continue }
    lacked = lacked_partner(survey, removals, family)
    if foundations.of_family(survey, family, maker, lacked).has(person) { return maker }
  }

  latest.people.whole
}

// The guess: a family lacked a partner when it collapsed if it does today, or if it must have.
fn lacked_partner(survey: Survey, removals: Removals, family: Id) -> Bool {
  survey.lacks_partner(family) or must_have_lacked_partner(survey, removals, family)
}

// A partner may have come after the collapse. Had the couple been known then, every part would have
// had both. So it wasn't, if the parts lack more than can have been removed.
fn must_have_lacked_partner(survey: Survey, removals: Removals, family: Id) -> Bool {
  var lacking = 0
  for part in survey.parts[family] {
    ties = survey.origins_within(part, :partner)
    known = Set.of(ties.map(tie => survey.whereabouts.holder(tie.person) else tie.person))
    if known.size < max_partners { lacking += max_partners - known.size }
  }

  lacking > removals.most_from(family)
}

// Counts of the relationships that have been removed, which leave only gaps among the ids.
type Removals { total: Int, before_collapse: Map<Id, Int> }

// A relationship that was recorded for a collapsed family has a higher id than any from before the
// collapse. That doesn't hold of one that a separation left over, and that was assigned to it.
fn Removals.new(tree: Tree, whereabouts: Whereabouts) -> Removals {
  heirs = tree.history.separated.flat_map(union => union.parts)
  inheriting = Set.of(heirs.filter_map(heir => whereabouts.holder(heir)))
  collapsed =
    Set<Id>.of(tree.history.merges.flat_map(merge => merge.families).map(union => union.whole))
  var before_collapse = Map<Id, Int>()
  for at, each in tree.relationships {
    family = each.origin.family
    if not collapsed.has(family) or before_collapse.has(family) { continue }
    if whereabouts.holder(family) is some(holder) and not inheriting.has(holder) {
      before_collapse[family] = each.id.number - 1 - at
    }
  }

  Removals { total: tree.issued.relationships - tree.relationships.size, before_collapse }
}

// At most this many of the relationships that a family collapsed with have been removed since.
fn Removals.most_from(self, family: Id) -> Int { @before_collapse.get(family) else @total }
