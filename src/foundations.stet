// The rule for which earlier merges a merge is built on. That's judged when the merge is made, and
// kept in the history, since later edits can remove the evidence or add to it.
import ./ancestry { Role }
import ./history { Merge, stands }
import ./ids { Id }
import ./survey { Survey, is_older }
import ./tree { Tree }

// The people of the earlier merges without which a new one's collapsed families can't stand. It has
// to be in the tree's history already.
pub fn of_new_merge(tree: Tree, merge: Merge) -> List<Id> {
  claim every person in result {
    stands(tree.history.merges, person) and person.number < merge.people.whole.number
  }

  survey = Survey(tree)
  of_merge(survey, merge, family => survey.lacks_partner(family))
}

// `lacked_partner` says whether one of a family's partners was unknown when it collapsed.
pub fn of_merge(survey: Survey, merge: Merge, lacked_partner: fn(Id) -> Bool) -> List<Id> {
  claim every person in result {
    survey.has_maker(person) and person.number < merge.people.whole.number
  }

  later = merge.people.whole
  earlier = Set.of(
    merge.families.flat_map(
      union => of_family(survey, union.whole, later, lacked_partner(union.whole))
    )
  )

  // A part waits for its whole anyway, and listing it would repeat the history in every merge.
  earlier
    .filter(person => {
      whole = survey.wholes.get(person) else return true
      whole != later and not earlier.has(whole)
    })
    .keys()
}

// A collapsed family stands on the merges whose families it took in, and on those that made one
// person of the members that it's known by. It's known by its couple, and by its children only if a
// partner was unknown. `maker` is the person of the merge that collapsed it.
pub fn of_family(survey: Survey, family: Id, maker: Id, lacked_partner: Bool) -> List<Id> {
  claim every person in result { survey.has_maker(person) and person.number < maker.number }

  var records = survey.within(family) + in_several_parts(survey, family, :partner)
  if lacked_partner { records.append(in_several_parts(survey, family, :child)) }
  people = records.filter_map(record => survey.makers.get(record))
  people.filter(person => is_older(person, maker))
}

// The merged people who have a role in several parts of a family, and so may be different people
// there once they're separated. What was entered under a merged id could be assigned to either.
fn in_several_parts(survey: Survey, family: Id, role: Role) -> List<Id> {
  places = survey.places(family, role)
  under_merged_id = survey.under_merged_id(places)
  survey.under_different_ids(places) + under_merged_id
}
