// Takes a merge apart again.
import ./foundations
import ./history { Merge, stands }
import ./ids { Id, PersonId }
import ./refusals { Refusal }
import ./tree { Tree }

// Separates a merged person, and the families that collapsed with them, and returns that merge.
// Whatever was recorded for those records themselves is left for a volunteer to assign.
pub fn separate(edit tree: Tree, person: PersonId) -> Merge {
  claim tree.facts == old tree.facts and tree.relationships == old tree.relationships
  claim if fails { tree == old tree }
  claim if succeeds {
    tree.history.separated == old tree.history.separated + result.unions()
  }

  // Just this merge is taken out of the history.
  claim tree.issued == old tree.issued
  claim if succeeds {
    result.people.whole == person and any at, merge in old tree.history.merges {
      merge == result and tree.history.merges == (old tree.history.merges).without(at)
    }
  }

  claim if succeeds
      and (old tree.history.merges).last() is some(latest)
      and latest.people.whole == person {
    result == latest and tree.history.merges + [latest] == old tree.history.merges
  }

  // No merge is left standing that was built on this one, and a refusal names one that was.
  claim if succeeds {
    every merge in tree.history.merges { not merge.is_built_on(person) }
  }

  claim if fails :built_on(_, later) {
    any merge in tree.history.merges { merge.people.whole == later and merge.is_built_on(person) }
  }

  // It's refused for no other reason than these.
  claim succeeds
    == ((old tree).issued.has(person)
      and (old tree).history.holder(person) == person
      and stands(old tree.history.merges, person)
      and (old tree.history.merges).all(merge => not merge.is_built_on(person)))

  holder = tree.find(person)
  if holder != person { fail Refusal.part_of(person, holder) }
  at = tree.history.merges.find_last_where(merge => merge.people.whole == person)
    else fail Refusal.not_merged(person)

  if foundations.find_dependent(tree, tree.history.merges[at]) is some(later) {
    fail Refusal.built_on(person, later)
  }

  undone = tree.history.merges.remove(at)
  tree.history.separated.append(undone.unions())
  undone
}
