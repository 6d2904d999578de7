// Takes a merge apart again.
import ./ancestry { loops_carry_over, nobody_is_own_ancestor }
import ./hindsight
import ./history { Merge, follow, makes, standing, stands, unions_of }
import ./history_lemmas {
  follow_goes_to_the_end, follow_some_first, in_order_joined, is_moved, standing_around,
}
import ./ids { Id, PersonId }
import ./refusals { Refusal }
import ./soundness { are_founded, has_sound_items, is_sound, is_sound_history, takes_in }
import ./tree { Tree }

part proofs/separating

// Separates a merged person, and the families that collapsed with them, and returns that merge.
// Whatever was recorded for those records themselves is left for a volunteer to assign.
pub fn separate(edit tree: Tree, person: PersonId) -> Merge {
  claim tree.facts == old tree.facts and tree.relationships == old tree.relationships
  claim tree.revisions == old tree.revisions
  claim if fails { tree == old tree }
  claim if succeeds {
    tree.history.separated == old tree.history.separated + result.unions()
  }

  // Just this merge is taken out of the history.
  claim tree.issued == old tree.issued
  claim if succeeds {
    result.people.whole == person and any at, merge in old tree.history.merges {
      merge == result and tree.history.merges == (old tree.history.merges).without(at)
    }
  }

  claim if succeeds
      and (old tree.history.merges).last() is some(latest)
      and latest.people.whole == person {
    result == latest and tree.history.merges + [latest] == old tree.history.merges
  }

  // No merge is left standing that was built on this one, and a refusal names one that was.
  claim if succeeds {
    every merge in tree.history.merges { not merge.is_built_on(person) }
  }

  claim if fails :built_on(_, later) {
    any merge in tree.history.merges { merge.people.whole == later and merge.is_built_on(person) }
  }

  // It's refused for no other reason than these.
  claim succeeds
    == ((old tree).issued.has(person)
      and (old tree).history.holder(person) == person
      and stands(old tree.history.merges, person)
      and (old tree.history.merges).all(merge => not merge.is_built_on(person)))

  claim if fails :part_of(_, whole) { tree.history.holder(person) == whole and whole != person }
  claim if fails :unknown(_) | :separated(_, _) | :not_merged(_) {
    not (tree.issued.has(person)
      and tree.history.holder(person) is not none
      and stands(tree.history.merges, person))
  }

  // A sound tree stays sound, but for two things that rest on `built_on` being right: that no
  // family gets a third partner, and that no other merge has taken in one of this one's families.
  claim if succeeds and is_sound(old tree) {
    has_sound_items(tree)
      and are_founded(tree.history.merges)
      and nobody_is_own_ancestor(tree.current_ties())
  }

  claim if succeeds
      and is_sound(old tree)
      and result.families.all(union => not takes_in(standing(tree.history.merges), union.whole)) {
    is_sound_history(tree.history, tree.issued)
  }

  holder = tree.find(person)
  if holder != person { fail Refusal.part_of(person, holder) }
  at = tree.history.merges.find_last_where(merge => merge.people.whole == person)
    else fail Refusal.not_merged(person)

  if hindsight.find_dependent(tree, tree.history.merges[at]) is some(later) {
    fail Refusal.built_on(person, later)
  }

  undone = tree.history.merges.remove(at)
  tree.history.separated.append(undone.unions())
  prove if is_sound(old tree) { nobody_is_own_ancestor(tree.current_ties()) } by {
    separation_makes_no_loop(old tree, tree, at)
  }

  prove if is_sound(old tree)
      and undone.families.all(union => not takes_in(standing(tree.history.merges), union.whole)) {
    is_sound_history(tree.history, tree.issued)
  } by {
    separation_keeps_history_sound(old tree, tree, at)
  }

  undone
}
