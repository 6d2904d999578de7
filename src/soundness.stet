// What it means for a tree to be sound. The audit is proved to pass only such trees, and the
// commands to keep them so. None of this is ever run.
import ./ancestry { has_couples_only, nobody_is_own_ancestor }
import ./history { History, Merge, Union, makes, standing, stands }
import ./ids { Id, Issued }
import ./tree { Tree }

pub spec fn is_sound(tree: Tree) -> Bool {
  is_sound_history(tree.history, tree.issued)
    and are_founded(tree.history.merges)
    and has_sound_items(tree)
    and has_couples_only(tree.current_ties())
    and nobody_is_own_ancestor(tree.current_ties())
}

// No two items have the same id, and they name only ids that have been given out.
pub spec fn has_sound_items(tree: Tree) -> Bool {
  tree.facts.all_distinct(fact => fact.id)
    and tree.relationships.all_distinct(each => each.id)
    and tree.facts.all(fact => tree.issued.has(fact.id) and tree.issued.has(fact.origin))
    and tree.relationships.all(
      each => tree.issued.has(each.id)
        and tree.issued.has(each.origin.person)
        and tree.issued.has(each.origin.family)
    )
}

// The history could have happened, and no merge that stands involves a separated record.
pub spec fn is_sound_history(history: History, issued: Issued) -> Bool {
  unions = standing(history.merges)
  history.merges.all(merge => joins_people_and_families(merge))
    and unions.all(union => is_well_made(union) and issued.has(union.whole))
    and is_in_order(unions)
    and history.separated.all(union => is_well_made(union) and issued.has(union.whole))
    and history.separated.all_distinct(union => union.whole)
    and history.separated.all(
      union => not makes(unions, union.whole) and not takes_in(unions, union.whole)
    )
}

pub spec fn joins_people_and_families(merge: Merge) -> Bool {
  merge.people.whole.kind == :person and merge.families.all(union => union.whole.kind == :family)
}

pub spec fn is_well_made(union: Union) -> Bool {
  union.parts.size >= 2 and every part in union.parts {
    part.kind == union.whole.kind and part.number < union.whole.number
  }
}

pub spec fn takes_in(unions: [Union], record: Id) -> Bool {
  unions.any(union => union.parts.has(record))
}

// A record is made once, and is merged into one other at most, after it has been made.
pub spec fn is_in_order(unions: [Union]) -> Bool {
  every at, later in unions {
    later.parts.all_distinct(part => part)
      and every before in 0..at { may_precede(unions[before], later) }
  }
}

pub spec fn may_precede(earlier: Union, later: Union) -> Bool {
  earlier.whole != later.whole
    and not earlier.parts.has(later.whole)
    and later.parts.all(part => not earlier.parts.has(part))
}

// Each merge is recorded as built only on earlier ones that still stand.
pub spec fn are_founded(merges: [Merge]) -> Bool {
  every merge in merges {
    if merge.built_on is some(built_on) {
      every earlier in built_on {
        earlier.number < merge.people.whole.number and stands(merges, earlier)
      }
    }
  }
}
