// Rules that span several commands. Nothing calls these functions: each runs some commands and
// says whether its rule held, and the prover shows that it always does.
import ./ancestry { Tie }
import ./assigning { Unassigned }
import ./history { History, Merge, standing, stands, unions_of }
import ./history_lemmas {
  follow_goes_to_the_end, follow_stays, new_id_is_unmentioned, standing_after_merge,
  standing_members,
}
import ./ids { Id, Issued, PersonId, RecordId }
import ./layout { facts_held, has_sheet, lay_out, links_held }
import ./merging { merge }
import ./separating { separate }
import ./soundness { has_sound_items, is_sound, is_sound_history, takes_in }
import ./tree { Tree, Words }

// Separating an unedited merge undoes it.
pub fn separation_undoes_merge(before: Tree, first: PersonId, second: PersonId) -> Bool {
  claim if succeeds { result }

  var tree = copy before
  made = merge(edit tree, first, second)
  _ = separate(edit tree, made.people.whole)
  tree.facts == before.facts
    and tree.relationships == before.relationships
    and tree.history.merges == before.history.merges
    and tree.history.separated == before.history.separated + made.unions()
}

// In a sound tree that's never refused, and it brings back every sheet, and no other.
pub fn separation_restores_files(before: Tree, first: PersonId, second: PersonId) -> Bool {
  proved require is_sound(before)
  claim result

  var tree = copy before
  made = merge(edit tree, first, second) catch _ { return true }
  proof new_merge_is_free(before, tree, made)
  _ = separate(edit tree, made.people.whole) catch _ { return false }

  prove keeps_holders(before, tree)
  prove every record: Id { has_sheet(tree, record) == has_sheet(before, record) }
  proof same_holders_file_alike(before, tree)
  (was, now) = (lay_out(before), lay_out(tree))
  prove every record: Id { now.sheets.get(record) == was.sheets.get(record) }
  prove now.sheets == was.sheets
  prove now.index.unassigned.is_all_that_waits_in(before)
  now.sheets == was.sheets and now.index.unassigned == was.index.unassigned
}

proof fn new_merge_is_free(before: Tree, after: Tree, made: Merge) {
  require is_sound_history(before.history, before.issued)
  require after.history.merges == before.history.merges + [made]
  require after.history.separated == before.history.separated
  require not before.issued.has(made.people.whole)
  require not takes_in(unions_of(made), made.people.whole)
  claim after.history.holder(made.people.whole) == made.people.whole

  new_id_is_unmentioned(before.history, before.issued, made.people.whole)
  standing_after_merge(before.history.merges, made)
  follow_stays(standing(after.history.merges), made.people.whole)
}

spec fn keeps_holders(before: Tree, after: Tree) -> Bool {
  every record: Id {
    if before.issued.has(record) {
      after.history.holder(record) == before.history.holder(record)
    }
  }
}

proof fn same_holders_file_alike(before: Tree, after: Tree) {
  require after.facts == before.facts and after.relationships == before.relationships
  require has_sound_items(before) and keeps_holders(before, after)
  claim every record: Id {
    facts_held(after.history, after.facts, record)
      == facts_held(before.history, before.facts, record)
  }

  claim every record: Id {
    links_held(after.history, after.relationships, record)
      == links_held(before.history, before.relationships, record)
  }

  claim every waiting: Unassigned {
    waiting.is_all_that_waits_in(after) == waiting.is_all_that_waits_in(before)
  }

  prove every fact in before.facts {
    after.history.holder(fact.origin) == before.history.holder(fact.origin)
  }

  prove every each in before.relationships {
    after.history.current(each.origin) == before.history.current(each.origin)
  }

  filter_same(
    before.facts,
    fact => after.history.holder(fact.origin) is none,
    fact => before.history.holder(fact.origin) is none,
  )
  filter_same(
    before.relationships,
    each => after.history.current(each.origin) is none,
    each => before.history.current(each.origin) is none,
  )
}

// A fact that's added to a merged record, by any of its ids, is in nobody's file once that's
// separated, and waits to be assigned.
pub fn added_fact_waits(
  take tree: Tree,
  asked: RecordId,
  kind: Words,
  value: Words,
  person: PersonId,
) -> Bool {
  claim if succeeds { result }

  holder = tree.find(asked)
  _ = tree.add_fact(asked, kind, value)
  fact = copy tree.facts[tree.facts.size - 1]
  undone = separate(edit tree, person)
  if undone.unions().all(union => union.whole != holder) { return true }

  layout = lay_out(tree)
  layout.index.unassigned.facts.has(fact)
    and layout.sheets.all((_, sheet) => not sheet.facts.has(fact))
}

// The same, for a relationship that's added to the merged person or to a collapsed family.
pub fn added_relationship_waits(take tree: Tree, asked: Tie, person: PersonId) -> Bool {
  claim if succeeds { result }

  ends: List<Id> = [tree.find(asked.person), tree.find(asked.family)]
  _ = tree.relate(asked)
  added = copy tree.relationships[tree.relationships.size - 1]
  undone = separate(edit tree, person)
  if undone.unions().all(union => not ends.has(union.whole)) { return true }

  layout = lay_out(tree)
  layout.index.unassigned.relationships.has(added)
    and layout.sheets.all(
      (_, sheet) => sheet.relationships.all(link => link.origin != added.origin)
    )
}

// A merge that stands is either separated, or the refusal names a later one that stands. So the
// refusals can't lead round in a circle, or to a dead end.
pub fn refusals_lead_onward(take tree: Tree, person: PersonId) -> Bool {
  proved require is_sound(tree) and stands(tree.history.merges, person)
  claim result

  proof merged_person_has_holder(tree.history, tree.issued, person)
  _ = separate(edit tree, person) catch refusal {
    (:part_of(_, later) | :built_on(_, later)) = refusal else return false
    return later.number > person.number
      and tree.history.merges.any(made => made.people.whole == later)
  }

  true
}

proof fn merged_person_has_holder(history: History, issued: Issued, person: PersonId) {
  require is_sound_history(history, issued) and stands(history.merges, person)
  claim issued.has(person)
  claim history.holder(person) is some(holder)
    and (holder == person or (holder.number > person.number and stands(history.merges, holder)))

  standing_members(history.merges)
  follow_goes_to_the_end(standing(history.merges), person)
}
