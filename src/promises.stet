// Rules that span several commands. Nothing calls these functions: each runs some commands and
// says whether its rule held, and the prover shows that it always does.
import ./ancestry { Tie }
import ./assigning { Unassigned }
import ./gedcom/records { Contents }
import ./history { History, Merge, Whereabouts, standing, stands, unions_of }
import ./history_lemmas { follow_goes_to_the_end, follow_stays, standing_members }
import ./ids { FactId, Id, Issued, PersonId, RecordId, RelationshipId }
import ./importing
import ./layout { facts_held, has_sheet, lay_out, links_held }
import ./merging { Outcome, merge }
import ./revisions
import ./separating { separate }
import ./soundness { has_sound_items, is_sound, is_sound_history, takes_in }
import ./tree { Tree, Words }

part proofs/promises

// Separating an unedited merge undoes it.
pub fn separation_undoes_merge(before: Tree, first: PersonId, second: PersonId) -> Bool {
  claim if succeeds { result }

  var tree = copy before
  made = merge(edit tree, first, second).made
  _ = separate(edit tree, made.people.whole)
  tree.facts == before.facts
    and tree.relationships == before.relationships
    and tree.history.merges == before.history.merges
    and tree.history.separated == before.history.separated + made.unions()
}

// In a sound tree, that separation is never refused, and it brings back just the old sheets.
pub fn separation_restores_files(before: Tree, first: PersonId, second: PersonId) -> Bool {
  proved require is_sound(before)
  claim result

  var tree = copy before
  Outcome { made, .. } = merge(edit tree, first, second) catch _ { return true }
  proof new_merge_is_free(before, tree, made)
  _ = separate(edit tree, made.people.whole) catch _ { return false }

  prove keeps_holders(before, tree)
  prove every record: Id { has_sheet(tree, record) == has_sheet(before, record) }
  proof same_holders_file_alike(before, tree)
  (was, now) = (lay_out(before), lay_out(tree))
  prove now.index.unassigned.is_all_that_waits_in(before)
  now.sheets == was.sheets and now.index.unassigned == was.index.unassigned
}

// A fact that's added to a merged record, by any of its ids, is in nobody's file once that's
// separated, and waits to be assigned.
pub fn added_fact_waits(
  take tree: Tree,
  asked: RecordId,
  kind: Words,
  value: Words,
  person: PersonId,
) -> Bool {
  claim if succeeds { result }

  holder = tree.find(asked)
  _ = tree.add_fact(asked, kind, value)
  fact = copy tree.facts[tree.facts.size - 1]
  undone = separate(edit tree, person)
  if undone.unions().all(union => union.whole != holder) { return true }

  layout = lay_out(tree)
  layout.index.unassigned.facts.has(fact)
    and layout.sheets.all((_, sheet) => not sheet.facts.has(fact))
}

// The same, for a relationship that's added to the merged person or to a collapsed family.
pub fn added_relationship_waits(take tree: Tree, asked: Tie, person: PersonId) -> Bool {
  claim if succeeds { result }

  ends: List<Id> = [tree.find(asked.person), tree.find(asked.family)]
  _ = tree.relate(asked)
  added = copy tree.relationships[tree.relationships.size - 1]
  undone = separate(edit tree, person)
  if undone.unions().all(union => not ends.has(union.whole)) { return true }

  layout = lay_out(tree)
  layout.index.unassigned.relationships.has(added)
    and layout.sheets.all(
      (_, sheet) => sheet.relationships.all(link => link.origin != added.origin)
    )
}

// If a separation would have handed a fact to another record, but it was corrected or removed, then
// what it said has been kept for that merge.
pub fn revised_fact_is_kept(before: Tree, id: FactId, now: Words?, person: PersonId) -> Bool {
  claim if succeeds { result }

  was = before.facts.first_where(fact => fact.id == id) else return true
  var tree = copy before
  if now is some(value) { tree.correct(id, value) } else { tree.remove(id) }
  _ = separate(edit tree, person)

  owner = Whereabouts(tree.history).holder(was.origin) else return true
  now == was.value
    or Whereabouts(before.history).holder(was.origin) == owner
    or (tree.revisions.facts.last() is some(kept)
      and kept.was == was
      and kept.now == now
      and kept.merges.has(person))
}

// The same for a relationship, which is then in the separation's list.
pub fn removed_relationship_is_listed(before: Tree, id: RelationshipId, person: PersonId) -> Bool {
  claim if succeeds { result }

  was = before.relationships.first_where(each => each.id == id) else return true
  var tree = copy before
  tree.remove(id)
  prove tree.revisions.ends_with_relationship(before.history, was)
  _ = separate(edit tree, person)

  tie = Whereabouts(tree.history).current(was.origin) else return true
  if Whereabouts(before.history).current(was.origin) == tie { return true }

  prove tree.history.current(was.origin) == tie and before.history.current(was.origin) != tie
  prove any at, undone in before.history.merges {
    undone.people.whole == person
      and revisions.hands_back(before.history, at, [was.origin.person, was.origin.family])
  }

  prove tree.revisions.relationships.last() is some(kept)
    and kept.was == was
    and kept.merges.has(person)
  tree.revisions.listed_for(person).relationships.any(each => each.was == was)
}

// A merge that stands is either separated, or the refusal names a later one that stands. So the
// refusals can't lead round in a circle, or to a dead end.
pub fn refusals_lead_onward(take tree: Tree, person: PersonId) -> Bool {
  proved require is_sound(tree) and stands(tree.history.merges, person)
  claim result

  proof merged_person_has_holder(tree.history, tree.issued, person)
  _ = separate(edit tree, person) catch refusal {
    (:part_of(_, later) | :built_on(_, later)) = refusal else return false
    return later.number > person.number
      and tree.history.merges.any(made => made.people.whole == later)
  }

  true
}

// After an import, each record that had a file has just the same one, and the same items wait.
pub fn import_changes_no_record(before: Tree, contents: Contents) -> Bool {
  proved require is_sound(before) and contents.is_closed()
  claim if succeeds { result }

  var tree = copy before
  importing.add(edit tree, contents)
  proof new_items_are_filed_apart(before, tree)
  (was, now) = (lay_out(before), lay_out(tree))
  was.sheets.all((record, sheet) => now.sheets.get(record) == sheet)
    and now.index.unassigned == was.index.unassigned
}
