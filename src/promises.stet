// Rules that span several commands. Nothing calls these functions: each runs some commands and
// says whether its rule held, and the prover shows that it always does.
import ./ancestry { Tie }
import ./assigning { Unassigned }
import ./gedcom/records { Contents }
import ./history { History, Merge, Whereabouts, follow, makes, standing, stands, unions_of }
import ./history_lemmas {
  follow_goes_to_the_end, follow_joined, follow_stays, standing_after_merge, standing_members,
}
import ./ids { FactId, Id, Issued, PersonId, RecordId, RelationshipId }
import ./importing
import ./layout { facts_held, has_sheet, lay_out, links_held }
import ./merging { Outcome, drops_repeats, facts_joined, merge }
import ./revisions
import ./separating { separate }
import ./soundness { are_founded, has_sound_items, is_sound, is_sound_history, takes_in }
import ./tree { Fact, Tree, Words }

part proofs/promises

// Separating an unedited merge undoes it.
pub fn separation_undoes_merge(
  before: Tree,
  first: PersonId,
  second: PersonId,
  drop_repeats: Bool,
) -> Bool {
  claim if succeeds { result }

  var tree = copy before
  made = merge(edit tree, first, second, drop_repeats).made
  _ = separate(edit tree, made.people.whole)
  tree.facts == before.facts
    and tree.relationships == before.relationships
    and tree.history.merges == before.history.merges
    and tree.history.separated == before.history.separated + made.unions()
}

// In a sound tree, that separation is never refused, and it brings back just the old sheets.
pub fn separation_restores_files(
  before: Tree,
  first: PersonId,
  second: PersonId,
  drop_repeats: Bool,
) -> Bool {
  proved require is_sound(before)
  claim result

  var tree = copy before
  Outcome { made, .. } = merge(edit tree, first, second, drop_repeats) catch _ { return true }
  proof new_merge_is_free(before, tree, made)
  proof nothing_is_built_on_new_merge(before, made)
  _ = separate(edit tree, made.people.whole) catch _ { return false }

  prove keeps_holders(before, tree)
  prove every record: Id { has_sheet(tree, record) == has_sheet(before, record) }
  proof same_holders_file_alike(before, tree)
  (was, now) = (lay_out(before), lay_out(tree))
  prove now.index.unassigned.is_all_that_waits_in(before)
  now.sheets == was.sheets
    and now.index.unassigned == was.index.unassigned
    and now.index.dropped == was.index.dropped
}

fn read_alike(a: Fact, b: Fact) -> Bool { a.kind == b.kind and a.value == b.value }

// After a merge that drops repeats, no record that it made has the same fact twice, and every other
// has the facts that it had.
pub fn merge_leaves_no_repeat(before: Tree, first: PersonId, second: PersonId) -> Bool {
  proved require is_sound(before)
  claim if succeeds { result }

  var tree = copy before
  made = merge(edit tree, first, second, drop_repeats: true).made
  proof repeats_leave_their_files(before, tree, made)
  (was, now) = (lay_out(before), lay_out(tree))
  now.sheets.all((record, sheet) => {
    if made.unions().any(union => union.whole == record) {
      sheet.facts.all(a => sheet.facts.all(b => a == b or not read_alike(a, b)))
    } else {
      was.sheets.get(record)?.facts == sheet.facts
    }
  })
}

// Whatever a file said before that merge, the file that its id now leads to still says.
pub fn merge_keeps_every_different_fact(
  before: Tree,
  first: PersonId,
  second: PersonId,
  record: RecordId,
) -> Bool {
  proved require is_sound(before)
  claim if succeeds { result }

  var tree = copy before
  made = merge(edit tree, first, second, drop_repeats: true).made
  (was, now) = (lay_out(before), lay_out(tree))
  had = was.sheets.get(record) else return true
  proof one_of_each_stays(before, tree, made, record)
  holder = tree.find(record) catch _ { return false }
  sheet = now.sheets.get(holder) else return false
  had.facts.all(fact => sheet.facts.any(kept => read_alike(kept, fact)))
}

// A fact that's added to a merged record, by any of its ids, is in nobody's file once that's
// separated, and waits to be assigned.
pub fn added_fact_waits(
  take tree: Tree,
  asked: RecordId,
  kind: Words,
  value: Words,
  person: PersonId,
) -> Bool {
  claim if succeeds { result }

  holder = tree.find(asked)
  _ = tree.add_fact(asked, kind, value)
  fact = copy tree.facts[tree.facts.size - 1]
  undone = separate(edit tree, person)
  if undone.unions().all(union => union.whole != holder) { return true }

  layout = lay_out(tree)
  layout.index.unassigned.facts.has(fact)
    and layout.sheets.all((_, sheet) => not sheet.facts.has(fact))
}

// The same, for a relationship that's added to the merged person or to a collapsed family.
pub fn added_relationship_waits(take tree: Tree, asked: Tie, person: PersonId) -> Bool {
  claim if succeeds { result }

  ends: List<Id> = [tree.find(asked.person), tree.find(asked.family)]
  _ = tree.relate(asked)
  added = copy tree.relationships[tree.relationships.size - 1]
  undone = separate(edit tree, person)
  if undone.unions().all(union => not ends.has(union.whole)) { return true }

  layout = lay_out(tree)
  layout.index.unassigned.relationships.has(added)
    and layout.sheets.all(
      (_, sheet) => sheet.relationships.all(link => link.origin != added.origin)
    )
}

// If a separation would have handed a fact to another record, but it was corrected or removed, then
// what it said has been kept for that merge.
pub fn revised_fact_is_kept(before: Tree, id: FactId, now: Words?, person: PersonId) -> Bool {
  claim if succeeds { result }

  was = before.facts.first_where(fact => fact.id == id) else return true
  var tree = copy before
  if now is some(value) { tree.correct(id, value) } else { tree.remove(id) }
  _ = separate(edit tree, person)

  owner = Whereabouts(tree.history).holder(was.origin) else return true
  now == was.value
    or Whereabouts(before.history).holder(was.origin) == owner
    or (tree.revisions.facts.last() is some(kept)
      and kept.was == was
      and kept.now == now
      and kept.merges.has(person))
}

// The same for a relationship, which is then in the separation's list.
pub fn removed_relationship_is_listed(before: Tree, id: RelationshipId, person: PersonId) -> Bool {
  claim if succeeds { result }

  was = before.relationships.first_where(each => each.id == id) else return true
  var tree = copy before
  tree.remove(id)
  prove tree.revisions.ends_with_relationship(before.history, was)
  _ = separate(edit tree, person)

  tie = Whereabouts(tree.history).current(was.origin) else return true
  if Whereabouts(before.history).current(was.origin) == tie { return true }

  prove tree.history.current(was.origin) == tie and before.history.current(was.origin) != tie
  prove any at, undone in before.history.merges {
    undone.people.whole == person
      and revisions.hands_back(before.history, at, [was.origin.person, was.origin.family])
  }

  prove tree.revisions.relationships.last() is some(kept)
    and kept.was == was
    and kept.merges.has(person)
  tree.revisions.listed_for(person).relationships.any(each => each.was == was)
}

// A merge that stands is either separated, or the refusal names a later one that stands. So the
// refusals can't lead round in a circle, or to a dead end.
pub fn refusals_lead_onward(take tree: Tree, person: PersonId) -> Bool {
  proved require is_sound(tree) and stands(tree.history.merges, person)
  claim result

  proof merged_person_has_holder(tree.history, tree.issued, person)
  _ = separate(edit tree, person) catch refusal {
    (:part_of(_, later) | :built_on(_, later)) = refusal else return false
    return later.number > person.number
      and tree.history.merges.any(made => made.people.whole == later)
  }

  true
}

// After an import, each record that had a file has just the same one, and the same items wait.
pub fn import_changes_no_record(before: Tree, contents: Contents) -> Bool {
  proved require is_sound(before) and contents.is_closed()
  claim if succeeds { result }

  var tree = copy before
  importing.add(edit tree, contents)
  proof new_items_are_filed_apart(before, tree)
  (was, now) = (lay_out(before), lay_out(tree))
  was.sheets.all((record, sheet) => now.sheets.get(record) == sheet)
    and now.index.unassigned == was.index.unassigned
}
