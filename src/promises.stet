// Rules that span several commands. Nothing calls these functions: each runs some commands and
// says whether its rule held, and the prover shows that it always does.
import ./ancestry { Tie }
import ./ids { Id, PersonId, RecordId }
import ./layout { lay_out }
import ./merging { merge }
import ./separating { separate }
import ./tree { Tree, Words }

// Separating an unedited merge undoes it.
pub fn separation_undoes_merge(before: Tree, first: PersonId, second: PersonId) -> Bool {
  claim if succeeds { result }

  var tree = copy before
  made = merge(edit tree, first, second)
  _ = separate(edit tree, made.people.whole)
  tree.facts == before.facts
    and tree.relationships == before.relationships
    and tree.history.merges == before.history.merges
    and tree.history.separated == before.history.separated + made.unions()
}

// A fact that's added to a merged record, by any of its ids, is in nobody's file once that's
// separated, and waits to be assigned.
pub fn added_fact_waits(
  take tree: Tree,
  asked: RecordId,
  kind: Words,
  value: Words,
  person: PersonId,
) -> Bool {
  claim if succeeds { result }

  holder = tree.find(asked)
  _ = tree.add_fact(asked, kind, value)
  fact = copy tree.facts[tree.facts.size - 1]
  undone = separate(edit tree, person)
  if undone.unions().all(union => union.whole != holder) { return true }

  layout = lay_out(tree)
  layout.index.unassigned.facts.has(fact)
    and layout.sheets.all((_, sheet) => not sheet.facts.has(fact))
}

// The same, for a relationship that's added to the merged person or to a collapsed family.
pub fn added_relationship_waits(take tree: Tree, asked: Tie, person: PersonId) -> Bool {
  claim if succeeds { result }

  ends: List<Id> = [tree.find(asked.person), tree.find(asked.family)]
  _ = tree.relate(asked)
  added = copy tree.relationships[tree.relationships.size - 1]
  undone = separate(edit tree, person)
  if undone.unions().all(union => not ends.has(union.whole)) { return true }

  layout = lay_out(tree)
  layout.index.unassigned.relationships.has(added)
    and layout.sheets.all(
      (_, sheet) => sheet.relationships.all(link => link.origin != added.origin)
    )
}
