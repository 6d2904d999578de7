// What was corrected or removed while merges stood. Such an edit outlasts the separation, which
// can't give the item back as it was, so what it said is kept here for a volunteer to check.
import ./history { History }
import ./ids { Id }
import ./tree { Fact, Relationship, Words }

// `now` is none if the fact was removed. `merges` has the people of the merges that list it.
pub data FactRevision { was: Fact, now: Words?, merges: List<Id> }

// A relationship can only be removed.
pub data RelationshipRevision { was: Relationship, merges: List<Id> }

// The oldest comes first. These are only ever added to, and a new one names only merges that stand,
// so a separated merge's list stays as it was.
pub data Revisions {
  facts: List<FactRevision> = [],
  relationships: List<RelationshipRevision> = [],
}

pub fn Revisions.note_fact(edit self, history: History, was: Fact, now: Words?) {
  merges = merges_over(history, [was.origin])
  if now != was.value and not merges.is_empty() { @facts.push(FactRevision { was, now, merges }) }
}

pub fn Revisions.note_relationship(edit self, history: History, was: Relationship) {
  merges = merges_over(history, [was.origin.person, was.origin.family])
  if not merges.is_empty() { @relationships.push(RelationshipRevision { was, merges }) }
}

// The people of the merges that took in an item whose origin has these ends. That leaves out an
// item that waits to be assigned, and one that was added since the merge.
fn merges_over(history: History, ends: [Id]) -> List<Id> {
  if history.separated.any(union => ends.has(union.whole)) { return [] }

  var people = List<Id>(), holders = copy ends
  for merge in history.merges {
    if holders.all(holder => merge.holder(holder) == holder) { continue }
    holders = holders.map(holder => merge.holder(holder))
    if not merge.unions().any(union => ends.has(union.whole)) { people.push(merge.people.whole) }
  }

  people
}

// What a merge lists: one revision for each item that isn't as it was, in the order of their ids.
pub fn Revisions.listed_for(self, person: Id) -> Revisions {
  var overall = Map<Id, FactRevision>()
  for revision in @facts {
    if revision.merges.has(person) {
      overall.get_or_insert(revision.was.id, revision).now = revision.now
    }
  }

  facts = overall.values().filter(each => each.now != each.was.value)
  relationships = @relationships.filter(each => each.merges.has(person))
  Revisions {
    facts: facts.sorted_by(each => each.was.id.number),
    relationships: relationships.sorted_by(each => each.was.id.number),
  }
}
