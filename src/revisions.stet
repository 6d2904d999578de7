// What was corrected or removed while merges stood. Such an edit outlasts the separation, which
// can't give the item back as it was, so what it said is kept here for a volunteer to check.
import ./history { History, Merge, follow, makes, standing, stands, unions_of }
import ./history_lemmas { follow_joined, standing_after_merge, standing_around }
import ./ids { Id }
import ./tree { Fact, Relationship, Words }

part proofs/revisions

// `now` is none if the fact was removed. `merges` has the people of the merges that list it.
pub data FactRevision { was: Fact, now: Words?, merges: List<Id> }

// A relationship can only be removed.
pub data RelationshipRevision { was: Relationship, merges: List<Id> }

// The oldest comes first. These are only ever added to, and a new one names only merges that stand,
// so a separated merge's list stays as it was.
pub data Revisions {
  facts: List<FactRevision> = [],
  relationships: List<RelationshipRevision> = [],
}

// Nothing has been lost or changed, and what's new is only for merges that stand.
pub spec fn Revisions.continues(self, earlier: Revisions, history: History) -> Bool {
  earlier.facts.size <= @facts.size
    and earlier.relationships.size <= @relationships.size
    and (every at, each in @facts {
      if at < earlier.facts.size {
        each == earlier.facts[at]
      } else {
        all_stand(history, each.merges)
      }
    })
    and every at, each in @relationships {
      if at < earlier.relationships.size {
        each == earlier.relationships[at]
      } else {
        all_stand(history, each.merges)
      }
    }
}

spec fn all_stand(history: History, people: [Id]) -> Bool {
  people.all(person => stands(history.merges, person))
}

// Separating the merge at this position would move an item with these ends to another file.
pub spec fn hands_back(history: History, at: Int, ends: [Id]) -> Bool {
  0 <= at < history.merges.size
    and ends.all(end => not makes(history.separated + unions_of(history.merges[at]), end))
    and ends.any(end => history.holder(end) != follow(standing(history.merges.without(at)), end))
}

// The latest revision of a fact is this one, for each merge that would hand that fact back.
pub spec fn Revisions.ends_with_fact(self, history: History, was: Fact, now: Words?) -> Bool {
  every at, merge in history.merges {
    if hands_back(history, at, [was.origin]) {
      @facts.last() is some(noted)
        and noted.was == was
        and noted.now == now
        and noted.merges.has(merge.people.whole)
    }
  }
}

pub spec fn Revisions.ends_with_relationship(self, history: History, was: Relationship) -> Bool {
  every at, merge in history.merges {
    if hands_back(history, at, [was.origin.person, was.origin.family]) {
      @relationships.last() is some(noted)
        and noted.was == was
        and noted.merges.has(merge.people.whole)
    }
  }
}

pub fn Revisions.note_fact(edit self, history: History, was: Fact, now: Words?) {
  claim @continues(old self, history)
  claim now == was.value or @ends_with_fact(history, was, now)

  merges = merges_over(history, [was.origin])
  if now != was.value and not merges.is_empty() { @facts.push(FactRevision { was, now, merges }) }
}

pub fn Revisions.note_relationship(edit self, history: History, was: Relationship) {
  claim @continues(old self, history)
  claim @ends_with_relationship(history, was)

  merges = merges_over(history, [was.origin.person, was.origin.family])
  if not merges.is_empty() { @relationships.push(RelationshipRevision { was, merges }) }
}

// The people of the merges that took in an item whose origin has these ends. That leaves out an
// item that waits to be assigned, and one that was added since the merge.
fn merges_over(history: History, ends: [Id]) -> List<Id> {
  claim all_stand(history, result)
  claim every at, merge in history.merges {
    if hands_back(history, at, ends) { result.has(merge.people.whole) }
  } by {
    handed_back_was_taken_in(history, at, ends)
  }

  if history.separated.any(union => ends.has(union.whole)) { return [] }

  var people = List<Id>(), holders = copy ends
  for at, merge in history.merges {
    invariant all_stand(history, people)
    invariant holders.size == ends.size
      and every i, end in ends { holders[i] == follow(standing(history.merges[..at]), end) }

    invariant every done in 0..at {
      if took_in(history.merges, done, ends) { people.has(history.merges[done].people.whole) }
    }

    prove every end in ends {
      follow(standing(history.merges[..at + 1]), end)
        == follow(unions_of(merge), follow(standing(history.merges[..at]), end))
    } by {
      follow_next_merge(history.merges, at, end)
    }

    if holders.all(holder => merge.holder(holder) == holder) { continue }
    holders = holders.map(holder => merge.holder(holder))
    if not merge.unions().any(union => ends.has(union.whole)) { people.push(merge.people.whole) }
  }

  people
}

// `overall` has what a fact said before its first revision under a merge, and after its last.
spec fn is_overall(overall: FactRevision, noted: [FactRevision], person: Id) -> Bool {
  own = noted.filter(each => each.was.id == overall.was.id and each.merges.has(person))
  own.size > 0 and own[0].was == overall.was and own[own.size - 1].now == overall.now
}

// What a merge lists: one revision for each item that isn't as it was, in the order of their ids.
pub fn Revisions.listed_for(self, person: Id) -> Revisions {
  claim every each in result.facts {
    is_overall(each, @facts, person) and each.now != each.was.value
  }

  claim every noted in @facts {
    if noted.merges.has(person) {
      any each: FactRevision {
        each.was.id == noted.was.id
          and is_overall(each, @facts, person)
          and (each.now == each.was.value or result.facts.has(each))
      }
    }
  }

  claim every each: RelationshipRevision {
    result.relationships.has(each) == (@relationships.has(each) and each.merges.has(person))
  }

  var overall = Map<Id, FactRevision>()
  for at, revision in @facts {
    invariant every id, each in overall {
      each.was.id == id and is_overall(each, @facts[..at], person)
    }

    invariant every done in @facts[..at] {
      if done.merges.has(person) { overall.has(done.was.id) }
    }

    if revision.merges.has(person) {
      overall.get_or_insert(revision.was.id, revision).now = revision.now
    }
  }

  facts = overall.values().filter(each => each.now != each.was.value)
  relationships = @relationships.filter(each => each.merges.has(person))
  Revisions {
    facts: facts.sorted_by(each => each.was.id.number),
    relationships: relationships.sorted_by(each => each.was.id.number),
  }
}
