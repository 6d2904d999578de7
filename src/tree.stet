// A whole family tree in memory, and the everyday edits to it.
import ./ancestry { Tie }
import ./history { History, Whereabouts }
import ./ids { FactId, FamilyId, Id, Issued, PersonId, RecordId, RelationshipId }
import ./refusals { Refusal }

pub const max_partners = 2
pub const name_kind = "name"  // A name is a fact like any other, so a person may have several.

pub type Words = Text where not it.is_blank(), "can't be blank"

// `origin` is the person or family that the fact was recorded for.
pub data Fact { id: FactId, kind: Words, value: Words, origin: RecordId }

// `origin` has the person and the family that the relationship was recorded between.
pub data Relationship { id: RelationshipId, origin: Tie }

pub data Tree {
  issued: Issued = Issued {},
  history: History = History {},
  facts: List<Fact> = [],
  relationships: List<Relationship> = [],
}

// Every relationship as it is today, apart from those that wait to be assigned.
pub fn Tree.ties(self) -> List<Tie> {
  claim result == @current_ties()

  whereabouts = Whereabouts(@history)
  @relationships.filter_map(relationship => whereabouts.current(relationship.origin))
}

pub spec fn Tree.current_ties(self) -> List<Tie> {
  @relationships.filter_map(relationship => @history.current(relationship.origin))
}

// The record that a volunteer means by an id. One from before a merge leads to the merged record.
pub fn Tree.find(self, record: RecordId) -> RecordId {
  claim succeeds == (@issued.has(record) and @history.holder(record) is not none)
  claim if succeeds { @history.holder(record) == result }

  if not @issued.has(record) { fail Refusal.unknown(record) }
  whereabouts = Whereabouts(@history)
  whereabouts.holder(record) else fail Refusal.separated(record, whereabouts.heirs(record))
}

pub fn Tree.add_person(edit self, name: Words) -> PersonId {
  claim @history == old @history and @relationships == old @relationships
  claim not (old @issued).has(result)
  claim @facts.last() is some(fact)
    and @facts == old @facts + [fact]
    and fact.kind == name_kind
    and fact.value == name
    and fact.origin == result

  person = @issued.next(:person)
  id = @issued.next(:fact)
  @facts.push(Fact { id, kind: name_kind, value: name, origin: person })
  person
}

pub fn Tree.add_family(edit self) -> FamilyId {
  claim self == Tree { ..old self, issued: @issued } and not (old @issued).has(result)

  @issued.next(:family)
}

pub fn Tree.add_fact(edit self, owner: RecordId, kind: Words, value: Words) -> FactId {
  claim @history == old @history and @relationships == old @relationships
  claim if fails { self == old self }
  claim if succeeds {
    @facts.last() is some(fact)
      and @facts == old @facts + [fact]
      and fact.id == result
      and fact.kind == kind
      and fact.value == value
      and @history.holder(owner) == fact.origin
  }

  origin = @find(owner)
  id = @issued.next(:fact)
  @facts.push(Fact { id, kind, value, origin })
  id
}

// Changes what a fact says, and keeps its origin.
pub fn Tree.correct(edit self, id: FactId, value: Words) {
  claim self == Tree { ..old self, facts: @facts }
  claim succeeds == any fact in old @facts { fact.id == id }
  claim if fails { @facts == old @facts }
  claim if succeeds {
    any at, was in old @facts {
      was.id == id and @facts == (old @facts).with_item_at(at, Fact { ..was, value })
    }
  }

  edit fact = @facts.first_where(fact => fact.id == id) else fail Refusal.unknown(id)
  fact.value = value
}

// Fails unless `tie` may be added to `ties`.
pub fn check_new_tie(take ties: List<Tie>, tie: Tie) {
  if ties.has(tie) { fail Refusal.already_recorded(tie) }
  ties.push(tie)

  if ancestry.count_partners(ties, tie.family) > max_partners {
    fail Refusal.third_partner(tie.family)
  }

  if ancestry.find_loop(ties) is some(ring) { fail Refusal.own_ancestor(ring) }
}

pub fn Tree.relate(edit self, tie: Tie) -> RelationshipId {
  claim @history == old @history and @facts == old @facts
  claim if fails { self == old self }
  claim if succeeds {
    @relationships.last() is some(added)
      and @relationships == old @relationships + [added]
      and added.id == result
      and @history.current(tie) == added.origin
  }

  origin = Tie { ..tie, person: @find(tie.person), family: @find(tie.family) }
  check_new_tie(@ties(), origin)
  id = @issued.next(:relationship)
  @relationships.push(Relationship { id, origin })
  id
}

spec fn Tree.has_item(self, id: Id) -> Bool {
  @facts.any(fact => fact.id == id) or @relationships.any(each => each.id == id)
}

// Removes a fact or a relationship.
pub fn Tree.remove(edit self, id: Id) {
  claim @history == old @history and @issued == old @issued
  claim succeeds == (old self).has_item(id)
  claim if fails { self == old self }
  claim if succeeds {
    (@relationships == old @relationships
        and any at, fact in old @facts { fact.id == id and @facts == (old @facts).without(at) })
      or (@facts == old @facts and any at, each in old @relationships {
        each.id == id and @relationships == (old @relationships).without(at)
      })
  }

  if @facts.find_where(fact => fact.id == id) is some(at) {
    _ = @facts.remove(at)
  } else if @relationships.find_where(relationship => relationship.id == id) is some(at) {
    _ = @relationships.remove(at)
  } else {
    fail Refusal.unknown(id)
  }
}
