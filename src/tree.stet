// A whole family tree in memory, and the everyday edits to it.
import ./ancestry { Tie }
import ./history { History, Whereabouts }
import ./ids { FactId, FamilyId, Id, Issued, PersonId, RecordId, RelationshipId }
import ./refusals { Refusal }

pub const max_partners = 2
pub const name_kind = "name"  // A name is a fact like any other, so a person may have several.

pub type Words = Text where not it.is_blank(), "can't be blank"

// `origin` is the person or family that the fact was recorded for.
pub data Fact { id: FactId, kind: Words, value: Words, origin: RecordId }

// `origin` has the person and the family that the relationship was recorded between.
pub data Relationship { id: RelationshipId, origin: Tie }

pub data Tree {
  issued: Issued = Issued {},
  history: History = History {},
  facts: List<Fact> = [],
  relationships: List<Relationship> = [],
}

// Every relationship as it is today, apart from those that wait to be assigned.
pub fn Tree.ties(self) -> List<Tie> {
  whereabouts = Whereabouts(@history)
  @relationships.filter_map(relationship => whereabouts.current(relationship.origin))
}

// The record that a volunteer means by an id. One from before a merge leads to the merged record.
pub fn Tree.find(self, record: RecordId) -> RecordId {
  if not @issued.has(record) { fail Refusal.unknown(record) }
  whereabouts = Whereabouts(@history)
  whereabouts.holder(record) else fail Refusal.separated(record, whereabouts.heirs(record))
}

pub fn Tree.add_person(edit self, name: Words) -> PersonId {
  person = @issued.next(:person)
  id = @issued.next(:fact)
  @facts.push(Fact { id, kind: name_kind, value: name, origin: person })
  person
}

pub fn Tree.add_family(edit self) -> FamilyId { @issued.next(:family) }

pub fn Tree.add_fact(edit self, owner: RecordId, kind: Words, value: Words) -> FactId {
  origin = @find(owner)
  id = @issued.next(:fact)
  @facts.push(Fact { id, kind, value, origin })
  id
}

// Changes what a fact says, and keeps its origin.
pub fn Tree.correct(edit self, id: FactId, value: Words) {
  edit fact = @facts.first_where(fact => fact.id == id) else fail Refusal.unknown(id)
  fact.value = value
}

// Fails unless `tie` may be added to `ties`.
pub fn check_new_tie(take ties: List<Tie>, tie: Tie) {
  if ties.has(tie) { fail Refusal.already_recorded(tie) }
  ties.push(tie)

  if ancestry.count_partners(ties, tie.family) > max_partners {
    fail Refusal.third_partner(tie.family)
  }

  if ancestry.find_loop(ties) is some(ring) { fail Refusal.own_ancestor(ring) }
}

pub fn Tree.relate(edit self, tie: Tie) -> RelationshipId {
  origin = Tie { ..tie, person: @find(tie.person), family: @find(tie.family) }
  check_new_tie(@ties(), origin)
  id = @issued.next(:relationship)
  @relationships.push(Relationship { id, origin })
  id
}

// Removes a fact or a relationship.
pub fn Tree.remove(edit self, id: Id) {
  if @facts.find_where(fact => fact.id == id) is some(at) {
    _ = @facts.remove(at)
  } else if @relationships.find_where(relationship => relationship.id == id) is some(at) {
    _ = @relationships.remove(at)
  } else {
    fail Refusal.unknown(id)
  }
}
