// A whole family tree in memory, and the everyday edits to it.
import ./ancestry { Tie, fewer_ties_are_safe, has_couples_only, nobody_is_own_ancestor }
import ./history { History, Whereabouts, standing }
import ./history_lemmas { holder_is_current }
import ./ids { FactId, FamilyId, Id, Issued, Kind, PersonId, RecordId, RelationshipId }
import ./refusals { Refusal }
import ./revisions { Revisions }
import ./soundness { is_sound, is_sound_history, takes_in }

pub const max_partners = 2
pub const name_kind = "name"  // A name is a fact like any other, so a person may have several.

pub type Words = Text where not it.is_blank(), "can't be blank"

// `origin` is the person or family that the fact was recorded for.
pub data Fact { id: FactId, kind: Words, value: Words, origin: RecordId }

// `origin` has the person and the family that the relationship was recorded between.
pub data Relationship { id: RelationshipId, origin: Tie }

pub data Tree {
  issued: Issued = Issued {},
  history: History = History {},
  facts: List<Fact> = [],  // These include the repeats that merges have dropped.
  relationships: List<Relationship> = [],
  revisions: Revisions = Revisions {},
}

// Every relationship as it is today, apart from those that wait to be assigned.
pub fn Tree.ties(self) -> List<Tie> {
  claim result == @current_ties()

  whereabouts = Whereabouts(@history)
  @relationships.filter_map(relationship => whereabouts.current(relationship.origin))
}

pub spec fn Tree.current_ties(self) -> List<Tie> {
  @relationships.filter_map(relationship => @history.current(relationship.origin))
}

// The record that a volunteer means by an id. One from before a merge leads to the merged record.
pub fn Tree.find(self, record: RecordId) -> RecordId {
  claim succeeds == (@issued.has(record) and @history.holder(record) is not none)
  claim if succeeds { @history.holder(record) == result }
  claim if succeeds and is_sound_history(@history, @issued) {
    result.kind == record.kind
      and @issued.has(result)
      and @history.holder(result) == result
      and not takes_in(standing(@history.merges), result)
  } by {
    holder_is_current(@history, @issued, record)
  }

  if not @issued.has(record) { fail Refusal.unknown(record) }
  whereabouts = Whereabouts(@history)
  whereabouts.holder(record) else fail Refusal.separated(record, whereabouts.heirs(record))
}

// A count may have been raised by hand. The audit finds that for records, whose files are missing.
pub fn Tree.check_room(self, kind: Kind) {
  if not @issued.has_room(kind) { fail Refusal.no_ids_left(kind) }
}

pub fn Tree.add_person(edit self, name: Words) -> PersonId {
  claim if is_sound(old self) { is_sound(self) }
  claim @history == old @history and @relationships == old @relationships
  claim @revisions == old @revisions
  claim succeeds == (old @issued).has_room(:fact)
  claim if fails { self == old self }
  claim if succeeds { not (old @issued).has(result) }
  claim if succeeds {
    @facts.last() is some(fact)
      and @facts == old @facts + [fact]
      and fact.kind == name_kind
      and fact.value == name
      and fact.origin == result
  }

  @check_room(:fact)
  person = @issued.next(:person)
  id = @issued.next(:fact)
  @facts.push(Fact { id, kind: name_kind, value: name, origin: person })
  person
}

pub fn Tree.add_family(edit self) -> FamilyId {
  claim if is_sound(old self) { is_sound(self) }
  claim self == Tree { ..old self, issued: @issued } and not (old @issued).has(result)

  @issued.next(:family)
}

pub fn Tree.add_fact(edit self, owner: RecordId, kind: Words, value: Words) -> FactId {
  claim if is_sound(old self) { is_sound(self) }
  claim @history == old @history and @relationships == old @relationships
  claim @revisions == old @revisions
  claim if fails { self == old self }
  claim if succeeds {
    @facts.last() is some(fact)
      and @facts == old @facts + [fact]
      and fact.id == result
      and fact.kind == kind
      and fact.value == value
      and @history.holder(owner) == fact.origin
  }

  origin = @find(owner)
  @check_room(:fact)
  id = @issued.next(:fact)
  @facts.push(Fact { id, kind, value, origin })
  id
}

// Changes what a fact says, and keeps its origin.
pub fn Tree.correct(edit self, id: FactId, value: Words) {
  claim if is_sound(old self) { is_sound(self) }
  claim self == Tree { ..old self, facts: @facts, revisions: @revisions }
  claim succeeds == (not @history.has_dropped(id) and any fact in old @facts { fact.id == id })
  claim if fails { self == old self }
  claim if succeeds {
    any at, was in old @facts {
      was.id == id and @facts == (old @facts).with_item_at(at, Fact { ..was, value })
    }
  }

  claim @revisions.continues(old @revisions, @history)
  claim if succeeds
      and (old @facts).first_where(fact => fact.id == id) is some(was)
      and was.value != value {
    @revisions.ends_with_fact(@history, was, value)
  }

  if @history.has_dropped(id) { fail Refusal.dropped(id) }
  edit fact = @facts.first_where(fact => fact.id == id) else fail Refusal.unknown(id)
  @revisions.note_fact(@history, fact, value)
  fact.value = value
}

// Fails unless `tie` may be added to `ties`.
pub fn check_new_tie(take ties: List<Tie>, tie: Tie) {
  claim if succeeds { nobody_is_own_ancestor(old ties + [tie]) }
  claim if succeeds and has_couples_only(old ties) { has_couples_only(old ties + [tie]) }

  if ties.has(tie) { fail Refusal.already_recorded(tie) }
  ties.push(tie)

  if ancestry.count_partners(ties, tie.family) > max_partners {
    fail Refusal.third_partner(tie.family)
  }

  if ancestry.find_loop(ties) is some(ring) { fail Refusal.own_ancestor(ring) }
}

pub fn Tree.relate(edit self, tie: Tie) -> RelationshipId {
  claim if is_sound(old self) { is_sound(self) }
  claim @history == old @history and @facts == old @facts and @revisions == old @revisions
  claim if fails { self == old self }
  claim if succeeds {
    @relationships.last() is some(added)
      and @relationships == old @relationships + [added]
      and added.id == result
      and @history.current(tie) == added.origin
  }

  origin = Tie { ..tie, person: @find(tie.person), family: @find(tie.family) }
  check_new_tie(@ties(), origin)
  @check_room(:relationship)
  id = @issued.next(:relationship)
  @relationships.push(Relationship { id, origin })
  proof fewer_ties_are_safe((old self).current_ties() + [origin], @current_ties())
  id
}

spec fn Tree.has_item(self, id: Id) -> Bool {
  @facts.any(fact => fact.id == id) or @relationships.any(each => each.id == id)
}

// Removes a fact or a relationship.
pub fn Tree.remove(edit self, id: Id) {
  claim if is_sound(old self) { is_sound(self) }
  claim @history == old @history and @issued == old @issued
  claim succeeds == (not @history.has_dropped(id) and (old self).has_item(id))
  claim if fails { self == old self }
  claim if succeeds {
    (@relationships == old @relationships
        and any at, fact in old @facts { fact.id == id and @facts == (old @facts).without(at) })
      or (@facts == old @facts and any at, each in old @relationships {
        each.id == id and @relationships == (old @relationships).without(at)
      })
  }

  claim @revisions.continues(old @revisions, @history)
  claim if succeeds {
    if (old @facts).first_where(fact => fact.id == id) is some(was) {
      @revisions.ends_with_fact(@history, was, none)
    } else if (old @relationships).first_where(each => each.id == id) is some(was) {
      @revisions.ends_with_relationship(@history, was)
    }
  }

  if @history.has_dropped(id) { fail Refusal.dropped(id) }
  if @facts.find_where(fact => fact.id == id) is some(at) {
    @revisions.note_fact(@history, @facts.remove(at), none)
  } else if @relationships.find_where(relationship => relationship.id == id) is some(at) {
    @revisions.note_relationship(@history, @relationships.remove(at))
    proof fewer_ties_are_safe((old self).current_ties(), @current_ties())
  } else {
    fail Refusal.unknown(id)
  }
}
