// The short names by which volunteers and files refer to things, such as P12 for a person.

pub table Kind | letter: Str {
  person       | "P"
  family       | "F"
  fact         | "N"
  relationship | "R"
}

pub type Number = Size where it >= 1

pub data Id { kind: Kind, number: Number }

pub type PersonId = Id where it.kind == :person, "has to be a person, such as P1"
pub type FamilyId = Id where it.kind == :family, "has to be a family, such as F1"
pub type FactId = Id where it.kind == :fact, "has to be a fact, such as N1"
pub type RelationshipId = Id where it.kind == :relationship, "has to be a relationship, such as R1"

// A record is a person or a family: something that has a file, and can have facts.
pub type RecordId = Id where it.kind is :person | :family, "has to be a person or a family"

// An item is what a record holds.
pub type ItemId = Id where it.kind is :fact | :relationship, "has to be a fact or a relationship"

pub Id is Shown {
  fn text(self) -> Text { "{@kind.letter}{@number}" }
}

pub Id is FromText {
  misfit = "has to be an id, such as P1"

  fn read(text: Str) -> Id? {
    kind = try Kind.all.first_where(kind => text.starts_with(kind.letter))
    digits = try text.strip_prefix(kind.letter)
    if digits.starts_with("0") { return none }  // One spelling for each id, and so one file name.
    Id { kind, number: try Number.of(try digits.parse_digits(10)) }
  }
}

// Lists ids as in "P1, P2 and P3".
pub fn listed(ids: [Id], conjunction: Str = "and") -> Text {
  words = ids.map(id => "{id}")
  if words.size < 2 { return words.join("") }
  "{words[..words.size - 1].join(", ")} {conjunction} {words[words.size - 1]}"
}

// How many ids of each kind have been given out. None is ever given out twice.
pub data Issued { people: Size = 0, families: Size = 0, facts: Size = 0, relationships: Size = 0 }

pub fn Issued.count(self, kind: Kind) -> Size {
  match kind {
    :person => @people
    :family => @families
    :fact => @facts
    :relationship => @relationships
  }
}

pub fn Issued.has(self, id: Id) -> Bool { id.number <= @count(id.kind) }

const max_number = 1 << 56  // The largest Size.

pub fn Issued.has_room(self, kind: Kind) -> Bool { @count(kind) < max_number }

pub fn Issued.next(edit self, kind: Kind) -> Id {
  claim result.kind == kind and @has(result) and not (old self).has(result)

  match kind {
    :person => @people += 1
    :family => @families += 1
    :fact => @facts += 1
    :relationship => @relationships += 1
  }

  Id { kind, number: @count(kind) }
}

test "an id reads back from its text" (id: Id) { expect Id.read("{id}") == id }

test "other text isn't an id" {
  expect Id.read(each("", "P", "P0", "P01", "P-1", "P+1", "X1", "P1 ", "P99999999999999999999"))
    is none
}
