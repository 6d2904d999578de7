// Which records have been merged into which.
//
// A merge makes a new record that stands for its parts. It never rewrites the origin of a fact or a
// relationship, so the history alone says which record holds each of them now.
import ./ancestry { Tie }
import ./ids { FamilyId, Id, PersonId, RecordId }

// One record that was made out of several.
pub data Union { whole: RecordId, parts: List<Id> }

// Two people who became one, and the families that collapsed because of it.
pub data Merge {
  people: Union,
  families: List<Union>,

  // The people of the earlier merges that this one was built on when it was made, apart from the
  // parts of those or of its own. It's none in the files of an older version.
  built_on: List<Id>? = none,

  // The facts that it dropped as repeats. They're in no record's file for as long as it stands.
  dropped: List<Id> = [],
}

pub fn Merge.unions(self) -> List<Union> {
  claim result == unions_of(self)

  [@people] + @families
}

pub spec fn unions_of(merge: Merge) -> List<Union> { [merge.people] + merge.families }

// The record that this merge took `record` into, or else `record` itself.
pub fn Merge.holder(self, record: Id) -> Id {
  claim result == follow(unions_of(self), record)

  var holder: Id = if @people.parts.has(record) { @people.whole } else { record }
  for at, union in @families {
    invariant follow(@families[at..], holder) == follow(unions_of(self), record)

    if union.parts.has(holder) { holder = union.whole }
  }

  holder
}

pub fn Merge.is_built_on(self, person: Id) -> Bool {
  @built_on is some(earlier) and earlier.has(person)
}

pub spec fn stands(merges: [Merge], person: Id) -> Bool {
  merges.any(merge => merge.people.whole == person)
}

pub data History {
  merges: List<Merge> = [],     // The oldest comes first.
  separated: List<Union> = [],  // These wholes no longer exist.
}

// The unions of the merges that stand, in the order that they were made.
pub fn History.unions(self) -> List<Union> {
  claim result == standing(@merges)

  @merges.flat_map(merge => merge.unions())
}

pub spec fn standing(merges: [Merge]) -> List<Union> { merges.flat_map(merge => unions_of(merge)) }

pub fn History.has_dropped(self, fact: Id) -> Bool { @merges.any(merge => merge.dropped.has(fact)) }

pub fn History.dropped(self) -> Set<Id> {
  claim every fact: Id { result.has(fact) == @has_dropped(fact) }

  Set.of(@merges.flat_map(merge => merge.dropped))
}

// Where a record ends up when these unions are made, one after another.
pub spec fn follow(unions: [Union], record: Id) -> Id {
  claim result == record or any union in unions { union.whole == result }

  first = unions.first() else return record
  follow(unions[1..], if first.parts.has(record) { first.whole } else { record })
}

pub spec fn makes(unions: [Union], record: Id) -> Bool {
  unions.any(union => union.whole == record)
}

// The record that stands for `record` today, if any does.
pub spec fn History.holder(self, record: Id) -> Id? {
  if makes(@separated, record) { return none }
  follow(standing(@merges), record)
}

// A tie as it is today, if both of its ends have holders.
pub spec fn History.current(self, origin: Tie) -> Tie? {
  person = try PersonId.of(try @holder(origin.person))
  family = try FamilyId.of(try @holder(origin.family))
  Tie { person, role: origin.role, family }
}

// An index of a History, which answers where each record has gone.
pub type Whereabouts { holders: Map<Id, Id>, separated: Map<Id, List<Id>> }

pub spec fn Whereabouts.agrees_with(self, history: History) -> Bool {
  (every record: Id { @holder(record) == history.holder(record) })
    and every whole, parts in @separated {
      history.separated.any(union => union.whole == whole and union.parts == parts)
    }
}

pub fn Whereabouts.new(history: History) -> Whereabouts {
  claim result.agrees_with(history)

  unions = history.unions()
  var holders = Map<Id, Id>()
  for at, union in reverse unions {
    invariant every record: Id {
      (holders.get(record) else record) == follow(unions[at..], record)
    }

    holder = holders.get(union.whole) else union.whole
    spec later = holders
    for done, part in union.parts {
      invariant every record: Id {
        holders.get(record)
          == if union.parts[..done].has(record) { some(holder) } else { later.get(record) }
      }

      holders[part] = holder
    }
  }

  Whereabouts { holders, separated: Map.of(history.separated, union => (union.whole, union.parts)) }
}

// The record that stands for `record` today, which is itself unless it has been merged. There's
// none if it has been separated.
pub fn Whereabouts.holder(self, record: Id) -> Id? {
  if @separated.has(record) { return none }
  @holders.get(record) else record
}

// A tie as it is today, between the holders of its ends. There's none while either lacks a holder.
pub fn Whereabouts.current(self, origin: Tie) -> Tie? {
  Tie { ..origin, person: try @holder(origin.person), family: try @holder(origin.family) }
}

pub spec fn Whereabouts.was_part(self, record: Id) -> Bool {
  any _, parts in @separated { parts.has(record) }
}

// The records that a separated one has come apart into, through any number of separations. Any
// other record is its own heir.
pub fn Whereabouts.heirs(self, record: Id) -> List<Id> {
  claim every heir in result {
    @holder(heir) is not none and (heir == record or @was_part(heir))
  }

  var heirs = List<Id>(), to_visit: List<Id> = [record]
  while to_visit.pop() is some(next) {
    invariant every heir in heirs {
      @holder(heir) is not none and (heir == record or @was_part(heir))
    }

    invariant every each in to_visit { each == record or @was_part(each) }

    if @separated.get(next) is some(parts) {
      to_visit.append(parts.reversed())
    } else {
      heirs.push(next)
    }
  }

  heirs
}
