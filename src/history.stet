// Which records have been merged into which.
//
// A merge makes a new record that stands for its parts. It never rewrites the origin of a fact or a
// relationship, so the history alone says which record holds each of them now.
import ./ancestry { Tie }
import ./ids { Id, RecordId }

// One record that was made out of several.
pub data Union { whole: RecordId, parts: List<Id> }

// Two people who became one, and the families that collapsed because of it.
pub data Merge {
  people: Union,
  families: List<Union>,

  // The people of the earlier merges that this one was built on when it was made, apart from the
  // parts of those or of its own. It's none in the files of an older version.
  built_on: List<Id>? = none,
}

pub fn Merge.unions(self) -> List<Union> { [@people] + @families }

pub fn Merge.is_built_on(self, person: Id) -> Bool {
  @built_on is some(earlier) and earlier.has(person)
}

pub data History {
  merges: List<Merge> = [],     // The oldest comes first.
  separated: List<Union> = [],  // These wholes no longer exist.
}

// The unions of the merges that stand, in the order that they were made.
pub fn History.unions(self) -> List<Union> { @merges.flat_map(merge => merge.unions()) }

// An index of a History, which answers where each record has gone.
pub type Whereabouts { holders: Map<Id, Id>, separated: Map<Id, List<Id>> }

pub fn Whereabouts.new(history: History) -> Whereabouts {
  var holders = Map<Id, Id>()
  for merge in reverse history.merges {
    for union in merge.unions() {
      holder = holders.get(union.whole) else union.whole
      for part in union.parts { holders[part] = holder }
    }
  }

  Whereabouts { holders, separated: Map.of(history.separated, union => (union.whole, union.parts)) }
}

// The record that stands for `record` today, which is itself unless it has been merged. There's
// none if it has been separated.
pub fn Whereabouts.holder(self, record: Id) -> Id? {
  if @separated.has(record) { return none }
  @holders.get(record) else record
}

// A tie as it is today, between the holders of its ends. There's none while either lacks a holder.
pub fn Whereabouts.current(self, origin: Tie) -> Tie? {
  Tie { ..origin, person: try @holder(origin.person), family: try @holder(origin.family) }
}

// The records that a separated one has come apart into, through any number of separations. Any
// other record is its own heir.
pub fn Whereabouts.heirs(self, record: Id) -> List<Id> {
  var heirs = List<Id>(), to_visit: List<Id> = [record]
  while to_visit.pop() is some(next) {
    if @separated.get(next) is some(parts) {
      to_visit.append(parts.reversed())
    } else {
      heirs.push(next)
    }
  }

  heirs
}
