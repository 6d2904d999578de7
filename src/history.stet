// Which records have been merged into which.
//
// A merge makes a new record that stands for its parts. It never rewrites the origin of a fact or a
// relationship, so the history alone says which record holds each of them now.
import ./ancestry { Tie }
import ./ids { Id, RecordId }

// One record that was made out of several.
pub data Union { whole: RecordId, parts: List<Id> }

// Two people who became one, and the families that collapsed because of it.
pub data Merge { people: Union, families: List<Union> }

pub fn Merge.unions(self) -> List<Union> { [@people] + @families }

pub data History {
  merges: List<Merge> = [],  // The oldest comes first.
}

// An index of a History, which answers where each record has gone.
pub type Whereabouts { holders: Map<Id, Id> }

pub fn Whereabouts.new(history: History) -> Whereabouts {
  var holders = Map<Id, Id>()
  for merge in reverse history.merges {
    for union in merge.unions() {
      holder = holders.get(union.whole) else union.whole
      for part in union.parts { holders[part] = holder }
    }
  }

  Whereabouts { holders }
}

// The record that stands for `record` today, which is itself unless it has been merged.
pub fn Whereabouts.holder(self, record: Id) -> Id { @holders.get(record) else record }

// A tie as it is today, between the holders of its ends.
pub fn Whereabouts.current(self, origin: Tie) -> Tie {
  Tie { ..origin, person: @holder(origin.person), family: @holder(origin.family) }
}
