// How a tree is spread over files: a sheet for each person and family, and one index.
import json { Json }
import ./ancestry { Tie }
import ./assigning { Unassigned }
import ./history { History, Whereabouts }
import ./ids { Id, Issued, Kind, RelationshipId }
import ./tree { Fact, Relationship, Tree }

// A relationship, as it's written in the sheets of both `now.person` and `now.family`.
pub data Link { id: RelationshipId, now: Tie, origin: Tie }

pub data Sheet { facts: List<Fact> = [], relationships: List<Link> = [] }

pub data Index { issued: Issued, history: History, unassigned: Unassigned }

pub Sheet is Json { is_saved = true }
pub Index is Json { is_saved = true }

pub data Layout { index: Index, sheets: Map<Id, Sheet> }

pub const record_kinds: List<Kind> = [:person, :family]

pub fn lay_out(tree: Tree) -> Layout {
  whereabouts = Whereabouts(tree.history)
  var sheets = blank_sheets(tree.issued, whereabouts)
  for fact in tree.facts {
    if whereabouts.holder(fact.origin) is some(holder) { sheets[holder].facts.push(fact) }
  }

  for relationship in tree.relationships {
    now = whereabouts.current(relationship.origin) else continue
    write_link(edit sheets, Link { id: relationship.id, now, origin: relationship.origin })
  }

  index = Index {
    issued: tree.issued,
    history: tree.history,
    unassigned: assigning.unassigned(tree),
  }

  Layout { index, sheets }
}

// A record has a sheet unless it has been merged into another, or separated.
fn blank_sheets(issued: Issued, whereabouts: Whereabouts) -> Map<Id, Sheet> {
  var sheets = Map<Id, Sheet>()
  for kind in record_kinds {
    for number in 1..=issued.count(kind) {
      record = Id { kind, number }
      if whereabouts.holder(record) == record { sheets[record] = Sheet {} }
    }
  }

  sheets
}

fn write_link(edit sheets: Map<Id, Sheet>, link: Link) {
  sheets[link.now.person].relationships.push(link)
  sheets[link.now.family].relationships.push(link)
}

// Undoes `lay_out`. It trusts the people's sheets, and the audit compares the rest with them.
pub fn Layout.gather(self) -> Tree {
  var facts = copy @index.unassigned.facts
  var relationships = copy @index.unassigned.relationships
  for record, sheet in @sheets {
    facts.extend(sheet.facts)
    if record.kind != :person { continue }
    for link in sheet.relationships {
      relationships.push(Relationship { id: link.id, origin: link.origin })
    }
  }

  facts.sort_by_int(fact => fact.id.number)
  relationships.sort_by_int(relationship => relationship.id.number)
  Tree { issued: @index.issued, history: @index.history, facts, relationships }
}
