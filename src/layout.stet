// How a tree is spread over files: a sheet for each person and family, and one index.
import json { Json }
import ./ancestry { Tie }
import ./assigning { Unassigned }
import ./history { History, Whereabouts }
import ./ids { Id, Issued, Kind, RelationshipId }
import ./tree { Fact, Relationship, Tree }

// A relationship, as it's written in the sheets of both `now.person` and `now.family`.
pub data Link { id: RelationshipId, now: Tie, origin: Tie }

pub data Sheet { facts: List<Fact> = [], relationships: List<Link> = [] }

pub data Index { issued: Issued, history: History, unassigned: Unassigned }

pub Sheet is Json { is_saved = true }
pub Index is Json { is_saved = true }

pub data Layout { index: Index, sheets: Map<Id, Sheet> }

pub const record_kinds: List<Kind> = [:person, :family]

spec fn has_link(sheets: Map<Id, Sheet>, record: Id, link: Link) -> Bool {
  sheets.has(record) and sheets[record].relationships.has(link)
}

spec fn has_fact(sheets: Map<Id, Sheet>, record: Id, fact: Fact) -> Bool {
  sheets.has(record) and sheets[record].facts.has(fact)
}

spec fn has_no_links(sheets: Map<Id, Sheet>) -> Bool {
  every _, sheet in sheets { sheet.relationships.is_empty() }
}

spec fn keeps_facts(before: Map<Id, Sheet>, after: Map<Id, Sheet>) -> Bool {
  every record: Id {
    if before.has(record) {
      after.has(record) and after[record].facts == before[record].facts
    }
  }
}

// Every relationship points to a person and a family that have sheets, and is in both of those.
spec fn is_linked_at_both_ends(sheets: Map<Id, Sheet>) -> Bool {
  every _, sheet in sheets {
    every link in sheet.relationships {
      has_link(sheets, link.now.person, link) and has_link(sheets, link.now.family, link)
    }
  }
}

spec fn is_fact_filed(sheets: Map<Id, Sheet>, whereabouts: Whereabouts, fact: Fact) -> Bool {
  whereabouts.holder(fact.origin) is some(holder) and has_fact(sheets, holder, fact)
}

spec fn is_relationship_filed(
  sheets: Map<Id, Sheet>,
  whereabouts: Whereabouts,
  each: Relationship,
) -> Bool {
  whereabouts.current(each.origin) is some(now)
    and has_link(sheets, now.person, Link { id: each.id, now, origin: each.origin })
}

pub fn lay_out(tree: Tree) -> Layout {
  claim is_linked_at_both_ends(result.sheets)

  // Nothing is lost: it's in its holder's sheet, with its origin, or else it waits to be assigned.
  claim every fact in tree.facts {
    is_fact_filed(result.sheets, Whereabouts(tree.history), fact)
      or result.index.unassigned.facts.has(fact)
  }

  claim every each in tree.relationships {
    is_relationship_filed(result.sheets, Whereabouts(tree.history), each)
      or result.index.unassigned.relationships.has(each)
  }

  whereabouts = Whereabouts(tree.history)
  var sheets = blank_sheets(tree.issued, whereabouts)
  write_facts(edit sheets, whereabouts, tree.facts)
  write_relationships(edit sheets, whereabouts, tree.relationships)

  index = Index {
    issued: tree.issued,
    history: tree.history,
    unassigned: assigning.unassigned(tree),
  }

  Layout { index, sheets }
}

// A record has a sheet unless it has been merged into another, or separated.
fn blank_sheets(issued: Issued, whereabouts: Whereabouts) -> Map<Id, Sheet> {
  claim has_no_links(result)

  var sheets = Map<Id, Sheet>()
  for kind in record_kinds {
    for number in 1..=issued.count(kind) {
      record = Id { kind, number }
      if whereabouts.holder(record) == record { sheets[record] = Sheet {} }
    }
  }

  sheets
}

fn write_facts(edit sheets: Map<Id, Sheet>, whereabouts: Whereabouts, facts: [Fact]) {
  proved require has_no_links(sheets)
  claim has_no_links(sheets)
  claim every fact in facts {
    whereabouts.holder(fact.origin) is none or is_fact_filed(sheets, whereabouts, fact)
  }

  for at, fact in facts {
    invariant has_no_links(sheets)
    invariant every done in facts[..at] {
      whereabouts.holder(done.origin) is none or is_fact_filed(sheets, whereabouts, done)
    }

    if whereabouts.holder(fact.origin) is some(holder) { sheets[holder].facts.push(fact) }
  }
}

fn write_relationships(
  edit sheets: Map<Id, Sheet>,
  whereabouts: Whereabouts,
  relationships: [Relationship],
) {
  proved require has_no_links(sheets)
  claim is_linked_at_both_ends(sheets) and keeps_facts(old sheets, sheets)
  claim every each in relationships {
    whereabouts.current(each.origin) is none or is_relationship_filed(sheets, whereabouts, each)
  }

  for each in relationships {
    now = whereabouts.current(each.origin) else continue
    write_link(edit sheets, Link { id: each.id, now, origin: each.origin })
  }
}

fn write_link(edit sheets: Map<Id, Sheet>, link: Link) {
  claim if is_linked_at_both_ends(old sheets) { is_linked_at_both_ends(sheets) }
  claim has_link(sheets, link.now.person, link) and keeps_facts(old sheets, sheets)
  claim every record: Id {
    every other: Link {
      if has_link(old sheets, record, other) { has_link(sheets, record, other) }
    }
  }

  sheets[link.now.person].relationships.push(link)
  sheets[link.now.family].relationships.push(link)
}

// Undoes `lay_out`. It trusts the people's sheets, and the audit compares the rest with them.
pub fn Layout.gather(self) -> Tree {
  var facts = copy @index.unassigned.facts
  var relationships = copy @index.unassigned.relationships
  for record, sheet in @sheets {
    facts.extend(sheet.facts)
    if record.kind != :person { continue }
    for link in sheet.relationships {
      relationships.push(Relationship { id: link.id, origin: link.origin })
    }
  }

  facts.sort_by_int(fact => fact.id.number)
  relationships.sort_by_int(relationship => relationship.id.number)
  Tree { issued: @index.issued, history: @index.history, facts, relationships }
}
