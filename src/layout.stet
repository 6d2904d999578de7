// How a tree is spread over files: a sheet for each person and family, and one index.
import json { Json }
import ./ancestry { Tie }
import ./assigning { Unassigned }
import ./history { History, Whereabouts }
import ./ids { Id, Issued, Kind, RelationshipId }
import ./revisions { Revisions }
import ./tree { Fact, Relationship, Tree }

// A relationship, as it's written in the sheets of both `now.person` and `now.family`.
pub data Link { id: RelationshipId, now: Tie, origin: Tie }

pub data Sheet { facts: List<Fact> = [], relationships: List<Link> = [] }

pub data Index {
  issued: Issued,
  history: History,
  unassigned: Unassigned,
  revisions: Revisions = Revisions {},  // An older version didn't keep these.
  dropped: List<Fact> = [],             // These are repeats, which a separation will need again.
}

pub Sheet is Json { is_saved = true }
pub Index is Json { is_saved = true }

pub data Layout { index: Index, sheets: Map<Id, Sheet> }

pub const record_kinds: List<Kind> = [:person, :family]

spec fn has_link(sheets: Map<Id, Sheet>, record: Id, link: Link) -> Bool {
  sheets.has(record) and sheets[record].relationships.has(link)
}

spec fn has_fact(sheets: Map<Id, Sheet>, record: Id, fact: Fact) -> Bool {
  sheets.has(record) and sheets[record].facts.has(fact)
}

// Every relationship points to a person and a family that have sheets, and is in both of those.
spec fn is_linked_at_both_ends(sheets: Map<Id, Sheet>) -> Bool {
  every _, sheet in sheets {
    every link in sheet.relationships {
      has_link(sheets, link.now.person, link) and has_link(sheets, link.now.family, link)
    }
  }
}

// A record has a sheet unless it has been merged into another, or separated.
pub spec fn has_sheet(tree: Tree, record: Id) -> Bool {
  record.kind is :person | :family
    and tree.issued.has(record)
    and tree.history.holder(record) == record
}

pub spec fn facts_held(history: History, facts: [Fact], record: Id) -> List<Fact> {
  facts.filter(fact => history.holder(fact.origin) == record and not history.has_dropped(fact.id))
}

spec fn link_for(history: History, each: Relationship) -> Link? {
  Link { id: each.id, now: try history.current(each.origin), origin: each.origin }
}

pub spec fn links_held(history: History, relationships: [Relationship], record: Id) -> List<Link> {
  relationships
    .filter_map(each => link_for(history, each))
    .filter(link => link.now.person == record or link.now.family == record)
}

pub fn lay_out(tree: Tree) -> Layout {
  // Each record has a sheet with just what it holds, and the index has just what nobody does.
  claim every record: Id { result.sheets.has(record) == has_sheet(tree, record) }
  claim every record, sheet in result.sheets {
    sheet.facts == facts_held(tree.history, tree.facts, record)
      and sheet.relationships == links_held(tree.history, tree.relationships, record)
  }

  claim result.index.unassigned.is_all_that_waits_in(tree)
  claim result.index.dropped == tree.facts.filter(fact => tree.history.has_dropped(fact.id))
  claim result.index.issued == tree.issued and result.index.history == tree.history
  claim result.index.revisions == tree.revisions

  claim is_linked_at_both_ends(result.sheets)

  // Nothing is lost: it's in its holder's sheet, with its origin, or else the index keeps it.
  claim every fact in tree.facts {
    (tree.history.holder(fact.origin) is some(holder) and has_fact(result.sheets, holder, fact))
      or result.index.unassigned.facts.has(fact)
      or result.index.dropped.has(fact)
  }

  claim every each in tree.relationships {
    (link_for(tree.history, each) is some(link) and has_link(result.sheets, link.now.person, link))
      or result.index.unassigned.relationships.has(each)
  }

  whereabouts = Whereabouts(tree.history)
  dropped = tree.history.dropped()
  var sheets = blank_sheets(tree, whereabouts)
  write_facts(edit sheets, tree, whereabouts, dropped)
  write_relationships(edit sheets, tree, whereabouts)

  prove every record, sheet in sheets {
    every link in sheet.relationships {
      has_link(sheets, link.now.person, link) and has_link(sheets, link.now.family, link)
    }
  } by {
    links_are_held_by_their_ends(tree.history, tree.relationships, record)
  }

  index = Index {
    issued: tree.issued,
    history: tree.history,
    unassigned: assigning.unassigned(tree),
    revisions: tree.revisions,
    dropped: tree.facts.filter(fact => dropped.has(fact.id)),
  }

  Layout { index, sheets }
}

fn blank_sheets(tree: Tree, whereabouts: Whereabouts) -> Map<Id, Sheet> {
  proved require whereabouts.agrees_with(tree.history)
  claim every record: Id { result.has(record) == has_sheet(tree, record) }
  claim every _, sheet in result { sheet == Sheet {} }

  var sheets = Map<Id, Sheet>()
  for done, kind in record_kinds {
    for before in 0..tree.issued.count(kind) {
      invariant every record: Id {
        sheets.has(record)
          == (has_sheet(tree, record)
            and (record_kinds[..done].has(record.kind)
              or (record.kind == kind and record.number <= before)))
      }

      record = Id { kind, number: before + 1 }
      if whereabouts.holder(record) == record { sheets[record] = Sheet {} }
    }
  }

  sheets
}

fn write_facts(
  edit sheets: Map<Id, Sheet>,
  tree: Tree,
  whereabouts: Whereabouts,
  dropped: Set<Id>,
) {
  proved require whereabouts.agrees_with(tree.history)
  proved require every fact: Id { dropped.has(fact) == tree.history.has_dropped(fact) }
  proved require every _, sheet in sheets { sheet == Sheet {} }
  claim every record: Id { sheets.has(record) == (old sheets).has(record) }
  claim every fact in tree.facts {
    if tree.history.holder(fact.origin) is some(holder) {
      sheets.has(holder) or dropped.has(fact.id)
    }
  }

  claim every record, sheet in sheets {
    sheet.facts == facts_held(tree.history, tree.facts, record) and sheet.relationships.is_empty()
  }

  for at, fact in tree.facts {
    invariant every record: Id { sheets.has(record) == (old sheets).has(record) }
    invariant every done in tree.facts[..at] {
      if tree.history.holder(done.origin) is some(holder) {
        sheets.has(holder) or dropped.has(done.id)
      }
    }

    invariant every record, sheet in sheets {
      sheet.facts == facts_held(tree.history, tree.facts[..at], record)
        and sheet.relationships.is_empty()
    }

    if dropped.has(fact.id) { continue }
    if whereabouts.holder(fact.origin) is some(holder) { sheets[holder].facts.push(fact) }
  }
}

fn write_relationships(edit sheets: Map<Id, Sheet>, tree: Tree, whereabouts: Whereabouts) {
  proved require whereabouts.agrees_with(tree.history)
  proved require every _, sheet in sheets { sheet.relationships.is_empty() }
  claim keeps_facts(old sheets, sheets)
  claim every each in tree.relationships {
    if tree.history.current(each.origin) is some(now) {
      sheets.has(now.person) and sheets.has(now.family)
    }
  }

  claim every record, sheet in sheets {
    sheet.relationships == links_held(tree.history, tree.relationships, record)
  }

  for at, each in tree.relationships {
    invariant keeps_facts(old sheets, sheets)
    invariant every done in tree.relationships[..at] {
      if tree.history.current(done.origin) is some(now) {
        sheets.has(now.person) and sheets.has(now.family)
      }
    }

    invariant every record, sheet in sheets {
      sheet.relationships == links_held(tree.history, tree.relationships[..at], record)
    }

    now = whereabouts.current(each.origin) else continue
    link = Link { id: each.id, now, origin: each.origin }
    sheets[now.person].relationships.push(link)
    sheets[now.family].relationships.push(link)
  }
}

proof fn links_are_held_by_their_ends(history: History, relationships: [Relationship], record: Id) {
  claim every link in links_held(history, relationships, record) {
    links_held(history, relationships, link.now.person).has(link)
      and links_held(history, relationships, link.now.family).has(link)
      and any each in relationships { history.current(each.origin) == link.now }
  }
}

spec fn keeps_facts(before: Map<Id, Sheet>, after: Map<Id, Sheet>) -> Bool {
  every record: Id { after.get(record)?.facts == before.get(record)?.facts }
}

// Undoes `lay_out`. It trusts the people's sheets, and the audit compares the rest with them.
pub fn Layout.gather(self) -> Tree {
  // Nothing in the index is lost, which the audit's comparison of the sheets wouldn't notice.
  claim result.issued == @index.issued and result.history == @index.history
  claim result.revisions == @index.revisions
  claim every fact in @index.unassigned.facts { result.facts.has(fact) }
  claim every fact in @index.dropped { result.facts.has(fact) }
  claim every each in @index.unassigned.relationships { result.relationships.has(each) }

  var facts = @index.unassigned.facts + @index.dropped
  var relationships = copy @index.unassigned.relationships
  for record, sheet in @sheets {
    facts.extend(sheet.facts)
    if record.kind != :person { continue }
    for link in sheet.relationships {
      relationships.push(Relationship { id: link.id, origin: link.origin })
    }
  }

  facts.sort_by_int(fact => fact.id.number)
  relationships.sort_by_int(relationship => relationship.id.number)
  Tree {
    issued: @index.issued,
    history: @index.history,
    facts,
    relationships,
    revisions: @index.revisions,
  }
}
