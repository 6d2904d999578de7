// Adds a GEDCOM file's contents to a tree, as new records.
import ./ancestry { Tie }
import ./gedcom/records { Contents, Finding }
import ./ids { Id, Issued }
import ./refusals { Refusal }
import ./soundness { is_sound }
import ./tree { Fact, Relationship, Tree }

// A refusal may leave some of it added, so the tree mustn't be saved after one.
pub fn add(edit tree: Tree, contents: Contents) {
  proved require contents.is_closed()
  claim tree.history == old tree.history and tree.revisions == old tree.revisions
  claim if succeeds and is_sound(old tree) { is_sound(tree) }
  claim if succeeds {
    tree.issued.people == old tree.issued.people + contents.issued.people
      and tree.issued.families == old tree.issued.families + contents.issued.families
      and gains_facts(old tree.facts, tree.facts, contents.facts, old tree.issued)
      and gains_ties(old tree.relationships, tree.relationships, contents.ties, old tree.issued)
  }

  before = copy tree.issued
  tree.issued.people += contents.issued.people
  tree.issued.families += contents.issued.families

  for found in contents.facts {
    tree.check_room(:fact)
    tree.facts.push(Fact {
      id: tree.issued.next(:fact),
      kind: found.statement.kind,
      value: found.statement.value,
      origin: renumbered(found.owner, before),
    })
  }

  for at, tie in contents.ties {
    invariant tree.issued.relationships == before.relationships + at

    tree.check_room(:relationship)
    origin = Tie {
      ..tie,
      person: renumbered(tie.person, before),
      family: renumbered(tie.family, before),
    }

    tree.relationships.push(Relationship { id: tree.issued.next(:relationship), origin })
  }

  // These are checked once, since `relate` would go through the whole tree for each relationship.
  ties = tree.ties()
  if ancestry.find_third_partner(ties) is some(family) {
    fail Refusal.third_partner_in_file(label(contents, family, before))
  }

  if ancestry.find_loop(ties) is some(ring) {
    fail Refusal.loop_in_file(ring.map(person => label(contents, person, before)))
  }
}

// The tree's id for one of the file's records.
fn renumbered(record: Id, before: Issued) -> Id {
  Id { ..record, number: before.count(record.kind) + record.number }
}

fn label(contents: Contents, record: Id, before: Issued) -> Text {
  contents.labels[Id { ..record, number: record.number - before.count(record.kind) }]
}

// `id` is as far past the ids that had been given out as `own` is into the file's.
spec fn is_shifted(id: Id, own: Id, before: Issued) -> Bool {
  id.kind == own.kind and id.number == before.count(own.kind) + own.number
}

// The old facts are as they were, and the file's follow them in order, on new records.
pub spec fn gains_facts(was: [Fact], now: [Fact], findings: [Finding], before: Issued) -> Bool {
  now.size == was.size + findings.size and now[..was.size] == was and every at, fact in now {
    if at >= was.size {
      found = findings[at - was.size]
      fact.id.number == before.facts + at - was.size + 1
        and fact.kind == found.statement.kind
        and fact.value == found.statement.value
        and is_shifted(fact.origin, found.owner, before)
    }
  }
}

// The same, for relationships.
pub spec fn gains_ties(
  was: [Relationship],
  now: [Relationship],
  ties: [Tie],
  before: Issued,
) -> Bool {
  now.size == was.size + ties.size and now[..was.size] == was and every at, each in now {
    if at >= was.size {
      tie = ties[at - was.size]
      each.id.number == before.relationships + at - was.size + 1
        and each.origin.role == tie.role
        and is_shifted(each.origin.person, tie.person, before)
        and is_shifted(each.origin.family, tie.family, before)
    }
  }
}
