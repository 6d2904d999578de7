// Adds a GEDCOM file's contents to a tree, as new records.
import ./ancestry { Tie }
import ./gedcom/records { Contents }
import ./ids { Id, Issued }
import ./refusals { Refusal }
import ./tree { Fact, Relationship, Tree }

// A refusal may leave some of it added, so the tree mustn't be saved after one.
pub fn add(edit tree: Tree, contents: Contents) {
  before = copy tree.issued
  tree.issued.people += contents.issued.people
  tree.issued.families += contents.issued.families

  for found in contents.facts {
    tree.check_room(:fact)
    tree.facts.push(Fact {
      id: tree.issued.next(:fact),
      kind: found.statement.kind,
      value: found.statement.value,
      origin: renumbered(found.owner, before),
    })
  }

  for tie in contents.ties {
    tree.check_room(:relationship)
    origin = Tie {
      ..tie,
      person: renumbered(tie.person, before),
      family: renumbered(tie.family, before),
    }

    tree.relationships.push(Relationship { id: tree.issued.next(:relationship), origin })
  }

  // These are checked once, since `relate` would go through the whole tree for each relationship.
  ties = tree.ties()
  if ancestry.find_third_partner(ties) is some(family) {
    fail Refusal.third_partner_in_file(label(contents, family, before))
  }

  if ancestry.find_loop(ties) is some(ring) {
    fail Refusal.loop_in_file(ring.map(person => label(contents, person, before)))
  }
}

// The tree's id for one of the file's records.
fn renumbered(record: Id, before: Issued) -> Id {
  Id { ..record, number: before.count(record.kind) + record.number }
}

fn label(contents: Contents, record: Id, before: Issued) -> Text {
  contents.labels[Id { ..record, number: record.number - before.count(record.kind) }]
}
