// Makes two people one, along with the families that turn out to be the same.
import graph
import ./ancestry { Tie }
import ./foundations { Survey }
import ./history { Merge, Union, makes, stands, unions_of }
import ./ids { Id, Issued, PersonId }
import ./refusals { Refusal }
import ./soundness { is_sound, joins_people_and_families, takes_in }
import ./tree { Tree, max_partners }

data Members { partners: Set<Id> = Set(), children: Set<Id> = Set() }

fn members_by_family(ties: [Tie]) -> Map<Id, Members> {
  var families = Map<Id, Members>()
  for tie in ties {
    edit members = families.get_or_insert(tie.family, Members {})
    match tie.role {
      :partner => members.partners.add(tie.person)
      :child => members.children.add(tie.person)
    }
  }

  families
}

// Two unknown partners may be different people, so then it takes a shared child to tell.
fn are_alike(a: Members, b: Members) -> Bool {
  a.partners == b.partners and (a.partners.size == max_partners or a.children.has_any(b.children))
}

// Groups the families that a merge makes alike. Two that were alike already, as when a couple
// married twice, aren't joined for that reason.
fn collapsing(families: [Id], before: Map<Id, Members>, after: Map<Id, Members>) -> List<List<Id>> {
  claim every group in result {
    every family in group { families.has(family) }
  }

  var groups = graph.UnionFind.new()
  for at, a in families {
    for earlier, b in families[..at] {
      if are_alike(after[a], after[b]) and not are_alike(before[a], before[b]) {
        _ = groups.union(at, earlier)
      }
    }
  }

  var by_group = Map<Int, List<Id>>()
  for at, family in families {
    invariant every _, group in by_group {
      every each in group { families.has(each) }
    }

    by_group.get_or_insert(groups.find(at), []).push(family)
  }

  by_group.values().filter(group => group.size > 1)
}

// Returns the groups of families that collapse if two people are one, or says why they can't be.
fn consequences(ties: [Tie], first: PersonId, second: PersonId) -> List<List<Id>> {
  claim if succeeds {
    every group in result {
      every family in group { ties.any(tie => tie.family == family) }
    }
  }

  if first == second { fail Refusal.same_person(first) }

  joined = ties.map(tie => if tie.person == second { Tie { ..tie, person: first } } else { tie })
  if ancestry.find_loop(joined) is some(ring) { fail Refusal.own_ancestor(ring) }

  before = members_by_family(ties)
  after = members_by_family(joined)
  families = ancestry.families_of(joined, first).sorted_by(family => family.number)
  for family in families {
    partners = before[family].partners
    if partners.has(first) and partners.has(second) { fail Refusal.own_partner(family) }
  }

  collapsing(families, before, after)
}

pub fn merge(edit tree: Tree, first: PersonId, second: PersonId) -> Merge {
  claim tree.facts == old tree.facts and tree.relationships == old tree.relationships
  claim if fails { tree == old tree }
  claim tree.history.separated == old tree.history.separated
  claim if succeeds { tree.history.merges == old tree.history.merges + [result] }

  claim if succeeds {
    result.built_on is some(built_on) and every earlier in built_on {
      earlier.number < result.people.whole.number and stands(old tree.history.merges, earlier)
    }
  }

  // The records that it makes are new ones, and it gives out no other id.
  claim if succeeds {
    every id: Id {
      tree.issued.has(id) == ((old tree.issued).has(id) or makes(unions_of(result), id))
    }
  }

  claim if succeeds { joins_people_and_families(result) }
  claim if succeeds and is_sound(old tree) { not takes_in(unions_of(result), result.people.whole) }
  claim if succeeds { not (old tree.issued).has(result.people.whole) }
  claim if succeeds {
    every union in result.families { not (old tree.issued).has(union.whole) }
  }

  pair: List<Id> = [tree.find(first), tree.find(second)]
  groups = consequences(tree.ties(), pair[0], pair[1])

  people = Union { whole: tree.issued.next(:person), parts: pair }
  var families = List<Union>()
  for done, parts in groups {
    invariant families.size == done
    invariant every at, union in families { union.parts == groups[at] }
    invariant tree.issued == Issued {
      ..old tree.issued,
      people: people.whole.number,
      families: old tree.issued.families + families.size,
    }

    invariant every at, union in families {
      union.whole.kind == :family and union.whole.number == old tree.issued.families + at + 1
    }

    invariant every id: Id {
      makes(families, id)
        == (id.kind == :family and old tree.issued.families < id.number <= tree.issued.families)
    }

    families.push(Union { whole: tree.issued.next(:family), parts })
  }

  var made = Merge { people, families }
  tree.history.merges.push(made)
  made.built_on = Survey(tree).built_on(made)
  tree.history.merges[tree.history.merges.size - 1] = made
  made
}
