// Makes two people one, along with the families that turn out to be the same.
import graph
import ./ancestry { Tie }
import ./foundations { Survey }
import ./history { Merge, Union }
import ./ids { Id, PersonId }
import ./refusals { Refusal }
import ./tree { Tree, max_partners }

data Members { partners: Set<Id> = Set(), children: Set<Id> = Set() }

fn members_by_family(ties: [Tie]) -> Map<Id, Members> {
  var families = Map<Id, Members>()
  for tie in ties {
    edit members = families.get_or_insert(tie.family, Members {})
    match tie.role {
      :partner => members.partners.add(tie.person)
      :child => members.children.add(tie.person)
    }
  }

  families
}

// Two unknown partners may be different people, so then it takes a shared child to tell.
fn are_alike(a: Members, b: Members) -> Bool {
  a.partners == b.partners and (a.partners.size == max_partners or a.children.has_any(b.children))
}

// Groups the families that a merge makes alike. Two that were alike already, as when a couple
// married twice, aren't joined for that reason.
fn collapsing(families: [Id], before: Map<Id, Members>, after: Map<Id, Members>) -> List<List<Id>> {
  var groups = graph.UnionFind.new()
  for at, a in families {
    for earlier, b in families[..at] {
      if are_alike(after[a], after[b]) and not are_alike(before[a], before[b]) {
        _ = groups.union(at, earlier)
      }
    }
  }

  var by_group = Map<Int, List<Id>>()
  for at, family in families { by_group.get_or_insert(groups.find(at), []).push(family) }
  by_group.values().filter(group => group.size > 1)
}

// Returns the groups of families that collapse if two people are one, or says why they can't be.
fn consequences(ties: [Tie], first: PersonId, second: PersonId) -> List<List<Id>> {
  if first == second { fail Refusal.same_person(first) }

  joined = ties.map(tie => if tie.person == second { Tie { ..tie, person: first } } else { tie })
  if ancestry.find_loop(joined) is some(ring) { fail Refusal.own_ancestor(ring) }

  before = members_by_family(ties)
  after = members_by_family(joined)
  families = ancestry.families_of(joined, first).sorted_by(family => family.number)
  for family in families {
    partners = before[family].partners
    if partners.has(first) and partners.has(second) { fail Refusal.own_partner(family) }
  }

  collapsing(families, before, after)
}

pub fn merge(edit tree: Tree, first: PersonId, second: PersonId) -> Merge {
  claim tree.facts == old tree.facts and tree.relationships == old tree.relationships
  claim if fails { tree == old tree }
  claim tree.history.separated == old tree.history.separated
  claim if succeeds { tree.history.merges == old tree.history.merges + [result] }

  // The records that it makes are new ones.
  claim if succeeds { not (old tree.issued).has(result.people.whole) }
  claim if succeeds {
    every union in result.families { not (old tree.issued).has(union.whole) }
  }

  pair: List<Id> = [tree.find(first), tree.find(second)]
  groups = consequences(tree.ties(), pair[0], pair[1])

  people = Union { whole: tree.issued.next(:person), parts: pair }
  var families = List<Union>()
  for parts in groups {
    invariant tree.issued.families >= old tree.issued.families

    families.push(Union { whole: tree.issued.next(:family), parts })
  }

  var made = Merge { people, families }
  tree.history.merges.push(made)
  made.built_on = Survey(tree).built_on(made)
  tree.history.merges[tree.history.merges.size - 1] = made
  made
}
