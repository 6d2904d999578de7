// Makes two people one, along with the families that turn out to be the same.
import ./ancestry {
  Tie, are_couple, has_couples_only, is_partner_in, loops_carry_over, nobody_is_own_ancestor,
}
import ./foundations
import ./history { Merge, Union, follow, makes, standing, stands, unions_of }
import ./history_lemmas {
  follow_joined, follow_one_step, follow_stays, holder_is_current, in_order_joined, is_moved,
  is_one_step, standing_after_merge,
}
import ./ids { Id, Issued, PersonId }
import ./refusals { Refusal }
import ./repeats
import ./soundness {
  are_founded, has_sound_items, is_in_order, is_sound, is_sound_history, is_well_made,
  joins_people_and_families, takes_in,
}
import ./tree { Fact, Tree, max_partners }

part proofs/merging

data Members { partners: Set<Id> = Set(), children: Set<Id> = Set() }

fn members_by_family(ties: [Tie]) -> Map<Id, Members> {
  claim lists_partners(result, ties) and lists_children(result, ties)

  var families = Map<Id, Members>()
  for at, tie in ties {
    invariant lists_partners(families, ties[..at])
    invariant lists_children(families, ties[..at])

    edit members = families.get_or_insert(tie.family, Members {})
    match tie.role {
      :partner => members.partners.add(tie.person)
      :child => members.children.add(tie.person)
    }
  }

  families
}

// Two unknown partners may be different people, so then it takes a shared child to tell.
fn are_alike(a: Members, b: Members) -> Bool {
  a.partners == b.partners and (a.partners.size == max_partners or a.children.has_any(b.children))
}

// Groups the families that a merge makes alike. Two that were alike already, as when a couple
// married twice, aren't joined for that reason.
fn made_alike(families: [Id], before: Map<Id, Members>, after: Map<Id, Members>) -> List<List<Id>> {
  proved require families.all_distinct(family => family)
  claim are_groups_of(result, families)
  claim every group in result {
    every a in group {
      every b in group { have_same_partners(after, a, b) }
    }
  }

  // Each family is labeled with one of its group.
  var labels = copy families
  for at, a in families {
    invariant labels.size == families.size
    invariant every i, label in labels { have_same_partners(after, label, families[i]) }

    for earlier, b in families[..at] {
      invariant labels.size == families.size
      invariant every i, label in labels { have_same_partners(after, label, families[i]) }

      (from, to) = (labels[at], labels[earlier])
      if from != to and are_alike(after[a], after[b]) and not are_alike(before[a], before[b]) {
        prove have_same_partners(after, a, b)
        labels = labels.map(label => if label == from { to } else { label })
      }
    }
  }

  grouped(families, labels)
}

// The groups of two or more families that have the same label.
fn grouped(families: [Id], labels: [Id]) -> List<List<Id>> {
  proved require families.all_distinct(family => family) and labels.size == families.size
  claim are_groups_of(result, families)
  claim every group in result {
    any label: Id {
      every family in group {
        any i, each in families { each == family and labels[i] == label }
      }
    }
  }

  var by_label = Map<Id, List<Id>>()
  for at, family in families {
    invariant every label, group in by_label {
      group.all_distinct(each => each) and every member in group {
        any i in 0..at { families[i] == member and labels[i] == label }
      }
    }

    by_label.get_or_insert(labels[at], []).push(family)
  }

  var groups = List<List<Id>>()
  for label, group in by_label {
    invariant are_groups_of(groups, families)
    invariant every done in groups {
      any key, value in by_label { value == done and not _rest.has(key) }
    }

    if group.size > 1 { groups.push(group) }
  }

  groups
}

fn has_two_alike(group: [Id], members: Map<Id, Members>) -> Bool {
  claim result != are_unlike(group, members)

  for at, family in group {
    those = members[family]
    if group[..at].any(earlier => are_alike(those, members[earlier])) { return true }
  }

  false
}

data Groups { collapsed: List<List<Id>> = [], kept_apart: List<List<Id>> = [] }

// Two families that were alike already may be two marriages, and the files can't say which of them
// the others are. So none of their group collapses.
fn sort_out(groups: [List<Id>], before: Map<Id, Members>) -> Groups {
  claim result.collapsed == groups.filter(group => are_unlike(group, before))
  claim result.kept_apart == groups.filter(group => not are_unlike(group, before))

  var sorted = Groups {}
  for at, group in groups {
    invariant sorted.kept_apart == groups[..at].filter(each => not are_unlike(each, before))

    if has_two_alike(group, before) {
      sorted.kept_apart.push(group)
    } else {
      sorted.collapsed.push(group)
    }
  }

  sorted
}

// Returns what becomes of the families if two people are one, or says why they can't be.
fn consequences(ties: [Tie], first: PersonId, second: PersonId) -> Groups {
  claim if succeeds { may_collapse(result.collapsed, ties, first, second) }
  claim if succeeds and has_couples_only(ties) {
    every group in result.collapsed { has_no_two_alike(ties, group) }
  }

  if first == second { fail Refusal.same_person(first) }

  joined = ties.map(tie => if tie.person == second { Tie { ..tie, person: first } } else { tie })
  prove joined == with_one_person(ties, first, second)
  if ancestry.find_loop(joined) is some(ring) { fail Refusal.own_ancestor(ring) }

  before = members_by_family(ties)
  after = members_by_family(joined)
  families = ancestry.families_of(joined, first).sorted_by(family => family.number)
  for family in families {
    partners = before[family].partners
    if partners.has(first) and partners.has(second) { fail Refusal.own_partner(family) }
  }

  groups = made_alike(families, before, after)
  prove every group in groups { share_partners(joined, group) } by {
    prove every tie in joined {
      if tie.role == :partner { has_partner(after, tie.family, tie.person) }
    }
  }

  sorted = sort_out(groups, before)
  proof some_groups_are_groups(
    groups,
    ties.map(tie => tie.family),
    group => are_unlike(group, before),
  )
  prove if has_couples_only(ties) {
    every group in sorted.collapsed { has_no_two_alike(ties, group) }
  } by {
    unlike_members_have_unlike_ties(ties, before, sorted.collapsed)
  }

  sorted
}

// `kept_apart` has the groups of families that would have collapsed, had none been alike before.
pub data Outcome { made: Merge, kept_apart: List<List<Id>> }

// The facts that a merge brings into the records that it makes, before it drops any.
pub spec fn facts_joined(before: Tree, after: Tree, made: Merge) -> List<Fact> {
  before.facts.filter(
    fact => after.history.holder(fact.origin) is some(holder)
      and makes(unions_of(made), holder)
      and not before.history.has_dropped(fact.id)
  )
}

pub spec fn drops_repeats(before: Tree, after: Tree, made: Merge) -> Bool {
  repeats.are_the_repeats(made.dropped, after.history, facts_joined(before, after, made))
}

pub fn merge(
  edit tree: Tree,
  first: PersonId,
  second: PersonId,
  drop_repeats: Bool = false,
) -> Outcome {
  claim if is_sound(old tree) { is_sound(tree) }
  claim tree.facts == old tree.facts and tree.relationships == old tree.relationships
  claim tree.revisions == old tree.revisions
  claim if fails { tree == old tree }
  claim tree.history.separated == old tree.history.separated
  claim if succeeds {
    tree.history.merges == old tree.history.merges + [result.made]
  }

  // It joins the two people who were named, and nobody else.
  claim if succeeds {
    result.made.people.parts is [a, b]
      and (old tree).history.holder(first) == a
      and (old tree).history.holder(second) == b
  }

  claim if succeeds {
    result.made.built_on is some(built_on) and every earlier in built_on {
      earlier.number < result.made.people.whole.number and stands(old tree.history.merges, earlier)
    }
  }

  // If it's asked to, it drops just the repeats in the records that it makes.
  claim if succeeds and not drop_repeats { result.made.dropped.is_empty() }
  claim if succeeds and drop_repeats and is_sound(old tree) {
    drops_repeats(old tree, tree, result.made)
  }

  // Two families that were alike are still two.
  claim if succeeds and is_sound(old tree) { keeps_alike_apart(old tree, tree) }

  // The records that it makes are new ones, and it gives out no other id.
  claim if succeeds {
    every id: Id {
      tree.issued.has(id) == ((old tree.issued).has(id) or makes(unions_of(result.made), id))
    }
  }

  claim if succeeds { joins_people_and_families(result.made) }
  claim if succeeds and is_sound(old tree) {
    not takes_in(unions_of(result.made), result.made.people.whole)
  }

  claim if succeeds { not (old tree.issued).has(result.made.people.whole) }
  claim if succeeds {
    every union in result.made.families { not (old tree.issued).has(union.whole) }
  }

  pair: List<Id> = [tree.find(first), tree.find(second)]
  groups = consequences(tree.ties(), pair[0], pair[1])

  people = Union { whole: tree.issued.next(:person), parts: pair }
  var families = List<Union>()
  for done, parts in groups.collapsed {
    invariant families.size == done
    invariant tree.issued == Issued {
      ..old tree.issued,
      people: people.whole.number,
      families: old tree.issued.families + families.size,
    }

    invariant every at, union in families {
      union.whole.kind == :family and union.whole.number == old tree.issued.families + at + 1
    }

    families.push(Union { whole: tree.issued.next(:family), parts })
  }

  var made = Merge { people, families }
  tree.history.merges.push(made)
  made.built_on = foundations.of_new_merge(tree, made)
  spec undropped = tree
  wholes = Set<Id>.of(made.unions().map(union => union.whole))
  if drop_repeats { made.dropped = repeats.find(tree, wholes) }

  tree.history.merges[tree.history.merges.size - 1] = made
  prove made.families.map(union => union.parts) == groups.collapsed
  prove every id: Id {
    if tree.issued.has(id) and not (old tree.issued).has(id) {
      id == made.people.whole or made.families[id.number - old tree.issued.families - 1].whole == id
    }
  }

  prove if is_sound(old tree) { is_sound(tree) and keeps_alike_apart(old tree, tree) } by {
    merge_keeps_soundness(old tree, tree, made, made.people.parts[0], made.people.parts[1])
    alike_families_stay_two(old tree, tree, made, made.people.parts[0], made.people.parts[1])
  }

  prove if drop_repeats and is_sound(old tree) { drops_repeats(old tree, tree, made) } by {
    dropping_moves_nothing(old tree, undropped, tree, made, wholes)
  }

  Outcome { made, kept_apart: groups.kept_apart }
}
