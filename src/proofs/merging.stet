// Why a merge keeps a tree sound, and keeps families apart that were alike.
part of merging

spec fn has_partner(members: Map<Id, Members>, family: Id, person: Id) -> Bool {
  members.get(family) is some(those) and those.partners.has(person)
}

spec fn lists_partners(members: Map<Id, Members>, ties: [Tie]) -> Bool {
  every family: Id {
    every person: Id {
      has_partner(members, family, person) == is_partner_in(ties, person, family)
    }
  }
}

spec fn is_child_in(ties: [Tie], person: Id, family: Id) -> Bool {
  ties.any(tie => tie.role == :child and tie.person == person and tie.family == family)
}

spec fn lists_children(members: Map<Id, Members>, ties: [Tie]) -> Bool {
  every tie in ties {
    if tie.role == :child {
      members.get(tie.family) is some(those) and those.children.has(tie.person)
    }
  }
}

// Two families have the same couple. If a partner is unknown, they also share a child.
spec fn were_alike(ties: [Tie], a: Id, b: Id) -> Bool {
  (every person: Id {
    is_partner_in(ties, person, a) == is_partner_in(ties, person, b)
  })
    and any tie in ties {
      tie.family == a
        and (ties.any(other => are_couple(tie, other))
          or (tie.role == :child and is_child_in(ties, tie.person, b)))
    }
}

spec fn has_no_two_alike(ties: [Tie], group: [Id]) -> Bool {
  every a in group {
    every b in group { a == b or not were_alike(ties, a, b) }
  }
}

spec fn are_unlike(group: [Id], members: Map<Id, Members>) -> Bool {
  every at, family in group {
    every earlier in 0..at {
      not (members.get(family) is some(a)
        and members.get(group[earlier]) is some(b)
        and are_alike(a, b))
    }
  }
}

proof fn alike_ties_have_alike_members(ties: [Tie], members: Map<Id, Members>, a: Id, b: Id) {
  require lists_partners(members, ties) and lists_children(members, ties)
  require has_couples_only(ties)
  claim if were_alike(ties, a, b) {
    members.has(a)
      and members.has(b)
      and are_alike(members[a], members[b])
      and are_alike(members[b], members[a])
  }

  if not were_alike(ties, a, b) { return }
  prove members.has(a) and members.has(b)
  prove every person: Id {
    members[a].partners.has(person) == has_partner(members, a, person)
  }

  prove every person: Id {
    members[b].partners.has(person) == has_partner(members, b, person)
  }

  prove members[a].partners == members[b].partners
  prove every tie in ties {
    every other in ties {
      if tie.family == a and are_couple(tie, other) {
        members[a].partners.size == 2 and members[b].partners.size == 2
      }
    }
  } by {
    set_of_two(members[a].partners, tie.person, other.person)
    set_of_two(members[b].partners, tie.person, other.person)
  }
}

proof fn set_of_two(people: Set<Id>, first: Id, second: Id) {
  require first != second and people.has(first) and people.has(second)
  require every person in people { person == first or person == second }
  claim people.size == 2
}

proof fn unlike_members_have_unlike_ties(
  ties: [Tie],
  members: Map<Id, Members>,
  groups: [List<Id>],
) {
  require lists_partners(members, ties) and lists_children(members, ties)
  require has_couples_only(ties) and groups.all(group => are_unlike(group, members))
  claim every group in groups { has_no_two_alike(ties, group) }

  prove every a: Id {
    every b: Id {
      if were_alike(ties, a, b) {
        members.has(a)
          and members.has(b)
          and are_alike(members[a], members[b])
          and are_alike(members[b], members[a])
      }
    }
  } by {
    alike_ties_have_alike_members(ties, members, a, b)
  }
}

spec fn have_same_partners(members: Map<Id, Members>, a: Id, b: Id) -> Bool {
  every person: Id {
    has_partner(members, a, person) == has_partner(members, b, person)
  }
}

// Each group has two or more of the families, and no family comes twice.
spec fn are_groups_of(groups: [List<Id>], families: [Id]) -> Bool {
  every at, group in groups {
    group.size >= 2 and group.all_distinct(family => family) and every family in group {
      families.has(family) and every earlier in 0..at { not groups[earlier].has(family) }
    }
  }
}

proof fn some_groups_are_groups(groups: [List<Id>], families: [Id], keep: fn(List<Id>) -> Bool) {
  require are_groups_of(groups, families)
  claim are_groups_of(groups.filter(keep), families)

  if groups.size > 0 {
    some_groups_are_groups(groups[..groups.size - 1], families, keep)
  }
}

spec fn with_one_person(ties: [Tie], first: PersonId, second: Id) -> List<Tie> {
  ties.map(tie => if tie.person == second { Tie { ..tie, person: first } } else { tie })
}

spec fn share_partners(ties: [Tie], group: [Id]) -> Bool {
  every tie in ties {
    if tie.role == :partner and group.has(tie.family) {
      group.all(family => is_partner_in(ties, tie.person, family))
    }
  }
}

// Joining the two people makes no loop, and then the families of each group have the same partners.
spec fn may_collapse(groups: [List<Id>], ties: [Tie], first: PersonId, second: Id) -> Bool {
  joined = with_one_person(ties, first, second)
  first != second
    and nobody_is_own_ancestor(joined)
    and are_groups_of(groups, ties.map(tie => tie.family))
    and groups.all(group => share_partners(joined, group))
}

// A record that exists, and has neither been merged nor separated.
spec fn is_free(tree: Tree, record: Id) -> Bool {
  tree.issued.has(record)
    and not takes_in(standing(tree.history.merges), record)
    and not makes(tree.history.separated, record)
}

// All that has changed is that a merge has been added, whose wholes have new ids.
spec fn adds_merge(before: Tree, after: Tree, made: Merge) -> Bool {
  after.facts == before.facts
    and after.relationships == before.relationships
    and after.history.separated == before.history.separated
    and after.history.merges == before.history.merges + [made]
    and joins_people_and_families(made)
    and (every id: Id {
      if before.issued.has(id) { after.issued.has(id) }
    })
    and made.families.all_distinct(union => union.whole)
    and unions_of(made)
      .all(union => after.issued.has(union.whole) and not before.issued.has(union.whole))
}

// A merge's unions make new records out of free ones, and take in none twice.
spec fn joins_free_records(before: Tree, made: Merge) -> Bool {
  is_in_order(unions_of(made))
    and unions_of(made)
      .all(union => is_well_made(union) and union.parts.all(part => is_free(before, part)))
}

proof fn merge_keeps_soundness(
  before: Tree,
  after: Tree,
  made: Merge,
  first: PersonId,
  second: PersonId,
) {
  require adds_merge(before, after, made) and made.people.parts == [first, second]
  require may_collapse(
    made.families.map(union => union.parts),
    before.current_ties(),
    first,
    second,
  )
  require is_sound(before) and is_free(before, first) and is_free(before, second)
  require made.built_on is some(built_on) and every earlier in built_on {
    earlier.number < made.people.whole.number and stands(before.history.merges, earlier)
  }

  claim is_sound(after)

  ends_are_free(before)
  parts_are_free(before, after, made, first, second)
  merge_keeps_history_sound(before, after, made)
  ties_follow_merge(before, after, made)
  prove every record: Id { is_one_step(unions_of(made), record) } by {
    follow_one_step(unions_of(made), record)
  }

  collapse_is_safe(before.current_ties(), after.current_ties(), made, first, second)
}

proof fn ends_are_free(tree: Tree) {
  require is_sound_history(tree.history, tree.issued) and has_sound_items(tree)
  claim every tie in tree.current_ties() { is_free(tree, tie.person) and is_free(tree, tie.family) }

  prove every each in tree.relationships {
    if tree.history.current(each.origin) is some(tie) {
      is_free(tree, tie.person) and is_free(tree, tie.family)
    }
  } by {
    holder_is_current(tree.history, tree.issued, each.origin.person)

    // The same goes for the other end.
    holder_is_current(tree.history, tree.issued, each.origin.family)
  }
}

proof fn parts_are_free(before: Tree, after: Tree, made: Merge, first: PersonId, second: PersonId) {
  require adds_merge(before, after, made) and made.people.parts == [first, second]
  require first != second and is_free(before, first) and is_free(before, second)
  require are_groups_of(
    made.families.map(union => union.parts),
    before.current_ties().map(tie => tie.family),
  )
  require every tie in before.current_ties() { is_free(before, tie.family) }
  claim joins_free_records(before, made)

  prove every union in made.families {
    union.parts.all(part => part.kind == :family and is_free(before, part))
  }
}

proof fn merge_keeps_history_sound(before: Tree, after: Tree, made: Merge) {
  require adds_merge(before, after, made) and joins_free_records(before, made)
  require is_sound_history(before.history, before.issued)
  claim is_sound_history(after.history, after.issued)

  standing_after_merge(before.history.merges, made)
  prove every union in unions_of(made) {
    not takes_in(standing(before.history.merges), union.whole)
      and not makes(standing(before.history.merges), union.whole)
      and not makes(before.history.separated, union.whole)
  }

  in_order_joined(standing(before.history.merges), unions_of(made))
}

proof fn ties_follow_merge(before: Tree, after: Tree, made: Merge) {
  require adds_merge(before, after, made)
  require is_sound_history(before.history, before.issued) and has_sound_items(before)
  claim every now in after.current_ties() {
    any was in before.current_ties() { is_moved(unions_of(made), was, now) }
  }

  standing_after_merge(before.history.merges, made)
  prove every each in before.relationships {
    if after.history.current(each.origin) is some(now) {
      before.history.current(each.origin) is some(was) and is_moved(unions_of(made), was, now)
    }
  } by {
    follow_joined(standing(before.history.merges), unions_of(made), each.origin.person)
    follow_joined(standing(before.history.merges), unions_of(made), each.origin.family)
    holder_is_current(before.history, before.issued, each.origin.person)

    // The same goes for the other end.
    holder_is_current(before.history, before.issued, each.origin.family)
  }
}

// Families with the same partners give their children no new parents by collapsing. So the ties
// are as safe as those that were checked, in which only the two people were joined.
proof fn collapse_is_safe(
  ties: [Tie],
  merged: [Tie],
  made: Merge,
  first: PersonId,
  second: PersonId,
) {
  require made.people.parts == [first, second] and joins_people_and_families(made)
  require may_collapse(made.families.map(union => union.parts), ties, first, second)
  require made.families.all_distinct(union => union.whole)
    and made.families.all(union => is_well_made(union))
  require ties.all(tie => tie.person != made.people.whole and not makes(made.families, tie.family))
  require every record: Id { is_one_step(unions_of(made), record) }
  require every now in merged {
    any was in ties { is_moved(unions_of(made), was, now) }
  }

  require has_couples_only(ties)
  claim has_couples_only(merged) and nobody_is_own_ancestor(merged)

  unions = unions_of(made)
  joined = with_one_person(ties, first, second)
  prove has_couples_only(joined)
  prove every union in made.families { share_partners(joined, union.parts) }

  // Two families only end up as one if a union has them both, and so they share their partners.
  prove every a in ties {
    every b in ties {
      if a.family != b.family and follow(unions, a.family) == follow(unions, b.family) {
        made.families.any(union => union.parts.has(a.family) and union.parts.has(b.family))
      }
    }
  }

  same_partners_collapse_safely(
    joined,
    merged,
    person => if person == made.people.whole { first } else { person },
    family => follow(unions, family),
  )
}

proof fn same_partners_collapse_safely(
  joined: [Tie],
  merged: [Tie],
  person_was: fn(Id) -> Id,
  family_now: fn(Id) -> Id,
) {
  require every now in merged {
    any was in joined {
      was.role == now.role
        and was.person == person_was(now.person)
        and now.family == family_now(was.family)
    }
  }

  require every a in merged {
    every b in merged {
      if person_was(a.person) == person_was(b.person) { a.person == b.person }
    }
  }

  require every a in joined {
    every b in joined {
      if a.role == :partner and family_now(a.family) == family_now(b.family) {
        is_partner_in(joined, a.person, b.family)
      }
    }
  }

  require has_couples_only(joined) and nobody_is_own_ancestor(joined)
  claim has_couples_only(merged) and nobody_is_own_ancestor(merged)

  loops_carry_over(merged, joined, person_was)
}

spec fn keeps_alike_apart(before: Tree, after: Tree) -> Bool {
  ties = before.current_ties()
  every a in ties {
    every b in ties {
      if a.family != b.family and were_alike(ties, a.family, b.family) {
        after.history.holder(a.family) != after.history.holder(b.family)
      }
    }
  }
}

proof fn alike_families_stay_two(
  before: Tree,
  after: Tree,
  made: Merge,
  first: PersonId,
  second: PersonId,
) {
  require adds_merge(before, after, made) and made.people.parts == [first, second]
  require may_collapse(
    made.families.map(union => union.parts),
    before.current_ties(),
    first,
    second,
  )
  require is_sound(before) and is_free(before, first) and is_free(before, second)
  require made.families.all(union => has_no_two_alike(before.current_ties(), union.parts))
  claim keeps_alike_apart(before, after)

  ends_are_free(before)
  parts_are_free(before, after, made, first, second)
  prove every tie in before.current_ties() {
    after.history.holder(tie.family) == follow(unions_of(made), tie.family)
      and is_one_step(unions_of(made), tie.family)
  } by {
    follow_stays(standing(before.history.merges), tie.family)
    follow_joined(standing(before.history.merges), unions_of(made), tie.family)
    follow_one_step(unions_of(made), tie.family)
  }
}

// The repeats were found in `undropped`, which had the merge but not yet what it drops.
proof fn dropping_moves_nothing(
  before: Tree,
  undropped: Tree,
  after: Tree,
  made: Merge,
  wholes: Set<Id>,
) {
  require undropped.facts == before.facts and undropped.history.separated == after.history.separated
  require after.history.merges == before.history.merges + [made]
  require undropped.history.merges.last() is some(plain)
    and undropped.history.merges == before.history.merges + [plain]
    and unions_of(plain) == unions_of(made)
    and plain.dropped.is_empty()
  require every record: Id { wholes.has(record) == makes(unions_of(made), record) }
  require repeats.are_the_repeats(
    made.dropped,
    undropped.history,
    repeats.facts_in(undropped.history, undropped.facts, wholes),
  )
  claim drops_repeats(before, after, made)

  prove every record: Id {
    undropped.history.holder(record) == after.history.holder(record)
  }

  prove every id: Id {
    undropped.history.has_dropped(id) == before.history.has_dropped(id)
  }

  prove repeats.facts_in(undropped.history, undropped.facts, wholes)
    == facts_joined(before, after, made)
}
