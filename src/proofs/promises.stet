// Steps in the proofs of the rules that span several commands.
part of promises

proof fn new_merge_is_free(before: Tree, after: Tree, made: Merge) {
  require is_sound_history(before.history, before.issued)
  require after.history.merges == before.history.merges + [made]
  require after.history.separated == before.history.separated
  require not before.issued.has(made.people.whole)
  require not takes_in(unions_of(made), made.people.whole)
  claim after.history.holder(made.people.whole) == made.people.whole

  follow_stays(standing(after.history.merges), made.people.whole)
}

proof fn nothing_is_built_on_new_merge(before: Tree, made: Merge) {
  require is_sound_history(before.history, before.issued) and are_founded(before.history.merges)
  require not before.issued.has(made.people.whole)
  claim before.history.merges.all(each => not each.is_built_on(made.people.whole))
}

spec fn keeps_holders(before: Tree, after: Tree) -> Bool {
  every record: Id {
    if before.issued.has(record) {
      after.history.holder(record) == before.history.holder(record)
    }
  }
}

proof fn same_holders_file_alike(before: Tree, after: Tree) {
  require after.facts == before.facts and after.relationships == before.relationships
  require has_sound_items(before) and keeps_holders(before, after)
  require after.history.merges == before.history.merges
  claim every record: Id {
    facts_held(after.history, after.facts, record)
      == facts_held(before.history, before.facts, record)
  }

  claim every record: Id {
    links_held(after.history, after.relationships, record)
      == links_held(before.history, before.relationships, record)
  }

  claim every waiting: Unassigned {
    waiting.is_all_that_waits_in(after) == waiting.is_all_that_waits_in(before)
  }

  prove every fact in before.facts {
    after.history.holder(fact.origin) == before.history.holder(fact.origin)
  }

  prove every each in before.relationships {
    after.history.current(each.origin) == before.history.current(each.origin)
  }

  filter_same(
    before.facts,
    fact => after.history.holder(fact.origin) is none,
    fact => before.history.holder(fact.origin) is none,
  )
  filter_same(
    before.relationships,
    each => after.history.current(each.origin) is none,
    each => before.history.current(each.origin) is none,
  )
}

proof fn merged_person_has_holder(history: History, issued: Issued, person: PersonId) {
  require is_sound_history(history, issued) and stands(history.merges, person)
  claim issued.has(person)
  claim history.holder(person) is some(holder)
    and (holder == person or (holder.number > person.number and stands(history.merges, holder)))

  standing_members(history.merges)
  follow_goes_to_the_end(standing(history.merges), person)
}

proof fn new_record_holds_itself(history: History, issued: Issued, record: Id) {
  require is_sound_history(history, issued)
  claim if not issued.has(record) { history.holder(record) == record }

  follow_stays(standing(history.merges), record)
}

proof fn new_items_are_filed_apart(before: Tree, after: Tree) {
  require is_sound_history(before.history, before.issued) and after.history == before.history
  require after.facts.size >= before.facts.size and after.facts[..before.facts.size] == before.facts
  require after.relationships.size >= before.relationships.size
    and after.relationships[..before.relationships.size] == before.relationships
  require after.facts[before.facts.size..].all(fact => not before.issued.has(fact.origin))
  require after.relationships[before.relationships.size..].all(
    each => not before.issued.has(each.origin.person) and not before.issued.has(each.origin.family)
  )
  claim every record: Id {
    if before.issued.has(record) {
      facts_held(after.history, after.facts, record)
        == facts_held(before.history, before.facts, record)
    }
  }

  claim every record: Id {
    if before.issued.has(record) {
      links_held(after.history, after.relationships, record)
        == links_held(before.history, before.relationships, record)
    }
  }

  claim every waiting: Unassigned {
    waiting.is_all_that_waits_in(after) == waiting.is_all_that_waits_in(before)
  }

  facts = after.facts[before.facts.size..]
  relationships = after.relationships[before.relationships.size..]
  prove every record: Id {
    if not before.issued.has(record) { before.history.holder(record) == record }
  } by {
    new_record_holds_itself(before.history, before.issued, record)
  }

  prove after.facts == before.facts + facts
  prove after.relationships == before.relationships + relationships
  prove every each in relationships { before.history.current(each.origin) == each.origin }
}

spec fn is_dropping_merge(before: Tree, after: Tree, made: Merge) -> Bool {
  after.facts == before.facts
    and after.history.merges == before.history.merges + [made]
    and after.history.separated == before.history.separated
    and before.facts.all_distinct(fact => fact.id)
    and drops_repeats(before, after, made)
}

proof fn holder_follows_merge(before: Tree, after: Tree, made: Merge, record: Id) {
  require after.history.merges == before.history.merges + [made]
  require after.history.separated == before.history.separated
  claim if before.history.holder(record) is some(holder) {
    after.history.holder(record) == follow(unions_of(made), holder)
  } else {
    after.history.holder(record) is none
  }

  follow_joined(standing(before.history.merges), unions_of(made), record)
}

proof fn just_repeats_are_dropped(before: Tree, after: Tree, made: Merge) {
  require is_dropping_merge(before, after, made)
  claim every id: Id {
    after.history.has_dropped(id) == (before.history.has_dropped(id) or made.dropped.has(id))
  }

  claim every fact in before.facts {
    if made.dropped.has(fact.id) { facts_joined(before, after, made).has(fact) }
  }
}

proof fn repeats_leave_their_files(before: Tree, after: Tree, made: Merge) {
  require is_dropping_merge(before, after, made)
  claim every record: Id {
    held = facts_held(after.history, after.facts, record)
    if makes(unions_of(made), record) {
      held.all(a => held.all(b => a == b or a.kind != b.kind or a.value != b.value))
    }
  } by {
    made_record_has_no_repeat(before, after, made, record)
  }

  claim every record: Id {
    if not makes(unions_of(made), record) and after.history.holder(record) == record {
      before.history.holder(record) == record
        and facts_held(after.history, after.facts, record)
          == facts_held(before.history, before.facts, record)
    }
  } by {
    other_record_keeps_facts(before, after, made, record)
  }
}

proof fn made_record_has_no_repeat(before: Tree, after: Tree, made: Merge, record: Id) {
  require is_dropping_merge(before, after, made) and makes(unions_of(made), record)

  spec held = facts_held(after.history, after.facts, record)
  claim held.all(a => held.all(b => a == b or a.kind != b.kind or a.value != b.value))

  prove every fact in held {
    facts_joined(before, after, made).has(fact) and not made.dropped.has(fact.id)
  }
}

proof fn other_record_keeps_facts(before: Tree, after: Tree, made: Merge, record: Id) {
  require is_dropping_merge(before, after, made)
  require not makes(unions_of(made), record) and after.history.holder(record) == record
  claim before.history.holder(record) == record
  claim facts_held(after.history, after.facts, record)
    == facts_held(before.history, before.facts, record)

  just_repeats_are_dropped(before, after, made)
  holder_follows_merge(before, after, made, record)
  prove every fact in before.facts {
    (after.history.holder(fact.origin) == record) == (before.history.holder(fact.origin) == record)
  } by {
    holder_follows_merge(before, after, made, fact.origin)
  }

  prove every fact in before.facts {
    if after.history.holder(fact.origin) == record { not made.dropped.has(fact.id) }
  }
}

proof fn fact_is_still_said(before: Tree, after: Tree, made: Merge, fact: Fact, holder: Id) {
  require is_dropping_merge(before, after, made) and before.facts.has(fact)
  require not before.history.has_dropped(fact.id) and after.history.holder(fact.origin) == holder
  claim facts_held(after.history, after.facts, holder)
    .any(kept => kept.kind == fact.kind and kept.value == fact.value)

  just_repeats_are_dropped(before, after, made)
  if not made.dropped.has(fact.id) { return }

  prove every kept in facts_joined(before, after, made) {
    if after.history.holder(kept.origin) == holder and not made.dropped.has(kept.id) {
      facts_held(after.history, after.facts, holder).has(kept)
    }
  }
}

proof fn one_of_each_stays(before: Tree, after: Tree, made: Merge, record: Id) {
  require is_dropping_merge(before, after, made) and before.history.holder(record) == record

  spec holder = follow(unions_of(made), record)
  claim after.history.holder(record) == holder
  claim every fact in facts_held(before.history, before.facts, record) {
    facts_held(after.history, after.facts, holder)
      .any(kept => kept.kind == fact.kind and kept.value == fact.value)
  } by {
    holder_follows_merge(before, after, made, fact.origin)
    fact_is_still_said(before, after, made, fact, holder)
  }

  holder_follows_merge(before, after, made, record)
}
