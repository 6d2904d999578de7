// Steps in the proofs of the rules that span several commands.
part of promises

proof fn new_merge_is_free(before: Tree, after: Tree, made: Merge) {
  require is_sound_history(before.history, before.issued)
  require after.history.merges == before.history.merges + [made]
  require after.history.separated == before.history.separated
  require not before.issued.has(made.people.whole)
  require not takes_in(unions_of(made), made.people.whole)
  claim after.history.holder(made.people.whole) == made.people.whole

  follow_stays(standing(after.history.merges), made.people.whole)
}

spec fn keeps_holders(before: Tree, after: Tree) -> Bool {
  every record: Id {
    if before.issued.has(record) {
      after.history.holder(record) == before.history.holder(record)
    }
  }
}

proof fn same_holders_file_alike(before: Tree, after: Tree) {
  require after.facts == before.facts and after.relationships == before.relationships
  require has_sound_items(before) and keeps_holders(before, after)
  claim every record: Id {
    facts_held(after.history, after.facts, record)
      == facts_held(before.history, before.facts, record)
  }

  claim every record: Id {
    links_held(after.history, after.relationships, record)
      == links_held(before.history, before.relationships, record)
  }

  claim every waiting: Unassigned {
    waiting.is_all_that_waits_in(after) == waiting.is_all_that_waits_in(before)
  }

  prove every fact in before.facts {
    after.history.holder(fact.origin) == before.history.holder(fact.origin)
  }

  prove every each in before.relationships {
    after.history.current(each.origin) == before.history.current(each.origin)
  }

  filter_same(
    before.facts,
    fact => after.history.holder(fact.origin) is none,
    fact => before.history.holder(fact.origin) is none,
  )
  filter_same(
    before.relationships,
    each => after.history.current(each.origin) is none,
    each => before.history.current(each.origin) is none,
  )
}

proof fn merged_person_has_holder(history: History, issued: Issued, person: PersonId) {
  require is_sound_history(history, issued) and stands(history.merges, person)
  claim issued.has(person)
  claim history.holder(person) is some(holder)
    and (holder == person or (holder.number > person.number and stands(history.merges, holder)))

  standing_members(history.merges)
  follow_goes_to_the_end(standing(history.merges), person)
}

proof fn new_record_holds_itself(history: History, issued: Issued, record: Id) {
  require is_sound_history(history, issued)
  claim if not issued.has(record) { history.holder(record) == record }

  follow_stays(standing(history.merges), record)
}

proof fn new_items_are_filed_apart(before: Tree, after: Tree) {
  require is_sound_history(before.history, before.issued) and after.history == before.history
  require after.facts.size >= before.facts.size and after.facts[..before.facts.size] == before.facts
  require after.relationships.size >= before.relationships.size
    and after.relationships[..before.relationships.size] == before.relationships
  require after.facts[before.facts.size..].all(fact => not before.issued.has(fact.origin))
  require after.relationships[before.relationships.size..].all(
    each => not before.issued.has(each.origin.person) and not before.issued.has(each.origin.family)
  )
  claim every record: Id {
    if before.issued.has(record) {
      facts_held(after.history, after.facts, record)
        == facts_held(before.history, before.facts, record)
    }
  }

  claim every record: Id {
    if before.issued.has(record) {
      links_held(after.history, after.relationships, record)
        == links_held(before.history, before.relationships, record)
    }
  }

  claim every waiting: Unassigned {
    waiting.is_all_that_waits_in(after) == waiting.is_all_that_waits_in(before)
  }

  facts = after.facts[before.facts.size..]
  relationships = after.relationships[before.relationships.size..]
  prove every record: Id {
    if not before.issued.has(record) { before.history.holder(record) == record }
  } by {
    new_record_holds_itself(before.history, before.issued, record)
  }

  prove after.facts == before.facts + facts
  prove after.relationships == before.relationships + relationships
  prove every each in relationships { before.history.current(each.origin) == each.origin }
}
