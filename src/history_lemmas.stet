// Facts about histories, which the proofs of the commands use.
import ./ancestry { Tie }
import ./history { History, Merge, Union, follow, makes, standing, unions_of }
import ./ids { Id, Issued }
import ./soundness { is_in_order, is_sound_history, is_well_made, may_precede, takes_in }

pub proof fn follow_stays(unions: [Union], record: Id) {
  claim if not takes_in(unions, record) { follow(unions, record) == record }

  if unions.size > 0 { follow_stays(unions[1..], record) }
}

pub proof fn follow_joined(first: [Union], then: [Union], record: Id) {
  claim follow(first + then, record) == follow(then, follow(first, record))

  if first.first() is some(union) {
    follow_joined(first[1..], then, if union.parts.has(record) { union.whole } else { record })
  }
}

pub proof fn standing_after_merge(merges: [Merge], made: Merge) {
  claim standing(merges + [made]) == standing(merges) + unions_of(made)
}

// What a record has gone into isn't part of anything else.
pub proof fn follow_goes_to_the_end(unions: [Union], record: Id) {
  require is_in_order(unions) and unions.all(union => is_well_made(union))
  claim follow(unions, record).kind == record.kind
  claim not takes_in(unions, follow(unions, record))
  claim follow(unions, record).number >= record.number

  if unions.first() is some(union) {
    follow_goes_to_the_end(unions[1..], if union.parts.has(record) { union.whole } else { record })
  }
}

// A holder is a record of the same kind that exists, and so is its own holder.
pub proof fn holder_is_current(history: History, issued: Issued, record: Id) {
  require is_sound_history(history, issued) and issued.has(record)
  claim if history.holder(record) is some(holder) {
    holder.kind == record.kind
      and issued.has(holder)
      and history.holder(holder) == holder
      and not takes_in(standing(history.merges), holder)
  }

  unions = standing(history.merges)
  follow_goes_to_the_end(unions, record)
  follow_stays(unions, follow(unions, record))
}

pub proof fn in_order_joined(first: [Union], then: [Union]) {
  claim is_in_order(first + then)
    == (is_in_order(first)
      and is_in_order(then)
      and first.all(earlier => then.all(later => may_precede(earlier, later))))
}

// A record goes straight into the union that has it as a part, if any does, and no further.
pub spec fn is_one_step(unions: [Union], record: Id) -> Bool {
  if takes_in(unions, record) {
    unions.any(union => union.parts.has(record) and follow(unions, record) == union.whole)
  } else {
    follow(unions, record) == record
  }
}

pub proof fn follow_one_step(unions: [Union], record: Id) {
  require unions.all(union => not takes_in(unions, union.whole))
  claim is_one_step(unions, record)

  if unions.first() is some(union) { follow_one_step(unions[1..], record) }
}

// `now` is `was`, with both of its ends followed through these unions.
pub spec fn is_moved(unions: [Union], was: Tie, now: Tie) -> Bool {
  now.role == was.role
    and now.person == follow(unions, was.person)
    and now.family == follow(unions, was.family)
}

pub proof fn standing_around(merges: [Merge], at: Int) {
  require 0 <= at < merges.size
  claim standing(merges)
    == standing(merges[..at]) + unions_of(merges[at]) + standing(merges[at + 1..])
  claim standing(merges.without(at)) == standing(merges[..at]) + standing(merges[at + 1..])
}

proof fn part_follows_whole(unions: [Union], at: Int, part: Id) {
  require is_in_order(unions) and unions.all(union => is_well_made(union))
  require 0 <= at < unions.size and unions[at].parts.has(part)
  claim follow(unions, part) == follow(unions, unions[at].whole)

  if at > 0 { part_follows_whole(unions[1..], at - 1, part) }
}

// Following some of a history's unions first doesn't change where a record ends up.
pub proof fn follow_some_first(unions: [Union], chosen: [Union], record: Id) {
  require is_in_order(unions) and unions.all(union => is_well_made(union))
  require chosen.all(union => unions.has(union))
  claim follow(unions, follow(chosen, record)) == follow(unions, record)

  if chosen.first() is some(union) {
    if union.parts.has(record) and unions.find(union) is some(at) {
      part_follows_whole(unions, at, record)
    }

    follow_some_first(
      unions,
      chosen[1..],
      if union.parts.has(record) { union.whole } else { record },
    )
  }
}

pub proof fn standing_members(merges: [Merge]) {
  claim every merge in merges { standing(merges).has(merge.people) }
  claim every union in standing(merges) {
    any merge in merges { merge.people == union or merge.families.has(union) }
  }

  if merges.last() is some(latest) { standing_members(merges[..merges.size - 1]) }
}
