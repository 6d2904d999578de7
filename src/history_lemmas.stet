// Facts about histories, which the proofs of the commands use.
import ./history { History, Merge, Union, follow, makes, standing, unions_of }
import ./ids { Id, Issued }
import ./soundness { is_sound_history, takes_in }

pub proof fn follow_stays(unions: [Union], record: Id) {
  claim if not takes_in(unions, record) { follow(unions, record) == record }

  if unions.size > 0 { follow_stays(unions[1..], record) }
}

pub proof fn follow_joined(first: [Union], then: [Union], record: Id) {
  claim follow(first + then, record) == follow(then, follow(first, record))

  if first.first() is some(union) {
    prove (first + then)[1..] == first[1..] + then
    follow_joined(first[1..], then, if union.parts.has(record) { union.whole } else { record })
  }
}

pub proof fn standing_after_merge(merges: [Merge], made: Merge) {
  claim standing(merges + [made]) == standing(merges) + unions_of(made)
}

// A sound history doesn't mention an id that hasn't been given out.
pub proof fn new_id_is_unmentioned(history: History, issued: Issued, id: Id) {
  require is_sound_history(history, issued) and not issued.has(id)
  claim not takes_in(standing(history.merges), id)
  claim not makes(standing(history.merges), id) and not makes(history.separated, id)
}
