// Why an edit is noted for every merge whose separation would hand its item to another record.
part of revisions

// The merge at this position took in a record that held one of these ends, and made none of them.
spec fn took_in(merges: [Merge], at: Int, ends: [Id]) -> Bool {
  0 <= at < merges.size
    and ends.all(end => not makes(unions_of(merges[at]), end))
    and ends.any(end => {
      holder = follow(standing(merges[..at]), end)
      follow(unions_of(merges[at]), holder) != holder
    })
}

proof fn follow_next_merge(merges: [Merge], at: Int, record: Id) {
  require 0 <= at < merges.size
  claim follow(standing(merges[..at + 1]), record)
    == follow(unions_of(merges[at]), follow(standing(merges[..at]), record))

  follow_joined(standing(merges[..at]), unions_of(merges[at]), record)
}

// A record goes to the same place with or without a merge that didn't take it in.
proof fn follow_without(merges: [Merge], at: Int, record: Id) {
  require 0 <= at < merges.size

  spec holder = follow(standing(merges[..at]), record)
  claim if follow(unions_of(merges[at]), holder) == holder {
    follow(standing(merges.without(at)), record) == follow(standing(merges), record)
  }

  (earlier, own, later) =
    (standing(merges[..at]), unions_of(merges[at]), standing(merges[at + 1..]))
  standing_around(merges, at)
  follow_joined(earlier + own, later, record)
  follow_joined(earlier, later, record)
}

proof fn handed_back_was_taken_in(history: History, at: Int, ends: [Id]) {
  require 0 <= at < history.merges.size
  claim if hands_back(history, at, ends) {
    took_in(history.merges, at, ends) and ends.all(end => not makes(history.separated, end))
  }

  prove every end in ends {
    holder = follow(standing(history.merges[..at]), end)
    if follow(unions_of(history.merges[at]), holder) == holder {
      follow(standing(history.merges.without(at)), end) == follow(standing(history.merges), end)
    }
  } by {
    follow_without(history.merges, at, end)
  }
}
