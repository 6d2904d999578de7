// Why a separation keeps a tree sound.
part of separating

// All that has changed is that the merge at this position has been separated.
spec fn removes_merge(before: Tree, after: Tree, at: Int) -> Bool {
  0 <= at < before.history.merges.size
    and after == Tree { ..before, history: after.history }
    and after.history.merges == before.history.merges.without(at)
    and after.history.separated == before.history.separated + unions_of(before.history.merges[at])
}

// Each of a tree's parents and children were parent and child before, as their holders were then.
proof fn separation_makes_no_loop(before: Tree, after: Tree, at: Int) {
  require removes_merge(before, after, at) and is_sound(before)
  claim nobody_is_own_ancestor(after.current_ties())

  unions = standing(before.history.merges)
  left = standing(after.history.merges)
  standing_around(before.history.merges, at)
  prove every each in before.relationships {
    if after.history.current(each.origin) is some(now) {
      before.history.current(each.origin) is some(was) and is_moved(unions, now, was)
    }
  } by {
    follow_some_first(unions, left, each.origin.person)
    follow_some_first(unions, left, each.origin.family)
    follow_goes_to_the_end(unions, each.origin.person)
    follow_goes_to_the_end(unions, each.origin.family)
  }

  prove every now in after.current_ties() {
    any was in before.current_ties() { is_moved(unions, now, was) }
  }

  loops_carry_over(after.current_ties(), before.current_ties(), person => follow(unions, person))
}

proof fn separation_keeps_history_sound(before: Tree, after: Tree, at: Int) {
  require removes_merge(before, after, at) and is_sound_history(before.history, before.issued)
  claim if unions_of(before.history.merges[at])
      .all(union => not takes_in(standing(after.history.merges), union.whole)) {
    is_sound_history(after.history, after.issued)
  }

  merges = before.history.merges
  (earlier, undone, later) =
    (standing(merges[..at]), unions_of(merges[at]), standing(merges[at + 1..]))
  standing_around(merges, at)
  in_order_joined(earlier, undone)
  prove undone.all(union => standing(merges).has(union) and not makes(earlier + later, union.whole))
  prove undone.all_distinct(union => union.whole)
}
