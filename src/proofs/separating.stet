// Why a separation keeps a tree sound.
part of separating

// All that has changed is that the merge at this position has been separated.
spec fn removes_merge(before: Tree, after: Tree, at: Int) -> Bool {
  0 <= at < before.history.merges.size
    and after == Tree { ..before, history: after.history }
    and after.history.merges == before.history.merges.without(at)
    and after.history.separated == before.history.separated + unions_of(before.history.merges[at])
}

// Each of a tree's parents and children were parent and child before, as their holders were then.
proof fn separation_makes_no_loop(before: Tree, after: Tree, at: Int) {
  require removes_merge(before, after, at) and is_sound(before)
  claim nobody_is_own_ancestor(after.current_ties())

  unions = standing(before.history.merges)
  left = standing(after.history.merges)
  standing_around(before.history.merges, at)
  prove left.all(union => unions.has(union))
  prove every each in before.relationships {
    if after.history.current(each.origin) is some(now) {
      before.history.current(each.origin) is some(was) and is_moved(unions, now, was)
    }
  } by {
    follow_some_first(unions, left, each.origin.person)
    follow_some_first(unions, left, each.origin.family)
    follow_goes_to_the_end(unions, each.origin.person)
    follow_goes_to_the_end(unions, each.origin.family)
  }

  prove every now in after.current_ties() {
    any was in before.current_ties() { is_moved(unions, now, was) }
  }

  moved_ties_keep_parents(unions, after.current_ties(), before.current_ties())
  loops_carry_over(after.current_ties(), before.current_ties(), person => follow(unions, person))
}

proof fn moved_ties_keep_parents(unions: [Union], ties: [Tie], moved: [Tie]) {
  require every was in ties {
    any now in moved { is_moved(unions, was, now) }
  }

  claim every child: Id {
    every parent: Id {
      if is_child_of(ties, child, parent) {
        is_child_of(moved, follow(unions, child), follow(unions, parent))
      }
    }
  }
}

proof fn separation_keeps_history_sound(before: Tree, after: Tree, at: Int) {
  require removes_merge(before, after, at) and is_sound_history(before.history, before.issued)
  claim if unions_of(before.history.merges[at])
      .all(union => not takes_in(standing(after.history.merges), union.whole)) {
    is_sound_history(after.history, after.issued)
  }

  merges = before.history.merges
  (earlier, undone, later) =
    (standing(merges[..at]), unions_of(merges[at]), standing(merges[at + 1..]))
  standing_around(merges, at)
  in_order_joined(earlier + undone, later)
  in_order_joined(earlier, undone)
  in_order_joined(earlier, later)
  prove is_in_order(earlier + later)
  prove undone.all(union => standing(merges).has(union) and not makes(earlier + later, union.whole))
  prove (earlier + later).all(union => standing(merges).has(union))
  prove undone.all_distinct(union => union.whole)
  prove after.history.separated.all_distinct(union => union.whole)
}

// A record that's its own holder hasn't been merged into another.
proof fn own_holder_is_not_merged(history: History, issued: Issued, record: Id) {
  require is_sound_history(history, issued) and history.holder(record) == record
  claim not takes_in(standing(history.merges), record)

  follow_goes_to_the_end(standing(history.merges), record)
}
