import ./samples { id_list, merge_each, sample }
import ./sessions { Start, late_session, merged_session, obstacle, separable }

test "a family that's collapsed again and again adds little to the history each time" {
  var tree = sample(8, ["P1 P2", "P3 P4", "P5 P6", "P7 P8"])
  merge_each(edit tree, ["P1 P3", "P2 P4", "P1 P5", "P2 P6", "P1 P7", "P2 P8"])
  expect tree.history.merges[5].built_on == id_list("P13")
}

test "a merge waits for just those that hold it or were built on it" (seed: u64, start: Start) {
  var session = if each(false, true) {
    late_session(seed, start)
  } else {
    merged_session(seed, start)
  }

  for _ in 0..40 {
    session.step()
    for merge in session.model.merges {
      expected = session.model.obstacles(merge.person)
      match obstacle(session.tree, merge.person) {
        some(later) => expect expected.has(later)
        none => expect expected.is_empty()
      }
    }
  }
}

test "no edit changes which merges can be separated" (seed: u64, start: Start) {
  var session = if each(false, true) {
    late_session(seed, start)
  } else {
    merged_session(seed, start)
  }

  for _ in 0..session.rng.below(20) { session.step() }
  before = separable(session.tree)
  for _ in 0..30 {
    match session.rng.below(3) {
      0 => session.relate_any()
      1 => session.remove()
      else => session.assign_any()
    }

    expect separable(session.tree) == before
  }
}
