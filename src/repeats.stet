// Finds the facts that a record has more than once.
import ./history { History, Whereabouts }
import ./ids { Id }
import ./tree { Fact, Tree }

pub spec fn facts_in(history: History, facts: [Fact], records: Set<Id>) -> List<Fact> {
  facts.filter(
    fact => history.holder(fact.origin) is some(holder)
      and records.has(holder)
      and not history.has_dropped(fact.id)
  )
}

pub spec fn say_the_same(history: History, a: Fact, b: Fact) -> Bool {
  history.holder(a.origin) == history.holder(b.origin) and a.kind == b.kind and a.value == b.value
}

// `found` has just those of `held` that say the same as one with a lower number, and it leaves one
// of each.
pub spec fn are_the_repeats(found: [Id], history: History, held: [Fact]) -> Bool {
  found.all(id => held.any(fact => fact.id == id)) and every fact in held {
    found.has(fact.id) == held.any(
      other => say_the_same(history, other, fact) and other.id.number < fact.id.number
    ) and held.any(other => say_the_same(history, other, fact) and not found.has(other.id))
  }
}

// The facts in these records' files that repeat one with a lower number, in order of number.
pub fn find(tree: Tree, records: Set<Id>) -> List<Id> {
  claim if tree.facts.all_distinct(fact => fact.id) {
    are_the_repeats(result, tree.history, facts_in(tree.history, tree.facts, records))
  }

  whereabouts = Whereabouts(tree.history)
  dropped = tree.history.dropped()
  held = tree.facts.filter(
    fact => whereabouts.holder(fact.origin) is some(holder)
      and records.has(holder)
      and not dropped.has(fact.id)
  )

  prove held == facts_in(tree.history, tree.facts, records)
  spec unsorted = held
  ordered = held.sorted_by(fact => fact.id.number)
  prove if tree.facts.all_distinct(fact => fact.id) { unsorted.all_distinct(fact => fact.id) }
  found = all_but_first(ordered, tree.history, whereabouts)
  prove if is_ascending(ordered) { are_the_repeats(found, tree.history, unsorted) } by {
    order_is_ignored(found, tree.history, ordered, unsorted)
  }

  found
}

proof fn order_is_ignored(found: [Id], history: History, ordered: [Fact], held: [Fact]) {
  require ordered.all(fact => held.has(fact)) and held.all(fact => ordered.has(fact))
  require are_the_repeats(found, history, ordered)
  claim are_the_repeats(found, history, held)
}

spec fn is_ascending(facts: [Fact]) -> Bool {
  every at, fact in facts {
    every earlier in 0..at { facts[earlier].id.number < fact.id.number }
  }
}

fn all_but_first(facts: [Fact], history: History, whereabouts: Whereabouts) -> List<Id> {
  proved require whereabouts.agrees_with(history)
  claim if is_ascending(facts) { are_the_repeats(result, history, facts) }

  var said = Set<(Id?, Text, Text)>(), found = List<Id>()
  for at, fact in facts {
    invariant every done in facts[..at] {
      said.has((history.holder(done.origin), done.kind, done.value))
    }

    invariant every saying in said {
      facts[..at].any(done => saying == (history.holder(done.origin), done.kind, done.value))
    }

    invariant if is_ascending(facts) { are_the_repeats(found, history, facts[..at]) }

    if not said.add((whereabouts.holder(fact.origin), fact.kind, fact.value)) {
      found.push(fact.id)
    }
  }

  found
}
