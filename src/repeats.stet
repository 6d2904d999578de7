// Finds the facts that a record has more than once.
import ./history { Whereabouts }
import ./ids { Id }
import ./tree { Tree }

// The facts in these records' files that repeat one with a lower number, in order of number.
pub fn find(tree: Tree, records: Set<Id>) -> List<Id> {
  whereabouts = Whereabouts(tree.history)
  dropped = tree.history.dropped()
  held = tree.facts.filter(
    fact => whereabouts.holder(fact.origin) is some(holder)
      and records.has(holder)
      and not dropped.has(fact.id)
  )

  var said = Set<(Id?, Text, Text)>(), found = List<Id>()
  for fact in held.sorted_by(fact => fact.id.number) {
    if not said.add((whereabouts.holder(fact.origin), fact.kind, fact.value)) {
      found.push(fact.id)
    }
  }

  found
}
