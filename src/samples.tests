// Shorthand for the trees that tests start from, and for merging people in them.
import ./ancestry { Tie }
import ./hindsight
import ./history { Merge }
import ./ids { Id }
import ./merging
import ./tree { Tree }

pub fn id(text: Str) -> Id { Id.read(text) else panic("a test has a misspelled id") }

pub fn id_list(text: Str) -> List<Id> { text.words().map(word => id(word)) }

pub fn partner(person: Str, family: Str) -> Tie {
  Tie { person: id(person), role: :partner, family: id(family) }
}

pub fn child(person: Str, family: Str) -> Tie {
  Tie { person: id(person), role: :child, family: id(family) }
}

// Makes people from P1 on, and families from F1 on. In the family "P1 P2 > P3", P3 is the child.
pub fn sample(people: Int, families: [Str] = []) -> Tree {
  var tree = Tree {}
  for number in 1..=people { _ = tree.add_person("Person {number}") }
  for members in families {
    family = tree.add_family()
    (partners, children) = members.cut('>')
    for person in id_list(partners) { _ = tree.relate(Tie { person, role: :partner, family }) }
    for person in id_list(children else "") {
      _ = tree.relate(Tie { person, role: :child, family })
    }
  }

  tree
}

// Merges two people, who are named as in "P1 P2".
fn merge_pair(edit tree: Tree, pair: Str, drop_repeats: Bool) -> Merge {
  [first, second] = id_list(pair) else panic("a test has a misspelled pair")
  merging.merge(edit tree, first, second, drop_repeats).made
}

// Returns the merged person.
pub fn merged(edit tree: Tree, pair: Str) -> Id {
  merge_pair(edit tree, pair, drop_repeats: false).people.whole
}

pub fn merge_each(edit tree: Tree, pairs: [Str]) {
  for pair in pairs { _ = merged(edit tree, pair) }
}

// Returns the facts that were dropped as repeats.
pub fn merge_dropping(edit tree: Tree, pair: Str) -> List<Id> {
  merge_pair(edit tree, pair, drop_repeats: true).dropped
}

// A tree as it's read from the files of a version that didn't record what merges were built on.
pub fn reopened_as_older(take tree: Tree) -> Tree {
  for edit merge in tree.history.merges { merge.built_on = none }
  hindsight.record_missing(edit tree)
  tree
}
