// Finds what's wrong with a tree. Its files are plain text, so anyone may have edited or lost one.
import ./ancestry { Tie }
import ./history { History, Merge, Union, Whereabouts }
import ./ids { Id, Issued }
import ./layout { Layout, Sheet, lay_out, record_kinds }
import ./tree { Tree, max_partners }

pub type Damage =
  | impossible_merge(whole: Id)
  | never_issued(Id)
  | used_twice(Id)
  | missing_sheet(Id)
  | extra_sheet(Id)
  | misfiled(item: Id, sheet: Id)
  | third_partner(family: Id)
  | own_ancestor(person: Id)

pub Damage is Shown {
  fn text(self) -> Text {
    match self {
      :impossible_merge(whole) => "the history has an impossible merge, of {whole}"
      :never_issued(id) => "{id} is used, but the index never gave it out"
      :used_twice(id) => "{id} is used twice"
      :missing_sheet(record) => "the file of {record} is missing"
      :extra_sheet(record) => "{record} has a file, but isn't in the tree"
      :misfiled(item, sheet) => "the file of {sheet} disagrees with the others about {item}"
      :third_partner(family) => "{family} has more than two partners"
      :own_ancestor(person) => "{person} is their own ancestor"
    }
  }
}

// Returns the tree that these files hold, if they're just the files that it would be saved as.
pub fn sound_tree(found: Layout) -> Tree {
  tree = found.gather()
  check_tree(tree)
  check_sheets_exist(found)

  expected = lay_out(tree).sheets
  for record, sheet in found.sheets {
    wanted = expected.get(record) else fail Damage.extra_sheet(record)
    if sheet != wanted
        and (find_surplus(sheet, wanted) else find_surplus(wanted, sheet)) is some(item) {
      fail Damage.misfiled(item, record)
    }
  }

  tree
}

// This stops at the first gap, so that a wild count in the index costs no time or memory.
fn check_sheets_exist(found: Layout) {
  whereabouts = Whereabouts(found.index.history)
  for kind in record_kinds {
    for number in 1..=found.index.issued.count(kind) {
      record = Id { kind, number }
      if whereabouts.holder(record) == record and not found.sheets.has(record) {
        fail Damage.missing_sheet(record)
      }
    }
  }
}

// Finds a fact or a relationship that's in `sheet` and not in `other`.
fn find_surplus(sheet: Sheet, other: Sheet) -> Id? {
  sheet.facts.first_where(fact => not other.facts.has(fact))?.id
    else sheet.relationships.first_where(link => not other.relationships.has(link))?.id
}

pub fn check_tree(tree: Tree) {
  claim if succeeds { ancestry.nobody_is_own_ancestor(tree.ties()) }

  check_history(tree.history, tree.issued)
  check_distinct(tree.facts.map(fact => fact.id), tree.issued)
  check_distinct(tree.relationships.map(relationship => relationship.id), tree.issued)
  for fact in tree.facts { check_issued(fact.origin, tree.issued) }
  for relationship in tree.relationships {
    check_issued(relationship.origin.person, tree.issued)
    check_issued(relationship.origin.family, tree.issued)
  }

  ties = tree.ties()
  check_partners(ties)
  if ancestry.find_loop(ties) is some(ring) { fail Damage.own_ancestor(ring[0]) }
}

fn check_history(history: History, issued: Issued) {
  for merge in history.merges {
    if merge.people.whole.kind != :person
        or merge.families.any(each => each.whole.kind != :family) {
      fail Damage.impossible_merge(merge.people.whole)
    }
  }

  standing = history.unions()
  unions = standing + history.separated
  for union in unions {
    if not is_possible(union) { fail Damage.impossible_merge(union.whole) }
  }

  // A record is made once, and at any time it has ended in one way at most.
  check_distinct(unions.map(union => union.whole), issued)
  var ended = standing.flat_map(union => union.parts)
  for union in history.separated { ended.push(union.whole) }
  check_distinct(ended, issued)
  check_order(standing)
  check_foundations(history.merges)
}

// A record is made before it's merged into another.
fn check_order(unions: [Union]) {
  var merged = Set<Id>()
  for union in unions {
    if merged.has(union.whole) { fail Damage.impossible_merge(union.whole) }
    merged.extend(union.parts)
  }
}

// A merge is only built on earlier ones that still stand, so refusals can't lead round in a circle.
fn check_foundations(merges: [Merge]) {
  standing = Set<Id>.of(merges.map(merge => merge.people.whole))
  for merge in merges {
    built_on = merge.built_on else continue
    later = merge.people.whole
    if not built_on.all(earlier => standing.has(earlier) and earlier.number < later.number) {
      fail Damage.impossible_merge(later)
    }
  }
}

// Parts are older than their whole, so following the history always comes to an end.
fn is_possible(union: Union) -> Bool {
  union.parts.size >= 2
    and union.parts.all(part => part.kind == union.whole.kind and part.number < union.whole.number)
}

fn check_issued(id: Id, issued: Issued) {
  if not issued.has(id) { fail Damage.never_issued(id) }
}

fn check_distinct(used: [Id], issued: Issued) {
  var seen = Set<Id>()
  for id in used {
    check_issued(id, issued)
    if not seen.add(id) { fail Damage.used_twice(id) }
  }
}

fn check_partners(ties: [Tie]) {
  var counts = Map<Id, Int>()
  for tie in Set.of(ties.filter(tie => tie.role == :partner)) { counts.increment(tie.family) }
  for family, count in counts {
    if count > max_partners { fail Damage.third_partner(family) }
  }
}
