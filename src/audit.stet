// Finds what's wrong with a tree. Its files are plain text, so anyone may have edited or lost one.
import ./ancestry
import ./history { History, Merge, Union, Whereabouts }
import ./ids { Id, Issued }
import ./layout { Layout, Sheet, lay_out, record_kinds }
import ./soundness {
  are_founded, has_sound_items, is_in_order, is_sound, is_sound_history, takes_in,
}
import ./survey { Survey, is_older }
import ./tree { Tree }

pub type Damage =
  | impossible_merge(whole: Id)
  | never_issued(Id)
  | used_twice(Id)
  | missing_sheet(Id)
  | extra_sheet(Id)
  | misfiled(item: Id, sheet: Id)
  | wrongly_dropped(fact: Id, person: Id)
  | third_partner(family: Id)
  | own_ancestor(person: Id)

pub Damage is Shown {
  fn text(self) -> Text {
    match self {
      :impossible_merge(whole) => "the history has an impossible merge, of {whole}"
      :never_issued(id) => "{id} is used, but the index never gave it out"
      :used_twice(id) => "{id} is used twice"
      :missing_sheet(record) => "the file of {record} is missing"
      :extra_sheet(record) => "{record} has a file, but isn't in the tree"
      :misfiled(item, sheet) => "the file of {sheet} disagrees with the others about {item}"
      :wrongly_dropped(fact, person) =>
        "the merge of {person} dropped {fact}, but can't give it back"
      :third_partner(family) => "{family} has more than two partners"
      :own_ancestor(person) => "{person} is their own ancestor"
    }
  }
}

// Returns the tree that these files hold, if they're just the files that it would be saved as.
pub fn sound_tree(found: Layout) -> Tree {
  tree = found.gather()
  check_tree(tree)
  check_sheets_exist(found)

  expected = lay_out(tree).sheets
  for record, sheet in found.sheets {
    wanted = expected.get(record) else fail Damage.extra_sheet(record)
    if sheet != wanted
        and (find_surplus(sheet, wanted) else find_surplus(wanted, sheet)) is some(item) {
      fail Damage.misfiled(item, record)
    }
  }

  tree
}

// This stops at the first gap, so that a wild count in the index costs no time or memory.
fn check_sheets_exist(found: Layout) {
  whereabouts = Whereabouts(found.index.history)
  for kind in record_kinds {
    for number in 1..=found.index.issued.count(kind) {
      record = Id { kind, number }
      if whereabouts.holder(record) == record and not found.sheets.has(record) {
        fail Damage.missing_sheet(record)
      }
    }
  }
}

// Finds a fact or a relationship that's in `sheet` and not in `other`.
fn find_surplus(sheet: Sheet, other: Sheet) -> Id? {
  sheet.facts.first_where(fact => not other.facts.has(fact))?.id
    else sheet.relationships.first_where(link => not other.relationships.has(link))?.id
}

// The whole audit of a tree in memory: it's sound, and each of its merges can safely be separated.
pub fn check_tree(tree: Tree) {
  claim if succeeds { is_sound(tree) }

  check_sound(tree)  // The others rely on this one.
  check_built_on_is_complete(tree)
  check_dropped(tree)
  check_no_couple_is_merged(tree)
}

fn check_sound(tree: Tree) {
  claim if succeeds { is_sound(tree) }

  // It asks for no more than that, though a loop that the library reports is taken on trust.
  claim if is_sound(tree) { succeeds or fails Damage.own_ancestor(_) }

  check_history(tree.history, tree.issued)
  check_foundations(tree.history.merges)
  check_items(tree)

  ties = tree.ties()
  if ancestry.find_third_partner(ties) is some(family) { fail Damage.third_partner(family) }
  if ancestry.find_loop(ties) is some(ring) { fail Damage.own_ancestor(ring[0]) }
}

// Each merge records all that the tree shows it's built on, or else a separation could take apart a
// family that has collapsed again. No command adds to the families that a collapsed one took in, or
// to the partners who are in it under different ids, so those can be checked at any time. Partners
// under a merged id can't, since older versions overlooked them.
fn check_built_on_is_complete(tree: Tree) {
  survey = Survey(tree)
  for merge in tree.history.merges {
    records = merge.families.flat_map(
      union => union.parts + survey.under_different_ids(survey.places(union.whole, :partner))
    )
    people = records.filter_map(record => survey.makers.get(record))
    if not people.all(person => holds_up(survey, merge, person)) {
      fail Damage.impossible_merge(merge.people.whole)
    }
  }
}

// Whether a merged person stays merged for as long as `merge` stands.
fn holds_up(survey: Survey, merge: Merge, person: Id) -> Bool {
  later = merge.people.whole
  if merge.built_on is none { return not is_older(later, person) }  // `record_missing` sees to it.

  var next = person
  while next != later and not merge.is_built_on(next) {
    next = survey.wholes.get(next) else return false
  }

  true
}

// Each fact that a merge dropped is still there, and came from one of the records that it joined.
fn check_dropped(tree: Tree) {
  dropped = tree.history.dropped()
  if dropped.is_empty() { return }

  origins = Map.of(tree.facts.filter(fact => dropped.has(fact.id)), fact => (fact.id, fact.origin))
  survey = Survey(tree)
  for merge in tree.history.merges {
    for fact in merge.dropped {
      if not (origins.get(fact) is some(origin) and took_in(survey, merge, origin)) {
        fail Damage.wrongly_dropped(fact, merge.people.whole)
      }
    }
  }
}

// Whether a record is a part of one that this merge made, through any number of earlier merges.
fn took_in(survey: Survey, merge: Merge, record: Id) -> Bool {
  var part = record
  while survey.wholes.get(part) is some(whole) {
    if survey.makers[whole] == merge.people.whole { return true }
    part = whole
  }

  false
}

// No merged person was entered as both partners of a family, which a separation would make a
// couple.
fn check_no_couple_is_merged(tree: Tree) {
  whereabouts = Whereabouts(tree.history)
  var recorded_as = Map<(Id, Id), Id>()
  for each in tree.relationships {
    tie = each.origin
    if tie.role != :partner or whereabouts.holder(tie.family) is none { continue }
    holder = whereabouts.holder(tie.person) else continue
    if recorded_as.get_or_insert((holder, tie.family), tie.person) != tie.person {
      fail Damage.impossible_merge(holder)
    }
  }
}

fn check_items(tree: Tree) {
  claim succeeds == has_sound_items(tree)

  check_distinct(tree.facts.map(fact => fact.id), tree.issued)
  check_distinct(tree.relationships.map(relationship => relationship.id), tree.issued)
  for fact in tree.facts { check_issued(fact.origin, tree.issued) }
  for relationship in tree.relationships {
    check_issued(relationship.origin.person, tree.issued)
    check_issued(relationship.origin.family, tree.issued)
  }
}

fn check_history(history: History, issued: Issued) {
  claim succeeds == is_sound_history(history, issued)

  for merge in history.merges {
    if merge.people.whole.kind != :person
        or merge.families.any(each => each.whole.kind != :family) {
      fail Damage.impossible_merge(merge.people.whole)
    }
  }

  standing = history.unions()
  unions = standing + history.separated
  for union in unions {
    if not is_possible(union) { fail Damage.impossible_merge(union.whole) }
  }

  // A record is made once, and at any time it has ended in one way at most.
  check_distinct(unions.map(union => union.whole), issued)
  merged = merged_records(standing)
  for union in history.separated {
    if merged.has(union.whole) { fail Damage.used_twice(union.whole) }
  }
}

// Returns the parts of all these unions. Fails if one is merged twice, or before it's made.
fn merged_records(unions: [Union]) -> Set<Id> {
  proved require unions.all_distinct(union => union.whole)
  claim succeeds == is_in_order(unions)
  claim if succeeds {
    every record: Id { result.has(record) == takes_in(unions, record) }
  }

  var merged = Set<Id>()
  for at, union in unions {
    invariant every record: Id { merged.has(record) == takes_in(unions[..at], record) }

    if merged.has(union.whole) { fail Damage.impossible_merge(union.whole) }
    for done, part in union.parts {
      invariant union.parts[..done].all_distinct(each => each)
      invariant every each in union.parts[..done] { not takes_in(unions[..at], each) }
      invariant every record: Id {
        merged.has(record) == (takes_in(unions[..at], record) or union.parts[..done].has(record))
      }

      if not merged.add(part) { fail Damage.used_twice(part) }
    }
  }

  merged
}

// A merge is only built on earlier ones that still stand, so refusals can't lead round in a circle.
fn check_foundations(merges: [Merge]) {
  claim succeeds == are_founded(merges)

  standing = Set<Id>.of(merges.map(merge => merge.people.whole))
  for merge in merges {
    built_on = merge.built_on else continue
    later = merge.people.whole
    if not built_on.all(earlier => standing.has(earlier) and earlier.number < later.number) {
      fail Damage.impossible_merge(later)
    }
  }
}

// Parts are older than their whole, so following the history always comes to an end.
fn is_possible(union: Union) -> Bool {
  union.parts.size >= 2
    and union.parts.all(part => part.kind == union.whole.kind and part.number < union.whole.number)
}

fn check_issued(id: Id, issued: Issued) {
  if not issued.has(id) { fail Damage.never_issued(id) }
}

fn check_distinct(used: [Id], issued: Issued) {
  claim succeeds == (used.all_distinct(id => id) and used.all(id => issued.has(id)))

  var seen = Set<Id>()
  for at, id in used {
    invariant every each: Id { seen.has(each) == used[..at].has(each) }

    check_issued(id, issued)
    if not seen.add(id) { fail Damage.used_twice(id) }
  }
}
