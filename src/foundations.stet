// Which earlier merges a merge was built on. That's judged once and kept in the history, since
// later edits can remove the evidence or add to it.
import ./ancestry { Role, Tie }
import ./history { Merge, Whereabouts, standing, stands, unions_of }
import ./ids { Id }
import ./soundness { is_sound }
import ./tree { Tree, max_partners }

// An index of a tree's merged records.
pub type Survey {
  whereabouts: Whereabouts,
  removals: Removals,
  parts: Map<Id, List<Id>> = Map(),
  wholes: Map<Id, Id> = Map(),          // From each part to the record that it went straight into.
  makers: Map<Id, Id> = Map(),          // From each merged record to the person of its merge.
  origins: Map<Id, List<Tie>> = Map(),  // By the family that they were recorded for.
  partners: Map<Id, Set<Id>> = Map(),   // Those of each collapsed family today.
}

pub spec fn Survey.has_maker(self, person: Id) -> Bool {
  any _, maker in @makers { maker == person }
}

pub fn Survey.new(tree: Tree) -> Survey {
  claim every person: Id {
    if result.has_maker(person) { stands(tree.history.merges, person) }
  }

  whereabouts = Whereabouts(tree.history)
  var survey = Survey { removals: Removals(tree, whereabouts), whereabouts }
  for merge in tree.history.merges {
    for union in merge.unions() {
      survey.makers[union.whole] = merge.people.whole
      survey.parts[union.whole] = union.parts
      for part in union.parts { survey.wholes[part] = union.whole }
    }
  }

  for each in tree.relationships {
    family = survey.whereabouts.holder(each.origin.family) else continue
    if not survey.makers.has(family) { continue }
    survey.origins.get_or_insert(each.origin.family, []).push(each.origin)
    if survey.whereabouts.current(each.origin) is some(tie) and tie.role == :partner {
      survey.partners.get_or_insert(family, Set()).add(tie.person)
    }
  }

  survey
}

// The people of the earlier merges without which this one's collapsed families can't stand.
pub fn Survey.built_on(self, merge: Merge) -> List<Id> {
  claim every person in result {
    @has_maker(person) and person.number < merge.people.whole.number
  }

  later = merge.people.whole
  earlier = Set.of(merge.families.flat_map(union => @merges_under(union.whole, later)))

  // A part waits for its whole anyway, and listing it would repeat the history in every merge.
  earlier
    .filter(person => {
      whole = @wholes.get(person) else return true
      whole != later and not earlier.has(whole)
    })
    .keys()
}

// A collapsed family stands on the merges whose families it took in, and on those that made one
// person of the members that it's known by. `maker` is the person of the merge that collapsed it.
fn Survey.merges_under(self, family: Id, maker: Id) -> List<Id> {
  claim every person in result { @has_maker(person) and person.number < maker.number }

  var records = @within(family) + @divisible(family, :partner)
  if @is_known_by_children(family) { records.append(@divisible(family, :child)) }
  people = records.filter_map(record => @makers.get(record))
  people.filter(person => is_older(person, maker))
}

fn is_older(record: Id, other: Id) -> Bool { record.number < other.number }

// A family, and all that have collapsed into it through any number of merges.
fn Survey.within(self, family: Id) -> List<Id> {
  var found = List<Id>(), to_visit: List<Id> = [family]
  while to_visit.pop() is some(next) {
    found.push(next)
    if @parts.get(next) is some(parts) { to_visit.extend(parts) }
  }

  found
}

fn Survey.origins_within(self, family: Id, role: Role) -> List<Tie> {
  @within(family).flat_map(part => @origins.get(part) else []).filter(tie => tie.role == role)
}

// The parts of a family in which each person was recorded in this role.
fn Survey.places(self, family: Id, role: Role) -> Map<Id, Set<Id>> {
  var places = Map<Id, Set<Id>>()
  for tie in @origins_within(family, role) {
    places.get_or_insert(tie.person, Set()).add(tie.family)
  }

  places
}

// The merged people who have a role in several parts of a family, and may be different people there
// once they're separated. What was recorded for a merged person could be assigned to either part.
fn Survey.divisible(self, family: Id, role: Role) -> List<Id> {
  places = @places(family, role)
  recorded = places.filter((person, parts) => @makers.has(person) and parts.size > 1).keys()
  @joints(places) + recorded
}

// The merged people whose merge brought several of these places together. That includes those who
// are part of another merged person.
fn Survey.joints(self, take places: Map<Id, Set<Id>>) -> List<Id> {
  // Parts are older than their whole, so a person has all their places before they hand them on.
  var joints = List<Id>(), people = Heap.of(places.keys(), is_older)
  while people.pop(is_older) is some(person) and not people.is_empty() {
    whole = @wholes.get(person) else continue
    handed_on = copy places[person]
    if edit places.get(whole) is some(joined) {
      joined.add_all(handed_on)
      if joined.size > 1 { joints.push(whole) }
    } else {
      places[whole] = handed_on
      people.push(whole, is_older)
    }
  }

  joints
}

// A family is known by its couple, and by its children only if a partner is unknown.
fn Survey.is_known_by_children(self, family: Id) -> Bool {
  holder = @whereabouts.holder(family) else panic("a merge that stands has a separated family")
  (@partners.get(holder)?.size else 0) < max_partners or @must_have_lacked_partner(family)
}

// In an older tree, a partner may have come after the collapse. Had the couple been known then,
// every part would have had both. So it wasn't, if the parts lack more than can have been removed.
fn Survey.must_have_lacked_partner(self, family: Id) -> Bool {
  var lacking = 0
  for part in @parts[family] {
    ties = @origins_within(part, :partner)
    known = Set.of(ties.map(tie => @whereabouts.holder(tie.person) else tie.person))
    if known.size < max_partners { lacking += max_partners - known.size }
  }

  lacking > @removals.most_from(family)
}

// Counts of the relationships that have been removed, which leave only gaps among the ids.
type Removals { total: Int, before_collapse: Map<Id, Int> }

// A relationship that was recorded for a collapsed family has a higher id than any from before the
// collapse. That doesn't hold of one that a separation left over, and that was assigned to it.
fn Removals.new(tree: Tree, whereabouts: Whereabouts) -> Removals {
  heirs = tree.history.separated.flat_map(union => union.parts)
  inheriting = Set.of(heirs.filter_map(heir => whereabouts.holder(heir)))
  collapsed =
    Set<Id>.of(tree.history.merges.flat_map(merge => merge.families).map(union => union.whole))
  var before_collapse = Map<Id, Int>()
  for at, each in tree.relationships {
    family = each.origin.family
    if not collapsed.has(family) or before_collapse.has(family) { continue }
    if whereabouts.holder(family) is some(holder) and not inheriting.has(holder) {
      before_collapse[family] = each.id.number - 1 - at
    }
  }

  Removals { total: tree.issued.relationships - tree.relationships.size, before_collapse }
}

// At most this many of the relationships that a family collapsed with have been removed since.
fn Removals.most_from(self, family: Id) -> Int { @before_collapse.get(family) else @total }

// An older version didn't record what a merge was built on. This does, before any edit can hide it.
pub fn record_missing(edit tree: Tree) {
  claim if is_sound(old tree) { is_sound(tree) }
  claim tree.facts == old tree.facts and tree.relationships == old tree.relationships
  claim tree.revisions == old tree.revisions
  claim tree.issued == old tree.issued and tree.history.separated == old tree.history.separated
  claim fills_in(old tree.history.merges, tree.history.merges)

  if tree.history.merges.all(merge => merge.built_on is not none) { return }

  survey = Survey(tree)
  for edit merge in tree.history.merges {
    if merge.built_on is none { merge.built_on = survey.built_on(merge) }
  }

  proof flat_map_same(
    old tree.history.merges,
    merge => unions_of(merge),
    tree.history.merges,
    merge => unions_of(merge),
  )
  prove standing(tree.history.merges) == standing(old tree.history.merges)
  prove tree.current_ties() == (old tree).current_ties()
  prove every person: Id {
    stands(tree.history.merges, person) == stands(old tree.history.merges, person)
  }
}

// Each merge is as it was, except that one with no record of what it was built on now has one.
spec fn fills_in(before: [Merge], after: [Merge]) -> Bool {
  after.size == before.size and every at, was in before {
    after[at].built_on is not none
      and after[at] == Merge { ..was, built_on: was.built_on else after[at].built_on }
  }
}

// Finds the person of a merge that was built on `earlier`. Of several, it prefers one whose family
// still shows why.
pub fn find_dependent(tree: Tree, earlier: Merge) -> Id? {
  person = earlier.people.whole
  dependents = tree.history.merges.filter(merge => merge.is_built_on(person))
  latest = try dependents.last()

  survey = Survey(tree)
  absorbing = earlier.families.filter_map(union => survey.whereabouts.holder(union.whole))
  for family in absorbing + ancestry.families_of(tree.ties(), person) {
    maker = survey.makers.get(family) else continue
    is_dependent = dependents.any(merge => merge.people.whole == maker)
    if is_dependent and survey.merges_under(family, maker).has(person) { return maker }
  }

  latest.people.whole
}

// Finds the person of a merge that's built on more than it records. No command adds to what a
// collapsed family took in or to its joint partners, so those can be checked at any time. Its other
// divisible partners can't, since older versions didn't record them.
pub fn find_understated(tree: Tree) -> Id? {
  survey = Survey(tree)
  for merge in tree.history.merges {
    records = merge.families.flat_map(
      union => union.parts + survey.joints(survey.places(union.whole, :partner))
    )
    people = records.filter_map(record => survey.makers.get(record))
    if not people.all(person => survey.holds_up(merge, person)) { return merge.people.whole }
  }

  none
}

// Whether a merged person stays merged for as long as `merge` stands.
fn Survey.holds_up(self, merge: Merge, person: Id) -> Bool {
  later = merge.people.whole
  if merge.built_on is none { return not is_older(later, person) }  // `record_missing` sees to it.

  var next = person
  while next != later and not merge.is_built_on(next) { next = @wholes.get(next) else return false }

  true
}

// Whether a record is a part of one that this merge made, through any number of earlier merges.
pub fn Survey.took_in(self, merge: Merge, record: Id) -> Bool {
  var part = record
  while @wholes.get(part) is some(whole) {
    if @makers[whole] == merge.people.whole { return true }
    part = whole
  }

  false
}
