// Which earlier merges a merge was built on. That's judged once and kept in the history, since
// later edits can remove the evidence or add to it.
import ./ancestry { Role, Tie }
import ./history { Merge, Whereabouts }
import ./ids { Id }
import ./tree { Tree, max_partners }

// An index of a tree's merged records.
pub type Survey {
  whereabouts: Whereabouts,
  makers: Map<Id, Id> = Map(),  // From each merged record to the person of its merge.
  parts: Map<Id, List<Id>> = Map(),
  wholes: Map<Id, Id> = Map(),          // From each part to the record that it went straight into.
  origins: Map<Id, List<Tie>> = Map(),  // By the family that they were recorded for.
  partners: Map<Id, Set<Id>> = Map(),   // Those of each collapsed family today.
}

pub fn Survey.new(tree: Tree) -> Survey {
  var survey = Survey { whereabouts: Whereabouts(tree.history) }
  for merge in tree.history.merges {
    for union in merge.unions() {
      survey.makers[union.whole] = merge.people.whole
      survey.parts[union.whole] = union.parts
      for part in union.parts { survey.wholes[part] = union.whole }
    }
  }

  for each in tree.relationships {
    family = survey.whereabouts.holder(each.origin.family) else continue
    if not survey.makers.has(family) { continue }
    survey.origins.get_or_insert(each.origin.family, []).push(each.origin)
    if survey.whereabouts.current(each.origin) is some(tie) and tie.role == :partner {
      survey.partners.get_or_insert(family, Set()).add(tie.person)
    }
  }

  survey
}

// The people of the earlier merges without which this one's collapsed families can't stand.
pub fn Survey.built_on(self, merge: Merge) -> List<Id> {
  Set.of(merge.families.flat_map(union => @merges_under(union.whole))).keys()
}

// A collapsed family stands on the merges whose families it took in, and on those that made one
// person of the members that it's known by.
fn Survey.merges_under(self, family: Id) -> List<Id> {
  var records = @within(family) + @joints(family, :partner)
  if @is_known_by_children(family) { records.append(@joints(family, :child)) }
  people = records.filter_map(record => @makers.get(record))
  people.filter(person => is_older(person, @makers[family]))
}

fn is_older(record: Id, other: Id) -> Bool { record.number < other.number }

// A family, and all that have collapsed into it through any number of merges.
fn Survey.within(self, family: Id) -> List<Id> {
  var found = List<Id>(), to_visit: List<Id> = [family]
  while to_visit.pop() is some(next) {
    found.push(next)
    if @parts.get(next) is some(parts) { to_visit.extend(parts) }
  }

  found
}

fn Survey.origins_within(self, family: Id, role: Role) -> List<Tie> {
  @within(family).flat_map(part => @origins.get(part) else []).filter(tie => tie.role == role)
}

// The merged people who have a role in several parts of a family, and would be different people
// there if they were separated. That includes those who are part of another merged person.
fn Survey.joints(self, family: Id, role: Role) -> List<Id> {
  var places = Map<Id, Set<Id>>()
  for tie in @origins_within(family, role) {
    places.get_or_insert(tie.person, Set()).add(tie.family)
  }

  // Parts are older than their whole, so a person has all their places before they hand them on.
  var joints = List<Id>(), people = Heap.of(places.keys(), is_older)
  while people.pop(is_older) is some(person) and not people.is_empty() {
    whole = @wholes.get(person) else continue
    handed_on = copy places[person]
    if edit places.get(whole) is some(joined) {
      joined.add_all(handed_on)
      if joined.size > 1 { joints.push(whole) }
    } else {
      places[whole] = handed_on
      people.push(whole, is_older)
    }
  }

  joints
}

// A family is known by its couple, and by its children only if a partner is unknown.
fn Survey.is_known_by_children(self, family: Id) -> Bool {
  holder = @whereabouts.holder(family) else panic("a merge that stands has a separated family")
  (@partners.get(holder)?.size else 0) < max_partners
}

// An older version didn't record what a merge was built on. This does, before any edit can hide it.
pub fn record_missing(edit tree: Tree) {
  if tree.history.merges.all(merge => merge.built_on is not none) { return }

  survey = Survey(tree)
  for edit merge in tree.history.merges {
    if merge.built_on is none { merge.built_on = survey.built_on(merge) }
  }
}

// Finds the person of a merge that was built on `earlier`. Of several, it prefers one whose family
// still shows why.
pub fn find_dependent(tree: Tree, earlier: Merge) -> Id? {
  person = earlier.people.whole
  dependents = tree.history.merges.filter(merge => merge.is_built_on(person))
  latest = try dependents.last()

  survey = Survey(tree)
  absorbing = earlier.families.filter_map(union => survey.whereabouts.holder(union.whole))
  for family in absorbing + ancestry.families_of(tree.ties(), person) {
    maker = survey.makers.get(family) else continue
    is_dependent = dependents.any(merge => merge.people.whole == maker)
    if is_dependent and survey.merges_under(family).has(person) { return maker }
  }

  latest.people.whole
}
