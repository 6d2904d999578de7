// An index of a tree's merged records, and of who was entered in the families that have collapsed.
import ./ancestry { Role, Tie }
import ./history { Whereabouts, stands }
import ./ids { Id }
import ./tree { Tree, max_partners }

pub data Survey {
  whereabouts: Whereabouts,
  parts: Map<Id, List<Id>> = Map(),
  wholes: Map<Id, Id> = Map(),          // From each part to the record that it went straight into.
  makers: Map<Id, Id> = Map(),          // From each merged record to the person of its merge.
  origins: Map<Id, List<Tie>> = Map(),  // By the family that they were recorded for.
  partners: Map<Id, Set<Id>> = Map(),   // Those of each collapsed family today.
}

// For each id that a person was entered under, the parts of a family in which they were entered.
pub type Places = Map<Id, Set<Id>>

pub spec fn Survey.has_maker(self, person: Id) -> Bool {
  any _, maker in @makers { maker == person }
}

pub fn Survey.new(tree: Tree) -> Survey {
  claim every person: Id {
    if result.has_maker(person) { stands(tree.history.merges, person) }
  }

  var survey = Survey { whereabouts: Whereabouts(tree.history) }
  for merge in tree.history.merges {
    for union in merge.unions() {
      survey.makers[union.whole] = merge.people.whole
      survey.parts[union.whole] = union.parts
      for part in union.parts { survey.wholes[part] = union.whole }
    }
  }

  for each in tree.relationships {
    family = survey.whereabouts.holder(each.origin.family) else continue
    if not survey.makers.has(family) { continue }
    survey.origins.get_or_insert(each.origin.family, []).push(each.origin)
    if survey.whereabouts.current(each.origin) is some(tie) and tie.role == :partner {
      survey.partners.get_or_insert(family, Set()).add(tie.person)
    }
  }

  survey
}

pub fn is_older(record: Id, other: Id) -> Bool { record.number < other.number }

// A family, and all that have collapsed into it through any number of merges.
pub fn Survey.within(self, family: Id) -> List<Id> {
  var found = List<Id>(), to_visit: List<Id> = [family]
  while to_visit.pop() is some(next) {
    found.push(next)
    if @parts.get(next) is some(parts) { to_visit.extend(parts) }
  }

  found
}

pub fn Survey.origins_within(self, family: Id, role: Role) -> List<Tie> {
  @within(family).flat_map(part => @origins.get(part) else []).filter(tie => tie.role == role)
}

// Whether one of a collapsed family's partners is unknown today.
pub fn Survey.lacks_partner(self, family: Id) -> Bool {
  holder = @whereabouts.holder(family) else panic("a merge that stands has a separated family")
  (@partners.get(holder)?.size else 0) < max_partners
}

pub fn Survey.places(self, family: Id, role: Role) -> Places {
  var places = Places()
  for tie in @origins_within(family, role) {
    places.get_or_insert(tie.person, Set()).add(tie.family)
  }

  places
}

// The merged people who are in several places under the merged id itself, as when John and Jon were
// merged first, and then entered in two families.
pub fn Survey.under_merged_id(self, places: Places) -> List<Id> {
  places.filter((person, parts) => @makers.has(person) and parts.size > 1).keys()
}

// The merged people who are in several places under different ids, as when John and Jon were each
// entered in a family, and then merged. That includes those who are part of another merged person.
pub fn Survey.under_different_ids(self, take places: Places) -> List<Id> {
  // Parts are older than their whole, so a person has all their places before they hand them on.
  var found = List<Id>(), people = Heap.of(places.keys(), is_older)
  while people.pop(is_older) is some(person) and not people.is_empty() {
    whole = @wholes.get(person) else continue
    handed_on = copy places[person]
    if edit places.get(whole) is some(joined) {
      joined.add_all(handed_on)
      if joined.size > 1 { found.push(whole) }
    } else {
      places[whole] = handed_on
      people.push(whole, is_older)
    }
  }

  found
}
