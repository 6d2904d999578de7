// A plain model of a tree, which sessions.tests runs beside the real one. It has no origins: it
// carries each fact and each end of a relationship from record to record, and remembers the way
// back. It works out every answer by itself, from the rules in README.md and NOTES.md, and must
// never call the code that it checks.
import ./ancestry { Role, Tie }
import ./history { Union }
import ./ids { FactId, Id, Kind, RelationshipId }
import ./refusals { Refusal }

// A fact, or one end of a relationship. It's with the last record of its trail, or else it waits
// to be assigned to one of its heirs.
pub data Item { id: Id, kind: Kind, role: Role?, trail: List<Id>, heirs: List<Id> = [] }

// How an item read before a merge's first edit to it. A relationship has no value.
pub data Original { line: Text, value: Text? }

// A merge that stands, and the earlier ones that it was built on when it was made.
pub data Standing {
  person: Id,
  families: List<Id>,
  unions: List<Union>,
  built_on: List<Id>,
  edited: Map<Id, Original> = Map(),
  dropped: List<Item> = [],
}

pub data Model {
  issued: List<Id>,
  records: Set<Id>,
  items: List<Item> = [],
  went_into: Map<Id, Id> = Map(),
  merges: List<Standing> = [],
  words: Map<Id, (Text, Text)> = Map(),        // Each fact's kind and value.
  final_changes: Map<Id, List<Text>> = Map(),  // By the person of each separated merge.
}

fn Model.issue(edit self, kind: Kind) -> Id {
  id = Id { kind, number: @issued.count(id => id.kind == kind) + 1 }
  @issued.push(id)
  id
}

fn Model.join(edit self, parts: List<Id>) -> Union {
  whole = @issue(parts[0].kind)
  @records.retain(record => not parts.has(record))
  @records.add(whole)
  for part in parts { @went_into[part] = whole }
  for edit item in @items {
    if item.trail.last() is some(place) and parts.has(place) { item.trail.push(whole) }
  }

  Union { whole, parts }
}

fn Model.split(edit self, union: Union) {
  @records.retain(record => record != union.whole)
  @records.extend(union.parts)
  @went_into.retain((_, whole) => whole != union.whole)
  for edit item in @items {
    if item.trail == [union.whole] { item.heirs = [union.whole] }
    item.trail.retain(place => place != union.whole)
    item.heirs = item.heirs.flat_map(heir => if heir == union.whole { union.parts } else { [heir] })
  }
}

pub fn Model.add_ends(edit self, tie: Tie) -> Id {
  id = @issue(:relationship)
  ends: List<Id> = [tie.person, tie.family]
  for end in ends {
    @items.push(Item { id, kind: end.kind, role: tie.role, trail: [end] })
  }

  id
}

pub fn Model.trail_from(self, record: Id) -> List<Id> {
  var trail: List<Id> = [record]
  while @went_into.get(trail[trail.size - 1]) is some(whole) { trail.push(whole) }
  trail
}

pub fn Model.holder(self, record: Id) -> Id { @trail_from(record).last() else record }

// The record that an id leads to.
fn Model.find(self, record: Id) -> Id {
  if not @issued.has(record) { fail Refusal.unknown(record) }
  if not @records.has(@holder(record)) { fail Refusal.separated(record, []) }
  @holder(record)
}

fn Model.check_new(self, tie: Tie) {
  members = Set.of(@across(tie.family, tie.role))
  if members.has(tie.person) { fail Refusal.already_recorded(tie) }
  if tie.role == :partner and members.size == 2 { fail Refusal.third_partner(tie.family) }

  closes_loop = match tie.role {
    :partner => @across(tie.family, :child).any(child => @is_or_descends(tie.person, child))
    :child => @across(tie.family, :partner).any(parent => @is_or_descends(parent, tie.person))
  }

  if closes_loop { fail Refusal.own_ancestor([]) }
}

pub fn Model.relate(edit self, asked: Tie) -> RelationshipId {
  tie = Tie { ..asked, person: @find(asked.person), family: @find(asked.family) }
  @check_new(tie)
  @add_ends(tie)
}

pub fn Model.add_fact(edit self, asked: Id, kind: Text, value: Text) -> FactId {
  owner = @find(asked)
  id = @issue(:fact)
  @items.push(Item { id, kind: owner.kind, role: none, trail: [owner] })
  @words[id] = (kind, value)
  id
}

// Before an item is edited, each merge that carried it into a file remembers how it read.
fn Model.remember(edit self, id: Id) {
  ends = @placed().filter(item => item.id == id)
  origin = ends.map(end => "{end.trail[0]}").join(" in ")
  original = if @words.get(id) is some((kind, value)) {
    Original { line: "{id} {kind}: {value} [from {origin}]", value }
  } else {
    role = ends.first()?.role else return
    Original { line: "{id} {role.name} [from {origin}]", value: none }
  }

  for edit merge in @merges {
    files = [merge.person] + merge.families
    is_filed = ends.any(end => files.any(file => end.trail.has(file)))
    is_new = ends.any(end => files.has(end.trail[0]))
    if is_filed and not is_new and not merge.edited.has(id) { merge.edited[id] = original }
  }
}

fn Model.is_dropped(self, id: Id) -> Bool {
  @merges.any(merge => merge.dropped.any(item => item.id == id))
}

pub fn Model.correct(edit self, id: Id, value: Text) {
  if @is_dropped(id) { fail Refusal.dropped(id) }
  @remember(id)
  @words[id].1 = value
}

pub fn Model.remove(edit self, id: Id) {
  if @is_dropped(id) { fail Refusal.dropped(id) }
  @remember(id)
  @items.retain(item => item.id != id)
  _ = @words.swap_remove(id)
}

pub fn Model.changes(self, merge: Standing) -> List<Text> {
  var lines = List<Text>()
  for id in merge.edited.keys().sorted_by(id => (id.kind != :fact, id.number)) {
    was = merge.edited[id]
    match @words.get(id) {
      none => lines.push("{was.line} was removed")
      some((_, value)) => if was.value != value {
        lines.push("{was.line} was corrected to {value}")
      }
    }
  }

  lines
}

pub fn Model.assign(edit self, id: Id, owner: Id) {
  if @is_dropped(id) { fail Refusal.not_waiting(id) }
  ends = @items.filter(item => item.id == id)
  if ends.is_empty() { fail Refusal.unknown(id) }
  heirs = ends.flat_map(end => end.heirs)
  if heirs.is_empty() { fail Refusal.not_waiting(id) }
  if not (heirs + heirs.map(heir => @holder(heir))).has(owner) {
    fail Refusal.not_an_heir(id, heirs)
  }

  if ends.first_where(end => end.kind != owner.kind) is some(other)
      and other.role is some(role)
      and not other.trail.is_empty() {
    var pair: List<Id> = [@holder(owner), other.place()]
    if owner.kind == :family { pair.reverse() }
    @check_new(Tie { person: pair[0], role, family: pair[1] })
  }

  trail = @trail_from(owner)
  for edit item in @items {
    if item.id == id and item.kind == owner.kind { item = Item { ..item, trail, heirs: [] } }
  }
}

pub fn Model.placed(self) -> List<Item> {
  waiting = @items.filter(item => item.trail.is_empty()).map(item => item.id)
  @items.filter(item => not waiting.has(item.id))
}

pub fn Item.place(self) -> Id { @trail[@trail.size - 1] }

fn Model.across(self, record: Id, role: Role) -> List<Id> {
  ends = @placed().filter(item => item.role == role)
  near = ends.filter(end => end.place() == record).map(end => end.id)
  ends.filter(end => near.has(end.id) and end.kind != record.kind).map(end => end.place())
}

fn Model.is_or_descends(self, person: Id, ancestor: Id) -> Bool {
  parents = @across(person, :child).flat_map(family => @across(family, :partner))
  person == ancestor or parents.any(parent => @is_or_descends(parent, ancestor))
}

fn Model.check_merge(self, a: Id, b: Id) {
  if a == b { fail Refusal.same_person(a) }
  if @is_or_descends(a, b) or @is_or_descends(b, a) { fail Refusal.own_ancestor([]) }
  for family in @families() {
    couple = @across(family, :partner)
    if couple.has(a) and couple.has(b) { fail Refusal.own_partner(family) }
  }
}

// Whether a family, as it is now, takes in one of those that `earlier` collapsed, or is known by
// someone who's in several of its parts, and whom separating `earlier` would divide. Each
// relationship that would then wait to be assigned is a different person's.
fn Model.depends_on(self, family: Id, earlier: Standing) -> Bool {
  if earlier.families.any(own => @trail_from(own).has(family)) { return true }

  var roles: List<Role> = [:partner]
  if Set.of(@across(family, :partner)).size < 2 { roles.push(:child) }
  roles.any(role => {
    var parts = Set<Id>(), afterward = Set<Id>()
    for end in @items.filter(end => end.role == role and end.trail.has(family)) {
      other = @items.first_where(item => item.id == end.id and item.kind == :person)
        else panic("a relationship has one end")
      at = other.trail.find(earlier.person) else continue
      parts.add(end.trail[0])
      afterward.add(if at == 0 { end.id } else { other.trail[at - 1] })
    }

    parts.size > 1 and afterward.size > 1
  })
}

fn Model.families(self) -> List<Id> {
  @records.keys().filter(record => record.kind == :family).sorted_by(family => family.number)
}

// The pairs of families with the same couple, and also a child in common if a partner is unknown.
pub fn Model.alike_pairs(self) -> List<(Id, Id)> {
  members =
    @families().map(family => (family, Set.of(@across(family, :partner)), @across(family, :child)))

  var pairs = List<(Id, Id)>()
  for (family, couple, children) in members {
    for (other, other_couple, other_children) in members {
      shares_child = children.any(child => other_children.has(child))
      if family != other and couple == other_couple and (couple.size == 2 or shares_child) {
        pairs.push((family, other))
      }
    }
  }

  pairs
}

// A family, and all that a chain of pairs leads to from it.
fn linked(family: Id, pairs: [(Id, Id)]) -> List<Id> {
  var group: List<Id> = [family]
  while pairs.first_where(pair => group.has(pair.0) and not group.has(pair.1)) is some(pair) {
    group.push(pair.1)
  }

  group.sorted_by(each => each.number)
}

// Returns the unions, and the groups that stay apart.
pub fn Model.merge(edit self, first: Id, second: Id) -> (List<Union>, List<List<Id>>) {
  (a, b) = (@find(first), @find(second))
  @check_merge(a, b)

  alike_before = @alike_pairs()
  people = @join([a, b])
  made_alike = @alike_pairs().filter(pair => not alike_before.has(pair))

  var unions: List<Union> = [people], apart = List<List<Id>>()
  for family in @families() {
    group = linked(family, made_alike)
    if group.size == 1 or group[0] != family { continue }
    if alike_before.any(pair => group.has(pair.0) and group.has(pair.1)) {
      apart.push(group)
    } else {
      unions.push(@join(group))
    }
  }

  families: List<Id> = unions[1..].map(union => union.whole)
  below = @merges.filter(earlier => families.any(family => @depends_on(family, earlier)))
  built_on = below.map(earlier => earlier.person)
  @merges.push(Standing { person: people.whole, families, unions, built_on })
  (unions, apart)
}

// Hands the repeats in the latest merge's records over to that merge.
pub fn Model.drop_repeats(edit self) {
  latest = @merges.size - 1
  files = [@merges[latest].person] + @merges[latest].families
  facts = @placed().filter(item => item.role is none and files.has(item.place()))
  repeats = facts.filter(fact => facts.any(other => {
    other.id.number < fact.id.number
      and other.place() == fact.place()
      and @words[other.id] == @words[fact.id]
  }))

  @items.retain(item => not repeats.has(item))
  @merges[latest].dropped = repeats.sorted_by(item => item.id.number)
}

pub fn Model.separate(edit self, person: Id) -> List<Union> {
  at = @merges.find_where(merge => merge.person == person) else panic("no such merge")
  undone = @merges.remove(at)
  @final_changes[person] = @changes(undone)
  @items.extend(undone.dropped)
  for union in undone.unions { @split(union) }
  undone.unions
}

// The merges that have to be separated before this person's.
pub fn Model.obstacles(self, person: Id) -> List<Id> {
  @trail_from(person)[1..]
    + @merges.filter(later => later.built_on.has(person)).map(later => later.person)
}

// Whether any later merge would be built on this one, if the rule were applied to the tree as it is
// now. The true answer, in `built_on`, is from when the later merge was made.
pub fn Model.seems_built_on_now(self, earlier: Standing) -> Bool {
  later = @merges.filter(merge => merge.person.number > earlier.person.number)
  families = later.flat_map(merge => merge.families)
  families.any(family => @records.has(family) and @depends_on(family, earlier))
}
