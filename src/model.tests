// Runs long random sessions against a plain model. The model has no origins: it carries each fact
// and each end of a relationship from record to record, and remembers the way back.
import random
import ./ancestry { Role, Tie }
import ./assigning
import ./audit
import ./history { Union, Whereabouts }
import ./ids { Id, Kind }
import ./layout { lay_out }
import ./merging
import ./samples { sample }
import ./separating
import ./tree { Tree }

// A fact, or one end of a relationship. It's with the last record of its trail, or else unassigned.
data Item { id: Id, kind: Kind, role: Role?, trail: List<Id> }

data Model { records: Set<Id> = Set(), items: List<Item> = [], went_into: Map<Id, Id> = Map() }

fn Model.join(edit self, union: Union) {
  @records.retain(record => not union.parts.has(record))
  @records.add(union.whole)
  for part in union.parts { @went_into[part] = union.whole }
  for edit item in @items {
    if item.trail.last() is some(place) and union.parts.has(place) { item.trail.push(union.whole) }
  }
}

fn Model.split(edit self, union: Union) {
  @records.retain(record => record != union.whole)
  @records.extend(union.parts)
  @went_into.retain((_, whole) => whole != union.whole)
  for edit item in @items { item.trail.retain(place => place != union.whole) }
}

fn Model.relate(edit self, id: Id, tie: Tie) {
  ends: List<Id> = [tie.person, tie.family]
  for end in ends {
    @items.push(Item { id, kind: end.kind, role: tie.role, trail: [end] })
  }
}

fn Model.assign(edit self, id: Id, owner: Id) {
  var trail: List<Id> = [owner]
  while @went_into.get(trail[trail.size - 1]) is some(whole) { trail.push(whole) }
  edit item =
    @items.first_where(item => item.id == id and item.kind == owner.kind) else panic("no such item")
  expect item.trail.is_empty()
  item.trail = trail
}

fn Model.placed(self) -> List<Item> {
  @items.filter(item => @items.all(other => other.id != item.id or not other.trail.is_empty()))
}

fn Item.place(self) -> Id { @trail[@trail.size - 1] }

fn Model.across(self, record: Id, role: Role) -> List<Id> {
  ends = @placed().filter(item => item.role == role)
  near = ends.filter(end => end.place() == record).map(end => end.id)
  ends.filter(end => near.has(end.id) and end.kind != record.kind).map(end => end.place())
}

fn Model.descends(self, person: Id, ancestor: Id) -> Bool {
  parents = @across(person, :child).flat_map(family => @across(family, :partner))
  parents.any(parent => parent == ancestor or @descends(parent, ancestor))
}

fn Model.may_merge(self, a: Id, b: Id) -> Bool {
  are_partners = @across(a, :partner).any(family => @across(family, :partner).has(b))
  a != b and not are_partners and not @descends(a, b) and not @descends(b, a)
}

type Session { tree: Tree, model: Model, rng: random.Rng }

// Two volunteers have entered the same people, so there are families that can collapse.
fn Session.new(seed: u64) -> Session {
  tree = sample(7, ["P1 P2 > P5", "P3 P2 > P6", "P3 P4 > P5", "P5 > P7", "P6 > P7", ""])
  var model = Model { records: Set.of(lay_out(tree).sheets.keys()) }
  for fact in tree.facts {
    model.items.push(Item { id: fact.id, kind: :person, role: none, trail: [fact.origin] })
  }

  for relationship in tree.relationships { model.relate(relationship.id, relationship.origin) }
  Session { tree, model, rng: random.new(seed) }
}

fn Session.pick(edit self, kind: Kind) -> Id {
  records = @model.records.keys().filter(record => record.kind == kind)
  records[@rng.below(records.size)]
}

fn Session.add_fact(edit self) {
  owner = @pick(if @rng.below(2) == 0 { :person } else { :family })
  id = @tree.add_fact(owner, "note", "found in a register")
  @model.items.push(Item { id, kind: owner.kind, role: none, trail: [owner] })
}

fn Session.relate(edit self) {
  tie = Tie { person: @pick(:person), role: Role.all[@rng.below(2)], family: @pick(:family) }
  id = @tree.relate(tie) catch _ { return }
  @model.relate(id, tie)
}

fn Session.remove(edit self) {
  id = (@rng.choice(@model.items) else return).id
  @tree.remove(id)
  @model.items.retain(item => item.id != id)
}

fn Session.merge(edit self) {
  (a, b) = (@pick(:person), @pick(:person))
  before = lay_out(@tree)
  made = merging.merge(edit @tree, a, b) catch _ {
    expect not @model.may_merge(a, b)
    return
  }

  expect @model.may_merge(a, b)
  for union in made.unions() { @model.join(union) }

  var undone = copy @tree
  _ = separating.separate(edit undone, made.people.whole)
  expect lay_out(undone).sheets == before.sheets
  expect lay_out(undone).index.unassigned == before.index.unassigned
}

// Separates a merge, after any that it's told to separate first.
fn Session.separate(edit self, person: Id) {
  undone = separating.separate(edit @tree, person) catch refusal {
    (:part_of(_, later) | :built_on(_, later)) = refusal else panic("a merge can't be separated")
    expect later.number > person.number
    @separate(later)
    @compare()
    return @separate(person)
  }

  for union in undone.unions() { @model.split(union) }
}

fn Session.assign(edit self) {
  waiting = assigning.unassigned(@tree)
  var ends: List<(Id, Id)> = []
  for fact in waiting.facts { ends.push((fact.id, fact.origin)) }
  for each in waiting.relationships {
    ends.append([(each.id, each.origin.person), (each.id, each.origin.family)])
  }

  (id, end) = @rng.choice(ends) else return
  heirs = Whereabouts(@tree.history).heirs(end)
  owner = heirs[@rng.below(heirs.size)]
  assigning.assign(edit @tree, id, owner) catch _ { return }
  @model.assign(id, owner)
}

fn Session.compare(self) {
  layout = lay_out(@tree)
  expect audit.sound_tree(layout) == @tree
  expect Set.of(layout.sheets.keys()) == @model.records

  placed = @model.placed()
  for record, sheet in layout.sheets {
    var held = Set<Id>()
    for fact in sheet.facts { held.add(fact.id) }
    for link in sheet.relationships { held.add(link.id) }
    expect held == Set.of(placed.filter(item => item.place() == record).map(item => item.id))
  }

  var waiting = Set<Id>()
  for fact in layout.index.unassigned.facts { waiting.add(fact.id) }
  for relationship in layout.index.unassigned.relationships { waiting.add(relationship.id) }
  expect waiting == Set.of(@model.items.filter(item => item.trail.is_empty()).map(item => item.id))
}

test "a session of edits, merges and separations agrees with the model" (seed: u64) {
  var session = Session(seed)
  for _ in 0..80 {
    match session.rng.below(11) {
      0 => session.add_fact()
      1..=3 => session.relate()
      4 => session.remove()
      5..=7 => session.merge()
      8 => session.assign()
      else => {
        merged = session.tree.history.merges.map(merge => merge.people.whole)
        session.separate(session.rng.choice(merged) else continue)
      }
    }

    session.compare()
  }
}
