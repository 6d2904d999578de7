// Draws long random sessions. Each step is taken in both a tree and the model, which have to agree.
// The tests that use these sessions are with their subjects.
import random
import ./ancestry { Role, Tie }
import ./assigning
import ./audit
import ./history { Union }
import ./ids { Id, Kind }
import ./layout { Layout, lay_out }
import ./merging
import ./model { Model }
import ./refusals { Refusal }
import ./samples { sample }
import ./separating
import ./tree { Tree, Words }

pub data Session {
  tree: Tree,
  model: Model,
  rng: random.Rng,
  unentered: List<List<Tie>> = [],  // The members of each family that's still empty.
  meant: Map<Id, Tie> = Map(),      // Whom the volunteer had in mind, for each that was entered.
}

// Two volunteers have entered the same people, so there are families that can collapse.
pub table Start | people: Int | families: Str {
  generations   | 7           | "P1 P2 > P5, P3 P2 > P6, P3 P4 > P5, P5 > P7, P6 > P7,"
  couples       | 9           | "P1 P2 > P3, P4 P5 > P6, P7 P8 > P9"
  lone_parents  | 9           | "P1 > P2 P3, P4 > P5 P6, P7 > P8"
  remarried     | 6           | "P1 P2 > P3, P1 P2, P4 P5 > P6, P4 > P3, P1 > P3 P6, > P3, > P6"
}

pub fn Session.new(seed: u64, start: Start) -> Session {
  Session.of(sample(start.people, start.families.split(',').list()), seed)
}

pub fn Session.of(take tree: Tree, seed: u64) -> Session {
  records = lay_out(tree).sheets.keys()
  var model = Model { issued: records, records: Set.of(records) }
  for fact in tree.facts { _ = model.add_fact(fact.origin, fact.kind, fact.value) }
  for relationship in tree.relationships { _ = model.add_ends(relationship.origin) }
  Session { tree, model, rng: random.new(seed) }
}

// Mostly a record that has a file. The rest may have been merged or separated, or never made.
pub fn Session.pick(edit self, kind: Kind) -> Id {
  if @rng.below(8) == 0 {
    return Id { kind, number: 1 + @rng.below(@model.issued.count(id => id.kind == kind) + 1) }
  }

  records = @model.records.keys().filter(record => record.kind == kind)
  records[@rng.below(records.size)]
}

pub type Answer<T> = done(T) | refused(Refusal)

// The model doesn't say which loop a refusal describes, or what a separated record became.
pub fn answer<T>(request: fn() -> T fails Refusal) -> Answer<T> {
  result = request() catch refusal {
    return :refused(match refusal {
      :own_ancestor(_) => :own_ancestor([])
      :separated(whole, _) => :separated(whole, [])
      else => refusal
    })
  }

  :done(result)
}

fn Session.add_fact(edit self, owner: Id) {
  kind: Words = if @rng.below(4) == 0 { "name" } else { "note" }
  expect answer(() => @tree.add_fact(owner, kind, "found in a register"))
    == answer(() => @model.add_fact(owner, kind, "found in a register"))
}

fn Session.add_any_fact(edit self) {
  @add_fact(@pick(if @rng.below(2) == 0 { :person } else { :family }))
}

fn Session.relate(edit self, person: Id, family: Id) {
  tie = Tie { person, role: Role.all[@rng.below(2)], family }
  expect answer(() => @tree.relate(tie)) == answer(() => @model.relate(tie))
}

pub fn Session.relate_any(edit self) { @relate(@pick(:person), @pick(:family)) }

pub fn Session.remove(edit self) {
  items = @model.items + @model.merges.flat_map(merge => merge.dropped)
  id = (@rng.choice(items) else return).id
  expect answer(() => @tree.remove(id)) == answer(() => @model.remove(id))
}

// There are few values, so a fact often gets an earlier one back.
pub fn Session.correct(edit self) {
  id = copy (@rng.choice(@model.words.keys()) else return)
  values: List<Text> = ["Person {id.number}", "found in a register", "illegible"]
  value = values[@rng.below(values.size)]
  expect answer(() => @tree.correct(id, value)) == answer(() => @model.correct(id, value))
}

// The model shares the program's rules, so this judges by the files before and after.
fn expect_each_fact_once(before: Layout, after: Layout, unions: [Union]) {
  for record, sheet in after.sheets {
    if unions.first_where(union => union.whole == record) is some(union) {
      had = union.parts.flat_map(part => before.sheets[part].facts)
      different = Set.of(had.map(fact => (fact.kind, fact.value)))
      expect Set.of(sheet.facts.map(fact => (fact.kind, fact.value))) == different
      expect sheet.facts.size == different.size and sheet.facts.all(fact => had.has(fact))
    } else {
      expect sheet.facts == before.sheets[record].facts
    }
  }
}

pub fn Session.merge(edit self, a: Id, b: Id) {
  before = lay_out(@tree)
  alike = @model.alike_pairs()
  drop_repeats = @rng.below(2) == 0
  outcome = answer(() => {
    merging.Outcome { made, kept_apart } = merging.merge(edit @tree, a, b, drop_repeats)
    (made.unions(), kept_apart)
  })

  expect outcome == answer(() => @model.merge(a, b))
  :done((unions, _)) = outcome else return
  for (family, other) in alike { expect @tree.find(family) != @tree.find(other) }

  if drop_repeats {
    @model.drop_repeats()
    expect_each_fact_once(before, lay_out(@tree), unions)
  }

  latest = @model.merges.size - 1
  expect @tree.history.merges[latest].dropped == @model.merges[latest].dropped.map(item => item.id)

  var undone = copy @tree
  _ = separating.separate(edit undone, unions[0].whole)
  expect lay_out(undone).sheets == before.sheets
  expect lay_out(undone).index.unassigned == before.index.unassigned
}

// Separates a merge, after any that it's told to separate first.
pub fn Session.separate(edit self, person: Id) {
  undone = separating.separate(edit @tree, person) catch refusal {
    (:part_of(_, later) | :built_on(_, later)) = refusal else panic("a merge can't be separated")
    expect later.number > person.number
    @separate(later)
    @compare()
    return @separate(person)
  }

  expect undone.unions() == @model.separate(person)
}

pub fn Session.assign(edit self, id: Id, owner: Id) {
  expect answer(() => assigning.assign(edit @tree, id, owner))
    == answer(() => @model.assign(id, owner))
}

pub fn Session.assign_any(edit self) {
  end = @rng.choice(@model.items.filter(item => item.trail.is_empty())) else return
  heir = end.heirs[@rng.below(end.heirs.size)]
  @assign(end.id, if @rng.below(4) == 0 { @model.holder(heir) } else { heir })
}

pub fn Session.compare(self) {
  layout = lay_out(@tree)
  expect audit.sound_tree(layout) == @tree
  expect Set.of(layout.sheets.keys()) == @model.records

  placed = @model.placed()
  for record, sheet in layout.sheets {
    var held = Set<Id>()
    for fact in sheet.facts { held.add(fact.id) }
    for link in sheet.relationships { held.add(link.id) }
    expect held == Set.of(placed.filter(item => item.place() == record).map(item => item.id))

    // Each says where its trail began.
    trails = placed.filter(item => item.place() == record).map(item => (item.id, item.trail[0]))
    for fact in sheet.facts { expect trails.has((fact.id, fact.origin)) }
    for link in sheet.relationships {
      origin: Id = if record.kind == :person { link.origin.person } else { link.origin.family }
      expect trails.has((link.id, origin))
    }
  }

  var waiting = Set<Id>()
  for fact in layout.index.unassigned.facts { waiting.add(fact.id) }
  for relationship in layout.index.unassigned.relationships { waiting.add(relationship.id) }
  expect waiting == Set.of(@model.items.filter(item => item.trail.is_empty()).map(item => item.id))
}

pub fn Session.step(edit self) {
  match @rng.below(11) {
    0 => @add_any_fact()
    1..=3 => @relate_any()
    4 => @remove()
    5..=7 => @merge(@pick(:person), @pick(:person))
    8 => @assign_any()
    else => @separate((@rng.choice(@model.merges) else return).person)
  }
}

// Merges that are drawn blindly seldom build on each other. So this merges people who have the
// same place in two families, whose numbers are three apart.
pub fn Session.merge_counterparts(edit self, start: Start) {
  number = 1 + @rng.below(start.people - 3)
  pair = [number, number + 3].map(n => @tree.find(Id { kind: :person, number: n }))
  @merge(pair[0], pair[1])
}

pub fn merged_session(seed: u64, start: Start) -> Session {
  var session = Session(seed, start)
  for _ in 0..20 { session.add_any_fact() }  // Some of these will be repeats.
  for _ in 0..5 { session.merge_counterparts(start) }
  session
}

pub fn Session.enter_family(edit self) {
  if @unentered.is_empty() { return }
  for tie in @unentered.remove(@rng.below(@unentered.size)) {
    added = answer(() => @tree.relate(tie))
    expect added == answer(() => @model.relate(tie))
    if added is :done(id) { @meant[id] = tie }
  }
}

// Here a family may be entered before its members are merged, afterward, or not yet.
pub fn late_session(seed: u64, start: Start) -> Session {
  families = start.families.split(',').list()
  var session = Session.of(sample(start.people, families.map(_ => "")), seed)
  session.unentered = sample(start.people, families).ties().group_by(tie => tie.family).values()
  for _ in 0..session.rng.below(4) { session.merge_counterparts(start) }
  for _ in 0..10 {
    if session.rng.below(3) == 0 {
      session.merge_counterparts(start)
    } else {
      session.enter_family()
    }
  }

  session
}

// Adds to each merged record, separates some of them, and merges others, so that items wait for
// heirs that have come apart further, or have been merged again.
pub fn session_with_leftovers(seed: u64, start: Start) -> Session {
  var session = merged_session(seed, start)
  for merge in copy session.model.merges {
    session.add_fact(merge.person)
    session.relate(merge.person, session.pick(:family))
    for family in merge.families {
      session.add_fact(family)
      session.relate(merge.person, family)
      session.relate(session.pick(:person), family)
    }
  }

  for _ in 0..3 {
    if session.rng.choice(session.model.merges) is some(merge) { session.separate(merge.person) }
  }

  for _ in 0..3 { session.merge(session.pick(:person), session.pick(:person)) }
  session
}

// The merge that a volunteer is told to separate first, or none if the separation is allowed.
pub fn obstacle(take tree: Tree, person: Id) -> Id? {
  _ = separating.separate(edit tree, person) catch refusal {
    (:part_of(_, later) | :built_on(_, later)) = refusal else panic("a merge can't be separated")
    return later
  }

  // No proof says that a separation leaves no third partner, and no family both merged and gone.
  expect audit.check_tree(tree) succeeds
  none
}

pub fn separable(tree: Tree) -> List<Id> {
  merged: List<Id> = tree.history.merges.map(merge => merge.people.whole)
  merged.filter(person => obstacle(tree, person) is none)
}

test "a session of edits, merges and separations agrees with the model" (seed: u64, start: Start) {
  var session = Session(seed, start)
  for _ in 0..80 {
    session.step()
    session.compare()
  }
}
