// What volunteers read.
import printf
import text_search
import ./ancestry { Tie }
import ./assigning { Unassigned }
import ./gedcom/records { Contents }
import ./history { Merge, Union, Whereabouts }
import ./ids { Id, PersonId, RecordId }
import ./layout { Layout, Link, lay_out }
import ./merging { Outcome }
import ./refusals { Refusal }
import ./tree { Fact, Tree, name_kind }

fn on_one_line(words: Str) -> Text { words.replace("\n", "¶") }

// One volunteer's words are shown on another's terminal, so they mustn't be able to control it.
fn page(lines: [Text]) -> Text {
  lines.map(line => "{printf.replace_control_chars(on_one_line(line))}\n").join("")
}

// GEDCOM puts slashes around a surname, as in "John /Smith/".
type Spelling = as_recorded | without_slashes

fn names(layout: Layout, person: Id, spelling: Spelling) -> List<Text> {
  facts = layout.sheets[person].facts.filter(fact => fact.kind == name_kind)
  recorded = Set.of(facts.map(fact => on_one_line(fact.value))).keys()
  match spelling {
    :as_recorded => recorded
    :without_slashes => recorded.map(name => name.replace("/", ""))
  }
}

// An id with a person's names, or with a name for each partner in a family.
fn title(layout: Layout, record: Id, spelling: Spelling = :as_recorded) -> Text {
  if record.kind == :person {
    return "{record} {names(layout, record, spelling).join(" / ")}".trim_end()
  }

  links = layout.sheets[record].relationships.filter(link => link.now.role == :partner)
  partners = Set.of(links.map(link => link.now.person))
  couple = partners.map(person => names(layout, person, spelling).first() else "{person}")
  "{record} {couple.join(" & ")}".trim_end()
}

fn fact_line(fact: Fact) -> Text { "{fact.id} {fact.kind}: {fact.value}" }

fn origin_note(origin: Tie) -> Text { "[from {origin.person} in {origin.family}]" }

fn link_line(layout: Layout, link: Link, record: Id) -> Text {
  other_end = if record.kind == :person {
    "in {title(layout, link.now.family)}"
  } else {
    title(layout, link.now.person)
  }

  origin = if link.origin == link.now { "" } else { " {origin_note(link.origin)}" }
  "{link.id} {link.now.role.name} {other_end}{origin}"
}

pub fn show(tree: Tree, asked: RecordId) -> Text {
  record = tree.find(asked)
  layout = lay_out(tree)
  var lines: List<Text> = [title(layout, record)]
  for union in tree.history.unions() {
    if union.whole == record { lines.push("  merged from {ids.listed(union.parts)}") }
  }

  sheet = layout.sheets[record]
  for fact in sheet.facts {
    origin = if fact.origin == record { "" } else { " [from {fact.origin}]" }
    lines.push("  {fact_line(fact)}{origin}")
  }

  for link in sheet.relationships { lines.push("  {link_line(layout, link, record)}") }
  page(lines)
}

pub fn list(tree: Tree, wanted: Text?) -> Text {
  layout = lay_out(tree)
  page(layout.sheets.keys().filter_map(record => {
    line = title(layout, record)
    words = wanted else return line
    is_found = mentions(line, words)
      or (line.has('/') and mentions(title(layout, record, :without_slashes), words))
    if is_found { line } else { none }
  }))
}

fn mentions(line: Str, words: Str) -> Bool { text_search.contains(line, on_one_line(words)) }

pub fn summary(tree: Tree) -> Text {
  layout = lay_out(tree)
  records = layout.sheets.keys()
  people = records.count(record => record.kind == :person)
  families = records.count(record => record.kind == :family)
  facts = tree.facts.size - layout.index.dropped.size
  "the tree is sound: {totals(people, families, facts, tree.relationships.size)}\n"
}

fn totals(people: Int, families: Int, facts: Int, relationships: Int) -> Text {
  counts = [
    people.with_noun("person", "people"),
    families.with_noun("family", "families"),
    facts.with_noun("fact", "facts"),
    relationships.with_noun("relationship", "relationships"),
  ]
  counts.join(", ")
}

pub fn imported(contents: Contents) -> Text {
  made = contents.issued
  var lines: List<Text> = [
    "imported {totals(made.people, made.families, contents.facts.size, contents.ties.size)}",
  ]

  tags = contents.left_out.keys().sorted_by(tag => tag.upper_ascii())
  if not tags.is_empty() {
    lines.push("left out: {tags.map(tag => "{contents.left_out[tag]} {tag}").join(", ")}")
  }

  page(lines)
}

// It's none if nothing waits to be assigned.
pub fn left_out_of_export(layout: Layout) -> Text? {
  waiting = layout.index.unassigned
  count = waiting.facts.size + waiting.relationships.size
  if count == 0 { return none }
  "left out {count.with_noun("unassigned item")}"
}

fn union_line(union: Union) -> Text { "{ids.listed(union.parts)} become {union.whole}" }

pub fn merged(tree: Tree, outcome: Outcome) -> Text {
  var lines = outcome.made.unions().map(union => union_line(union))
  for group in outcome.kept_apart {
    lines.push("{ids.listed(group)} stay apart, since some were alike before the merge")
  }

  person = outcome.made.people.whole
  as_child = Set.of(tree.ties().filter(tie => tie.person == person and tie.role == :child))
  if as_child.size > 1 {
    families = ids.listed(as_child.map(tie => tie.family))
    lines.push("{person} is a child in {families}, whose partners may be duplicates too")
  }

  dropped = outcome.made.dropped.map(fact => "{fact}")
  if not dropped.is_empty() { lines.push("dropped as repeats: {dropped.join(", ")}") }

  page(lines)
}

pub fn merges(tree: Tree) -> Text {
  page(tree.history.merges.map(merge => merge.unions().map(union => union_line(union)).join("; ")))
}

pub fn separated(tree: Tree, merge: Merge) -> Text {
  unions = merge.unions()
  wholes = unions.map(union => union.whole)
  var added = assigning.unassigned(tree)
  added.facts.retain(fact => wholes.has(fact.origin))
  added.relationships.retain(
    each => wholes.has(each.origin.person) or wholes.has(each.origin.family)
  )

  var lines = unions.map(union => "{union.whole} becomes {ids.listed(union.parts)} again")
  if added != Unassigned {} { lines.push("added since the merge, for you to assign:") }
  for line in waiting_lines(tree, added) { lines.push("  {line}") }

  revised = revision_lines(tree, merge.people.whole)
  if not revised.is_empty() {
    lines.push("corrected or removed since the merge, for you to check:")
  }

  for line in revised { lines.push("  {line}") }
  page(lines)
}

// The merge may stand, be part of a later one, or have been separated.
pub fn changes(tree: Tree, person: PersonId) -> Text {
  if not tree.issued.has(person) { fail Refusal.unknown(person) }
  unions = tree.history.unions() + tree.history.separated
  if not unions.any(union => union.whole == person) { fail Refusal.not_merged(person) }
  page(revision_lines(tree, person))
}

fn revision_lines(tree: Tree, person: Id) -> List<Text> {
  listed = tree.revisions.listed_for(person)
  var lines = listed.facts.map(each => {
    fate: Text = if each.now is some(value) { "corrected to {value}" } else { "removed" }
    "{fact_line(each.was)} [from {each.was.origin}] was {fate}"
  })

  for each in listed.relationships {
    origin = each.was.origin
    lines.push("{each.was.id} {origin.role.name} {origin_note(origin)} was removed")
  }

  lines
}

pub fn unassigned(tree: Tree) -> Text { page(waiting_lines(tree, assigning.unassigned(tree))) }

fn waiting_lines(tree: Tree, waiting: Unassigned) -> List<Text> {
  whereabouts = Whereabouts(tree.history)
  var lines = waiting.facts.map(fact => "{fact_line(fact)} {choices(whereabouts, fact.origin)}")
  for relationship in waiting.relationships {
    person = choices(whereabouts, relationship.origin.person)
    family = choices(whereabouts, relationship.origin.family)
    lines.push("{relationship.id} {person} is a {relationship.origin.role.name} in {family}")
  }

  lines
}

// Names the record that stands for `origin`, or else those that the volunteer has to choose among.
fn choices(whereabouts: Whereabouts, origin: Id) -> Text {
  if whereabouts.holder(origin) is some(holder) { return "{holder}" }
  "({ids.listed(whereabouts.heirs(origin), "or")})"
}
