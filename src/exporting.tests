import ./ancestry { Role }
import ./gedcom/records
import ./importing
import ./layout { lay_out }
import ./samples { id, sample }
import ./sessions { Session, Start, session_with_leftovers }
import ./tree { Tree }

test "the first partner is HUSB, unless an earliest sex fact says otherwise" {
  (first, second, tags) = each(
    ("", "", ["HUSB", "WIFE"]),
    ("M", "F", ["HUSB", "WIFE"]),
    ("f", "male", ["HUSB", "WIFE"]),
    ("U F", "F M", ["HUSB", "WIFE"]),
    ("F", "", ["WIFE", "HUSB"]),
    ("", "M", ["WIFE", "HUSB"]),
    ("F M", "F", ["WIFE", "HUSB"]),
    ("M", "M F", ["WIFE", "HUSB"]),
  )
  var tree = sample(2, ["P2 P1", "P2"])
  for sex in first.words() { _ = tree.add_fact(id("P2"), "sex", sex) }
  for sex in second.words() { _ = tree.add_fact(id("P1"), "sex", sex) }

  alone = if first.starts_with("F") { "WIFE" } else { "HUSB" }
  expect file_for(lay_out(tree)).ends_with(
    "0 @F1@ FAM\n1 {tags[0]} @P2@\n1 {tags[1]} @P1@\n0 @F2@ FAM\n1 {alone} @P2@\n0 TRLR\n"
  )
}

test "control characters are replaced, and a line break can't start a record" {
  var tree = sample(0, [""])
  _ = tree.add_fact(id("F1"), "a\tb\nc", "x\r\n0 TRLR\u{1b}")
  expect file_for(lay_out(tree)).strip_prefix(header)?.lines() == [
    "",
    "0 @F1@ FAM",
    "1 EVEN x\u{fffd}",
    "2 CONT 0 TRLR\u{fffd}",
    "2 TYPE a\u{fffd}b",
    "3 CONT c",
    "0 TRLR",
  ]
}

test "a calendar's escape keeps its single @ signs in a DATE, and in no other line" {
  (escape, doubled) = ("@#DJULIAN@", "@@#DJULIAN@@")
  var tree = sample(0, [""])
  _ = tree.add_fact(id("F1"), "marriage", "{escape}; {escape} at {escape}")
  _ = tree.add_fact(id("F1"), escape, escape)
  expect file_for(lay_out(tree)).ends_with(
    "1 MARR {doubled}\n2 DATE {escape}\n2 PLAC {doubled}\n1 EVEN {doubled}\n2 TYPE {doubled}\n0 TRLR\n"
  )
}

const awkward_kinds: List<Str> = ["name", "sex", "note", "birth", "marriage", "BIRT", " birth"]

const awkward_pieces: List<Str> = [
  "Y", "yes", "F", "M", "at", " at ", "; ", " ", "\n", "\r", "\t", "@", "@N1@", "1801", "ë",
  "@#DJULIAN@", "@#DFRENCH R@ ",
]

fn Session.awkward_words(edit self) -> Words {
  pieces = List.filled_by(1 + @rng.below(4), _ => awkward_pieces[@rng.below(awkward_pieces.size)])
  Words.of(pieces.join("").repeat(if @rng.below(8) == 0 { 200 } else { 1 })) else @awkward_words()
}

// Each record's facts and relationships, with its place among the records in place of its id.
fn outline(
  tree: Tree,
  spell: fn(Str) -> Text,
) -> List<(Kind, List<(Text, Text)>, Set<(Int, Role, Int)>)> {
  sheets = lay_out(tree).sheets
  places = sheets.keys()
  sheets.map((record, sheet) => {
    facts = sheet.facts.map(fact => (spell(fact.kind), spell(fact.value)))
    ties = sheet.relationships.map(
      link => (place_of(places, link.now.person), link.now.role, place_of(places, link.now.family))
    )
    (record.kind, facts, Set.of(ties))
  })
}

fn place_of(places: [Id], record: Id) -> Int {
  places.find(record) else panic("a record has no file")
}

fn without_controls(words: Str) -> Text {
  words.char_list()
    .map(c => if c == '\n' { "\n" } else { printf.replace_control_chars("{c}") })
    .join("")
}

test "importing an export gives the tree back" (
  seed: u64,
  start: Start,
  others: List<(Words, Words)>,
) {
  var session = session_with_leftovers(seed, start)
  var said = copy others
  for _ in 0..60 {
    kind: Words = if session.rng.below(8) == 0 {
      session.awkward_words()
    } else {
      awkward_kinds[session.rng.below(awkward_kinds.size)]
    }

    said.push((kind, session.awkward_words()))
  }

  owners = session.model.records.keys()
  for (kind, value) in said {
    _ = session.tree.add_fact(owners[session.rng.below(owners.size)], kind, value)
  }

  file = file_for(lay_out(session.tree))
  expect file.split_inclusive('\n').all(line => line.size <= 255)

  contents = records.read(file)
  var imported = Tree {}
  importing.add(edit imported, contents)
  expect outline(imported, words => copy words) == outline(session.tree, without_controls)
  expect contents.left_out.is_empty() and imported.ties().size == Set.of(session.tree.ties()).size
}
