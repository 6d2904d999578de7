import /src/samples { child, id, partner }

// The lines between HEAD and TRLR are given with a bar between them.
fn read_between(body: Str) -> Contents { read("0 HEAD\n{body.replace("|", "\n")}\n0 TRLR\n") }

fn Contents.said(self) -> List<Text> {
  @facts.map(fact => "{fact.owner} {fact.statement.kind}: {fact.statement.value}")
}

test "records and facts follow the file's order, with or without labels" {
  contents = read_between("0 @I9@ INDI|1 NAME Al|0 FAM|1 MARR|1 NAME Lee|0 INDI|1 DIV|1 NAME Al")
  expect contents.labels.values() == ["@I9@", "the FAM on line 4", "the INDI on line 7"]
  expect contents.said()
    == ["P1 name: Al", "F1 marriage: yes", "F1 name: Lee", "P2 divorce: yes", "P2 name: Al"]
}

test "a relationship is recorded once, and those that families name come first" {
  contents = read_between(
    "0 @A@ INDI|1 FAMC @F@|0 @B@ INDI|1 FAMC @F@|0 @C@ INDI|1 FAMS @G@|1 FAMC @F@|"
      + "0 @F@ FAM|1 CHIL @C@|1 CHIL @B@|1 CHIL @C@|0 @G@ FAM|1 WIFE @B@|1 HUSB @B@"
  )
  expect contents.ties == [
    child("P3", "F1"),
    child("P2", "F1"),
    partner("P2", "F2"),
    child("P1", "F1"),
    partner("P3", "F2"),
  ]
}

test "a fact uses its first TYPE, DATE and PLAC, and the rest is left out" {
  contents = read_between(
    "0 INDI|1 FACT a|2 PLAC Le|3 CONC eds|3 MAP|4 LATI N53|2 CONC b|2 TYPE x|3 CONT y|2 TYPE z|"
      + "2 DATE|2 DATE 1801|3 TIME 12:00|2 PLAC York|1 BIRT|2 TYPE twin"
  )
  expect contents.said() == ["P1 x\ny: ab; at Leeds", "P1 birth: yes"]
  expect contents.left_out == Map.of_pairs([("MAP", 1), ("TYPE", 2), ("DATE", 1), ("PLAC", 1)])
}

test "a line that's left out is counted, but not those beneath it" {
  (body, tag) = each(
    ("0 @S1@ SOUR|1 NAME x|1 CONT y", "SOUR"),
    ("0 @N1@ NOTE x|1 CONC y", "NOTE"),
    ("0 INDI|1 NOTE @N1@|2 SOUR x", "NOTE"),
    ("0 INDI|1 OCCU|2 SOUR x", "OCCU"),
    ("0 INDI|1 EVEN x|2 DATE 1801|2 SOUR x", "EVEN"),
    ("0 INDI|1 _UID x|2 DATE 1801", "_UID"),
    ("0 INDI|1 CONT x", "CONT"),
    ("0 INDI|1 HUSB @I1@", "HUSB"),
    ("0 FAM|1 FAMC @F1@", "FAMC"),
    ("0 @F1@ FAM|0 INDI|1 FAMC @F1@|2 NOTE x|3 SOUR y", "NOTE"),
    ("1 SOUR x|0 @U1@ SUBM|1 NAME y|0 INDI|1 SUBM @U1@|1 OBJE", "OBJE"),
  )
  contents = read_between(body)
  expect contents.facts.is_empty() and contents.left_out.keys() == [tag]
  expect contents.left_out[tag] == 1
}

table Tag | written: Str {
  conc    | "CONC"
  cont    | "CONT"
  date    | "DATE"
  place   | "PLAC"
  kind    | "TYPE"
  source  | "SOUR"
}

// A line within a fact. Its text is its own index, as in <3>.
data Drawn { level: Int, tag: Str, parent: Int }

fn Drawn.continues(self) -> Bool { @tag is "CONC" | "CONT" }

fn whole_text(drawn: [Drawn], of: Int) -> Text {
  var text = "<{of}>"
  for at, line in drawn {
    if line.parent != of or not line.continues() { continue }
    text.add((if line.tag == "CONT" { "\n" } else { "" }) + whole_text(drawn, at))
  }

  text
}

test "each line within a fact is used, counted, or beneath one that's counted" (
  steps: List<(Tag, u8)>,
) {
  var drawn: List<Drawn> = [Drawn { level: 1, tag: each("NOTE", "BIRT", "FACT"), parent: -1 }]
  for (tag, rise) in steps {
    level = max(2, drawn[drawn.size - 1].level + 1 - rise % 3)
    parent = drawn.find_last_where(line => line.level < level) else panic("the fact is above all")
    drawn.push(Drawn { level, tag: tag.written, parent })
  }

  drawn.push(Drawn { level: 2, tag: "TYPE", parent: 0 })  // Without one, a FACT is left out.
  var body = "0 INDI"
  for at, line in drawn { body.add("|{line.level} {line.tag} <{at}>") }
  contents = read_between(body)
  [said] = contents.said() else panic("there isn't one fact")

  var unused = Map<Text, Int>()
  for at, line in drawn {
    is_beneath_used = at == 0 or said.contains("<{line.parent}>")
    if said.contains("<{at}>") {
      expect is_beneath_used and (line.continues() or line.level <= 2)
      expect said.contains(whole_text(drawn, at))
    } else if is_beneath_used {
      unused.increment(line.tag)
    }
  }

  expect contents.left_out == unused
}

test "what's beneath a HEAD, SUBM or TRLR is neither imported nor counted, even within a fact" {
  tag = each("HEAD", "SUBM", "TRLR")
  contents = read_between("0 INDI|1 NAME Ann|2 {tag} @U1@|3 NOTE Seen in 1998|3 CONC e|3 DATE 1801")
  expect contents.said() == ["P1 name: Ann"] and contents.left_out.is_empty()
}

test "a line continues only a text, and what's beneath one that does is never a fact's own" {
  contents = read_between(
    "0 INDI|1 BIRT|2 PLAC Le|3 CONC eds|4 MAP|5 LATI N53|2 CONT Twin|3 DATE 1801|"
      + "1 FAMC @F1@|2 CONT x|3 SOUR y|0 @F1@ FAM"
  )
  expect contents.said() == ["P1 birth: \nTwin; at Leeds"]
  expect contents.left_out == Map.of_pairs([("CONT", 1), ("DATE", 1), ("MAP", 1)])
}

// The report keeps this order among tags that differ only in their case.
test "a fact's unused lines are counted in the file's order" {
  contents = read_between("0 INDI|1 BIRT|2 A|2 CONC x|3 B|2 DATE 1801|3 CONC x|4 C|3 D|2 E")
  expect contents.left_out.keys() == ["A", "B", "C", "D", "E"]
}

test "a text is continued to any depth" {
  depth = 100_000
  nested = List.filled_by(depth, at => "|{at + 2} CONC x|{at + 3} DATE 1801").join("")
  contents = read_between("0 INDI|1 NOTE x{nested}")
  expect contents.said() == ["P1 note: {"x".repeat(depth + 1)}"]
  expect contents.left_out == Map.of_pairs([("DATE", depth)])
}

test "a label can't be defined twice, whatever it's for" {
  expect read_between(
    "0 @X@ {each("INDI", "FAM", "SOUR")}|0 @X@ {each("INDI", "FAM", "SUBM")}"
  ) fails :defined_twice("@X@")
}

test "a relationship has to name a record of the right kind" {
  others = "0 @I1@ INDI|0 @F1@ FAM|0 @S1@ SOUR"
  for label in ["@F1@", "@S1@", "@I2@", "@i1@"] {
    expect read_between(
      "0 FAM|1 {each("HUSB", "WIFE", "CHIL")} {label}|{others}"
    ) fails :no_such_label(3, _, :person)
  }

  expect read_between("0 INDI|1 {each("FAMS", "FAMC")} @I1@|{others}") fails :no_such_label(
    3,
    "@I1@",
    :family,
  )
  expect read_between("0 FAM|1 HUSB{each("", " I1")}|{others}") fails :malformed(3)
}
