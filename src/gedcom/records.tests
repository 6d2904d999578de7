import /src/samples { child, id, partner }

// The lines between HEAD and TRLR are given with a bar between them.
fn read_between(body: Str) -> Contents { read("0 HEAD\n{body.replace("|", "\n")}\n0 TRLR\n") }

fn Contents.said(self) -> List<Text> {
  @facts.map(fact => "{fact.owner} {fact.statement.kind}: {fact.statement.value}")
}

test "records and facts follow the file's order, with or without labels" {
  contents = read_between("0 @I9@ INDI|1 NAME Al|0 FAM|1 MARR|1 NAME Lee|0 INDI|1 DIV|1 NAME Al")
  expect contents.labels.values() == ["@I9@", "the FAM on line 4", "the INDI on line 7"]
  expect contents.said()
    == ["P1 name: Al", "F1 marriage: yes", "F1 name: Lee", "P2 divorce: yes", "P2 name: Al"]
}

test "a relationship is recorded once, and those that families name come first" {
  contents = read_between(
    "0 @A@ INDI|1 FAMC @F@|0 @B@ INDI|1 FAMC @F@|0 @C@ INDI|1 FAMS @G@|1 FAMC @F@|"
      + "0 @F@ FAM|1 CHIL @C@|1 CHIL @B@|1 CHIL @C@|0 @G@ FAM|1 WIFE @B@|1 HUSB @B@"
  )
  expect contents.ties == [
    child("P3", "F1"),
    child("P2", "F1"),
    partner("P2", "F2"),
    child("P1", "F1"),
    partner("P3", "F2"),
  ]
}

test "a fact uses its first TYPE, DATE and PLAC, and the rest is left out" {
  contents = read_between(
    "0 INDI|1 FACT a|2 PLAC Le|3 CONC eds|3 MAP|4 LATI N53|2 CONC b|2 TYPE x|3 CONT y|2 TYPE z|"
      + "2 DATE|2 DATE 1801|3 TIME 12:00|2 PLAC York|1 BIRT|2 TYPE twin"
  )
  expect contents.said() == ["P1 x\ny: ab; at Leeds", "P1 birth: yes"]
  expect contents.left_out == Map.of_pairs([("MAP", 1), ("TYPE", 2), ("DATE", 1), ("PLAC", 1)])
}

test "a line that's left out is counted, but not those beneath it" {
  (body, tag) = each(
    ("0 @S1@ SOUR|1 NAME x|1 CONT y", "SOUR"),
    ("0 @N1@ NOTE x|1 CONC y", "NOTE"),
    ("0 INDI|1 NOTE @N1@|2 SOUR x", "NOTE"),
    ("0 INDI|1 OCCU|2 SOUR x", "OCCU"),
    ("0 INDI|1 EVEN x|2 DATE 1801|2 SOUR x", "EVEN"),
    ("0 INDI|1 _UID x|2 DATE 1801", "_UID"),
    ("0 INDI|1 CONT x", "CONT"),
    ("0 INDI|1 HUSB @I1@", "HUSB"),
    ("0 FAM|1 FAMC @F1@", "FAMC"),
    ("0 @F1@ FAM|0 INDI|1 FAMC @F1@|2 NOTE x|3 SOUR y", "NOTE"),
    ("1 SOUR x|0 @U1@ SUBM|1 NAME y|0 INDI|1 SUBM @U1@|1 OBJE", "OBJE"),
  )
  contents = read_between(body)
  expect contents.facts.is_empty() and contents.left_out.keys() == [tag]
  expect contents.left_out[tag] == 1
}

test "a label can't be defined twice, whatever it's for" {
  expect read_between(
    "0 @X@ {each("INDI", "FAM", "SOUR")}|0 @X@ {each("INDI", "FAM", "SUBM")}"
  ) fails :defined_twice("@X@")
}

test "a relationship has to name a record of the right kind" {
  others = "0 @I1@ INDI|0 @F1@ FAM|0 @S1@ SOUR"
  for label in ["@F1@", "@S1@", "@I2@", "@i1@"] {
    expect read_between(
      "0 FAM|1 {each("HUSB", "WIFE", "CHIL")} {label}|{others}"
    ) fails :no_such_label(3, _, :person)
  }

  expect read_between("0 INDI|1 {each("FAMS", "FAMC")} @I1@|{others}") fails :no_such_label(
    3,
    "@I1@",
    :family,
  )
  expect read_between("0 FAM|1 HUSB{each("", " I1")}|{others}") fails :malformed(3)
}
