fn said(entry: Entry) -> Text? { entry.statement().map(each => "{each.kind}: {each.value}") }

test "each tag has its kind" {
  tags = "NAME SEX OCCU NOTE BIRT CHR BAPM DEAT BURI CENS RESI MARR DIV".words()
  expect tags.filter_map(tag => Entry { tag, text: "x" }.statement()?.kind).join(" ")
    == "name sex occupation note birth christening baptism death burial census residence marriage divorce"
  expect said(Entry { tag: each("FACT", "EVEN"), text: "x", kind: "Eyes" }) == "Eyes: x"
}

test "a value leaves out its blank parts" {
  blank = each("", " ", "\n")
  (text, date, place, value) = each(
    ("Weaver", "1851", "Leeds", "Weaver; 1851 at Leeds"),
    ("Weaver", "1851", blank, "Weaver; 1851"),
    ("Weaver", blank, "Leeds", "Weaver; at Leeds"),
    ("Weaver", blank, blank, "Weaver"),
    (blank, "1851", "Leeds", "1851 at Leeds"),
    (blank, "1851", blank, "1851"),
    (blank, blank, "Leeds", "at Leeds"),
  )
  entry = Entry { tag: each("OCCU", "CENS", "FACT"), text, kind: "trade", date, place }
  expect entry.statement()?.value == value
}

test "only an event drops a Y, or says yes" {
  expect said(Entry { tag: "DEAT", text: each("", " ", "Y") }) == "death: yes"
  expect said(Entry { tag: "DEAT", text: "Y", date: "1870" }) == "death: 1870"
  expect said(Entry { tag: "NAME", text: "Y" }) == "name: Y"
  expect said(Entry { tag: "EVEN", text: "Y", kind: "banns" }) == "banns: Y"
}

test "there's no fact without a kind and a value" {
  expect said(Entry { tag: each("OCCU", "FACT", "EVEN"), text: " ", kind: "trade" }) is none
  expect said(Entry { tag: each("FACT", "EVEN", "TITL", "name"), text: "x", kind: " " }) is none
}

test "an event is split at its last semicolon, and then at its first word at" {
  (value, text, date, place) = each(
    ("yes", "Y", "", ""),
    ("Y", "", "Y", ""),
    ("1801", "", "1801", ""),
    ("at Leeds", "", "", "Leeds"),
    ("Twin; at home; 1801 at Bath at sea", "Twin; at home", "1801", "Bath at sea"),
    ("Twin; at Bath at sea", "Twin", "", "Bath at sea"),
    ("yes; that attic, Great Ayton", "yes", "that attic, Great Ayton", ""),
  )
  expect Statement { kind: "birth", value }.entry(:person)
    == Entry { tag: "BIRT", text, date, place }
  expect Statement { kind: "note", value }.entry(:person) == Entry { tag: "NOTE", text: value }
}

test "any other kind, or a fact that wouldn't come back the same, has a TYPE" {
  (kind, value) = each(
    ("eye color", "grey"),
    ("Birth", "1801"),
    ("birth", "Y; 1802"),
    ("birth", "; 1802"),
    ("birth", "Twin; "),
    ("birth", "1802 at "),
    ("birth", " at Leeds"),
  )
  expect Statement { kind, value }.entry(:person) == Entry { tag: "FACT", text: value, kind }
  expect Statement { kind, value }.entry(:family) == Entry { tag: "EVEN", text: value, kind }
}
