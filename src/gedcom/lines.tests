test "any line endings, blank lines, indentation and a byte-order mark are allowed" {
  written: List<Str> = ["0 HEAD", "", " \t", "0 @I 1@ INDI", " \t1 NAME  Zoë ", "0 TRLR"]
  ending = each("\n", "\r\n", "\r", "\n\r")
  file = each("", "\u{feff}") + written.join(ending) + each("", "\n", "\r\n\r\n ")
  expect read(file) == [
    Line { number: 1, level: 0, label: none, tag: "HEAD", value: "" },
    Line { number: 4, level: 0, label: "@I 1@", tag: "INDI", value: "" },
    Line { number: 5, level: 1, label: none, tag: "NAME", value: " Zoë " },
    Line { number: 6, level: 0, label: none, tag: "TRLR", value: "" },
  ]
}

test "a malformed line is refused by its number" {
  line = each(
    "NAME Al",
    "1",
    "1 ",
    "1NAME",
    "-1 NAME",
    "+1 NAME",
    "01 NAME",
    "1  NAME",
    "1 NA-ME",
    "1 NAME\tAl",
    "0 @I1@",
    "0 @I1 INDI",
    "0 @I1@INDI",
    "0 @@ INDI",
    "99999999999999999999 NAME",
  )
  expect read("0 HEAD\n\n{line}\n0 TRLR") fails :malformed(3)
}

test "a line that isn't UTF-8, or skips a level, is refused by its number" {
  expect read(concat(["0 HEAD\r\n1 NOTE M", [0xfc], "ller\r\n0 TRLR"])) fails :not_utf8(2)
  expect read("0 HEAD\n1 A\n2 B\n1 C\n3 D\n0 TRLR") fails :skipped_level(5)
}

test "a file has to begin with HEAD and end with TRLR" {
  expect read(each("", "\n", "0 TRLR", "1 HEAD\n0 TRLR", "0 INDI\n0 HEAD\n0 TRLR")) fails :no_header
  expect read("0 HEAD\n" + each("", "1 TRLR", "0 TRLR\n0 INDI", "0 TRLR\n1 NOTE")) fails :no_trailer
}

test "a text is continued by the CONC and CONT lines straight beneath it" {
  lines = read("""
    0 HEAD
    0 NOTE a@@b.org, c@d.org, e@
    1 CONC @f.org, @@@@ and
    1 SOUR x
    2 CONC y
    1 CONC  so on
    1 CONT
    1 CONT  indented
    0 TRLR
    """)
  records = structures(lines)
  expect records.map(record => record.beneath.size) == [0, 6, 0]
  expect records[1].text() == "a@b.org, c@d.org, e@f.org, @@ and so on\n\n indented"
}

test "only a whole value is a pointer" {
  line = Line { number: 1, level: 1, label: none, tag: "NOTE", value: "@N1@ " }
  expect line.pointer() == "@N1@"
  value = each("", "@", "@@", "@@N1@@", "@N1@ too", "@N1@@N2@", "@ home @", "@#DJULIAN@")
  expect Line { ..line, value }.pointer() is none
}
