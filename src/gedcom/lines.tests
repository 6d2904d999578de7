test "any line endings, blank lines, indentation and a byte-order mark are allowed" {
  written: List<Str> = ["0 HEAD", "", " \t", "0 @I 1@ INDI", " \t1 NAME  Zoë ", "0 TRLR"]
  ending = each("\n", "\r\n", "\r", "\n\r")
  file = each("", "\u{feff}") + written.join(ending) + each("", "\n", "\r\n\r\n ")
  expect read(file) == [
    Line { number: 1, level: 0, label: none, tag: "HEAD", value: "" },
    Line { number: 4, level: 0, label: "@I 1@", tag: "INDI", value: "" },
    Line { number: 5, level: 1, label: none, tag: "NAME", value: " Zoë " },
    Line { number: 6, level: 0, label: none, tag: "TRLR", value: "" },
  ]
}

test "a malformed line is refused by its number" {
  line = each(
    "NAME Al",
    "1",
    "1 ",
    "1NAME",
    "-1 NAME",
    "+1 NAME",
    "01 NAME",
    "1  NAME",
    "1 NA-ME",
    "1 NAME\tAl",
    "0 @I1@",
    "0 @I1 INDI",
    "0 @I1@INDI",
    "0 @@ INDI",
    "99999999999999999999 NAME",
  )
  expect read("0 HEAD\n\n{line}\n0 TRLR") fails :malformed(3)
}

test "a line that isn't UTF-8, or skips a level, is refused by its number" {
  expect read(concat(["0 HEAD\r\n1 NOTE M", [0xfc], "ller\r\n0 TRLR"])) fails :not_utf8(2)
  expect read("0 HEAD\n1 A\n2 B\n1 C\n3 D\n0 TRLR") fails :skipped_level(5)
}

test "a file has to begin with HEAD and end with TRLR" {
  expect read(each("", "\n", "0 TRLR", "1 HEAD\n0 TRLR", "0 INDI\n0 HEAD\n0 TRLR")) fails :no_header
  expect read("0 HEAD\n" + each("", "1 TRLR", "0 TRLR\n0 INDI", "0 TRLR\n1 NOTE")) fails :no_trailer
}

test "a text is continued by CONC and CONT lines, but not by those beneath another part" {
  lines = read("""
    0 HEAD
    0 NOTE a@@b.org, c@d.org, e@
    1 CONC @f.org, @@@@ and
    1 SOUR x
    2 CONC y
    1 CONC  so on
    1 CONT
    1 CONT  indented
    0 TRLR
    """)
  records = structures(lines)
  expect records.map(record => record.beneath.size) == [0, 6, 0]
  expect records[1].passage().text == "a@b.org, c@d.org, e@f.org, @@ and so on\n\n indented"
}

test "a continuation is continued in turn, and any other line beneath it is a stray" {
  lines = read("0 HEAD\n0 NOTE a\n1 CONT b\n2 DATE\n3 CONC x\n2 CONC c\n3 CONC d\n1 PLAC\n0 TRLR")
  note = structures(lines)[1].passage()
  expect note.text == "a\nbcd"
  expect note.others
    is [:stray(Line { tag: "DATE", .. }), :part(Structure { line: Line { tag: "PLAC", .. }, .. })]
}

test "only a whole value is a pointer" {
  line = Line { number: 1, level: 1, label: none, tag: "NOTE", value: "@N1@ " }
  expect line.pointer() == "@N1@"
  value = each("", "@", "@@", "@@N1@@", "@N1@ too", "@N1@@N2@", "@ home @", "@#DJULIAN@")
  expect Line { ..line, value }.pointer() is none
}

fn written(text: Str) -> Text {
  var file = ""
  write(edit file, 1, "NOTE", text)
  file
}

test "a text is written with its @ doubled, and a CONT for each line break" {
  expect written("") == "1 NOTE\n"
  expect written("\n a@b \n\n") == "1 NOTE\n2 CONT  a@@b \n2 CONT\n2 CONT\n"
}

test "a long text is broken within a word, and never inside a character or an @@" {
  most = "x".repeat(246)
  expect written("{most}y") == "1 NOTE {most}y\n"
  expect written("{most}yz") == "1 NOTE {most}y\n2 CONC z\n"
  expect written("{most}ë") == "1 NOTE {most}\n2 CONC ë\n"
  expect written("{most}@") == "1 NOTE {most}\n2 CONC @@\n"
  expect written("{most} y") == "1 NOTE {most[1..]}\n2 CONC x y\n"
}

table Piece | written: Str {
  letter    | "x"
  space     | " "
  spaced    | "a "
  at        | "@"
  pointer   | "@N1@"
  wide      | "ë𝄞"
  line_feed | "\n"
}

test "any text reads back, from lines of 255 bytes at most" (runs: List<(Piece, u8)>) {
  text = runs.map(((piece, count)) => piece.written.repeat(count)).join("")
  file = "0 HEAD\n{written(text)}0 TRLR\n"
  expect file.split_inclusive('\n').all(line => line.size <= 255)

  lines = read(file)
  [note] = structures(lines)[0].parts() else panic("the text has several notes")
  expect note.passage().text == text and note.line.pointer() is none
}
