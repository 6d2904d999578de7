table Word   | text: Str       | names_calendar: Bool {
  gregorian  | "@#DGREGORIAN@" | true
  julian     | "@#DJULIAN@"    | true
  hebrew     | "@#DHEBREW@"    | true
  french     | "@#DFRENCH R@"  | true
  roman      | "@#DROMAN@"     | true
  unknown    | "@#DUNKNOWN@"   | true
  invented   | "@#DMAYAN@"     | false
  lower_case | "@#Djulian@"    | false
  unclosed   | "@#DFRENCH"     | false
  at         | "@"             | false
  year       | "1703"          | false
}

table Gap   | text: Str {
  space     | " "
  spaces    | "  "
  nothing   | ""
  line_feed | "\n"
}

// This reads the lines as another program would, with no help from this one's reader.
test "just a DATE's calendar escapes that stand apart keep their single @ signs" (
  drawn: List<(Word, Gap)>,
  times: u8,
) {
  tag = each("DATE", "PLAC")
  words = List.filled(1 + times % 32, drawn).join([])
  var text = "", expected = "", is_apart = true
  for at, (word, gap) in words {
    is_last = at == words.size - 1 and gap == :nothing
    is_kept = tag == "DATE" and word.names_calendar and is_apart and (is_last or gap.text.has(' '))
    text.add(word.text + gap.text)
    expected.add((if is_kept { copy word.text } else { word.text.replace("@", "@@") }) + gap.text)
    is_apart = gap.text.has(' ')
  }

  var file = ""
  if tag == "DATE" { write(edit file, 1, text) } else { lines.write(edit file, 1, tag, text) }
  joined = file.replace("\n2 CONC ", "").replace("2 CONT ", "").replace("2 CONT", "")
  expect joined == if text == "" { "1 {tag}\n" } else { "1 {tag} {expected}\n" }

  // No line is too long, or ends inside an escape or an @@.
  expect file.split_inclusive('\n').all(line => line.size <= 255 and line.count("@") % 2 == 0)
  read_back = lines.read("0 HEAD\n{file}0 TRLR\n")
  expect lines.structures(read_back)[0].parts()[0].passage().text == text
}
