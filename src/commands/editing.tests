// The commands that add, correct, remove, list and show.
import system
import server/scenarios { read_file, run_command, write_file }
import /src/main { expect_failure, output, run_all, with_people, with_tree }

test "edits show at both ends" with scenarios {
  with_tree(() => {
    expect output("fact F2 marriage 1852") == "N5\n"
    expect output("correct N5 1825") == ""
    expect output("remove R3") == ""
    expect output("relate F2 --child P4") == "R6\n"
    expect output("show P4") == "P4 Zoë\n  N4 name: Zoë\n  R6 child in F2 Jon & Mary\n"
    expect output("show F2").lines() == [
      "F2 Jon & Mary",
      "  N5 marriage: 1825",
      "  R4 partner P2 Jon",
      "  R5 partner P3 Mary",
      "  R6 child P4 Zoë",
    ]
    expect output("check") == "the tree is sound: 4 people, 2 families, 5 facts, 5 relationships\n"
  })
}

test "a command that's refused partway changes nothing" with scenarios {
  with_tree(() => {
    before = output("check")
    expect_failure(
      "family -p P4 -c P1",
      1,
      "someone would be their own ancestor: P1, child of P4, child of P1",
    )
    expect_failure("relate F1 -p P2", 1, "F1 has two partners already")
    expect_failure("relate F1 -c P4", 1, "P4 is a child in F1 already")
    expect_failure("remove N1 N9", 1, "there is no fact N9")
    expect output("check") == before
  })
}

test "names are listed safely, and found whatever their case and accents" with scenarios {
  with_tree(() => {
    expect output("list") == "P1 John\nP2 Jon\nP3 Mary\nP4 Zoë\nF1 John & Mary\nF2 Jon & Mary\n"
    expect output("list zoe") == "P4 Zoë\n"
    _ = output("person 'two\nlines\r\t\n'")
    expect output("list {each("two", "two¶lines", "'two\nlines'")}")
      == "P5 two¶lines\u{fffd}\u{fffd}¶\n"
  })
}

test "a name is found with or without its slashes" with scenarios {
  with_people(["'John /Smith/'", "'Jon /Smyth/'", "'John Smith'", "'Mary /Hill/'"], () => {
    run_all(["family -p P1 -p P4", "merge P1 P2"])
    (john, family) = ("P5 John /Smith/ / Jon /Smyth/\n", "F1 John /Smith/ & Mary /Hill/\n")
    expect output("list 'john smith'") == "P3 John Smith\n{john}{family}"
    expect output("list 'John /Smith/'") == john + family
    expect output("list 'Smith / Jon Smyth'") == john
    expect output("list 'Smith & Mary Hill'") == family
  })
}

fn latin1_name() -> Text { system.decode_file_name(['M', 0xfc, 'l', 'l', 'e', 'r']) }

test "words that aren't UTF-8 are refused" with scenarios {
  with_tree(() => {
    before = output("check") + output("show P1")
    name = latin1_name()
    for wrong in ["person {name}", "fact P1 {name} x", "fact P1 name {name}", "correct N1 {name}"] {
      ran = run_command("t {wrong}")
      expect ran.exit_code == 2 and ran.stdout == "" and ran.stderr.contains("UTF-8")
    }

    expect output("check") + output("show P1") == before
    expect output("person 'Müller \u{e000}\u{fffd}'") == "P5\n"
  })
}

test "words that an older version garbled can be corrected or removed" with scenarios {
  with_tree(() => {
    sheet = read_file("t/people/P1.json") else panic("P1 has no file")
    write_file("t/people/P1.json", sheet.replace("John", latin1_name()))
    expect output("list ller").starts_with("P1 M")

    (command, found) =
      each(("correct N1 Müller", "P1 Müller\nF1 Müller & Mary\n"), ("remove N1", ""))
    expect output(command) == ""
    expect output("list ller") == found
  })
}
