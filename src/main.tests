// These tests run the real main on a simulated machine, with a tree in the folder t.
import system
import server/scenarios {
  CommandResult, check_all_or_nothing, check_concurrent, read_file, run_command, start_command,
  write_file,
}

pub fn output(command: Str) -> Text {
  ran = run_command("t {command}")
  expect ran.stderr == "" and ran.exit_code == 0
  ran.stdout
}

pub fn run_all(commands: [Str]) {
  for command in commands { _ = output(command) }
}

pub fn expect_failure(command: Str, exit_code: Int, message: Str) {
  expect run_command("t {command}") == CommandResult { exit_code, stderr: "ancestors: {message}\n" }
}

// Each scene starts from a new tree, in which these people are P1, P2 and so on.
pub fn with_people(names: [Str], scene: fn()) {
  scenarios.run(main, autostart: false, () => {
    expect output("init") == ""
    for at, name in names { expect output("person {name}") == "P{at + 1}\n" }
    scene()
  })
}

// John was entered twice, as P1 and P2, each time in a family with Mary.
pub fn with_tree(scene: fn()) {
  with_people(["John", "Jon", "Mary", "Zoë"], () => {
    expect output("family -p P1 -p P3 -c P4") == "F1\n"
    expect output("family -p P2 -p P3") == "F2\n"
    scene()
  })
}

// John married Mary twice, and Jon has one family with her. Each has one with Ann.
pub fn with_two_marriages(scene: fn()) {
  with_people(["'John Smith'", "'John Smith'", "'Mary Hill'", "'Ann Lee'"], () => {
    run_all(["family -p P1 -p P3", "family -p P1 -p P3", "family -p P2 -p P3"])
    run_all(["family -p P1 -p P4", "family -p P2 -p P4", "fact P1 birth 1801"])
    run_all(["fact P2 birth 1810", "fact F1 marriage 1820", "fact F2 marriage 1830"])
    run_all(["fact F5 marriage 1841"])
    scene()
  })
}

pub const check_heading = "corrected or removed since the merge, for you to check:"

pub const couple_file =
  "0 HEAD\n0 @I1@ INDI\n1 NAME Al\n0 @I2@ INDI\n0 FAM\n1 HUSB @I1@\n1 WIFE @I2@\n0 TRLR"

pub const export_header = """
  0 HEAD
  1 SOUR ancestors
  1 SUBM @U1@
  1 GEDC
  2 VERS 5.5.1
  2 FORM LINEAGE-LINKED
  1 CHAR UTF-8
  0 @U1@ SUBM
  1 NAME Unknown
  """

test "edits show at both ends" with scenarios {
  with_tree(() => {
    expect output("fact F2 marriage 1852") == "N5\n"
    expect output("correct N5 1825") == ""
    expect output("remove R3") == ""
    expect output("relate F2 --child P4") == "R6\n"
    expect output("show P4") == "P4 Zoë\n  N4 name: Zoë\n  R6 child in F2 Jon & Mary\n"
    expect output("show F2").lines() == [
      "F2 Jon & Mary",
      "  N5 marriage: 1825",
      "  R4 partner P2 Jon",
      "  R5 partner P3 Mary",
      "  R6 child P4 Zoë",
    ]
    expect output("check") == "the tree is sound: 4 people, 2 families, 5 facts, 5 relationships\n"
  })
}

test "names are listed safely, and found whatever their case and accents" with scenarios {
  with_tree(() => {
    expect output("list") == "P1 John\nP2 Jon\nP3 Mary\nP4 Zoë\nF1 John & Mary\nF2 Jon & Mary\n"
    expect output("list zoe") == "P4 Zoë\n"
    _ = output("person 'two\nlines\r\t\n'")
    expect output("list {each("two", "two¶lines", "'two\nlines'")}")
      == "P5 two¶lines\u{fffd}\u{fffd}¶\n"
  })
}

test "a name is found with or without its slashes" with scenarios {
  with_people(["'John /Smith/'", "'Jon /Smyth/'", "'John Smith'", "'Mary /Hill/'"], () => {
    run_all(["family -p P1 -p P4", "merge P1 P2"])
    (john, family) = ("P5 John /Smith/ / Jon /Smyth/\n", "F1 John /Smith/ & Mary /Hill/\n")
    expect output("list 'john smith'") == "P3 John Smith\n{john}{family}"
    expect output("list 'John /Smith/'") == john + family
    expect output("list 'Smith / Jon Smyth'") == john
    expect output("list 'Smith & Mary Hill'") == family
  })
}

test "a command that's refused partway changes nothing" with scenarios {
  with_tree(() => {
    before = output("check")
    expect_failure(
      "family -p P4 -c P1",
      1,
      "someone would be their own ancestor: P1, child of P4, child of P1",
    )
    expect_failure("relate F1 -p P2", 1, "F1 has two partners already")
    expect_failure("relate F1 -c P4", 1, "P4 is a child in F1 already")
    expect_failure("remove N1 N9", 1, "there is no fact N9")
    expect output("check") == before
  })
}

test "a wrong command line exits with 2, and a damaged tree with 3" with scenarios {
  with_tree(() => {
    for wrong in ["show N1", "show John", "person ' '", "remove", "remove P1", "family -p F1"] {
      expect run_command("t {wrong}").exit_code == 2
    }

    write_file("t/people/P4.json", `{}`)
    expect_failure(
      each("check", "person Ann"),
      3,
      "the file of F1 disagrees with the others about R3",
    )
    expect run_command("elsewhere check").exit_code == 3
  })
}

fn latin1_name() -> Text { system.decode_file_name(['M', 0xfc, 'l', 'l', 'e', 'r']) }

test "words that aren't UTF-8 are refused" with scenarios {
  with_tree(() => {
    before = output("check") + output("show P1")
    name = latin1_name()
    for wrong in ["person {name}", "fact P1 {name} x", "fact P1 name {name}", "correct N1 {name}"] {
      ran = run_command("t {wrong}")
      expect ran.exit_code == 2 and ran.stdout == "" and ran.stderr.contains("UTF-8")
    }

    expect output("check") + output("show P1") == before
    expect output("person 'Müller \u{e000}\u{fffd}'") == "P5\n"
  })
}

test "words that an older version garbled can be corrected or removed" with scenarios {
  with_tree(() => {
    sheet = read_file("t/people/P1.json") else panic("P1 has no file")
    write_file("t/people/P1.json", sheet.replace("John", latin1_name()))
    expect output("list ller").starts_with("P1 M")

    (command, found) =
      each(("correct N1 Müller", "P1 Müller\nF1 Müller & Mary\n"), ("remove N1", ""))
    expect output(command) == ""
    expect output("list ller") == found
  })
}

test "a reader that goes away ends the tool with 141" with scenarios {
  with_tree(() => {
    process = start_command("t list")
    process.close_output()
    expect process.wait_for_exit(1m) == 141
  })
}

// `check` compares every file with the others, so these see any part of a change that's missing.
const reads: List<Text> = ["t check", "t show F1", "t show P1", "t unassigned"]

test "whatever fails, all of a merge is made or none" with scenarios {
  with_tree(() => check_all_or_nothing("t merge P1 P2", reads: reads))
}

test "whatever fails, all of a separation is made or none" with scenarios {
  with_tree(() => {
    run_all(["merge P1 P2", "fact P5 death 1870", "remove N2"])
    check_all_or_nothing("t separate P5", reads: reads + ["t changes P5"])
  })
}

test "whatever fails, repeats go with their merge, and come back with its separation"
    with scenarios {
  set_time_limit(120s)
  with_tree(() => {
    run_all(["correct N2 John", "fact F1 marriage 1825", "fact F2 marriage 1825"])
    var command = "merge P1 P2 --drop-repeats"
    if each(false, true) {
      _ = output(command)
      command = "separate P5"
    }

    check_all_or_nothing("t {command}", reads: ["t check", "t show P2", "t show F2"])
  })
}

test "whatever fails, an edit under a merge is made and listed, or neither" with scenarios {
  with_tree(() => {
    _ = output("merge P1 P2")
    check_all_or_nothing(each("t correct N1 Jack", "t remove N2 R4"), reads: [
      "t check", "t show P5", "t changes P5",
    ])
  })
}

test "whatever fails, all of an edit is made or none" with scenarios {
  with_tree(() => {
    run_all(["merge P1 P2", "remove R3", "relate F3 -c P4", "separate P5"])
    check_all_or_nothing(each("t assign R6 F1", "t remove N1 R1"), reads: reads)
  })
}

test "whatever fails, all of an import is made or none" with scenarios {
  with_tree(() => {
    write_file("couple.ged", couple_file)
    check_all_or_nothing("t import couple.ged", reads: ["t check", "t export"])
  })
}

test "whatever fails, a new tree is whole or can be made again" with scenarios {
  scenarios.run(main, autostart: false, () => check_all_or_nothing("t init"))
}

table Concurrent | arguments: Str {
  merge          | "t merge P1 P2"
  drop_repeats   | "t merge P2 P1 --drop-repeats"
  separate       | "t separate P5"
  fact           | "t fact P1 birth 1801"
  correct        | "t correct N1 Jack"
  changes        | "t changes P5"
  show           | "t show F1"
  import         | "t import couple.ged"
  export         | "t export"
}

test "two commands at once act as if one ran after the other" (
  first: Concurrent,
  second: Concurrent,
  starts_merged: Bool,
) with scenarios {
  set_time_limit(120s)
  with_tree(() => {
    write_file("couple.ged", couple_file)
    _ = output("fact P2 name John")  // This is a repeat, unless N1 is corrected first.
    if starts_merged { _ = output("merge P1 P2") }
    check_concurrent(first.arguments, second.arguments)
  })
}

test "however high a count in the index is, no command crashes or spoils the tree" with scenarios {
  set_time_limit(120s)
  with_tree(() => {
    (count, was) = each(("people", 4), ("families", 2), ("facts", 4), ("relationships", 5))
    index = read_file("t/tree.json") else panic("the tree has no index")
    wild = (1 << 56) - each(0, 1)
    write_file("t/tree.json", index.replace("\"{count}\": {was}", "\"{count}\": {wild}"))

    is_damaged = count is "people" | "families"
    for (command, uses, wanted) in [
      ("family -c P1 -c P2", "relationships", 2),
      ("relate F2 -c P4", "relationships", 1),
      (each("person Ann", "fact P1 birth 1801"), "facts", 1),
      ("merge P1 P2", "people", 1),
    ] {
      is_refused = uses == count and wild + wanted > 1 << 56
      exit_code = if is_damaged { 3 } else if is_refused { 1 } else { 0 }
      expect run_command("t {command}").exit_code == exit_code
      expect run_command("t check").exit_code == if is_damaged { 3 } else { 0 }
    }
  })
}

// Two volunteers entered the Smiths: John is P1 and P4, and Mary is P2 and P5.
fn with_repeats(scene: fn()) {
  with_people([], () => {
    run_all(["person 'John /Smith/'", "fact P1 sex M", "fact P1 birth 1801"])
    run_all(["fact P1 occupation Weaver", "fact P1 occupation Weaver"])
    run_all(["person 'Mary /Hill/'", "fact P2 sex F"])
    run_all(["person 'Tom /Smith/'", "fact P3 note twin", "fact P3 note twin"])
    run_all(["family -p P1 -p P2 -c P3", "fact F1 marriage 1825"])
    run_all(["person 'John /Smith/'", "fact P4 sex M", "fact P4 birth 'ABT 1801'"])
    run_all(["fact P4 occupation weaver", "fact P4 note Weaver"])
    run_all(["person 'Mary /Hill/'", "fact P5 sex F", "person 'Ann /Smith/'"])
    run_all(["family -p P4 -p P5 -c P6", "fact F2 marriage 1825", "fact F2 note Weaver"])
    scene()
  })
}

test "repeats are dropped from the merged person and from a collapsed family" with scenarios {
  with_repeats(() => {
    outcome = "P4 and P1 become P7\ndropped as repeats: N5, N12, N13\n"
    expect output("merge P4 P1 --drop-repeats --dry-run")
      == "{outcome}this was a dry run, so nothing has changed\n"
    expect output("merge P4 P1 --drop-repeats") == outcome
    expect output("show P7").lines() == [
      "P7 John /Smith/",
      "  merged from P4 and P1",
      "  N1 name: John /Smith/ [from P1]",
      "  N2 sex: M [from P1]",
      "  N3 birth: 1801 [from P1]",
      "  N4 occupation: Weaver [from P1]",
      "  N14 birth: ABT 1801 [from P4]",
      "  N15 occupation: weaver [from P4]",
      "  N16 note: Weaver [from P4]",
      "  R1 partner in F1 John /Smith/ & Mary /Hill/ [from P1 in F1]",
      "  R4 partner in F2 John /Smith/ & Mary /Hill/ [from P4 in F2]",
    ]
    expect_failure("correct N12 'Jon /Smyth/'", 1, "N12 was dropped as a repeat")
    expect_failure("remove N1 N5", 1, "N5 was dropped as a repeat")
    expect_failure("assign N12 P4", 1, "N12 isn't waiting to be assigned")

    expect output("merge P2 P5 --drop-repeats")
      == "P2 and P5 become P8\nF1 and F2 become F3\ndropped as repeats: N17, N18, N20\n"
    expect output("correct N11 1826") == ""
    expect output("export") == """
      {export_header}
      0 @P3@ INDI
      1 NAME Tom /Smith/
      1 NOTE twin
      1 NOTE twin
      1 FAMC @F3@
      0 @P6@ INDI
      1 NAME Ann /Smith/
      1 FAMC @F3@
      0 @P7@ INDI
      1 NAME John /Smith/
      1 SEX M
      1 BIRT
      2 DATE 1801
      1 OCCU Weaver
      1 BIRT
      2 DATE ABT 1801
      1 OCCU weaver
      1 NOTE Weaver
      1 FAMS @F3@
      0 @P8@ INDI
      1 NAME Mary /Hill/
      1 SEX F
      1 FAMS @F3@
      0 @F3@ FAM
      1 MARR
      2 DATE 1826
      1 NOTE Weaver
      1 HUSB @P7@
      1 WIFE @P8@
      1 CHIL @P3@
      1 CHIL @P6@
      0 TRLR

      """
    expect output("check") == "the tree is sound: 4 people, 1 family, 15 facts, 6 relationships\n"
  })
}

test "a separation gives the repeats back, whatever became of those that stayed" with scenarios {
  with_repeats(() => {
    records = ["P2", "P4", "P5", "F2"]
    before = records.map(record => output("show {record}"))
    run_all(["merge P4 P1 --drop-repeats", "merge P2 P5 --drop-repeats"])
    run_all(["remove N2 N4", "correct N11 1826"])
    expect output("check") == "the tree is sound: 4 people, 1 family, 13 facts, 6 relationships\n"

    expect output("separate P8").lines() == [
      "P8 becomes P2 and P5 again",
      "F3 becomes F1 and F2 again",
      check_heading,
      "  N11 marriage: 1825 [from F1] was corrected to 1826",
    ]
    expect output("separate P7").lines() == [
      "P7 becomes P4 and P1 again",
      check_heading,
      "  N2 sex: M [from P1] was removed",
      "  N4 occupation: Weaver [from P1] was removed",
    ]
    expect records.map(record => output("show {record}")) == before
    expect output("show P1").contains("  N5 occupation: Weaver\n")
    expect output("correct N12 'Jon /Smyth/'") == ""
    expect output("check") == "the tree is sound: 6 people, 2 families, 19 facts, 6 relationships\n"
  })
}

test "dropped facts are listed last, and only if there are any" with scenarios {
  with_two_marriages(() => {
    run_all(["person Will", "family -p P5 -c P1", "family -c P2"])
    lines: List<Str> = [
      "P1 and P2 become P6",
      "F4 and F5 become F8",
      "F1, F2 and F3 stay apart, since some were alike before the merge",
      "P6 is a child in F6 and F7, whose partners may be duplicates too",
    ]
    expect output("merge P1 P2 --drop-repeats").lines() == lines + ["dropped as repeats: N2"]
    expect run_command("t separate P6 --drop-repeats").exit_code == 2

    run_all(["person Tom", "person Thomas"])
    expect output("merge P7 P8 --drop-repeats") == "P7 and P8 become P9\n"
  })
}
