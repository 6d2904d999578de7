// The option `--drop-repeats`.
import server/scenarios { run_command }
import /src/main {
  check_heading, expect_failure, export_header, output, run_all, with_people, with_two_marriages,
}

// Two volunteers entered the Smiths: John is P1 and P4, and Mary is P2 and P5.
fn with_repeats(scene: fn()) {
  with_people([], () => {
    run_all(["person 'John /Smith/'", "fact P1 sex M", "fact P1 birth 1801"])
    run_all(["fact P1 occupation Weaver", "fact P1 occupation Weaver"])
    run_all(["person 'Mary /Hill/'", "fact P2 sex F"])
    run_all(["person 'Tom /Smith/'", "fact P3 note twin", "fact P3 note twin"])
    run_all(["family -p P1 -p P2 -c P3", "fact F1 marriage 1825"])
    run_all(["person 'John /Smith/'", "fact P4 sex M", "fact P4 birth 'ABT 1801'"])
    run_all(["fact P4 occupation weaver", "fact P4 note Weaver"])
    run_all(["person 'Mary /Hill/'", "fact P5 sex F", "person 'Ann /Smith/'"])
    run_all(["family -p P4 -p P5 -c P6", "fact F2 marriage 1825", "fact F2 note Weaver"])
    scene()
  })
}

test "repeats are dropped from the merged person and from a collapsed family" with scenarios {
  with_repeats(() => {
    outcome = "P4 and P1 become P7\ndropped as repeats: N5, N12, N13\n"
    expect output("merge P4 P1 --drop-repeats --dry-run")
      == "{outcome}this was a dry run, so nothing has changed\n"
    expect output("merge P4 P1 --drop-repeats") == outcome
    expect output("show P7").lines() == [
      "P7 John /Smith/",
      "  merged from P4 and P1",
      "  N1 name: John /Smith/ [from P1]",
      "  N2 sex: M [from P1]",
      "  N3 birth: 1801 [from P1]",
      "  N4 occupation: Weaver [from P1]",
      "  N14 birth: ABT 1801 [from P4]",
      "  N15 occupation: weaver [from P4]",
      "  N16 note: Weaver [from P4]",
      "  R1 partner in F1 John /Smith/ & Mary /Hill/ [from P1 in F1]",
      "  R4 partner in F2 John /Smith/ & Mary /Hill/ [from P4 in F2]",
    ]
    expect_failure("correct N12 'Jon /Smyth/'", 1, "N12 was dropped as a repeat")
    expect_failure("remove N1 N5", 1, "N5 was dropped as a repeat")
    expect_failure("assign N12 P4", 1, "N12 isn't waiting to be assigned")

    expect output("merge P2 P5 --drop-repeats")
      == "P2 and P5 become P8\nF1 and F2 become F3\ndropped as repeats: N17, N18, N20\n"
    expect output("correct N11 1826") == ""
    expect output("export") == """
      {export_header}
      0 @P3@ INDI
      1 NAME Tom /Smith/
      1 NOTE twin
      1 NOTE twin
      1 FAMC @F3@
      0 @P6@ INDI
      1 NAME Ann /Smith/
      1 FAMC @F3@
      0 @P7@ INDI
      1 NAME John /Smith/
      1 SEX M
      1 BIRT
      2 DATE 1801
      1 OCCU Weaver
      1 BIRT
      2 DATE ABT 1801
      1 OCCU weaver
      1 NOTE Weaver
      1 FAMS @F3@
      0 @P8@ INDI
      1 NAME Mary /Hill/
      1 SEX F
      1 FAMS @F3@
      0 @F3@ FAM
      1 MARR
      2 DATE 1826
      1 NOTE Weaver
      1 HUSB @P7@
      1 WIFE @P8@
      1 CHIL @P3@
      1 CHIL @P6@
      0 TRLR

      """
    expect output("check") == "the tree is sound: 4 people, 1 family, 15 facts, 6 relationships\n"
  })
}

test "a separation gives the repeats back, whatever became of those that stayed" with scenarios {
  with_repeats(() => {
    records = ["P2", "P4", "P5", "F2"]
    before = records.map(record => output("show {record}"))
    run_all(["merge P4 P1 --drop-repeats", "merge P2 P5 --drop-repeats"])
    run_all(["remove N2 N4", "correct N11 1826"])
    expect output("check") == "the tree is sound: 4 people, 1 family, 13 facts, 6 relationships\n"

    expect output("separate P8").lines() == [
      "P8 becomes P2 and P5 again",
      "F3 becomes F1 and F2 again",
      check_heading,
      "  N11 marriage: 1825 [from F1] was corrected to 1826",
    ]
    expect output("separate P7").lines() == [
      "P7 becomes P4 and P1 again",
      check_heading,
      "  N2 sex: M [from P1] was removed",
      "  N4 occupation: Weaver [from P1] was removed",
    ]
    expect records.map(record => output("show {record}")) == before
    expect output("show P1").contains("  N5 occupation: Weaver\n")
    expect output("correct N12 'Jon /Smyth/'") == ""
    expect output("check") == "the tree is sound: 6 people, 2 families, 19 facts, 6 relationships\n"
  })
}

test "dropped facts are listed last, and only if there are any" with scenarios {
  with_two_marriages(() => {
    run_all(["person Will", "family -p P5 -c P1", "family -c P2"])
    lines: List<Str> = [
      "P1 and P2 become P6",
      "F4 and F5 become F8",
      "F1, F2 and F3 stay apart, since some were alike before the merge",
      "P6 is a child in F6 and F7, whose partners may be duplicates too",
    ]
    expect output("merge P1 P2 --drop-repeats").lines() == lines + ["dropped as repeats: N2"]
    expect run_command("t separate P6 --drop-repeats").exit_code == 2

    run_all(["person Tom", "person Thomas"])
    expect output("merge P7 P8 --drop-repeats") == "P7 and P8 become P9\n"
  })
}
