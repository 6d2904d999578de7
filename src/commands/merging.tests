// The commands `merge`, `separate` and `assign`.
import server/scenarios
import /src/main {
  check_heading, expect_failure, output, run_all, with_people, with_tree, with_two_marriages,
}

test "a merge is proposed, made, added to, separated and tidied up" with scenarios {
  with_tree(() => {
    before = output("show P1")
    outcome = "P1 and P2 become P5\nF1 and F2 become F3\n"
    expect output("merge P1 P2 --dry-run")
      == "{outcome}this was a dry run, so nothing has changed\n"
    expect output("merge P1 P2") == outcome
    expect output("merges") == "P1 and P2 become P5; F1 and F2 become F3\n"

    for command in ["fact P1 death 1870", "person Tom", "relate F3 -c P6"] { _ = output(command) }
    expect output("show P2").lines() == [
      "P5 John / Jon",
      "  merged from P1 and P2",
      "  N1 name: John [from P1]",
      "  N2 name: Jon [from P2]",
      "  N5 death: 1870",
      "  R1 partner in F3 John & Mary [from P1 in F1]",
      "  R4 partner in F3 John & Mary [from P2 in F2]",
    ]

    _ = output("separate P5 --dry-run")
    expect output("separate P5").lines() == [
      "P5 becomes P1 and P2 again",
      "F3 becomes F1 and F2 again",
      "added since the merge, for you to assign:",
      "  N5 death: 1870 (P1 or P2)",
      "  R6 P6 is a child in (F1 or F2)",
    ]

    expect output("assign N5 P2") == ""
    expect output("unassigned") == "R6 P6 is a child in (F1 or F2)\n"
    expect output("assign R6 F2") == ""
    expect output("unassigned") == "" and output("merges") == ""
    expect output("show P1") == before
    expect output("show P2").contains("N5 death: 1870\n")
    expect output("show F2").contains("R6 child P6 Tom\n")
  })
}

test "a relationship that lost both of its ends still waits once one is assigned" with scenarios {
  with_tree(() => {
    run_all(["merge P1 P2", "fact P5 death 1870", "remove R1 R4", "relate F3 -p P5", "separate P5"])
    expect output("assign R6 F2") == ""
    expect output("unassigned") == "N5 death: 1870 (P1 or P2)\nR6 (P1 or P2) is a partner in F2\n"
    expect_failure("merge P3 P4", 1, "someone would be their own ancestor: P3, child of P3")
  })
}

test "a merge points out a second set of parents" with scenarios {
  with_tree(() => {
    for command in ["person Zoe", "relate F2 -c P5"] { _ = output(command) }
    expect output("merge P4 P5")
      == "P4 and P5 become P6\nP6 is a child in F1 and F2, whose partners may be duplicates too\n"
  })
}

test "a merge and its dry run say which families stay apart" with scenarios {
  with_two_marriages(() => {
    lines: List<Str> = [
      "P1 and P2 become P5",
      "F4 and F5 become F6",
      "F1, F2 and F3 stay apart, since some were alike before the merge",
    ]
    expect output("merge P1 P2 -n").lines()
      == lines + ["this was a dry run, so nothing has changed"]
    expect output("merge P1 P2").lines() == lines
    expect output("check") == "the tree is sound: 3 people, 4 families, 9 facts, 10 relationships\n"
  })
}

test "a refused merge or separation says why" with scenarios {
  with_tree(() => {
    expect_failure("merge P1 P4", 1, "someone would be their own ancestor: P1, child of P1")
    expect_failure("merge P1 P3", 1, "those two are each other's partners in F1")
    expect_failure("separate P1", 1, "P1 isn't a merged person")

    _ = output("merge P1 P2")
    expect_failure("merge P1 P2", 1, "those are one person already, P5")
    expect_failure("separate P1", 1, "P1 has been merged into P5, so separate P5 first")

    _ = output("separate P5")
    expect_failure("show P5", 1, "P5 has been separated into P1 and P2")
  })
}

fn expect_built_on(earlier: Str, later: Str) {
  message = "the merge of {later} collapsed families of {earlier}, so separate {later} first"
  expect_failure("separate {earlier} --dry-run", 1, message)
  expect_failure("separate {earlier}", 1, message)
}

test "husbands wait for their wives' merge, though a relationship was removed" with scenarios {
  with_people(["John", "Jon", "Mary", "Maria", "Tom", "Will"], () => {
    run_all(["family -p P1 -p P3 -c P5", "family -p P2 -p P4 -c P6", "merge P1 P2"])
    expect output("merge P3 P4") == "P3 and P4 become P8\nF1 and F2 become F3\n"
    expect output("remove R4") == ""
    expect_built_on("P7", "P8")

    listed = "{check_heading}\n  R4 partner [from P2 in F2] was removed\n"
    expect output("separate P8")
      == "P8 becomes P3 and P4 again\nF3 becomes F1 and F2 again\n{listed}"
    expect output("separate P7") == "P7 becomes P1 and P2 again\n{listed}"
  })
}

test "boys wait for their fathers' merge, though a mother was added" with scenarios {
  with_people(["John", "Jon", "Tom", "Thomas", "Mary"], () => {
    run_all(["family -p P1 -c P3", "family -p P2 -c P4", "merge P3 P4"])
    expect output("merge P1 P2") == "P1 and P2 become P7\nF1 and F2 become F3\n"
    expect output("relate F3 --partner P5") == "R5\n"
    expect_built_on("P6", "P7")
  })
}

test "husbands wait for their wives' merge, though their families came after theirs"
    with scenarios {
  with_people(["John", "Jon", "Mary", "Maria", "Tom", "Will"], () => {
    run_all(["merge P1 P2", "family -p P1 -p P3 -c P5", "family -p P2 -p P4 -c P6"])
    expect output("merge P3 P4") == "P3 and P4 become P8\nF1 and F2 become F3\n"
    expect_built_on("P7", "P8")

    expect output("separate P8") == "P8 becomes P3 and P4 again\nF3 becomes F1 and F2 again\n"
    run_all(["separate P7", "assign R1 P1", "assign R4 P2"])
    expect output("show P6") == "P6 Will\n  N6 name: Will\n  R6 child in F2 Jon & Maria\n"
  })
}

test "boys wait for their fathers' merge, though their families came after theirs" with scenarios {
  with_people(["Tom", "Thomas", "John", "Jon"], () => {
    run_all(["merge P1 P2", "family -p P3 -c P5", "family -p P4 -c P5"])
    expect output("merge P3 P4") == "P3 and P4 become P6\nF1 and F2 become F3\n"
    expect_built_on("P5", "P6")
  })
}
