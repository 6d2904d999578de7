// The list of what was corrected or removed under a merge, from `separate` and from `changes`.
import server/scenarios { read_file, run_command, write_file }
import /src/main {
  check_heading, expect_failure, output, run_all, with_people, with_tree, with_two_marriages,
}

fn merge_and_revise() {
  run_all(["merge P1 P2", "correct N5 1805", "correct N5 1810", "remove R10 R9 R4 N9 N2 N8"])
  expect output("fact P5 death 1870") == "N10\n"
}

const revised: List<Str> = [
  "N2 name: John Smith [from P2] was removed",
  "N5 birth: 1801 [from P1] was corrected to 1810",
  "N9 marriage: 1841 [from F5] was removed",
  "R9 partner [from P2 in F5] was removed",
  "R10 partner [from P4 in F5] was removed",
]

test "a separation and its dry run list what was corrected or removed" with scenarios {
  with_two_marriages(() => {
    merge_and_revise()
    expected = """
      P5 becomes P1 and P2 again
      F6 becomes F4 and F5 again
      added since the merge, for you to assign:
        N10 death: 1870 (P1 or P2)
      {check_heading}
      {revised.map(line => "  {line}\n").join("")}
      """
    expect output("separate P5 -n") == "{expected}this was a dry run, so nothing has changed\n"
    expect output("separate P5") == expected
    expect output("show P1").contains("N5 birth: 1810\n")
  })
}

test "a fact is listed once, safely, and not if it's back as it was" with scenarios {
  with_tree(() => {
    run_all(["correct N2 'Jon\nSmyth'", "merge P1 P2", "correct N1 Jack", "correct N1 John"])
    unions = "P5 becomes P1 and P2 again\nF3 becomes F1 and F2 again\n"
    expect output("separate P5 -n") == "{unions}this was a dry run, so nothing has changed\n"

    run_all(["correct N2 Jonathan", "remove N2"])
    expect output("separate P5")
      == "{unions}{check_heading}\n  N2 name: Jon¶Smyth [from P2] was removed\n"
  })
}

test "a separated merge's changes stay as they were, whatever happens later" with scenarios {
  with_two_marriages(() => {
    merge_and_revise()
    expect output("changes P5").lines() == revised
    run_all(["separate P5", "correct N5 1801"])
    expect output("changes P5").lines() == revised

    run_all(["merge P1 P2", "remove N5"])
    expect output("changes P5").lines() == revised
    expect output("changes P6") == "N5 birth: 1801 [from P1] was removed\n"
  })
}

test "each of two nested merges has its own old value" with scenarios {
  with_people(["John", "Jon", "Jack"], () => {
    run_all(["merge P1 P2", "correct N1 Johann", "merge P4 P3", "correct N1 Hans", "remove N3"])
    expect output("changes P4") == "N1 name: John [from P1] was corrected to Hans\n"
    expect output("changes P5").lines()
      == ["N1 name: Johann [from P1] was corrected to Hans", "N3 name: Jack [from P3] was removed"]
  })
}

test "only a person whom a merge made has changes" with scenarios {
  with_tree(() => {
    _ = output("merge P1 P2")
    expect output("changes P5") == ""
    expect_failure("changes P1", 1, "P1 isn't a merged person")
    expect_failure("changes P3", 1, "P3 isn't a merged person")
    expect_failure("changes P6", 1, "there is no person P6")
    expect run_command("t changes F3").exit_code == 2
  })
}

test "an older tree lists just the edits that are made from now on" with scenarios {
  with_tree(() => {
    run_all(["merge P1 P2", "correct N1 Jack", "remove N2"])
    index = read_file("t/tree.json") else panic("the tree has no index")
    (older, some(_)) = index.cut_text(",\n  \"revisions\"") else panic("the index has no revisions")
    write_file("t/tree.json", older + "}")
    expect output("changes P5") == ""

    _ = output("correct N1 Johann")
    expect output("changes P5") == "N1 name: Jack [from P1] was corrected to Johann\n"
  })
}
