// Helpers that run the real main on a simulated machine, with a tree in the folder t, and tests of
// how it exits. The tests of each command are in commands/.
import server/scenarios { CommandResult, read_file, run_command, start_command, write_file }

pub fn output(command: Str) -> Text {
  ran = run_command("t {command}")
  expect ran.stderr == "" and ran.exit_code == 0
  ran.stdout
}

pub fn run_all(commands: [Str]) {
  for command in commands { _ = output(command) }
}

pub fn expect_failure(command: Str, exit_code: Int, message: Str) {
  expect run_command("t {command}") == CommandResult { exit_code, stderr: "ancestors: {message}\n" }
}

pub fn with_empty_disk(scene: fn()) { scenarios.run(main, autostart: false, scene) }

// Each scene starts from a new tree, in which these people are P1, P2 and so on.
pub fn with_people(names: [Str], scene: fn()) {
  with_empty_disk(() => {
    expect output("init") == ""
    for at, name in names { expect output("person {name}") == "P{at + 1}\n" }
    scene()
  })
}

// John was entered twice, as P1 and P2, each time in a family with Mary.
pub fn with_tree(scene: fn()) {
  with_people(["John", "Jon", "Mary", "Zoë"], () => {
    expect output("family -p P1 -p P3 -c P4") == "F1\n"
    expect output("family -p P2 -p P3") == "F2\n"
    scene()
  })
}

// John married Mary twice, and Jon has one family with her. Each has one with Ann.
pub fn with_two_marriages(scene: fn()) {
  with_people(["'John Smith'", "'John Smith'", "'Mary Hill'", "'Ann Lee'"], () => {
    run_all(["family -p P1 -p P3", "family -p P1 -p P3", "family -p P2 -p P3"])
    run_all(["family -p P1 -p P4", "family -p P2 -p P4", "fact P1 birth 1801"])
    run_all(["fact P2 birth 1810", "fact F1 marriage 1820", "fact F2 marriage 1830"])
    run_all(["fact F5 marriage 1841"])
    scene()
  })
}

pub const check_heading = "corrected or removed since the merge, for you to check:"

pub const couple_file =
  "0 HEAD\n0 @I1@ INDI\n1 NAME Al\n0 @I2@ INDI\n0 FAM\n1 HUSB @I1@\n1 WIFE @I2@\n0 TRLR"

pub const export_header = """
  0 HEAD
  1 SOUR ancestors
  1 SUBM @U1@
  1 GEDC
  2 VERS 5.5.1
  2 FORM LINEAGE-LINKED
  1 CHAR UTF-8
  0 @U1@ SUBM
  1 NAME Unknown
  """

test "a wrong command line exits with 2, and a damaged tree with 3" with scenarios {
  with_tree(() => {
    for wrong in ["show N1", "show John", "person ' '", "remove", "remove P1", "family -p F1"] {
      expect run_command("t {wrong}").exit_code == 2
    }

    write_file("t/people/P4.json", `{}`)
    expect_failure(
      each("check", "person Ann"),
      3,
      "the file of F1 disagrees with the others about R3",
    )
    expect run_command("elsewhere check").exit_code == 3
  })
}

test "a reader that goes away ends the tool with 141" with scenarios {
  with_tree(() => {
    process = start_command("t list")
    process.close_output()
    expect process.wait_for_exit(1m) == 141
  })
}

test "however high a count in the index is, no command crashes or spoils the tree" with scenarios {
  set_time_limit(120s)
  with_tree(() => {
    (count, was) = each(("people", 4), ("families", 2), ("facts", 4), ("relationships", 5))
    index = read_file("t/tree.json") else panic("the tree has no index")
    wild = (1 << 56) - each(0, 1)
    write_file("t/tree.json", index.replace("\"{count}\": {was}", "\"{count}\": {wild}"))

    is_damaged = count is "people" | "families"
    for (command, uses, wanted) in [
      ("family -c P1 -c P2", "relationships", 2),
      ("relate F2 -c P4", "relationships", 1),
      (each("person Ann", "fact P1 birth 1801"), "facts", 1),
      ("merge P1 P2", "people", 1),
    ] {
      is_refused = uses == count and wild + wanted > 1 << 56
      exit_code = if is_damaged { 3 } else if is_refused { 1 } else { 0 }
      expect run_command("t {command}").exit_code == exit_code
      expect run_command("t check").exit_code == if is_damaged { 3 } else { 0 }
    }
  })
}
