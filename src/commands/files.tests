// Trees that an older version, a kill or a hand edit has left on the disk.
import json
import server/scenarios { CommandResult, read_file, run_command, write_file }
import /src/main { expect_failure, output, run_all, with_people }

fn text_of(path: Str) -> Text {
  read_file("t/{path}") else panic("the tree has no such file")
}

test "in an older tree, boys wait for their fathers' merge, though a mother was added"
    with scenarios {
  with_people(["John", "Jon", "Tom", "Thomas", "Mary"], () => {
    run_all(["family -p P1 -c P3", "family -p P2 -c P4", "merge P3 P4", "merge P1 P2"])
    _ = output("relate F3 -p P5")
    index = text_of("tree.json").words().list().join("")
    older = index.replace(`"built_on":[],`, "").replace(`"built_on":["P6"],`, "")
    expect not older.contains("built_on")
    write_file("t/tree.json", older)
    expect_failure(
      "separate P6",
      1,
      "the merge of P7 collapsed families of P6, so separate P7 first",
    )
  })
}

// Leaves the merge of P1 and P2 as if it had been killed once P3's file was in place.
fn with_interrupted_merge(is_older: Bool, scene: fn()) {
  with_people(["John", "Jon"], () => {
    _ = output("fact P2 birth 1801")
    before = ["people/P1.json", "people/P2.json", "tree.json"].map(path => (path, text_of(path)))
    _ = output("merge P1 P2")

    after = ["people/P3.json", "tree.json"].map(path => if is_older {
      ""
    } else {
      `,"after":` + json.encode(text_of(path))
    })

    var steps: List<Text> = [`{"path":"people/P3.json","is_removal":false` + after[0] + "}"]
    write_file("t/.journal/3", text_of("tree.json"))
    for (path, text) in before {
      write_file("t/{path}", text)
      rest: Text = if path == "tree.json" { "false{after[1]}" } else { "true" }
      steps.push("\{\"path\":\"{path}\",\"before\":{json.encode(text)},\"is_removal\":{rest}}")
    }

    write_file("t/.journal/plan.json", "\{\"steps\":[{steps.join(",")}]}")
    scene()
  })
}

test "a command that only reads finishes an interrupted merge, and says so" with scenarios {
  with_interrupted_merge(is_older: each(false, true), () => {
    expect run_command("t merges") == CommandResult {
      exit_code: 0,
      stdout: "P1 and P2 become P3\n",
      stderr: "ancestors: finished a change that had been interrupted\n",
    }
  })
}

test "an interrupted merge doesn't remove a file that has been edited since" with scenarios {
  with_interrupted_merge(is_older: each(false, true), () => {
    edited = text_of("people/P2.json").replace("1801", "1810")
    write_file("t/people/P2.json", edited)
    ran = run_command("t check")
    expect ran.exit_code == 3
      and ran.stdout == ""
      and ran.stderr.contains("people/P2.json was edited")
    expect text_of("people/P2.json") == edited
  })
}

test "a merge isn't separated once a repeat that it dropped has been lost" with scenarios {
  with_people(["John", "John"], () => {
    _ = output("merge P1 P2 --drop-repeats")
    index = text_of("tree.json")
    write_file("t/tree.json", index.cut_text("\n  \"dropped\"").0 + "\"dropped\": []}")
    expect_failure("separate P3", 3, "the merge of P3 dropped N2, but can't give it back")
  })
}
