// Commands that are killed, lose power, meet a failing disk or run at the same time.
import server/scenarios { check_all_or_nothing, check_concurrent, write_file }
import /src/main { couple_file, output, run_all, with_empty_disk, with_tree }

// `check` compares every file with the others, so these see any part of a change that's missing.
const reads: List<Text> = ["t check", "t show F1", "t show P1", "t unassigned"]

test "whatever fails, all of a merge is made or none" with scenarios {
  with_tree(() => check_all_or_nothing("t merge P1 P2", reads: reads))
}

test "whatever fails, all of a separation is made or none" with scenarios {
  with_tree(() => {
    run_all(["merge P1 P2", "fact P5 death 1870", "remove N2"])
    check_all_or_nothing("t separate P5", reads: reads + ["t changes P5"])
  })
}

test "whatever fails, repeats go with their merge, and come back with its separation"
    with scenarios {
  set_time_limit(120s)
  with_tree(() => {
    run_all(["correct N2 John", "fact F1 marriage 1825", "fact F2 marriage 1825"])
    var command = "merge P1 P2 --drop-repeats"
    if each(false, true) {
      _ = output(command)
      command = "separate P5"
    }

    check_all_or_nothing("t {command}", reads: ["t check", "t show P2", "t show F2"])
  })
}

test "whatever fails, an edit under a merge is made and listed, or neither" with scenarios {
  with_tree(() => {
    _ = output("merge P1 P2")
    check_all_or_nothing(each("t correct N1 Jack", "t remove N2 R4"), reads: [
      "t check", "t show P5", "t changes P5",
    ])
  })
}

test "whatever fails, all of an edit is made or none" with scenarios {
  with_tree(() => {
    run_all(["merge P1 P2", "remove R3", "relate F3 -c P4", "separate P5"])
    check_all_or_nothing(each("t assign R6 F1", "t remove N1 R1"), reads: reads)
  })
}

test "whatever fails, all of an import is made or none" with scenarios {
  with_tree(() => {
    write_file("couple.ged", couple_file)
    check_all_or_nothing("t import couple.ged", reads: ["t check", "t export"])
  })
}

test "whatever fails, a new tree is whole or can be made again" with scenarios {
  with_empty_disk(() => check_all_or_nothing("t init"))
}

table Concurrent | arguments: Str {
  merge          | "t merge P1 P2"
  drop_repeats   | "t merge P2 P1 --drop-repeats"
  separate       | "t separate P5"
  fact           | "t fact P1 birth 1801"
  correct        | "t correct N1 Jack"
  changes        | "t changes P5"
  show           | "t show F1"
  import         | "t import couple.ged"
  export         | "t export"
}

test "two commands at once act as if one ran after the other" (
  first: Concurrent,
  second: Concurrent,
  starts_merged: Bool,
) with scenarios {
  set_time_limit(120s)
  with_tree(() => {
    write_file("couple.ged", couple_file)
    _ = output("fact P2 name John")  // This is a repeat, unless N1 is corrected first.
    if starts_merged { _ = output("merge P1 P2") }
    check_concurrent(first.arguments, second.arguments)
  })
}
