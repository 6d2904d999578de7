import ./samples { id_list, merge_each, sample }

test "a family that's collapsed again and again adds little to the history each time" {
  var tree = sample(8, ["P1 P2", "P3 P4", "P5 P6", "P7 P8"])
  merge_each(edit tree, ["P1 P3", "P2 P4", "P1 P5", "P2 P6", "P1 P7", "P2 P8"])
  expect tree.history.merges[5].built_on == id_list("P13")
}
