import ./audit
import ./exporting
import ./layout { lay_out }
import ./sessions { Start, session_with_leftovers }

test "an import adds new records, and leaves all the others as they were" (
  seed: u64,
  start: Start,
) {
  var tree = session_with_leftovers(seed, start).tree
  before = lay_out(tree)
  add(edit tree, records.read(exporting.file_for(before)))

  after = lay_out(tree)
  expect audit.sound_tree(after) == tree and after.sheets.size == 2 * before.sheets.size
  for record, sheet in before.sheets { expect after.sheets[record] == sheet }
  expect after.index == layout.Index { ..before.index, issued: after.index.issued }
}
