import ./layout { lay_out }
import ./samples { id, sample }

test "the first partner is HUSB, unless an earliest sex fact says otherwise" {
  (first, second, tags) = each(
    ("", "", ["HUSB", "WIFE"]),
    ("M", "F", ["HUSB", "WIFE"]),
    ("f", "male", ["HUSB", "WIFE"]),
    ("U F", "F M", ["HUSB", "WIFE"]),
    ("F", "", ["WIFE", "HUSB"]),
    ("", "M", ["WIFE", "HUSB"]),
    ("F M", "F", ["WIFE", "HUSB"]),
    ("M", "M F", ["WIFE", "HUSB"]),
  )
  var tree = sample(2, ["P2 P1", "P2"])
  for sex in first.words() { _ = tree.add_fact(id("P2"), "sex", sex) }
  for sex in second.words() { _ = tree.add_fact(id("P1"), "sex", sex) }

  alone = if first.starts_with("F") { "WIFE" } else { "HUSB" }
  expect file_for(lay_out(tree)).ends_with(
    "0 @F1@ FAM\n1 {tags[0]} @P2@\n1 {tags[1]} @P1@\n0 @F2@ FAM\n1 {alone} @P2@\n0 TRLR\n"
  )
}

test "control characters are replaced, and a line break can't start a record" {
  var tree = sample(0, [""])
  _ = tree.add_fact(id("F1"), "a\tb\nc", "x\r\n0 TRLR\u{1b}")
  expect file_for(lay_out(tree)).strip_prefix(header)?.lines() == [
    "",
    "0 @F1@ FAM",
    "1 EVEN x\u{fffd}",
    "2 CONT 0 TRLR\u{fffd}",
    "2 TYPE a\u{fffd}b",
    "3 CONT c",
    "0 TRLR",
  ]
}
