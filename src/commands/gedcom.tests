// The commands `import` and `export`.
import server/scenarios { CommandResult, read_file, run_command, write_file }
import /src/main {
  couple_file, expect_failure, export_header, output, run_all, with_people, with_tree,
}

const smith_file = """
  0 HEAD
  1 SOUR PAF
  1 SUBM @U1@
  1 CHAR UTF-8
  0 @U1@ SUBM
  1 NAME The society
  0 @I7@ INDI
  1 NAME John /Smith/
  1 SEX M
  1 BIRT
  2 DATE 3 MAR 1801
  2 PLAC Leeds, Yorkshire
  2 SOUR @S1@
  3 PAGE folio 12
  1 OCCU Weaver
  2 DATE 1851
  1 DEAT Y
  1 NOTE Write to a@@example.org about the regis
  2 CONC ter.
  2 CONT Seen in 1998.
  1 FAMS @F9@

  0 @I2@ INDI
  1 NAME Mary /Müller/
  1 SEX F
  1 BURI
  2 PLAC York
  1 NOTE @T1@
  1 EVEN
  2 TYPE Emigration
  2 DATE ABT 1819
  0 @I3@ INDI
  1 NAME Tom /Smith/
  1 OCCU
  1 FAMC @F9@
  2 PEDI birth
  0 @I4@ INDI
    1 NAME Ann /Smith/
    1 CENS Age 9
      2 DATE 1841
      2 PLAC Leeds
  0 @F9@ FAM
  1 WIFE @I2@
  1 HUSB @I7@
  1 CHIL @I4@
  1 MARR
  2 DATE 1825
  0 @S1@ SOUR
  1 TITL Leeds parish register
  0 @T1@ NOTE Came from Hamburg.
  0 TRLR
  """

const smith_report = "imported 4 people, 1 family, 14 facts, 4 relationships\nleft out: 2 NOTE, 1 OCCU, 1 PEDI, 2 SOUR\n"

const lee_file = """
  0 HEAD
  0 @I1@ INDI
  1 NAME Ann /Lee/
  1 NOTE Tom was
  2 CONT her son
  3 CONC -in
  4 CONC -law
  3 SOUR Her will
  4 PAGE 2
  2 CONT @#DJULIAN@ 1740
  3 DATE 1741
  1 BIRT
  2 DATE @#DJULIAN@ 1703
  2 PLAC Leeds
  3 CONT York
  4 CONC shire
  1 DEAT
  2 DATE BET @#DJULIAN@ 1790 AND @#DFRENCH R@ 2
  1 BURI
  2 DATE @@#DJULIAN@@@@#DROMAN@@ (ask a@@b)
  0 TRLR
  """

// John and Jon are P7, their family is F3, and N10 waits for Tom or Thomas.
fn with_cleaned_tree(scene: fn()) {
  with_people(["'John Smith'", "'Jon Smyth'", "'Mary Hill'", "Tom", "Thomas"], () => {
    run_all(["family -p P1 -p P3 -c P4", "family -p P2 -p P3 -c P5", "fact P1 birth 1801"])
    run_all(["fact P2 birth 'Y; 1802'", "fact P3 'eye color' grey", "fact F2 banns 1824"])
    run_all(["merge P4 P5", "fact P6 death 1870", "separate P6", "merge P1 P2"])
    scene()
  })
}

test "an import and its dry run say what's imported and what's left out" with scenarios {
  with_people([], () => {
    write_file("smith.ged", "\u{feff}{smith_file.replace("\n", "\r\n")}\r\n")
    expect output("import smith.ged --dry-run")
      == "{smith_report}this was a dry run, so nothing has changed\n"
    expect output("list") == ""
    expect output("import smith.ged") == smith_report
    expect output("show P1").lines() == [
      "P1 John /Smith/",
      "  N1 name: John /Smith/",
      "  N2 sex: M",
      "  N3 birth: 3 MAR 1801 at Leeds, Yorkshire",
      "  N4 occupation: Weaver; 1851",
      "  N5 death: yes",
      "  N6 note: Write to a@example.org about the register.¶Seen in 1998.",
      "  R2 partner in F1 Mary /Müller/ & John /Smith/",
    ]
  })
}

test "what's beneath a CONC or a CONT continues its text, or is left out" with scenarios {
  with_people([], () => {
    write_file("lee.ged", lee_file)
    expect output("import lee.ged")
      == "imported 1 person, 0 families, 5 facts, 0 relationships\nleft out: 1 DATE, 1 SOUR\n"
    expect output("show P1").lines()[2..4] == [
      "  N2 note: Tom was¶her son-in-law¶@#DJULIAN@ 1740",
      "  N3 birth: @#DJULIAN@ 1703 at Leeds¶Yorkshire",
    ]
  })
}

test "tags that are left out are listed alphabetically" with scenarios {
  with_people([], () => {
    write_file("a.ged", "0 HEAD\n0 _UID\n0 SOUR\n0 repo\n0 OBJE\n0 SOUR\n0 TRLR")
    expect output("import a.ged").lines() == [
      "imported 0 people, 0 families, 0 facts, 0 relationships",
      "left out: 1 OBJE, 1 repo, 2 SOUR, 1 _UID",
    ]
  })
}

test "an import merges nobody, whatever its labels are" with scenarios {
  with_cleaned_tree(() => {
    before = output("show P7") + output("show F3") + output("unassigned")
    write_file(
      "more.ged",
      "0 HEAD\n0 @P1@ INDI\n1 NAME John /Smith/\n0 @F1@ FAM\n1 HUSB @P1@\n1 HUSB @P1@\n0 TRLR",
    )
    expect output("import more.ged") == "imported 1 person, 1 family, 1 fact, 1 relationship\n"
    expect output("list 'John Smith'")
      == "P7 John Smith / Jon Smyth\nP8 John /Smith/\nF3 John Smith & Mary Hill\nF4 John /Smith/\n"
    expect output("show P7") + output("show F3") + output("unassigned") == before
  })
}

test "a refused import names the file's own lines and labels, and changes nothing" with scenarios {
  with_tree(() => {
    before = output("check")
    people = "0 HEAD|0 @I1@ INDI|1 NAME Al|1 FAMC @F2@|0 @I2@ INDI|1 NAME Bo"
    for (file, message) in [
      ("0 @I1@ INDI|0 TRLR", "the file doesn't begin with HEAD"),
      ("0 HEAD|0 @I1@ INDI|1 NAME Al|0 @I2@ INDI|1 NAME B", "the file doesn't end with TRLR"),
      ("{people}|Bo|0 TRLR", "line 7 is malformed"),
      ("{people}|3 DATE 1801|0 TRLR", "line 7 skips a level"),
      ("{people}|0 @I2@ FAM|0 TRLR", "@I2@ is defined twice"),
      ("{people}|0 TRLR", "line 4 names @F2@, but the file has no family with that label"),
      (
        "{people}|0 @F2@ FAM|0 @F7@ FAM|1 HUSB @I1@|1 WIFE @I2@|0 INDI|1 FAMS @F7@|0 TRLR",
        "@F7@ has more than two partners",
      ),
      (
        "{people}|0 @F1@ FAM|1 HUSB @I1@|1 CHIL @I2@|0 @F2@ FAM|1 HUSB @I2@|0 TRLR",
        "someone would be their own ancestor: @I1@, child of @I2@, child of @I1@",
      ),
    ] {
      write_file("a.ged", file.replace("|", "\n"))
      expect_failure("import a.ged", 1, message)
      expect_failure("import a.ged --dry-run", 1, message)
    }

    write_file("a.ged", concat(["0 HEAD\n0 INDI\n1 NAME M", [0xfc], "ller\n0 TRLR"]))
    expect_failure("import a.ged", 1, "line 3 isn't UTF-8")
    expect run_command("t import {each("missing.ged", "t")}").exit_code == 3
    expect output("check") == before and output("person Ann") == "P5\n"
  })
}

test "an import is refused once there are too few ids left for it" with scenarios {
  with_tree(() => {
    (kind, was, wanted) = each(("fact", 4, 1), ("relationship", 5, 2))
    index = read_file("t/tree.json") else panic("the tree has no index")
    write_file("couple.ged", couple_file)

    write_file(
      "t/tree.json",
      index.replace("{kind}s\": {was}", "{kind}s\": {(1 << 56) - wanted + 1}"),
    )
    expect_failure(
      "import couple.ged",
      1,
      "the index says that every id for a {kind} has been given out",
    )
    write_file("t/tree.json", index.replace("{kind}s\": {was}", "{kind}s\": {(1 << 56) - wanted}"))
    run_all(["import couple.ged", "check"])
  })
}

test "an imported file is exported" with scenarios {
  with_people([], () => {
    expect output("export") == "{export_header}\n0 TRLR\n"
    write_file("smith.ged", smith_file)
    _ = output("import smith.ged")
    expect output("export") == """
      {export_header}
      0 @P1@ INDI
      1 NAME John /Smith/
      1 SEX M
      1 BIRT
      2 DATE 3 MAR 1801
      2 PLAC Leeds, Yorkshire
      1 OCCU Weaver; 1851
      1 DEAT Y
      1 NOTE Write to a@@example.org about the register.
      2 CONT Seen in 1998.
      1 FAMS @F1@
      0 @P2@ INDI
      1 NAME Mary /Müller/
      1 SEX F
      1 BURI
      2 PLAC York
      1 FACT ABT 1819
      2 TYPE Emigration
      1 FAMS @F1@
      0 @P3@ INDI
      1 NAME Tom /Smith/
      1 FAMC @F1@
      0 @P4@ INDI
      1 NAME Ann /Smith/
      1 CENS Age 9
      2 DATE 1841
      2 PLAC Leeds
      1 FAMC @F1@
      0 @F1@ FAM
      1 MARR
      2 DATE 1825
      1 WIFE @P2@
      1 HUSB @P1@
      1 CHIL @P4@
      1 CHIL @P3@
      0 TRLR

      """
  })
}

test "a calendar's escape keeps its single @ signs in an exported DATE" with scenarios {
  with_people([], () => {
    write_file("lee.ged", lee_file)
    _ = output("import lee.ged")
    expect output("export") == """
      {export_header}
      0 @P1@ INDI
      1 NAME Ann /Lee/
      1 NOTE Tom was
      2 CONT her son-in-law
      2 CONT @@#DJULIAN@@ 1740
      1 BIRT
      2 DATE @#DJULIAN@ 1703
      2 PLAC Leeds
      3 CONT Yorkshire
      1 DEAT
      2 DATE BET @#DJULIAN@ 1790 AND @#DFRENCH R@ 2
      1 BURI
      2 DATE @@#DJULIAN@@@@#DROMAN@@ (ask a@@b)
      0 TRLR

      """
  })
}

test "an export has each merged record once, and counts what's unassigned" with scenarios {
  with_cleaned_tree(() => {
    stdout = """
      {export_header}
      0 @P3@ INDI
      1 NAME Mary Hill
      1 FACT grey
      2 TYPE eye color
      1 FAMS @F3@
      0 @P4@ INDI
      1 NAME Tom
      1 FAMC @F3@
      0 @P5@ INDI
      1 NAME Thomas
      1 FAMC @F3@
      0 @P7@ INDI
      1 NAME John Smith
      1 NAME Jon Smyth
      1 BIRT
      2 DATE 1801
      1 FACT Y; 1802
      2 TYPE birth
      1 FAMS @F3@
      0 @F3@ FAM
      1 EVEN 1824
      2 TYPE banns
      1 HUSB @P7@
      1 WIFE @P3@
      1 CHIL @P4@
      1 CHIL @P5@
      0 TRLR

      """
    expect run_command("t export")
      == CommandResult { exit_code: 0, stdout, stderr: "ancestors: left out 1 unassigned item\n" }

    run_all(["person Ann", "relate F3 -c P8", "separate P7"])
    expect run_command("t export").stderr == "ancestors: left out 2 unassigned items\n"
  })
}
