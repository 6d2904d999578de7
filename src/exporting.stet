// Writes a tree as a GEDCOM file.
import printf
import ./ancestry { Tie }
import ./gedcom/dates
import ./gedcom/facts { Statement }
import ./gedcom/lines
import ./ids { Id, Kind }
import ./layout { Layout, Sheet }
import ./tree { Fact, Words }

const header = """
  0 HEAD
  1 SOUR ancestors
  1 SUBM @U1@
  1 GEDC
  2 VERS 5.5.1
  2 FORM LINEAGE-LINKED
  1 CHAR UTF-8
  0 @U1@ SUBM
  1 NAME Unknown
  """

// It has a record for each sheet, and so nothing that waits to be assigned.
pub fn file_for(layout: Layout) -> Text {
  var file = "{header}\n"
  for record, sheet in layout.sheets {
    file.add("0 @{record}@ {if record.kind == :person { "INDI" } else { "FAM" }}\n")
    for fact in sheet.facts { write_fact(edit file, fact, record.kind) }

    ties = Set.of(sheet.relationships.map(link => link.now)).keys()
    if record.kind == :person {
      write_families(edit file, ties)
    } else {
      write_members(edit file, ties, layout)
    }
  }

  file.add("0 TRLR\n")
  file
}

fn write_fact(edit file: Text, fact: Fact, owner: Kind) {
  entry = Statement { kind: printable(fact.kind), value: printable(fact.value) }.entry(owner)
  lines.write(edit file, 1, entry.tag, entry.text)
  if entry.kind != "" { lines.write(edit file, 2, "TYPE", entry.kind) }
  if entry.date != "" { dates.write(edit file, 2, entry.date) }
  if entry.place != "" { lines.write(edit file, 2, "PLAC", entry.place) }
}

fn printable(words: Words) -> Words {
  replaced = words.split('\n').map(line => printf.replace_control_chars(line)).join("\n")
  Words.of(replaced) else panic("replacing control characters has made a text blank")
}

fn write_families(edit file: Text, ties: [Tie]) {
  for tie in ties {
    file.add("1 {if tie.role == :partner { "FAMS" } else { "FAMC" }} @{tie.family}@\n")
  }
}

fn write_members(edit file: Text, ties: [Tie], layout: Layout) {
  couple = ties.filter(tie => tie.role == :partner).map(tie => tie.person)
  is_reversed = (couple.get(0) is some(first) and has_sex(layout.sheets[first], "F"))
    or (couple.get(1) is some(second) and has_sex(layout.sheets[second], "M"))

  for tie in ties {
    tag = match tie.role {
      :child => "CHIL"
      :partner => if (tie.person == couple[0]) == is_reversed { "WIFE" } else { "HUSB" }
    }

    file.add("1 {tag} @{tie.person}@\n")
  }
}

// A merged person may have several, and then the earliest counts.
fn has_sex(person: Sheet, sex: Str) -> Bool {
  person.facts.first_where(fact => fact.kind == "sex") is some(fact) and fact.value == sex
}
