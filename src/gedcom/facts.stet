// How GEDCOM states a fact.
import /src/ids { Kind }
import /src/tree { Words }

// The kinds of fact that have a tag of their own. Each case is named as the tree names the kind.
table Tagged  | tag: Str | is_event: Bool {
  name        | "NAME"   | false
  sex         | "SEX"    | false
  occupation  | "OCCU"   | false
  note        | "NOTE"   | false
  birth       | "BIRT"   | true
  christening | "CHR"    | true
  baptism     | "BAPM"   | true
  death       | "DEAT"   | true
  burial      | "BURI"   | true
  census      | "CENS"   | true
  residence   | "RESI"   | true
  marriage    | "MARR"   | true
  divorce     | "DIV"    | true
}

// A line's tag and text, and the texts of its TYPE, DATE and PLAC. A missing one is empty.
pub data Entry { tag: Text, text: Text = "", kind: Text = "", date: Text = "", place: Text = "" }

// What a fact says, whoever it's about.
pub data Statement { kind: Words, value: Words }

fn takes_type(tag: Str) -> Bool { tag is "FACT" | "EVEN" }

// Takes the text of a line beneath the entry's. Returns false if it has no use for that tag.
pub fn Entry.fill_in(edit self, tag: Str, take text: Text) -> Bool {
  match tag {
    "TYPE" if takes_type(@tag) => @kind = text
    "DATE" => @date = text
    "PLAC" => @place = text
    else => return false
  }

  true
}

// It's none unless the tag is a fact's, and there's both a kind and a value.
pub fn Entry.statement(self) -> Statement? {
  if takes_type(@tag) {
    return Statement { kind: try Words.of(@kind), value: try @value(@text) }
  }

  tagged = try Tagged.all.first_where(each => each.tag == @tag)
  if not tagged.is_event {
    return Statement { kind: tagged.name, value: try @value(@text) }
  }

  Statement { kind: tagged.name, value: @value(if @text == "Y" { "" } else { @text }) else "yes" }
}

// "TEXT; DATE at PLACE", without the blank parts.
fn Entry.value(self, text: Str) -> Words? {
  place: Text = if @place.is_blank() { "" } else { "at {@place}" }
  Words.of(joined(text, "; ", joined(@date, " ", place)))
}

fn joined(first: Str, separator: Str, second: Str) -> Text {
  if first.is_blank() { return second }
  if second.is_blank() { return first }
  "{first}{separator}{second}"
}

// The entry that states a fact about a person or a family.
pub fn Statement.entry(self, owner: Kind) -> Entry {
  claim result.statement() == self

  if Tagged.from_name(@kind) is some(tagged) {
    entry = if tagged.is_event {
      split(tagged.tag, @value)
    } else {
      Entry { tag: tagged.tag, text: @value }
    }

    if entry.statement() == self { return entry }
  }

  Entry { tag: if owner == :family { "EVEN" } else { "FACT" }, text: @value, kind: @kind }
}

// Splits an event's value at its last "; ", and then at the first word "at".
fn split(tag: Str, value: Str) -> Entry {
  if value == "yes" { return Entry { tag, text: "Y" } }

  (text, rest) = if value.cut_last_text("; ") is (before, some(after)) {
    (before, after)
  } else {
    ("", value)
  }

  if rest.strip_prefix("at ") is some(place) { return Entry { tag, text, place } }
  (date, place) = rest.cut_text(" at ")
  Entry { tag, text, date, place: place else "" }
}
