// Writes GEDCOM's dates, which may name a calendar, as in "@#DJULIAN@ 1703".
import ./lines

const calendar_escapes: List<Str> = [
  "@#DGREGORIAN@", "@#DJULIAN@", "@#DHEBREW@", "@#DFRENCH R@", "@#DROMAN@", "@#DUNKNOWN@",
]

// Adds a DATE line to a file.
pub fn write(edit file: Text, level: Int, date: Str) {
  lines.write_escaped(edit file, level, "DATE", escaped(date))
}

// Doubles each @, except in a calendar's escape that has a space or an end of the date on each
// side.
fn escaped(date: Str) -> Text {
  var written = "", rest = date
  while rest.find('@') is some(at) {
    written.add(rest[..at])
    is_word_start = written.is_empty() or written.ends_with(" ")
    escape = if is_word_start { leading_escape(rest[at..]) } else { none }
    written.add(escape else "@@")
    rest = rest[at + (escape else "@").size..]
  }

  written + rest
}

fn leading_escape(text: Str) -> Str? {
  calendar_escapes.first_where(escape => {
    text.strip_prefix(escape) is some(after) and (after.is_empty() or after.starts_with(" "))
  })
}
