// GEDCOM's lines, such as "0 @I1@ INDI" and "1 NAME Ann /Lee/", whatever their tags mean.
import /src/refusals { Refusal }

// `value` is as it's written, with each @ still doubled.
pub data Line { number: Size, level: Int, label: Str?, tag: Str, value: Str }

// A line, and all the lines beneath it.
pub data Structure { line: Line, beneath: [Line] }

// A line's whole text, and the lines beneath it that don't continue that, in the file's order.
pub data Passage { text: Text, others: List<Other> }

pub type Other =
  | part(Structure)  // It's straight beneath the line.
  | stray(Line)      // It's straight beneath a CONC or a CONT.

pub fn Other.line(self) -> Line {
  match self {
    :part(structure) => structure.line
    :stray(line) => line
  }
}

const max_line_bytes = 255  // That includes the line's ending.
const byte_order_mark = "\u{feff}"
const line_ends = ascii_set("\r\n")
const tag_characters = ascii_set_where(c => c is 'A'..='Z' | 'a'..='z' | '0'..='9' | '_')

// Returns a whole file's lines, from HEAD to TRLR, without the blank ones.
pub fn read(file: [u8]) -> List<Line> {
  var lines = List<Line>(), rest = file.strip_prefix(byte_order_mark) else file, number: Size = 0
  while not rest.is_empty() {
    number += 1
    end = rest.find_in(line_ends) else rest.size
    text = rest[..end].utf8() else fail Refusal.not_utf8(number)
    rest = after_line_ending(rest[end..])
    if text.is_blank() { continue }

    line = parse(text.trim_start(), number) else fail Refusal.malformed(number)
    match lines.last() {
      none => if not line.is_record("HEAD") { fail Refusal.no_header }
      some(above) => if line.level - 1 > above.level { fail Refusal.skipped_level(number) }
    }

    lines.push(line)
  }

  last = lines.last() else fail Refusal.no_header
  if not last.is_record("TRLR") { fail Refusal.no_trailer }
  lines
}

fn after_line_ending(rest: [u8]) -> [u8] {
  match rest {
    ['\r', '\n', ..] | ['\n', '\r', ..] => rest[2..]
    [_, ..] => rest[1..]
    [] => rest
  }
}

fn parse(text: Str, number: Size) -> Line? {
  (digits, some(after_level)) = text.cut(' ') else return none
  if digits != "0" and digits.starts_with("0") { return none }
  level = try digits.parse_digits(10)

  label = leading_label(after_level)
  rest = if label is some(name) {
    try after_level[name.size..].strip_prefix(" ")
  } else {
    after_level
  }

  (tag, value) = rest.cut(' ')
  if tag.is_empty() or not tag.bytes.all(byte => tag_characters.has(byte)) { return none }
  Line { number, level, label, tag, value: value else "" }
}

// An escape, such as @#DJULIAN@, isn't a label.
fn leading_label(text: Str) -> Str? {
  (name, some(_)) = (try text.strip_prefix("@")).cut('@') else return none
  if name.is_empty() or name.starts_with("#") or name.starts_with(" ") { return none }
  text[..name.size + 2]
}

fn Line.is_record(self, tag: Str) -> Bool { @level == 0 and @tag == tag }

// The label that a line points to, if that's its whole value.
pub fn Line.pointer(self) -> Str? {
  value = @value.trim()
  if leading_label(value) == value { value } else { none }
}

fn Line.is_continuation(self) -> Bool { @tag is "CONC" | "CONT" }

// How many lines the first of these takes up, with all that's beneath it.
fn structure_size(lines: [Line]) -> Int {
  level = lines[0].level
  1 + (lines[1..].find_where(next => next.level <= level) else lines.size - 1)
}

// Groups these lines under those that are at the level of the first.
pub fn structures(lines: [Line]) -> List<Structure> {
  var found = List<Structure>(), rest = lines
  while rest.first() is some(line) {
    size = structure_size(rest)
    found.push(Structure { line, beneath: rest[1..size] })
    rest = rest[size..]
  }

  found
}

// What's straight beneath the line.
pub fn Structure.parts(self) -> List<Structure> { structures(@beneath) }

// Reads a line that has a text, which any of its parts may continue.
pub fn Structure.passage(self) -> Passage {
  var passage = Passage { text: @line.value, others: [] }
  for part in @parts() {
    if part.line.is_continuation() {
      passage.continue_with(part)
    } else {
      passage.others.push(:part(part))
    }
  }

  // This comes last, since another program may split an @@.
  passage.text = passage.text.replace("@@", "@")
  passage
}

// A continuation may be continued itself, to any depth, so this doesn't recurse.
fn Passage.continue_with(edit self, continuation: Structure) {
  from continuation

  @add_text(continuation.line)
  var rest = continuation.beneath
  while rest.first() is some(line) {
    if line.is_continuation() {
      @add_text(line)
      rest = rest[1..]
    } else {
      @others.push(:stray(line))
      rest = rest[structure_size(rest)..]
    }
  }
}

fn Passage.add_text(edit self, continuation: Line) {
  if continuation.tag == "CONT" { @text.add("\n") }
  @text.add(continuation.value)
}

// Adds a line to a file, with as many CONT and CONC lines as its text needs.
pub fn write(edit file: Text, level: Int, tag: Str, text: Str) {
  write_escaped(edit file, level, tag, text.replace("@", "@@"))
}

// The same, for a text whose @ signs are in pairs already, each an @@ or around an escape.
pub fn write_escaped(edit file: Text, level: Int, tag: Str, written: Str) {
  var start = "{level} {tag}"
  for paragraph in written.split('\n') {
    var rest = paragraph
    loop {
      size = fitting_size(rest, max_line_bytes - start.size - " \n".size)
      file.add(if size == 0 { "{start}\n" } else { "{start} {rest[..size]}\n" })
      rest = rest[size..]
      if rest.is_empty() { break }
      start = "{level + 1} CONC"
    }

    start = "{level + 1} CONT"
  }
}

// How much of a written text goes in `room` bytes. A pair of @ signs stays together. Many programs
// trim their lines, so this avoids a break beside a space.
fn fitting_size(written: Str, room: Int) -> Int {
  var size = 0, anywhere = 0, within_word = 0, is_in_pair = false
  for next in written.chars {
    if size > 0 and not is_in_pair {
      anywhere = size
      if written[size - 1] != ' ' and next != ' ' { within_word = size }
    }

    size += next.utf8_size()
    if size > room {
      return if within_word > 0 { within_word } else { anywhere }
    }

    if next == '@' { is_in_pair = not is_in_pair }
  }

  size
}
