// Finds the people, families, facts and relationships in a GEDCOM file.
import /src/ancestry { Role, Tie }
import /src/ids { Id, Issued, Kind, RecordId }
import /src/refusals { Refusal }
import ./facts { Entry, Statement }
import ./lines { Line, Passage, Structure }

pub data Finding { owner: RecordId, statement: Statement }

// The ids are the file's own, from P1 and F1 on.
pub data Contents {
  issued: Issued = Issued {},
  labels: Map<Id, Text> = Map(),  // What a refusal calls each record.
  facts: List<Finding> = [],
  ties: List<Tie> = [],
  left_out: Map<Text, Int> = Map(),  // How many lines, by tag.
}

// Its facts and relationships name only its own records.
pub spec fn Contents.is_closed(self) -> Bool {
  @facts.all(fact => @issued.has(fact.owner))
    and @ties.all(tie => @issued.has(tie.person) and @issued.has(tie.family))
}

table record_kind(tag: Str) -> Kind? {
  "INDI" => :person
  "FAM"  => :family
  else   => none
}

table role_for(owner: Kind, tag: Str) -> Role? {
  :family | "HUSB" or "WIFE" => :partner
  :family | "CHIL"           => :child
  :person | "FAMS"           => :partner
  :person | "FAMC"           => :child
  _       | _                => none
}

// A line in `owner`'s record that names the other end of a relationship.
data Mention { owner: RecordId, role: Role, line: Line }

pub fn read(file: [u8]) -> Contents {
  claim if succeeds { result.is_closed() }

  all_lines = lines.read(file)
  check_labels(all_lines)

  var contents = Contents {}, by_label = Map<Text, Id>(), mentions = List<Mention>()
  for record in lines.structures(all_lines) {
    invariant contents.is_closed() and mentions.all(mention => contents.issued.has(mention.owner))
    invariant every _, id in by_label { contents.issued.has(id) }

    kind = record_kind(record.line.tag) else {
      contents.leave_out(record.line)
      continue
    }

    owner = contents.issued.next(kind)
    contents.labels[owner] =
      record.line.label else "the {record.line.tag} on line {record.line.number}"
    if record.line.label is some(label) { by_label[label] = owner }

    for part in record.parts() {
      invariant contents.issued.has(owner) and contents.is_closed()
      invariant mentions.all(mention => contents.issued.has(mention.owner))
      invariant every _, id in by_label { contents.issued.has(id) }

      if role_for(kind, part.line.tag) is some(role) {
        mentions.push(Mention { owner, role, line: part.line })
        for detail in part.parts() { contents.leave_out(detail.line) }
      } else {
        contents.add_fact(owner, part)
      }
    }
  }

  // Those that families name come first, so that children keep their order.
  mentions.sort_by(mention => mention.owner.kind != :family)
  contents.ties = Set.of(mentions.map(mention => mention.tie(by_label))).keys()
  contents
}

fn check_labels(all_lines: [Line]) {
  var seen = Set<Text>()
  for line in all_lines {
    if line.label is some(label) and not seen.add(label) { fail Refusal.defined_twice(label) }
  }
}

fn Mention.tie(self, by_label: Map<Text, Id>) -> Tie {
  claim if succeeds {
    any _, other in by_label {
      (result.person == @owner and result.family == other)
        or (result.person == other and result.family == @owner)
    }
  }

  label = @line.pointer() else fail Refusal.malformed(@line.number)
  wanted: Kind = if @owner.kind == :person { :family } else { :person }
  if by_label.get(label) is some(other) and other.kind == wanted {
    (person, family) = if wanted == :family { (@owner, other) } else { (other, @owner) }
    return Tie { person, role: @role, family }
  }

  fail Refusal.no_such_label(@line.number, label, wanted)
}

fn Contents.add_fact(edit self, owner: RecordId, fact: Structure) {
  claim @issued == old @issued and @ties == old @ties
  claim every found in @facts { found.owner == owner or (old @facts).has(found) }

  if fact.line.tag == "NOTE" and fact.line.pointer() is not none { return @leave_out(fact.line) }

  Passage { text, others } = fact.passage()
  var entry = Entry { tag: fact.line.tag, text }
  var used = List<Str>(), unused = List<Line>()
  for other in others {
    if other is :part(part) and not used.has(part.line.tag) {
      detail = part.passage()
      if entry.fill_in(part.line.tag, take detail.text) {
        used.push(part.line.tag)
        for below in detail.others { unused.push(below.line()) }
        continue
      }
    }

    unused.push(other.line())
  }

  statement = entry.statement() else return @leave_out(fact.line)
  @facts.push(Finding { owner, statement })
  for line in unused { @leave_out(line) }
}

fn Contents.leave_out(edit self, line: Line) {
  if line.tag is not "HEAD" | "SUBM" | "TRLR" { @left_out.increment(line.tag) }
}
