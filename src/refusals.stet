// The reasons for which a volunteer's request is turned down, and how each is worded.
import ./ancestry { Tie }
import ./ids { Id, Kind }

pub type Refusal =
  | unknown(Id)
  | no_ids_left(Kind)
  | already_recorded(Tie)
  | third_partner(family: Id)
  | own_ancestor(ring: List<Id>)
  | same_person(Id)
  | own_partner(family: Id)
  | separated(whole: Id, heirs: List<Id>)
  | not_merged(Id)
  | part_of(part: Id, whole: Id)
  | built_on(earlier: Id, later: Id)
  | dropped(fact: Id)
  | not_waiting(item: Id)
  | not_an_heir(item: Id, heirs: List<Id>)
  | not_utf8(line: Size)
  | malformed(line: Size)
  | skipped_level(line: Size)
  | no_header
  | no_trailer
  | defined_twice(label: Text)
  | no_such_label(line: Size, label: Text, wanted: Kind)
  | third_partner_in_file(family: Text)
  | loop_in_file(ring: List<Text>)

pub Refusal is Shown {
  fn text(self) -> Text {
    match self {
      :unknown(id) => "there is no {id.kind.name} {id}"
      :no_ids_left(kind) => "the index says that every id for a {kind.name} has been given out"
      :already_recorded(tie) => "{tie} already"
      :third_partner(family) => "{family} has two partners already"
      :own_ancestor(ring) => describe_loop(ring.map(id => "{id}"))
      :same_person(person) => "those are one person already, {person}"
      :own_partner(family) => "those two are each other's partners in {family}"
      :separated(whole, heirs) => "{whole} has been separated into {ids.listed(heirs)}"
      :not_merged(person) => "{person} isn't a merged person"
      :part_of(part, whole) => "{part} has been merged into {whole}, so separate {whole} first"
      :built_on(earlier, later) =>
        "the merge of {later} collapsed families of {earlier}, so separate {later} first"
      :dropped(fact) => "{fact} was dropped as a repeat"
      :not_waiting(item) => "{item} isn't waiting to be assigned"
      :not_an_heir(item, heirs) => "{item} can only go to {ids.listed(heirs, "or")}"
      :not_utf8(line) => "line {line} isn't UTF-8"
      :malformed(line) => "line {line} is malformed"
      :skipped_level(line) => "line {line} skips a level"
      :no_header => "the file doesn't begin with HEAD"
      :no_trailer => "the file doesn't end with TRLR"
      :defined_twice(label) => "{label} is defined twice"
      :no_such_label(line, label, wanted) =>
        "line {line} names {label}, but the file has no {wanted.name} with that label"
      :third_partner_in_file(family) => "{family} has more than two partners"
      :loop_in_file(ring) => describe_loop(ring)
    }
  }
}

fn describe_loop(ring: [Text]) -> Text {
  line = ring.map(person => "{person}, child of ").join("")
  "someone would be their own ancestor: {line}{ring[0]}"
}
