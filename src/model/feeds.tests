// The feeds and lists that are generated for the comparisons. Each type has few values, so that
// names, times and codes often coincide.

pub type Hour = Int where 0 <= it <= 3
pub type Sender = county | state
pub type Identifier = a | b
pub data Name { sender: Sender, identifier: Identifier, sent: Hour }

// There are two ways to be real, so that more of the generated messages are.
pub type Truth = real | real_in_another_zone | drill | broken
pub type Purpose = alert | update | cancel | ack

const west_circle = "<circle>0,-1 5</circle>"
const east_circle = "<circle>0,1 5</circle>"
const far_circle = "<circle>9,9 5</circle>"
const wide_box = "<polygon>-1,-2 -1,2 1,2 1,-2 -1,-2</polygon>"
const far_triangle = "<polygon>8,8 8,9 9,9 8,8</polygon>"
const bow_tie = "<polygon>5,5 9,9 9,5 6,6 5,7 5,5</polygon>"

// `reaches` has the shelters that its shapes cover, and `is_coded` says whether it always has the
// geocode SAME 1.
pub table AreaKind | shapes: Str                   | reaches: Str | is_coded: Bool {
  west             | west_circle                   | "West"       | false
  both             | wide_box                      | "West East"  | false
  elsewhere        | far_circle                    | ""           | false
  two_rings        | "{far_triangle}{wide_box}"    | "West East"  | false
  two_discs        | "{far_circle}{east_circle}"   | "East"       | false
  two_kinds        | "{far_triangle}{west_circle}" | "West"       | false
  codes_only       | ""                            | ""           | true
  coded_disc       | east_circle                   | "East"       | true
  crossed          | "{far_triangle}{bow_tie}"     | ""           | false
}

pub table Column | heading: Str | value_name: Str {
  same           | "Same"       | "SAME"
  ugc            | "UGC"        | "Ugc"
}

// Only a code can be listed in a cell, so the other comes last.
pub table Value | digits: Str | is_code: Bool {
  one           | "1"         | true
  twelve        | "12"        | true
  padded        | "01"        | true
  pair          | "1 12"      | false
}

pub data Code { column: Column, value: Value }

// A row of --elsewhere. One with no value is just a *.
pub data ElsewhereRow { column: Column, value: Value?, has_star: Bool }

// The codes in play. `is_listed` is indexed by shelter, column and value, and `added_geocodes` by
// AreaKind. By default, the list has three columns.
pub data Coding {
  columns: [Column?; 2] = [none; 2],
  is_listed: [[[Bool; 3]; 2]; 2] = [[[false; 3]; 2]; 2],
  elsewhere_slots: [ElsewhereRow?; 3] = [none; 3],
  added_geocodes: [[Code?; 2]; 9] = [[none; 2]; 9],
}

pub fn Coding.header(self) -> List<Column> { Set.of(@columns.filter_map(slot => slot)).keys() }

pub fn Coding.cell(self, shelter: Str, column: Column) -> List<Value> {
  row = if shelter == "West" { 0 } else { 1 }
  Value.all.filter(value => value.is_code and @is_listed[row][Int(column)][Int(value)])
}

pub fn Coding.elsewhere(self) -> List<ElsewhereRow> {
  @elsewhere_slots.filter_map(slot => slot).filter(row => @header().has(row.column))
}

pub fn Coding.codes_of(self, place: AreaKind) -> List<Code> {
  var codes = @added_geocodes[Int(place)].filter_map(slot => slot)
  if place.is_coded { codes.push(Code { column: :same, value: :one }) }
  codes
}

pub table Audience | word: Str    | reason: Str {
  everyone         | "Public"     | ""
  staff            | "Restricted" | "<restriction>Staff</restriction>"
  wardens          | "Private"    | "<addresses>wardens</addresses>"
}

// `matches` has each chosen language that such an info is in.
pub table InfoLanguage | element: Str                 | matches: List<ChosenLanguage> {
  unmarked             | ""                           | [:english]
  canadian             | "<language>EN-ca</language>" | [:english, :canadian]
  spanish              | "<language>es</language>"    | [:spanish]
  estonian             | "<language>est</language>"   | []
}

pub table ChosenLanguage | option: Str {
  not_given              | ""
  english                | "--language en"
  canadian               | "--language en-CA"
  spanish                | "--language ES"
}

pub table Hazard | categories: List<Text> {
  weather        | ["Met"]
  leak           | ["CBRNE"]
  both           | ["CBRNE", "Met", "CBRNE"]
}

pub table Advice | responses: List<Text> {
  silent         | []
  stay           | ["Shelter"]
  leave          | ["Evacuate"]
  either         | ["Evacuate", "Shelter"]
}

pub data Details {
  hazard: Hazard = :weather,
  advice: Advice = :silent,
  has_instruction: Bool = false,
}

// An info and a message have slots, since generated lists this deep stay too short.
pub data Info {
  effective: Hour?,
  expires: Hour?,
  area_slots: [AreaKind?; 3],
  language: InfoLanguage = :unmarked,
  is_urgent: Bool = false,
  details: Details = Details {},
}

pub data Message {
  name: Name,
  truth: Truth,
  purpose: Purpose,
  leaves_unnamed: [Bool; 5],
  info_slots: [Info?; 3],
  audience: Audience = :everyone,
}

pub fn Info.places(self) -> List<AreaKind> { @area_slots.filter_map(slot => slot) }
pub fn Message.infos(self) -> List<Info> { @info_slots.filter_map(slot => slot) }

pub type Feed = [Message; 5]

// A message names every other one that was sent by then, unless `leaves_unnamed` marks it.
pub fn named_by(message: Message, feed: [Message]) -> List<Name> {
  var names = List<Name>()
  for i, other in feed {
    if other.name != message.name
        and other.name.sent <= message.name.sent
        and not message.leaves_unnamed[i] {
      names.push(other.name)
    }
  }

  names
}
