// The feeds and lists that are generated for the comparisons. Each type has few values, so that
// names, times and codes often coincide.

pub type Hour = Int where 0 <= it <= 3
pub type Sender = county | state
pub type Identifier = a | b
pub data Name { sender: Sender, identifier: Identifier, sent: Hour }

// There are two ways to be real, so that more of the generated messages are.
pub type Truth = real | real_in_another_zone | drill | broken
pub type Purpose = alert | update | cancel | ack

const west_circle = "<circle>0,-1 5</circle>"
const east_circle = "<circle>0,1 5</circle>"
const far_circle = "<circle>9,9 5</circle>"
const wide_box = "<polygon>-1,-2 -1,2 1,2 1,-2 -1,-2</polygon>"
const far_triangle = "<polygon>8,8 8,9 9,9 8,8</polygon>"
const bow_tie = "<polygon>5,5 9,9 9,5 6,6 5,7 5,5</polygon>"

// `is_coded` says whether it always has the geocode SAME 1.
pub table Where | shapes: Str                   | reaches: Str | is_coded: Bool {
  west          | west_circle                   | "West"       | false
  both          | wide_box                      | "West East"  | false
  elsewhere     | far_circle                    | ""           | false
  two_rings     | "{far_triangle}{wide_box}"    | "West East"  | false
  two_discs     | "{far_circle}{east_circle}"   | "East"       | false
  two_kinds     | "{far_triangle}{west_circle}" | "West"       | false
  codes_only    | ""                            | ""           | true
  coded_disc    | east_circle                   | "East"       | true
  crossed       | "{far_triangle}{bow_tie}"     | ""           | false
}

pub table Column | heading: Str | value_name: Str {
  same           | "Same"       | "SAME"
  ugc            | "UGC"        | "Ugc"
}

// Only a code can be listed in a cell, so the other comes last.
pub table Value | digits: Str | is_code: Bool {
  one           | "1"         | true
  twelve        | "12"        | true
  padded        | "01"        | true
  pair          | "1 12"      | false
}

pub data Code { column: Column, value: Value }

// A row of --elsewhere. One with no value is just a *.
pub data Distant { column: Column, value: Value?, has_star: Bool }

// The codes in play. `ticks` says what's listed, by shelter, column and value, and `added` has
// further geocodes for each kind of Where. By default, the list has three columns.
pub data Coding {
  columns: [Column?; 2] = [none; 2],
  ticks: [[[Bool; 3]; 2]; 2] = [[[false; 3]; 2]; 2],
  distant: [Distant?; 3] = [none; 3],
  added: [[Code?; 2]; 9] = [[none; 2]; 9],
}

pub fn Coding.header(self) -> List<Column> { Set.of(@columns.filter_map(slot => slot)).keys() }

pub fn Coding.cell(self, shelter: Str, column: Column) -> List<Value> {
  row = if shelter == "West" { 0 } else { 1 }
  Value.all.filter(value => value.is_code and @ticks[row][Int(column)][Int(value)])
}

pub fn Coding.elsewhere(self) -> List<Distant> {
  @distant.filter_map(slot => slot).filter(row => @header().has(row.column))
}

pub fn Coding.codes_of(self, place: Where) -> List<Code> {
  var codes = @added[Int(place)].filter_map(slot => slot)
  if place.is_coded { codes.push(Code { column: :same, value: :one }) }
  codes
}

pub table Audience | word: Str    | reason: Str {
  everyone         | "Public"     | ""
  staff            | "Restricted" | "<restriction>Staff</restriction>"
  wardens          | "Private"    | "<addresses>wardens</addresses>"
}

// An info's language. `is_under` has each Choice that it's in.
pub table Tongue | element: Str                 | is_under: List<Choice> {
  unmarked       | ""                           | [:english]
  canadian       | "<language>EN-ca</language>" | [:english, :canadian]
  spanish        | "<language>es</language>"    | [:spanish]
  estonian       | "<language>est</language>"   | []
}

pub table Choice | option: Str {
  no_choice      | ""
  english        | "--language en"
  canadian       | "--language en-CA"
  spanish        | "--language ES"
}

pub table Hazard | categories: List<Text> {
  weather        | ["Met"]
  leak           | ["CBRNE"]
  both           | ["CBRNE", "Met", "CBRNE"]
}

pub table Advice | responses: List<Text> {
  silent         | []
  stay           | ["Shelter"]
  leave          | ["Evacuate"]
  either         | ["Evacuate", "Shelter"]
}

pub data Details {
  hazard: Hazard = :weather,
  advice: Advice = :silent,
  has_instruction: Bool = false,
}

// One <info>, and a message. They have slots, since generated lists this deep stay too short.
pub data Part {
  start: Hour?,
  end: Hour?,
  slots: [Where?; 3],
  tongue: Tongue = :unmarked,
  is_urgent: Bool = false,
  details: Details = Details {},
}

pub data Post {
  name: Name,
  truth: Truth,
  purpose: Purpose,
  spares: [Bool; 5],
  slots: [Part?; 3],
  audience: Audience = :everyone,
}

pub fn Part.places(self) -> List<Where> { @slots.filter_map(slot => slot) }
pub fn Post.parts(self) -> List<Part> { @slots.filter_map(slot => slot) }

pub type Posts = [Post; 5]

// A post names every other one that was sent by then, except those that it spares.
pub fn named_by(post: Post, posts: [Post]) -> List<Name> {
  var names = List<Name>()
  for i, other in posts {
    if other.name != post.name and other.name.sent <= post.name.sent and not post.spares[i] {
      names.push(other.name)
    }
  }

  names
}
