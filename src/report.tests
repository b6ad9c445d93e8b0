import ./geo { Point }
import ./messages { Info, Message, MessageId }
import ./polygons
import ./samples { around_town, flood, geocode, hour, id, message, no_codes, town }

const as_of = AsOf { now: hour(5), offset: 60 }

fn report_on(feed: [Message]) -> Text {
  shelters = [
    Shelter { name: "Gym", place: town, coordinates: "0, 0" },
    Shelter { name: "Barn", place: Point.parse("40", "0"), coordinates: "40, 0" },
  ]

  found = Situation(feed, 0, as_of.now, no_codes)
  shown = Listing(found, none)
  lines =
    shelter_lines(shelters, found, shown, as_of) + review_lines([], found, shown, as_of, no_codes)
  lines.join("\n")
}

test "the worst alert comes first, and a repeated one is shown once" {
  fire = Info {
    ..flood(hour(2)),
    event: "Wildfire",
    severity: :extreme,
    expires: hour(9),
    headline: "Fire on the ridge",
    responses: [:evacuate, :monitor],
    instruction: "Leave now.",
    language: "en-AU",
  }

  first = message(:alert, id("a", 1))
  second = Message { ..message(:alert, id("b", 2)), scope: :restricted, infos: [fire] }
  expect report_on([first, second, first]) == """
    Shelters at 1970-01-01T06:00:00+01:00: 1 ALERT, 0 REVIEW, 1 CLEAR

    ALERT   Gym
      [Extreme] Wildfire, until 1970-01-01T10:00:00+01:00
        Fire on the ridge
        Area: Town
        Urgency: Immediate. Certainty: Likely.
        Response: Evacuate, Monitor
        Instruction: Leave now.
        Language: en-AU
        Not for the public: Restricted
        Message: b from county, sent 1970-01-01T03:00:00+01:00
      [Severe] Flood, with no expiry
        Area: Town
        Urgency: Immediate. Certainty: Likely.
        Message: a from county, sent 1970-01-01T02:00:00+01:00

    CLEAR   Barn
      No active alerts.
    """
}

test "what can't be placed is listed once, with the reason" {
  county = Area {
    description: "County",
    polygons: [],
    circles: [],
    geocodes: [geocode("SAME", "1"), geocode("UGC", "2")],
  }

  info = Info { ..flood(hour(1)), areas: [around_town(), county] }
  vague = Message { ..message(:alert, id("a", 1)), infos: [info] }
  blank = Message { ..message(:alert, id("b", 1)), infos: [] }
  looped = message(:update, id("c", 1), [id("d", 1)])
  expect report_on([vague, blank, looped, message(:cancel, id("d", 1), [looped.id])]) == """
    Shelters at 1970-01-01T06:00:00+01:00: 1 ALERT, 1 REVIEW, 0 CLEAR

    ALERT   Gym
      [Severe] Flood, with no expiry
        Area: Town
        Urgency: Immediate. Certainty: Likely.
        Message: a from county, sent 1970-01-01T02:00:00+01:00
      Other alerts may apply: see "Needs review".

    REVIEW  Barn
      No alert is known to cover it, but see "Needs review".

    Needs review (each of these may apply to any shelter)
      [Severe] Flood, with no expiry
        Area "County" has only geocodes (SAME 1, UGC 2).
        Urgency: Immediate. Certainty: Likely.
        Message: a from county, sent 1970-01-01T02:00:00+01:00
      Message b from county, sent 1970-01-01T02:00:00+01:00, doesn't say what or where.
      Message c from county, sent 1970-01-01T02:00:00+01:00, was ended by messages that end each other.
    """
}

test "what may still apply is sorted, is shown once, and comes before the pointer" {
  fire = Info { ..flood(hour(1)), event: "Fire", severity: :minor }
  wind = Info { ..flood(hour(1)), event: "Wind", areas: [] }
  infos: List<Info> = [wind, flood(hour(1)), fire, flood(hour(2)), wind]
  ended = Message { ..message(:alert, id("a", 1)), infos }
  update = message(:update, MessageId { ..id("u", 2), sender: "city" }, [ended.id])
  blank = Message { ..message(:alert, id("b", 1)), infos: [] }
  expect report_on([blank, ended, update, ended]) == """
    Shelters at 1970-01-01T06:00:00+01:00: 1 ALERT, 1 REVIEW, 0 CLEAR

    ALERT   Gym
      [Severe] Flood, with no expiry
        Area: Town
        Urgency: Immediate. Certainty: Likely.
        Message: u from city, sent 1970-01-01T03:00:00+01:00
      May still apply: Fire (a from county, sent 1970-01-01T02:00:00+01:00), as only another sender ended it.
      May still apply: Flood (a from county, sent 1970-01-01T02:00:00+01:00), as only another sender ended it.
      Other alerts may apply: see "Needs review".

    REVIEW  Barn
      No alert is known to cover it, but see "Needs review".

    Needs review (each of these may apply to any shelter)
      May still apply: Wind (a from county, sent 1970-01-01T02:00:00+01:00), as only another sender ended it.
      Message b from county, sent 1970-01-01T02:00:00+01:00, doesn't say what or where.
    """
}

test "a warning may apply to a shelter that it names, or that has no code in its scheme" {
  coded = Area { ..around_town(), geocodes: [geocode("UGC", "Z"), geocode("SAME", "1")] }
  county = Area { ..coded, description: "County", circles: [], geocodes: [geocode("SAME", "2")] }
  info = Info { ..flood(hour(1)), areas: [coded, county] }
  found = Situation(
    [Message { ..message(:alert, id("a", 1)), infos: [info, info] }],
    0,
    as_of.now,
    no_codes,
  )
  [named, bare, half, inside, covered] = shelters.parse(
    "name,lat,lon,Same,ugc\nA,9,9,,Z\nB,9,9,,\nC,9,9,3,\nD,0,0,,\nE,9,9,1 2,"
  ) else panic("there are five")
  shown = Listing(found, none)
  start = "  May apply: Flood (a from county, sent 1970-01-01T02:00:00+01:00), as"
  expect doubts_at(named, found, shown, as_of)
    == ["{start} its geocodes name this shelter, though its shapes don't cover it."]
  expect doubts_at(bare, found, shown, as_of) == ["{start} this shelter has no Same code."]
  expect doubts_at(half, found, shown, as_of) == ["{start} this shelter has no ugc code."]
  expect doubts_at(each(inside, covered), found, shown, as_of).is_empty()
  expect alerts_at(covered, shown, as_of).filter(line => line.contains("Area"))
    == ["    Area: County (by geocode)"]
}

test "each reason that an area can't be placed is explained" {
  bare = Area { ..around_town(), circles: [] }
  dot = Area { ..bare, circles: [geo.Circle { center: town, radius: 0 }] }
  flat = Area { ..bare, polygons: [polygons.Polygon([town, town])] }
  coded = Area { ..around_town(), geocodes: [geocode("SAME", "1")] }
  expect unplaced_line(bare, no_codes) == `Area "Town" has no polygon or circle.`
  expect unplaced_line(dot, no_codes) == `Area "Town" has a circle with no radius.`
  expect unplaced_line(flat, no_codes) == `Area "Town" has a polygon that encloses nothing.`
  expect unplaced_line(coded, no_codes)
    == `Area "Town" has geocodes that may reach beyond its shapes (SAME 1).`
  nowhere = Message { ..message(:alert, id("a", 1)), infos: [Info { ..flood(hour(1)), areas: [] }] }
  expect report_on([nowhere]).contains("\n    It names no area.\n")
}

table NameCell | cell: Str    | shown: Str {
  plain        | "Gym"        | "Gym"
  spaced       | " Gym "      | "Gym"
  quoted       | `"Gym"`      | "Gym"
  lower_case   | "gym"        | "gym"
  longer       | `"Gym, old"` | "Gym, old"
}

table AngleCell | cell: Str      | shown: Str {
  plain         | "1.5"          | "1.5"
  padded        | "+01.50"       | "+01.50"
  spaced        | " -2.\t"       | "-2."
  quoted        | `" .3 "`       | ".3"
  too_fine      | "1.5000000001" | "1.5000000001"
}

data Row { name: NameCell, north: AngleCell, east: AngleCell }

test "a heading says which row it's about" (first: Row, more: List<Row>) {
  rows = more + [first]
  list = rows.map(row => "{row.name.cell},{row.north.cell},{row.east.cell}").join("\n")
  found = Situation([], 0, as_of.now, no_codes)
  lines = shelter_lines(shelters.parse(list), found, Listing(found, none), as_of)
  headings = lines.filter_map(line => line.strip_prefix("CLEAR   "))
  expect headings.size == rows.size
  for i, row in rows {
    if rows.count(other => other.name.shown == row.name.shown) == 1 {
      expect headings[i] == row.name.shown
    } else {
      expect headings[i] == "{row.name.shown} ({row.north.shown}, {row.east.shown})"
    }
  }
}
