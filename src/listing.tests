import ./geo { Circle, Point }
import ./messages { Area }
import ./samples { around_town, flood, hour, id, message, no_codes, town }

const gym = Shelter { name: "Gym", place: town, coordinates: "" }
const far_circle = Circle { center: Point { latitude: 40_000_000_000, longitude: 0 }, radius: 1 }
const far_away = Area { ..around_town(), circles: [far_circle] }

const english = Info { ..flood(hour(1)), event: "Flood" }
const french = Info { ..english, event: "Crue", language: "fr" }

fn alert(infos: [Info]) -> Message { Message { ..message(:alert, id("a", 1)), infos } }

fn in_english(feed: [Message]) -> Listing {
  Listing(Situation(feed, 0, hour(5), no_codes), hour(5), Language.parse("en"))
}

fn alerts(feed: [Message]) -> List<Text> {
  in_english(feed).alerts_at(gym).map(warning => warning.info.event).sorted()
}

test "a translation is left out, even if its areas and its expiry differ" {
  wider = Info { ..french, areas: [far_away, around_town()], expires: hour(9) }
  expect alerts([alert([each(french, wider), english])]) == ["Flood"]
}

test "an alert is kept if mine is for another place or time, or can't be placed" {
  mine = each(
    Info { ..english, areas: [far_away] },
    Info { ..english, areas: [] },
    Info { ..english, expires: hour(5) },
    Info { ..english, effective: hour(6) },
  )
  expect alerts([alert([mine, french])]) == ["Crue"]
}

test "an info that's rated differently is another warning" {
  fire = Info { ..french, event: "Feu" }
  other = each(
    Info { ..fire, severity: each(:extreme, :minor) },
    Info { ..fire, urgency: :future },
    Info { ..fire, certainty: :observed },
  )
  expect alerts([alert([english, french, other])]) == ["Feu", "Flood"]
}

test "separate messages aren't translations, even if they have the same name" {
  second = Message { ..alert([french]), id: id(each("a", "b"), 1) }
  expect alerts([alert([english]), second]) == ["Crue", "Flood"]
}
