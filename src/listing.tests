import ./geo { Circle, Point }
import ./messages { Area, MessageId }
import ./samples { around_town, cell, flood, geocode, hour, id, message, town }

const far_circle = Circle { center: Point { latitude: 40_000_000_000, longitude: 0 }, radius: 1 }
const far_away = Area { ..around_town(), circles: [far_circle] }

fn gym() -> Shelter {
  Shelter { name: "Gym", place: town, coordinates: "", codes: [cell("SAME", ["1"])] }
}

const known = KnownCodes([gym()], [])

const english = Info { ..flood(hour(1)), event: "Flood" }
const french = Info { ..english, event: "Crue", language: "fr" }

fn alert(infos: [Info]) -> Message { Message { ..message(:alert, id("a", 1)), infos } }

// The events that a reader of English is shown under the topic.
fn events(feed: [Message], topic: Topic) -> List<Text> {
  found = Situation(feed, 0, hour(5), known)
  Listing(found, Language.parse("en")).warnings(topic).map(warning => warning.info.event).sorted()
}

fn alerts(feed: [Message]) -> List<Text> { events(feed, :alerts(gym())) }

test "a translation is left out, even if it has more areas and ends sooner" {
  wider = Info { ..french, areas: [far_away, around_town()], expires: hour(9) }
  expect alerts([alert([each(french, wider), english])]) == ["Flood"]
}

test "an alert is kept if mine is for another place or time, or can't be placed" {
  mine = each(
    Info { ..english, areas: [far_away] },
    Info { ..english, areas: [] },
    Info { ..english, expires: hour(5) },
    Info { ..english, effective: hour(6) },
  )
  expect alerts([alert([mine, french])]) == ["Crue"]
}

test "an info that's rated differently is another warning" {
  fire = Info { ..french, event: "Feu" }
  other = each(
    Info { ..fire, severity: each(:extreme, :minor) },
    Info { ..fire, urgency: :future },
    Info { ..fire, certainty: :observed },
  )
  expect alerts([alert([english, french, other])]) == ["Feu", "Flood"]
}

test "one counterpart has to say it all, and be in place" {
  full = Info { ..french, categories: [:met, :geo], responses: [:avoid], instruction: "Partez" }
  equal = Info { ..full, event: "All", language: none }
  halves = [
    Info { ..equal, event: "A", categories: [:met] },
    Info { ..equal, event: "B", categories: [:geo] },
  ]
  expect alerts([alert(halves + [full])]) == ["A", "B", "Crue"]
  expect alerts([alert(halves + [full, equal])]) == ["A", "All", "B"]
  expect alerts([alert([english, full, Info { ..equal, areas: [far_away] }])]) == ["Crue", "Flood"]
}

test "a counterpart may expire at the same second, but no earlier" {
  mine = Info { ..english, expires: hour(9) }
  expect alerts([alert([mine, Info { ..french, expires: hour(9) }])]) == ["Flood"]
  later = each(french, Info { ..french, expires: hour(9) + 1s })
  expect alerts([alert([mine, later])]) == ["Crue", "Flood"]
}

test "separate messages aren't translations, even if they have the same name" {
  second = Message { ..alert([french]), id: id(each("a", "b"), 1) }
  expect alerts([alert([english]), second]) == ["Crue", "Flood"]
}

// How an info stands to the gym.
table Reach | areas: List<Area> {
  covers    | [around_town()]
  may_apply | [Area { ..far_away, geocodes: [geocode("SAME", "1")] }]
  unplaced  | [Area { ..far_away, geocodes: [geocode("UGC", "2")] }]
  elsewhere | [far_away]
}

fn bilingual(mine: Reach, other: Reach) -> Message {
  alert([Info { ..french, areas: other.areas }, Info { ..english, areas: mine.areas }])
}

// The gym's alerts, what may apply to it, and what needs review.
fn in_force(mine: Reach, other: Reach) -> Text {
  shelter = gym()
  topics = [Topic.alerts(shelter), :may_apply(shelter), :unplaced]
  topics.map(topic => events([bilingual(mine, other)], topic).join(" ")).join("|")
}

test in_force {
  :covers, :covers       => "Flood||"
  :covers, :may_apply    => "Flood||"
  :covers, :unplaced     => "Flood||Crue"
  :may_apply, :covers    => "Crue|Flood|"
  :may_apply, :may_apply => "|Flood|"
  :may_apply, :unplaced  => "|Flood|Crue"
  :unplaced, :covers     => "Crue||Flood"
  :unplaced, :may_apply  => "||Flood"
  :unplaced, :unplaced   => "||Flood"
  :elsewhere, :covers    => "Crue||"
  :elsewhere, :may_apply => "|Crue|"
  :elsewhere, :unplaced  => "||Crue"
}

// What may still apply to the gym, and what needs review, once another sender has cancelled it.
fn ended(mine: Reach, other: Reach) -> Text {
  cancel = message(:cancel, MessageId { ..id("c", 2), sender: "city" }, [id("a", 1)])
  shelter = gym()
  topics = [Topic.may_still_apply(shelter), :lingering_unplaced]
  topics.map(topic => events([bilingual(mine, other), cancel], topic).join(" ")).join("|")
}

test ended {
  :covers, :covers       => "Flood|"
  :covers, :unplaced     => "Flood|Crue"
  :may_apply, :covers    => "Flood|"
  :unplaced, :covers     => "|Flood"
  :unplaced, :unplaced   => "|Flood"
  :elsewhere, :covers    => "Crue|"
  :elsewhere, :may_apply => "Crue|"
  :elsewhere, :unplaced  => "|Crue"
}
