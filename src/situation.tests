import ./geo { Circle, Point }
import ./messages { Scope }
import ./polygons { Polygon }
import ./samples { around_town, cell, flood, geocode, hour, id, message, no_codes, town }

const far_away = Point { latitude: 40_000_000_000, longitude: 0 }

fn shelter_at(place: Point, codes: [geocodes.Cell] = []) -> Shelter {
  Shelter { name: "Gym", place, coordinates: "", codes }
}

// The verdicts for the town, and for a place far from it.
fn verdicts(feed: [Message], now: Int = 5) -> (Verdict, Verdict) {
  situation = Situation(feed, 0, hour(now), no_codes)
  (situation.verdict(shelter_at(town)), situation.verdict(shelter_at(far_away)))
}

fn alert_for(areas: [Area]) -> Message {
  Message { ..message(:alert, id("a", 1)), infos: [Info { ..flood(hour(1)), areas }] }
}

const county = Area {
  description: "County",
  polygons: [],
  circles: [],
  geocodes: [geocode("SAME", "006109")],
}

test "a placed alert leaves other places clear" {
  expect verdicts([]) == (:clear, :clear)
  expect verdicts([alert_for([around_town()])]) == (:alert, :clear)
}

test "an area that can't be placed leaves no place clear" {
  dot = Circle { center: Point { latitude: 9_000_000_000, longitude: 0 }, radius: 0 }
  bare = Area { ..county, geocodes: [] }
  flat = Polygon([dot.center, dot.center, dot.center, dot.center])
  area = each(county, bare, Area { ..bare, circles: [dot] }, Area { ..bare, polygons: [flat] })
  expect verdicts([alert_for([area])]) == (:review, :review)
  expect verdicts([alert_for([area, around_town()])]) == (:alert, :review)
}

test "geocodes may reach beyond the shapes beside them" {
  area = Area { ..around_town(), geocodes: county.geocodes }
  expect verdicts([alert_for([area])]) == (:alert, :review)
}

test "a geocode only covers the shelter that it names if its area has no shape, sound or not" {
  shelter = shelter_at(far_away, [cell("same", ["1", "006109"])])
  shaped = Area { ..county, circles: [Circle { center: town, radius: each(0, 1) }] }
  expect Situation([alert_for([shaped])], 0, hour(5), no_codes).verdict(shelter) == :review
  expect Situation([alert_for([shaped, county])], 0, hour(5), no_codes).verdict(shelter) == :alert
}

test "an alert with no area or no info needs review" {
  expect verdicts([alert_for([])]) == (:review, :review)
  expect verdicts([Message { ..alert_for([]), infos: [] }]) == (:review, :review)
}

test "an area needs no review once it's cancelled or expired, or if it's a drill" {
  alert = alert_for([county])
  expired = Info { ..alert.infos[0], expires: hour(5) }
  expect verdicts([alert, message(:cancel, id("c", 2), [alert.id])]) == (:clear, :clear)
  expect verdicts([Message { ..alert, infos: [expired] }]) == (:clear, :clear)
  expect verdicts([Message { ..alert, status: :exercise }]) == (:clear, :clear)
}

test "an expired update doesn't bring back its alert" {
  brief = Info { ..flood(hour(2)), expires: hour(3) }
  update = Message { ..message(:update, id("u", 2), [id("a", 1)]), infos: [brief] }
  expect verdicts([update, message(:alert, id("a", 1))]) == (:clear, :clear)
}

test "an update settles an ending once its last info takes effect, even if it has itself ended" {
  alert = message(:alert, id("a", 1))
  infos: List<Info> = [flood(hour(2)), flood(hour(7))]
  update = Message { ..message(:update, id("u", 2), [alert.id]), infos }
  feed = [alert, update, message(:cancel, id("c", 3), [update.id])]
  expect [2, 3, 6, 7].map(now => verdicts(feed, now).0) == [:alert, :review, :review, :clear]
}

test "one cancellation settles an ending, whatever its scope and its infos" {
  alert = message(:alert, id("a", 1))
  early = Message { ..message(:update, id("u", 2), [alert.id]), infos: [flood(hour(1_000_000))] }
  cancel = Message { ..early, id: id("c", each(1, 3)), kind: :cancel, scope: each(Scope.all) }
  expect verdicts([alert, early]) == (:review, :clear)
  expect verdicts([alert, early, cancel]) == (:clear, :clear)
}

test "only exactly the same sender settles an ending" {
  alert = message(:alert, id("a", 1))
  stranger = MessageId { ..id("c", 2), sender: each("city", "County", "county.") }
  expect verdicts([alert, message(:cancel, stranger, [alert.id])]) == (:review, :clear)
}

test "a message with no info needs review until its ending is settled" {
  blank = Message { ..message(:alert, id("a", 1)), infos: [] }
  cancel = message(:cancel, MessageId { ..id("c", 2), sender: "city" }, [blank.id])
  update = Message { ..message(:update, id("u", 2), [blank.id]), infos: [flood(hour(7))] }
  expect verdicts([blank, each(cancel, update)]) == (:review, :review)
  expect verdicts([blank, cancel, update], now: 7) == (:alert, :clear)
  expect verdicts([blank, cancel, message(:cancel, id("c", 2), [blank.id])]) == (:clear, :clear)
}

test "a rejected file leaves no place clear" {
  expect Situation([], 1, hour(5), no_codes).verdict(shelter_at(town)) == :review
}

test "updates that end each other need review, until a later message settles it" {
  one = message(:update, id("one", 1), [id("two", 1)])
  two = message(:update, id("two", 1), [id("one", 1)])
  expect verdicts([one, two]) == (:review, :review)
  expect verdicts([one, two, message(:cancel, id("c", 2), [one.id])]) == (:clear, :clear)
}

test "a chain of updates in one second isn't a loop" {
  feed = [
    message(:update, id("third", 1), [id("second", 1)]),
    message(:update, id("second", 1), [id("first", 1)]),
    message(:alert, id("first", 1)),
  ]

  expect verdicts(feed) == (:alert, :clear)
}

test "two updates with one name each settle what they name" {
  feed = [
    message(:alert, id("a", 1)),
    message(:alert, id("b", 1)),
    message(:update, id("twin", 2), [id("a", 1)]),
    message(:update, id("twin", 2), [id("b", 1)]),
    message(:cancel, id("c", 3), [id("twin", 2)]),
  ]

  expect verdicts(each(feed, feed.reversed())) == (:clear, :clear)
}

type Name = a | b | c

test "updates alone never make the town clear" (updates: List<(Name, List<Name>)>) {
  feed = updates.map(((name, named)) => {
    message(:update, id(name.name, 1), named.map(other => id(other.name, 1)))
  })

  expect (verdicts(feed).0 is :clear) == feed.is_empty()
}
