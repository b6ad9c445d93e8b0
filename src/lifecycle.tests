import ./messages { Kind, Status }
import ./samples { flood, hour, id, message }

fn current(feed: [Message], now: Int) -> Text {
  current_messages(feed, hour(now)).map(found => found.id.identifier).join(" ")
}

test "an alert gives way to its update, and that to its cancellation, in any order" {
  story = [
    message(:alert, id("a", 1)),
    message(:update, id("u", 2), [id("a", 1)]),
    message(:cancel, id("c", 3), [id("u", 2)]),
  ]

  order = each([0, 1, 2], [0, 2, 1], [1, 0, 2], [1, 2, 0], [2, 0, 1], [2, 1, 0])
  feed = order.map(i => story[i])
  expect [0, 1, 2, 3, 99].map(now => current(feed, now)) == ["", "a", "u", "", ""]
}

test "only a real update or cancellation ends an alert" {
  status = each(Status.all)
  kind = each(Kind.all)
  other = Message { ..message(kind, id("b", 2), [id("a", 1)]), status }
  expected = match (status, kind) {
    (:actual, :alert) => "a b"
    (:actual, :update) => "b"
    (:actual, :cancel) => ""
    else => "a"
  }

  expect current([message(:alert, id("a", 1)), other], 5) == expected
}

test "a reference must match the sender, the identifier and the time" {
  near_miss = each(id("A", 1), id("a", 0), MessageId { ..id("a", 1), sender: "state" })
  expect current([message(:alert, id("a", 1)), message(:cancel, id("c", 2), [near_miss])], 5) == "a"
}

test "an info starts at its effective time, and stops at its expiry" {
  info = Info { ..flood(hour(2)), expires: hour(4) }
  expect [1, 2, 3, 4].map(now => is_in_effect(info, hour(now))) == [false, true, true, false]
  expect is_in_effect(flood(hour(2)), hour(1_000_000))
}
