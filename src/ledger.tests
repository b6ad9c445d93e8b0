import ./messages { Info }
import ./samples { flood, hour, id, message }

const alert = message(:alert, id("a", 1))

// What's said about the first message, at 05:00.
fn notes_on(feed: [Message]) -> Text {
  ledger = Ledger(feed, AsOf { now: hour(5), offset: 0 })
  ledger.account("file", feed[0])[1..].map(line => line.trim()).join(" ")
}

test "a warning is in force, early, expired or ignored" {
  expect notes_on([alert]) == "In force."
  expect notes_on([Message { ..alert, infos: [flood(hour(7)), flood(hour(6))] }])
    == "Takes effect at 1970-01-01T06:00:00Z."
  expect notes_on([Message { ..alert, infos: [Info { ..flood(hour(1)), expires: hour(5) }] }])
    == "Expired."
  expect notes_on([Message { ..alert, infos: [] }]) == "Has no <info>."
  expect notes_on([Message { ..alert, status: :draft }]) == "Ignored, as its status is Draft."
  expect notes_on([message(:alert, id("a", 6))]) == "Ignored, as it hadn't been sent yet."
  expect notes_on([message(:ack, id("b", 2), [alert.id])]) == "Changes nothing."
}

test "an ended message names what ended it first" {
  update = message(:update, id("u", 2), [alert.id])
  cancel = message(:cancel, id("c", 3), [alert.id])
  expect notes_on([alert, cancel]) == "Cancelled by c from county, sent 1970-01-01T03:00:00Z."
  expect notes_on([alert, cancel, update])
    == "Replaced by u from county, sent 1970-01-01T02:00:00Z."
  expect notes_on([cancel, alert]) == "Applied."
}

test "a revision that ends nothing here is pointed out" {
  expect notes_on([message(:update, id("u", 2))])
    == "In force. It names no earlier message, so it ends none."
  expect notes_on([message(:cancel, id("c", 2), [id("a", 0)]), alert])
    == "Applied. It names a from county, sent 1970-01-01T00:00:00Z, which isn't a real message in these files."
}

test "two real messages with one name are pointed out, unless they're copies" {
  expect notes_on([alert, alert, Message { ..alert, status: :exercise }]) == "In force."
  expect notes_on([
    alert,
    Message { ..alert, infos: [Info { ..flood(hour(1)), categories: [:geo] }] },
  ]) == "In force."
  expect notes_on([alert, Message { ..alert, infos: [flood(hour(2))] }]).ends_with("Both count.")
}
