// Which messages stand at a given moment. Nothing here is applied in sequence: a message has ended
// if any real update or cancellation names it, so the order of arrival can't matter.
import ./messages { Info, Message, MessageId }

pub spec fn is_real_warning(message: Message, now: Moment) -> Bool {
  message.status is :actual and message.kind is :alert | :update and message.id.sent <= now
}

// It doesn't matter whether `revision` has itself expired or ended since.
pub spec fn ends(revision: Message, id: MessageId, now: Moment) -> Bool {
  revision.status is :actual
    and revision.kind is :update | :cancel
    and revision.id.sent <= now
    and revision.references.has(id)
}

pub spec fn stands(message: Message, feed: [Message], now: Moment) -> Bool {
  is_real_warning(message, now) and not any other in feed { ends(other, message.id, now) }
}

pub fn is_revision(message: Message, now: Moment) -> Bool {
  message.status is :actual and message.kind.revises and message.id.sent <= now
}

pub fn ended_ids(feed: [Message], now: Moment) -> Set<MessageId> {
  claim every id: MessageId {
    result.has(id) == any message in feed { ends(message, id, now) }
  }

  var ended = Set<MessageId>()
  for message in feed {
    if is_revision(message, now) { ended.extend(message.references) }
  }

  ended
}

pub type Standing = not_real | not_yet_sent | not_a_warning | ended | current

pub fn standing(message: Message, ended: Set<MessageId>, now: Moment) -> Standing {
  if message.status is not :actual { return :not_real }
  if message.id.sent > now { return :not_yet_sent }
  if not message.kind.warns { return :not_a_warning }
  if ended.has(message.id) { :ended } else { :current }
}

pub fn current_messages(feed: [Message], now: Moment) -> List<Message> {
  claim every message in result { feed.has(message) and stands(message, feed, now) }
  claim every message in feed {
    if stands(message, feed, now) { result.has(message) }
  }

  ended = ended_ids(feed, now)
  feed.filter(message => standing(message, ended, now) is :current)
}

pub fn is_in_effect(info: Info, now: Moment) -> Bool {
  claim result == (info.effective <= now and not (info.expires is some(end) and end <= now))

  if info.expires is some(end) { info.effective <= now < end } else { info.effective <= now }
}

// Whether `revision` makes an ending final. It too may have expired or ended since.
pub spec fn settles(revision: Message, id: MessageId, now: Moment) -> Bool {
  ends(revision, id, now)
    and revision.id.sender == id.sender
    and (revision.kind is :cancel or not any info in revision.infos { info.effective > now })
}

pub spec fn is_ended_by_own_sender(id: MessageId, feed: [Message], now: Moment) -> Bool {
  any other in feed { ends(other, id, now) and other.id.sender == id.sender }
}

pub spec fn is_unsettled(message: Message, feed: [Message], now: Moment) -> Bool {
  is_real_warning(message, now)
    and (any other in feed { ends(other, message.id, now) })
    and not any other in feed { settles(other, message.id, now) }
}

fn own_references(message: Message) -> List<MessageId> {
  message.references.filter(id => id.sender == message.id.sender)
}

pub fn ids_ended_by_own_sender(feed: [Message], now: Moment) -> Set<MessageId> {
  claim every id: MessageId { result.has(id) == is_ended_by_own_sender(id, feed, now) }

  var ended = Set<MessageId>()
  for message in feed {
    if is_revision(message, now) { ended.extend(own_references(message)) }
  }

  ended
}

fn settled_ids(feed: [Message], now: Moment) -> Set<MessageId> {
  claim every id: MessageId {
    result.has(id) == any message in feed { settles(message, id, now) }
  }

  var settled = Set<MessageId>()
  for message in feed {
    is_complete = message.kind is :cancel or message.infos.all(info => info.effective <= now)
    if is_revision(message, now) and is_complete { settled.extend(own_references(message)) }
  }

  settled
}

// The warnings that have ended, but may still apply.
pub fn unsettled_messages(feed: [Message], now: Moment) -> List<Message> {
  claim every message in result { feed.has(message) and is_unsettled(message, feed, now) }
  claim every message in feed {
    if is_unsettled(message, feed, now) { result.has(message) }
  }

  ended = ended_ids(feed, now)
  settled = settled_ids(feed, now)
  feed.filter(message => standing(message, ended, now) is :ended and not settled.has(message.id))
}

// Messages that were sent in the same second can name each other in a loop, so that they all end
// and nothing takes their place. A tangle is a group that have all ended, and only by each other.
pub spec fn is_tangle(group: Set<MessageId>, feed: [Message], now: Moment) -> Bool {
  every id in group {
    (any other in feed { ends(other, id, now) })
      and every other in feed { not ends(other, id, now) or group.has(other.id) }
  }
}

pub spec fn is_lost(message: Message, feed: [Message], now: Moment) -> Bool {
  is_real_warning(message, now)
    and any group: Set<MessageId> { group.has(message.id) and is_tangle(group, feed, now) }
}

pub fn lost_in_loops(feed: [Message], now: Moment) -> List<Message> {
  claim every message in result { feed.has(message) and is_lost(message, feed, now) }
  claim every message in feed {
    if is_lost(message, feed, now) { result.has(message) }
  }

  tangle = largest_tangle(feed, now)
  feed.filter(message => standing(message, tangle, now) is :ended)
}

// Takes the ended messages, and frees each that a chain of references leads to from a revision that
// hasn't ended.
fn largest_tangle(feed: [Message], now: Moment) -> Set<MessageId> {
  claim is_tangle(result, feed, now)
  claim every group: Set<MessageId> {
    if is_tangle(group, feed, now) {
      every id in group { result.has(id) }
    }
  }

  named_by = references_by_revision(feed, now)
  var tangle = ended_ids(feed, now)
  var to_free = named_from_outside(tangle, feed, now)
  while to_free.pop() is some(free) {
    invariant every id in tangle {
      any other in feed { ends(other, id, now) }
    }

    invariant every id in tangle {
      every other in feed {
        not ends(other, id, now) or tangle.has(other.id) or to_free.has(id)
      }
    }

    invariant every group: Set<MessageId> {
      if is_tangle(group, feed, now) {
        every id in group { tangle.has(id) and not to_free.has(id) }
      }
    }

    if tangle.swap_remove(free) and named_by.get(free) is some(named) { to_free.extend(named) }
  }

  tangle
}

fn named_from_outside(group: Set<MessageId>, feed: [Message], now: Moment) -> List<MessageId> {
  claim every id: MessageId {
    result.has(id) == any other in feed { ends(other, id, now) and not group.has(other.id) }
  }

  var named = List<MessageId>()
  for message in feed {
    if is_revision(message, now) and not group.has(message.id) { named.extend(message.references) }
  }

  named
}

fn references_by_revision(feed: [Message], now: Moment) -> Map<MessageId, List<MessageId>> {
  claim every by: MessageId {
    every id: MessageId {
      (result.get(by) is some(named) and named.has(id))
        == any other in feed { other.id == by and ends(other, id, now) }
    }
  }

  var named_by = Map<MessageId, List<MessageId>>()
  for message in feed {
    if is_revision(message, now) {
      named_by.get_or_insert(message.id, []).extend(message.references)
    }
  }

  named_by
}

// Once a message has ended, no more time and no further messages can bring it back.
pub proof fn ended_stays_ended(feed: [Message], more: [Message], now: Moment, later: Moment) {
  require now <= later
  require every message in feed { more.has(message) }

  claim every message in current_messages(more, later) { not ended_ids(feed, now).has(message.id) }
}

// Nor can they unsettle a settled ending.
pub proof fn settled_stays_settled(feed: [Message], more: [Message], now: Moment, later: Moment) {
  require now <= later
  require every message in feed { more.has(message) }

  claim every message in unsettled_messages(more, later) {
    not settled_ids(feed, now).has(message.id)
  }
}

// The two may differ in their order, in repeats, and in any messages that aren't real.
pub spec fn have_same_real_messages(a: [Message], b: [Message]) -> Bool {
  (every message in a { message.status is not :actual or b.has(message) })
    and every message in b { message.status is not :actual or a.has(message) }
}

// Neither drills, nor the order of the messages, nor repeating some changes which ones stand.
pub proof fn drills_change_nothing(a: [Message], b: [Message], now: Moment) {
  require have_same_real_messages(a, b)

  claim every message in current_messages(a, now) { current_messages(b, now).has(message) }
}

pub proof fn only_real_messages_matter(a: [Message], b: [Message], now: Moment) {
  require have_same_real_messages(a, b)

  claim every message: Message { stands(message, a, now) == stands(message, b, now) }
  claim every message: Message { is_lost(message, a, now) == is_lost(message, b, now) }
  claim every message: Message {
    is_unsettled(message, a, now) == is_unsettled(message, b, now)
  }
}

// Only messages from the same second can make a loop, so an ordinary feed never has one.
pub proof fn ordinary_feed_has_no_loop(feed: [Message], now: Moment) {
  require every message in feed {
    every id in message.references { id.sent < message.id.sent }
  }

  claim lost_in_loops(feed, now).size == 0

  prove every group: Set<MessageId> {
    if is_tangle(group, feed, now) { group.size == 0 }
  } by {
    if group.keys().max_by(id => id.sent) is some(latest) {
      prove any other in feed { ends(other, latest, now) and group.has(other.id) }
    }
  }
}
