// What a situation has to say, and the proofs that it does. Nothing here runs.
part of situation

pub spec fn is_in_force(warning: Warning, feed: [Message], now: Moment, known: KnownCodes) -> Bool {
  any message in feed {
    stands(message, feed, now) and comes_from(warning, message, now, known)
  }
}

pub spec fn may_still_apply(
  warning: Warning,
  feed: [Message],
  now: Moment,
  known: KnownCodes,
) -> Bool {
  any message in feed {
    is_unsettled(message, feed, now) and comes_from(warning, message, now, known)
  }
}

spec fn is_warned(shelter: Shelter, feed: [Message], now: Moment, known: KnownCodes) -> Bool {
  any warning: Warning {
    is_in_force(warning, feed, now, known)
      and any area in warning.info.areas { reaches(area, shelter) }
  }
}

spec fn may_be_warned(shelter: Shelter, feed: [Message], now: Moment, known: KnownCodes) -> Bool {
  any warning: Warning {
    (is_in_force(warning, feed, now, known) or may_still_apply(warning, feed, now, known))
      and may_reach(warning.info, shelter)
  }
}

// Whether some message may apply to places that we can't name.
spec fn calls_for_review(feed: [Message], now: Moment, known: KnownCodes) -> Bool {
  (any id: MessageId { is_blank(id, feed, now) or is_looped(id, feed, now) })
    or any warning: Warning {
      (is_in_force(warning, feed, now, known) or may_still_apply(warning, feed, now, known))
        and not is_placed(warning.info, known)
    }
}

spec fn is_blank(id: MessageId, feed: [Message], now: Moment) -> Bool {
  any message in feed {
    message.id == id
      and (stands(message, feed, now) or is_unsettled(message, feed, now))
      and message.infos.size == 0
  }
}

spec fn is_looped(id: MessageId, feed: [Message], now: Moment) -> Bool {
  any message in feed {
    message.id == id and is_lost(message, feed, now) and would_matter(message, now)
  }
}

spec fn would_matter(message: Message, now: Moment) -> Bool {
  message.infos.size == 0 or any info in message.infos { is_in_effect(info, now) }
}

// All that a Situation has to say about a feed of valid messages.
pub spec fn describes(
  found: Situation,
  feed: [Message],
  any_rejected: Bool,
  now: Moment,
  known: KnownCodes,
) -> Bool {
  (every warning: Warning {
    holds(found.in_force, warning) == is_in_force(warning, feed, now, known)
  })
    and (every warning: Warning {
      holds(found.lingering, warning) == may_still_apply(warning, feed, now, known)
    })
    and (every id: MessageId {
      found.ended_by_own_sender.has(id) == lifecycle.is_ended_by_own_sender(id, feed, now)
    })
    and (every id: MessageId { found.blank.has(id) == is_blank(id, feed, now) })
    and (every id: MessageId { found.looped.has(id) == is_looped(id, feed, now) })
    and has_bulletins_of(found, feed, now, known)
    and found.needs_review() == (any_rejected or calls_for_review(feed, now, known))
    and every shelter: Shelter {
      found.verdict(shelter) == right_verdict(shelter, feed, any_rejected, now, known)
    }
}

spec fn has_bulletins_of(
  found: Situation,
  feed: [Message],
  now: Moment,
  known: KnownCodes,
) -> Bool {
  are_bulletins_of(found.in_force, feed.filter(message => stands(message, feed, now)), now, known)
    and are_bulletins_of(
      found.lingering,
      feed.filter(message => is_unsettled(message, feed, now)),
      now,
      known,
    )
}

// Whether the bulletins have each of the message's infos that's in effect.
spec fn has_all_of(
  bulletins: [Bulletin],
  message: Message,
  now: Moment,
  known: KnownCodes,
) -> Bool {
  every info in message.infos {
    if is_in_effect(info, now) { holds(bulletins, warning_of(info, message, known)) }
  }
}

spec fn right_verdict(
  shelter: Shelter,
  feed: [Message],
  any_rejected: Bool,
  now: Moment,
  known: KnownCodes,
) -> Verdict {
  if is_warned(shelter, feed, now, known) { return :alert }
  if may_be_warned(shelter, feed, now, known) { return :review }
  if any_rejected or calls_for_review(feed, now, known) { :review } else { :clear }
}

// If a situation has the right lists, it gives the right verdicts.
proof fn verdicts_follow(found: Situation, feed: [Message], now: Moment, known: KnownCodes) {
  require every warning: Warning {
    holds(found.in_force, warning) == is_in_force(warning, feed, now, known)
  }

  require every warning: Warning {
    holds(found.lingering, warning) == may_still_apply(warning, feed, now, known)
  }

  require every id: MessageId { found.blank.has(id) == is_blank(id, feed, now) }
  require every id: MessageId { found.looped.has(id) == is_looped(id, feed, now) }
  require found.has_unplaced == any warning: Warning {
    (holds(found.in_force, warning) or holds(found.lingering, warning)) and not warning.is_placed
  }

  claim found.needs_review() == (found.rejected_files > 0 or calls_for_review(feed, now, known))
  claim every shelter: Shelter {
    found.verdict(shelter) == right_verdict(shelter, feed, found.rejected_files > 0, now, known)
  }

  prove found.looped.size == 0 or is_looped(found.looped[0], feed, now)
}

// Bulletins that were made from the right messages are the feed's.
proof fn bulletins_follow(
  found: Situation,
  current: [Message],
  unsettled: [Message],
  feed: [Message],
  now: Moment,
  known: KnownCodes,
) {
  require are_bulletins_of(found.in_force, current, now, known),
    are_bulletins_of(found.lingering, unsettled, now, known)
  require every message: Message {
    current.has(message) == (feed.has(message) and stands(message, feed, now))
  }

  require every message: Message {
    unsettled.has(message) == (feed.has(message) and is_unsettled(message, feed, now))
  }

  claim has_bulletins_of(found, feed, now, known)
}

pub spec fn is_doubtful_at(found: Situation, shelter: Shelter) -> Bool {
  any warning: Warning {
    may_reach(warning.info, shelter)
      and (holds(found.lingering, warning)
        or (holds(found.in_force, warning)
          and not any area in warning.info.areas { reaches(area, shelter) }))
  }
}

spec fn is_elsewhere(info: Info, shelter: Shelter, known: KnownCodes) -> Bool {
  is_placed(info, known) and not may_reach(info, shelter)
}

// Its own sender cancelled it, or replaced it by an update that has fully taken effect.
spec fn is_withdrawn(message: Message, feed: [Message], now: Moment) -> Bool {
  any other in feed {
    ends(other, message.id, now)
      and other.id.sender == message.id.sender
      and (other.kind is :cancel or every next in other.infos { next.effective <= now })
  }
}

// No shelter wrongly looks clear, and no warning just vanishes: every file was valid, and every
// warning was withdrawn, or is known to be for another time or another place.
pub proof fn clear_means_withdrawn(
  feed: [Message],
  rejected_files: Size,
  now: Moment,
  known: KnownCodes,
  shelter: Shelter,
) {
  claim if Situation(feed, rejected_files, now, known).verdict(shelter) is :clear {
    rejected_files == 0 and every message in feed {
      if is_real_warning(message, now) and not is_withdrawn(message, feed, now) {
        message.infos.size > 0 and every info in message.infos {
          not is_in_effect(info, now) or is_elsewhere(info, shelter, known)
        }
      }
    }
  }
}

// No geocode is overlooked. If a shelter is clear, each one in a warning that hasn't been withdrawn
// is known, doesn't name it, and isn't in a scheme that was left empty for it.
pub proof fn clear_rules_out_every_geocode(
  feed: [Message],
  rejected_files: Size,
  now: Moment,
  known: KnownCodes,
  shelter: Shelter,
) {
  claim if Situation(feed, rejected_files, now, known).verdict(shelter) is :clear {
    every message in feed {
      every info in message.infos {
        if is_real_warning(message, now)
            and not is_withdrawn(message, feed, now)
            and is_in_effect(info, now) {
          every area in info.areas {
            every code in area.geocodes {
              known.has(code)
                and not lists(shelter.codes, code)
                and not leaves_empty(shelter.codes, code.scheme)
            }
          }
        }
      }
    }
  }
}

// Listing more codes takes no alert away from a shelter, and nor does any change to what's known.
pub proof fn codes_take_no_alert_away(
  feed: [Message],
  rejected_files: Size,
  now: Moment,
  known: KnownCodes,
  shelter: Shelter,
  new_known: KnownCodes,
  new_shelter: Shelter,
) {
  require new_shelter.place == shelter.place
  require every code: Geocode {
    if lists(shelter.codes, code) { lists(new_shelter.codes, code) }
  }

  spec before = Situation(feed, rejected_files, now, known)
  spec after = Situation(feed, rejected_files, now, new_known)
  claim every warning: Warning {
    if holds(before.in_force, warning) {
      holds(after.in_force, Warning { ..warning, is_placed: is_placed(warning.info, new_known) })
        and if warning.covers(shelter) { warning.covers(new_shelter) }
    }
  }
}

// The order of a shelter's columns and values doesn't change its verdict. The rest of the lists
// only matter by which codes they make known, and known_codes.order_is_ignored covers that.
pub proof fn same_codes_same_verdict(
  feed: [Message],
  rejected_files: Size,
  now: Moment,
  a_known: KnownCodes,
  a: Shelter,
  b_known: KnownCodes,
  b: Shelter,
) {
  require a.place == b.place, have_same_codes(a.codes, b.codes)
  require every code: Geocode { a_known.has(code) == b_known.has(code) }

  claim Situation(feed, rejected_files, now, a_known).verdict(a)
    == Situation(feed, rejected_files, now, b_known).verdict(b)

  prove every code: Geocode { lists(a.codes, code) == lists(b.codes, code) }
  prove every scheme: Scheme {
    leaves_empty(a.codes, scheme) == leaves_empty(b.codes, scheme)
  }

  prove every area: Area { reaches(area, a) == reaches(area, b) }
  prove every info: Info { may_reach(info, a) == may_reach(info, b) }
  prove every info: Info { is_placed(info, a_known) == is_placed(info, b_known) }
  prove every warning: Warning {
    is_in_force(warning, feed, now, a_known) == is_in_force(warning, feed, now, b_known)
  }

  prove every warning: Warning {
    may_still_apply(warning, feed, now, a_known) == may_still_apply(warning, feed, now, b_known)
  }
}

// Whether both give every shelter the same verdict, and have the same warnings and messages.
pub spec fn agree(a: Situation, b: Situation) -> Bool {
  (every shelter: Shelter { a.verdict(shelter) == b.verdict(shelter) })
    and (every warning: Warning { holds(a.in_force, warning) == holds(b.in_force, warning) })
    and (every warning: Warning { holds(a.lingering, warning) == holds(b.lingering, warning) })
    and (every id: MessageId {
      a.ended_by_own_sender.has(id) == b.ended_by_own_sender.has(id)
    })
    and (every id: MessageId { a.blank.has(id) == b.blank.has(id) })
    and (every id: MessageId { a.looped.has(id) == b.looped.has(id) })
    and a.needs_review() == b.needs_review()
}

// Only the real messages matter, so neither their order, nor repeating some, nor adding drills
// changes the answer.
pub proof fn same_messages_same_answer(
  found_a: Situation,
  a: [Message],
  found_b: Situation,
  b: [Message],
  any_rejected: Bool,
  now: Moment,
  known: KnownCodes,
) {
  require have_same_real_messages(a, b)
  require describes(found_a, a, any_rejected, now, known),
    describes(found_b, b, any_rejected, now, known)

  claim agree(found_a, found_b)

  lifecycle.only_real_messages_matter(a, b, now)
  prove every warning: Warning {
    is_in_force(warning, a, now, known) == is_in_force(warning, b, now, known)
  }

  prove every warning: Warning {
    may_still_apply(warning, a, now, known) == may_still_apply(warning, b, now, known)
  }

  prove every id: MessageId { is_blank(id, a, now) == is_blank(id, b, now) }
  prove every id: MessageId { is_looped(id, a, now) == is_looped(id, b, now) }
}
