// What a listing has to show, and the proofs that it does. Nothing here runs.
part of listing

spec fn is_over(warning: Warning, shelter: Shelter) -> Bool {
  any area in warning.info.areas { reaches(area, shelter) }
}

spec fn belongs(warning: Warning, topic: Topic) -> Bool {
  match topic {
    :alerts(shelter) => is_over(warning, shelter)
    :may_apply(shelter) => may_reach(warning.info, shelter) and not is_over(warning, shelter)
    :may_still_apply(shelter) => may_reach(warning.info, shelter)
    :unplaced | :lingering_unplaced => not warning.is_placed
  }
}

spec fn is_in_place(mine: Warning, topic: Topic) -> Bool {
  match topic {
    :alerts(shelter) => is_over(mine, shelter)
    :may_apply(shelter) | :may_still_apply(shelter) =>
      may_reach(mine.info, shelter) or not mine.is_placed
    :unplaced | :lingering_unplaced => not mine.is_placed
  }
}

spec fn is_counterpart(mine: Info, other: Info, language: Language?) -> Bool {
  is_in(mine, language)
    and not is_in(other, language)
    and are_rated_alike(mine, other)
    and says_as_much(mine, other)
}

// Whether the warning belongs under the topic, and no counterpart in its message is in its place.
spec fn is_kept(
  warning: Warning,
  message: Message,
  topic: Topic,
  now: Moment,
  known: KnownCodes,
  language: Language?,
) -> Bool {
  comes_from(warning, message, now, known)
    and belongs(warning, topic)
    and not any mine in message.infos {
      is_in_effect(mine, now)
        and is_counterpart(mine, warning.info, language)
        and is_in_place(warning_of(mine, message, known), topic)
    }
}

// The same, from the message's bulletin.
spec fn keeps(bulletin: Bulletin, warning: Warning, topic: Topic, language: Language?) -> Bool {
  bulletin.warnings.has(warning) and belongs(warning, topic) and not any mine in bulletin.warnings {
    is_counterpart(mine.info, warning.info, language) and is_in_place(mine, topic)
  }
}

// What a listing of the situation should show.
spec fn is_shown(found: Situation, warning: Warning, topic: Topic, language: Language?) -> Bool {
  match topic {
    :alerts(_) | :may_apply(_) | :unplaced => any bulletin in found.in_force {
      keeps(bulletin, warning, topic, language)
    }
    :may_still_apply(_) | :lingering_unplaced => any bulletin in found.lingering {
      keeps(bulletin, warning, topic, language)
    }
  }
}

// The last two again, in the terms that a listing stores.
spec fn offers(split: ByLanguage, warning: Warning, topic: Topic) -> Bool {
  belongs(warning, topic)
    and ((any mine in split.mine { mine.warning == warning }) or any other in split.others {
      other.warning == warning and not any mine in split.mine {
        is_in_place(mine.warning, topic) and mine.gist.can_replace(other.gist)
      }
    })
}

spec fn is_offered(shown: Listing, warning: Warning, topic: Topic) -> Bool {
  match topic {
    :alerts(_) | :may_apply(_) | :unplaced => any split in shown.in_force {
      offers(split, warning, topic)
    }
    :may_still_apply(_) | :lingering_unplaced => any split in shown.lingering {
      offers(split, warning, topic)
    }
  }
}

// Whether the message's warnings are those that the topic is about.
spec fn is_source(message: Message, topic: Topic, feed: [Message], now: Moment) -> Bool {
  match topic {
    :alerts(_) | :may_apply(_) | :unplaced => stands(message, feed, now)
    :may_still_apply(_) | :lingering_unplaced => is_unsettled(message, feed, now)
  }
}

// Each part of the report has just the warnings that belong there, and have no counterpart in
// their place.
pub proof fn only_translations_are_left_out(
  found: Situation,
  feed: [Message],
  any_rejected: Bool,
  now: Moment,
  known: KnownCodes,
  language: Language?,
  topic: Topic,
  warning: Warning,
) {
  require describes(found, feed, any_rejected, now, known)

  claim Listing(found, language).warnings(topic).has(warning) == any message in feed {
    is_source(message, topic, feed, now) and is_kept(warning, message, topic, now, known, language)
  }

  spec current = feed.filter(message => stands(message, feed, now))
  spec unsettled = feed.filter(message => is_unsettled(message, feed, now))
  bulletins_keep_what_messages_do(found.in_force, current, now, known, language, topic, warning)
  bulletins_keep_what_messages_do(found.lingering, unsettled, now, known, language, topic, warning)
}

proof fn bulletins_keep_what_messages_do(
  bulletins: [Bulletin],
  chosen: [Message],
  now: Moment,
  known: KnownCodes,
  language: Language?,
  topic: Topic,
  warning: Warning,
) {
  require are_bulletins_of(bulletins, chosen, now, known)

  claim (any bulletin in bulletins { keeps(bulletin, warning, topic, language) })
    == any message in chosen { is_kept(warning, message, topic, now, known, language) }

  prove every bulletin in bulletins {
    every message in chosen {
      if is_bulletin_of(bulletin, message, now, known) {
        keeps(bulletin, warning, topic, language)
          == is_kept(warning, message, topic, now, known, language)
      }
    }
  }
}

// Where a warning belongs, either it's kept or a counterpart is in its place.
proof fn something_is_kept(bulletins: [Bulletin], topic: Topic, language: Language?) {
  claim every warning: Warning {
    if holds(bulletins, warning) and belongs(warning, topic) {
      (any bulletin in bulletins { keeps(bulletin, warning, topic, language) })
        or any mine: Warning {
          holds(bulletins, mine)
            and is_in(mine.info, language)
            and is_in_place(mine, topic)
            and (not belongs(mine, topic)
              or any bulletin in bulletins { keeps(bulletin, mine, topic, language) })
        }
    }
  }
}

spec fn has_one_like(shown: [read Warning], warning: Warning) -> Bool {
  any other: Warning {
    shown.has(other)
      and other.id == warning.id
      and other.info.severity == warning.info.severity
      and says_as_much(other.info, warning.info)
  }
}

// Whatever the language, a shelter's alerts are real, and none is lost, made to look milder or
// shorter, or left without a category, a response or an instruction.
pub proof fn no_alert_is_lost(
  found: Situation,
  feed: [Message],
  any_rejected: Bool,
  now: Moment,
  known: KnownCodes,
  language: Language?,
  shelter: Shelter,
  warning: Warning,
) {
  require describes(found, feed, any_rejected, now, known)

  claim if Listing(found, language).warnings(:alerts(shelter)).has(warning) {
    is_in_force(warning, feed, now, known) and warning.covers(shelter)
  }

  claim if is_in_force(warning, feed, now, known) and warning.covers(shelter) {
    has_one_like(Listing(found, language).warnings(:alerts(shelter)), warning)
  }

  if is_in_force(warning, feed, now, known)
      and warning.covers(shelter)
      and found.in_force.first_where(one => one.warnings.has(warning)) is some(bulletin) {
    spec mine = bulletin.warnings.first_where(one => {
      is_counterpart(one.info, warning.info, language) and is_over(one, shelter)
    })

    spec kept = mine else warning
    prove kept.id == warning.id
    prove keeps(bulletin, kept, :alerts(shelter), language)
    prove Listing(found, language).warnings(:alerts(shelter)).has(kept)
  }
}

// A shelter that's REVIEW always has a reason in the report, and one that's CLEAR has no doubt.
pub proof fn no_doubt_is_lost(
  found: Situation,
  feed: [Message],
  any_rejected: Bool,
  now: Moment,
  known: KnownCodes,
  language: Language?,
  shelter: Shelter,
) {
  require describes(found, feed, any_rejected, now, known)

  claim if found.verdict(shelter) is not :alert and not found.needs_review() {
    Listing(found, language).shows_doubt_at(shelter) == found.has_doubt_at(shelter)
  }

  claim if language is none {
    Listing(found, language).shows_doubt_at(shelter) == found.has_doubt_at(shelter)
  }

  doubts_are_kept(found, shelter, language)
}

spec fn keeps_doubt(found: Situation, shelter: Shelter, language: Language?) -> Bool {
  any warning: Warning {
    is_shown(found, warning, :may_still_apply(shelter), language)
      or is_shown(found, warning, :may_apply(shelter), language)
  }
}

proof fn doubts_are_kept(found: Situation, shelter: Shelter, language: Language?) {
  claim if keeps_doubt(found, shelter, language) { is_doubtful_at(found, shelter) }
  claim if language is none and is_doubtful_at(found, shelter) {
    keeps_doubt(found, shelter, language)
  }

  claim if is_doubtful_at(found, shelter)
      and (every warning: Warning {
        if holds(found.in_force, warning) { warning.is_placed and not is_over(warning, shelter) }
      })
      and every warning: Warning {
        if holds(found.lingering, warning) { warning.is_placed }
      } {
    keeps_doubt(found, shelter, language)
  }

  something_is_kept(found.in_force, :may_apply(shelter), language)
  something_is_kept(found.lingering, :may_still_apply(shelter), language)
}

// Neither the order of the messages, nor repeating some, nor adding drills changes what's shown.
pub proof fn same_messages_same_listing(
  found_a: Situation,
  a: [Message],
  found_b: Situation,
  b: [Message],
  any_rejected: Bool,
  now: Moment,
  known: KnownCodes,
  language: Language?,
  topic: Topic,
  warning: Warning,
) {
  require lifecycle.have_same_real_messages(a, b)
  require describes(found_a, a, any_rejected, now, known),
    describes(found_b, b, any_rejected, now, known)

  claim Listing(found_a, language).warnings(topic).has(warning)
    == Listing(found_b, language).warnings(topic).has(warning)

  lifecycle.only_real_messages_matter(a, b, now)
  only_translations_are_left_out(found_a, a, any_rejected, now, known, language, topic, warning)
  only_translations_are_left_out(found_b, b, any_rejected, now, known, language, topic, warning)
}
