// What a listing has to show, and the proofs that it does. Nothing here runs.
part of listing

// What a part of the report says of a warning.
type Topic = covers(Shelter) | may_concern(Shelter) | unplaced

spec fn fits(info: Info, topic: Topic, known: KnownCodes) -> Bool {
  match topic {
    :covers(shelter) => any area in info.areas { reaches(area, shelter) }
    :may_concern(shelter) => may_reach(info, shelter) or not is_mapped(info, known)
    :unplaced => not is_mapped(info, known)
  }
}

spec fn is_counterpart(mine: Info, other: Info, now: Moment, language: Language?) -> Bool {
  is_in(mine, language)
    and not is_in(other, language)
    and is_in_effect(mine, now)
    and mine.severity == other.severity
    and mine.urgency == other.urgency
    and mine.certainty == other.certainty
    and says_as_much(mine, other)
}

spec fn says_as_much(mine: Info, other: Info) -> Bool {
  (every category in other.categories { mine.categories.has(category) })
    and (every response in other.responses { mine.responses.has(response) })
    and (other.instruction == "" or mine.instruction != "")
    and if mine.expires is some(end) { other.expires is some(limit) and limit <= end } else { true }
}

// Whether the warning fits the topic, and no counterpart in its message does.
spec fn is_kept(
  warning: Warning,
  message: Message,
  topic: Topic,
  now: Moment,
  known: KnownCodes,
  language: Language?,
) -> Bool {
  comes_from(warning, message)
    and is_in_effect(warning.info, now)
    and fits(warning.info, topic, known)
    and not any mine in message.infos {
      is_counterpart(mine, warning.info, now, language) and fits(mine, topic, known)
    }
}

spec fn offers(versions: Versions, warning: Warning, topic: Topic, known: KnownCodes) -> Bool {
  fits(warning.info, topic, known)
    and if any mine in versions.mine { fits(mine.info, topic, known) } {
      versions.mine.has(warning)
    } else {
      versions.others.has(warning)
    }
}

spec fn is_flagged_rightly(versions: Versions, known: KnownCodes) -> Bool {
  versions.is_mine_unplaced == any mine in versions.mine { not is_mapped(mine.info, known) }
}

spec fn are_versions_of(
  all: [Versions],
  chosen: [Message],
  now: Moment,
  known: KnownCodes,
  language: Language?,
) -> Bool {
  (every versions in all { is_flagged_rightly(versions, known) }) and every topic: Topic {
    every warning: Warning {
      (any versions in all { offers(versions, warning, topic, known) })
        == any message in chosen { is_kept(warning, message, topic, now, known, language) }
    }
  }
}

// Each part of the report has just the warnings that belong there, and have no counterpart in
// their place.
pub proof fn only_translations_are_left_out(
  found: Situation,
  now: Moment,
  known: KnownCodes,
  language: Language?,
  shelter: Shelter,
  warning: Warning,
) {
  claim Listing(found, now, known, language).alerts_at(shelter).has(warning)
    == any message in found.current {
      is_kept(warning, message, :covers(shelter), now, known, language)
    }

  claim Listing(found, now, known, language).maybes_at(shelter).has(warning)
    == (warning.may_cover(shelter)
      and not warning.covers(shelter)
      and any message in found.current {
        is_kept(warning, message, :may_concern(shelter), now, known, language)
      })

  claim Listing(found, now, known, language).lingering_at(shelter).has(warning)
    == (warning.may_cover(shelter) and any message in found.unsettled {
      is_kept(warning, message, :may_concern(shelter), now, known, language)
    })

  claim Listing(found, now, known, language).unplaced(known).has(warning)
    == any message in found.current { is_kept(warning, message, :unplaced, now, known, language) }

  claim Listing(found, now, known, language).lingering_unplaced(known).has(warning)
    == any message in found.unsettled { is_kept(warning, message, :unplaced, now, known, language) }
}

// Either a warning or a counterpart of it is kept.
proof fn something_is_kept(
  chosen: [Message],
  topic: Topic,
  now: Moment,
  known: KnownCodes,
  language: Language?,
) {
  claim every message in chosen {
    every warning: Warning {
      if comes_from(warning, message)
          and is_in_effect(warning.info, now)
          and fits(warning.info, topic, known) {
        is_kept(warning, message, topic, now, known, language) or any mine in message.infos {
          is_counterpart(mine, warning.info, now, language)
            and is_kept(Warning { ..warning, info: mine }, message, topic, now, known, language)
        }
      }
    }
  }
}

spec fn has_one_like(shown: [read Warning], warning: Warning) -> Bool {
  any other: Warning {
    shown.has(other)
      and other.id == warning.id
      and other.info.severity == warning.info.severity
      and says_as_much(other.info, warning.info)
  }
}

// Whatever the language, a shelter's alerts are real, and none is lost, made to look milder or
// shorter, or left without a category, a response or an instruction.
pub proof fn no_alert_is_lost(
  found: Situation,
  feed: [Message],
  any_rejected: Bool,
  now: Moment,
  known: KnownCodes,
  language: Language?,
  shelter: Shelter,
  warning: Warning,
) {
  require describes(found, feed, any_rejected, now, known)

  claim if Listing(found, now, known, language).alerts_at(shelter).has(warning) {
    is_in_force(warning, feed, now) and warning.covers(shelter)
  }

  claim if is_in_force(warning, feed, now) and warning.covers(shelter) {
    has_one_like(Listing(found, now, known, language).alerts_at(shelter), warning)
  }

  prove every other: Warning {
    Listing(found, now, known, language).alerts_at(shelter).has(other)
      == any message in found.current {
        is_kept(other, message, :covers(shelter), now, known, language)
      }
  }

  if is_in_force(warning, feed, now)
      and warning.covers(shelter)
      and found.current.first_where(one => comes_from(warning, one)) is some(message) {
    spec mine = message.infos.first_where(info => {
      is_counterpart(info, warning.info, now, language) and fits(info, :covers(shelter), known)
    })

    spec kept = Warning { ..warning, info: mine else warning.info }
    prove is_kept(kept, message, :covers(shelter), now, known, language)
    prove Listing(found, now, known, language).alerts_at(shelter).has(kept)
  }
}

// A shelter that's REVIEW always has a reason in the report, and one that's CLEAR has no doubt.
pub proof fn no_doubt_is_lost(
  found: Situation,
  feed: [Message],
  any_rejected: Bool,
  now: Moment,
  known: KnownCodes,
  language: Language?,
  shelter: Shelter,
) {
  require describes(found, feed, any_rejected, now, known)

  claim if found.verdict(shelter) is not :alert and not found.needs_review() {
    Listing(found, now, known, language).has_doubt_at(shelter) == found.has_doubt_at(shelter)
  }

  claim if language is none {
    Listing(found, now, known, language).has_doubt_at(shelter) == found.has_doubt_at(shelter)
  }

  prove Listing(found, now, known, language).has_doubt_at(shelter)
    == keeps_doubt(found, shelter, now, known, language)

  doubts_are_kept(found, shelter, now, known, language)
}

spec fn keeps_doubt(
  found: Situation,
  shelter: Shelter,
  now: Moment,
  known: KnownCodes,
  language: Language?,
) -> Bool {
  any warning: Warning {
    warning.may_cover(shelter)
      and ((any message in found.unsettled {
        is_kept(warning, message, :may_concern(shelter), now, known, language)
      })
        or (not warning.covers(shelter) and any message in found.current {
          is_kept(warning, message, :may_concern(shelter), now, known, language)
        }))
  }
}

spec fn are_warnings_of(warnings: [Warning], chosen: [Message], now: Moment) -> Bool {
  every warning: Warning {
    warnings.has(warning)
      == (is_in_effect(warning.info, now)
        and any message in chosen { comes_from(warning, message) })
  }
}

proof fn doubts_are_kept(
  found: Situation,
  shelter: Shelter,
  now: Moment,
  known: KnownCodes,
  language: Language?,
) {
  require are_warnings_of(found.warnings, found.current, now),
    are_warnings_of(found.lingering, found.unsettled, now)

  claim if keeps_doubt(found, shelter, now, known, language) { is_doubtful_at(found, shelter) }
  claim if language is none and is_doubtful_at(found, shelter) {
    keeps_doubt(found, shelter, now, known, language)
  }

  claim if is_doubtful_at(found, shelter)
      and (every warning in found.warnings {
        is_mapped(warning.info, known) and not warning.covers(shelter)
      })
      and every warning in found.lingering { is_mapped(warning.info, known) } {
    keeps_doubt(found, shelter, now, known, language)
  }

  something_is_kept(found.current, :may_concern(shelter), now, known, language)
  something_is_kept(found.unsettled, :may_concern(shelter), now, known, language)
}

// Neither the order of the messages, nor repeating some, nor adding drills changes what's shown.
pub proof fn same_messages_same_listing(
  found_a: Situation,
  a: [Message],
  found_b: Situation,
  b: [Message],
  any_rejected: Bool,
  now: Moment,
  known: KnownCodes,
  language: Language?,
  shelter: Shelter,
  warning: Warning,
) {
  require lifecycle.have_same_real_messages(a, b)
  require describes(found_a, a, any_rejected, now, known),
    describes(found_b, b, any_rejected, now, known)

  spec one = Listing(found_a, now, known, language)
  spec other = Listing(found_b, now, known, language)
  claim one.alerts_at(shelter).has(warning) == other.alerts_at(shelter).has(warning)
  claim one.maybes_at(shelter).has(warning) == other.maybes_at(shelter).has(warning)
  claim one.lingering_at(shelter).has(warning) == other.lingering_at(shelter).has(warning)
  claim one.unplaced(known).has(warning) == other.unplaced(known).has(warning)
  claim one.lingering_unplaced(known).has(warning) == other.lingering_unplaced(known).has(warning)

  lifecycle.only_real_messages_matter(a, b, now)
  prove every message: Message { found_a.current.has(message) == found_b.current.has(message) }
  prove every message: Message {
    found_a.unsettled.has(message) == found_b.unsettled.has(message)
  }

  only_translations_are_left_out(found_a, now, known, language, shelter, warning)
  only_translations_are_left_out(found_b, now, known, language, shelter, warning)
}
