// What a listing has to show, and the proofs that it does. Nothing here runs.
part of listing

// What a part of the report says of a warning.
type Topic = covers(Shelter) | may_concern(Shelter) | unplaced

spec fn fits(info: Info, topic: Topic, known: KnownCodes) -> Bool {
  match topic {
    :covers(shelter) => any area in info.areas { reaches(area, shelter) }
    :may_concern(shelter) => may_reach(info, shelter) or not is_placed(info, known)
    :unplaced => not is_placed(info, known)
  }
}

spec fn is_counterpart(mine: Info, other: Info, now: Moment, language: Language?) -> Bool {
  is_in(mine, language)
    and not is_in(other, language)
    and is_in_effect(mine, now)
    and are_rated_alike(mine, other)
    and says_as_much(mine, other)
}

// Whether the warning fits the topic, and no counterpart in its message does.
spec fn is_kept(
  warning: Warning,
  message: Message,
  topic: Topic,
  now: Moment,
  known: KnownCodes,
  language: Language?,
) -> Bool {
  comes_from(warning, message)
    and is_in_effect(warning.info, now)
    and fits(warning.info, topic, known)
    and not any mine in message.infos {
      is_counterpart(mine, warning.info, now, language) and fits(mine, topic, known)
    }
}

spec fn offers(versions: Versions, warning: Warning, topic: Topic, known: KnownCodes) -> Bool {
  fits(warning.info, topic, known)
    and ((any mine in versions.mine { mine.warning == warning }) or any other in versions.others {
      other.warning == warning and not any mine in versions.mine {
        fits(mine.warning.info, topic, known) and mine.gist.can_replace(other.gist)
      }
    })
}

spec fn is_chosen(
  versions: Versions,
  warning: Warning,
  is_in_place: fn(Version) -> Bool,
  is_wanted: fn(Version) -> Bool,
) -> Bool {
  (any mine in versions.mine {
    mine.warning == warning and is_in_place(mine) and is_wanted(mine)
  })
    or any other in versions.others {
      other.warning == warning and is_wanted(other) and not any mine in versions.mine {
        is_in_place(mine) and mine.gist.can_replace(other.gist)
      }
    }
}

spec fn is_flagged_rightly(versions: Versions, known: KnownCodes) -> Bool {
  (every one in versions.mine { one.is_unplaced == not is_placed(one.warning.info, known) })
    and every one in versions.others { one.is_unplaced == not is_placed(one.warning.info, known) }
}

spec fn are_versions_of(
  all: [Versions],
  chosen: [Message],
  now: Moment,
  known: KnownCodes,
  language: Language?,
) -> Bool {
  (every versions in all { is_flagged_rightly(versions, known) }) and every topic: Topic {
    every warning: Warning {
      (any versions in all { offers(versions, warning, topic, known) })
        == any message in chosen { is_kept(warning, message, topic, now, known, language) }
    }
  }
}

// Each part of the report has just the warnings that belong there, and have no counterpart in
// their place.
pub proof fn only_translations_are_left_out(
  found: Situation,
  now: Moment,
  known: KnownCodes,
  language: Language?,
  shelter: Shelter,
  warning: Warning,
) {
  claim Listing(found, now, known, language).alerts_at(shelter).has(warning)
    == any message in found.current {
      is_kept(warning, message, :covers(shelter), now, known, language)
    }

  claim Listing(found, now, known, language).maybes_at(shelter).has(warning)
    == (warning.may_cover(shelter)
      and not warning.covers(shelter)
      and any message in found.current {
        is_kept(warning, message, :may_concern(shelter), now, known, language)
      })

  claim Listing(found, now, known, language).lingering_at(shelter).has(warning)
    == (warning.may_cover(shelter) and any message in found.unsettled {
      is_kept(warning, message, :may_concern(shelter), now, known, language)
    })

  claim Listing(found, now, known, language).unplaced().has(warning)
    == any message in found.current { is_kept(warning, message, :unplaced, now, known, language) }

  claim Listing(found, now, known, language).lingering_unplaced().has(warning)
    == any message in found.unsettled { is_kept(warning, message, :unplaced, now, known, language) }
}

// Either a warning or a counterpart of it is kept.
proof fn something_is_kept(
  chosen: [Message],
  topic: Topic,
  now: Moment,
  known: KnownCodes,
  language: Language?,
) {
  claim every message in chosen {
    every warning: Warning {
      if comes_from(warning, message)
          and is_in_effect(warning.info, now)
          and fits(warning.info, topic, known) {
        is_kept(warning, message, topic, now, known, language) or any mine in message.infos {
          is_counterpart(mine, warning.info, now, language)
            and is_kept(Warning { ..warning, info: mine }, message, topic, now, known, language)
        }
      }
    }
  }
}

spec fn has_one_like(shown: [read Warning], warning: Warning) -> Bool {
  any other: Warning {
    shown.has(other)
      and other.id == warning.id
      and other.info.severity == warning.info.severity
      and says_as_much(other.info, warning.info)
  }
}

// Whatever the language, a shelter's alerts are real, and none is lost, made to look milder or
// shorter, or left without a category, a response or an instruction.
pub proof fn no_alert_is_lost(
  found: Situation,
  feed: [Message],
  any_rejected: Bool,
  now: Moment,
  known: KnownCodes,
  language: Language?,
  shelter: Shelter,
  warning: Warning,
) {
  require describes(found, feed, any_rejected, now, known)

  claim if Listing(found, now, known, language).alerts_at(shelter).has(warning) {
    is_in_force(warning, feed, now) and warning.covers(shelter)
  }

  claim if is_in_force(warning, feed, now) and warning.covers(shelter) {
    has_one_like(Listing(found, now, known, language).alerts_at(shelter), warning)
  }

  prove every other: Warning {
    Listing(found, now, known, language).alerts_at(shelter).has(other)
      == any message in found.current {
        is_kept(other, message, :covers(shelter), now, known, language)
      }
  }

  if is_in_force(warning, feed, now)
      and warning.covers(shelter)
      and found.current.first_where(one => comes_from(warning, one)) is some(message) {
    spec mine = message.infos.first_where(info => {
      is_counterpart(info, warning.info, now, language) and fits(info, :covers(shelter), known)
    })

    spec kept = Warning { ..warning, info: mine else warning.info }
    prove is_kept(kept, message, :covers(shelter), now, known, language)
    prove Listing(found, now, known, language).alerts_at(shelter).has(kept)
  }
}

// A shelter that's REVIEW always has a reason in the report, and one that's CLEAR has no doubt.
pub proof fn no_doubt_is_lost(
  found: Situation,
  feed: [Message],
  any_rejected: Bool,
  now: Moment,
  known: KnownCodes,
  language: Language?,
  shelter: Shelter,
) {
  require describes(found, feed, any_rejected, now, known)

  claim if found.verdict(shelter) is not :alert and not found.needs_review() {
    Listing(found, now, known, language).shows_doubt_at(shelter) == found.has_doubt_at(shelter)
  }

  claim if language is none {
    Listing(found, now, known, language).shows_doubt_at(shelter) == found.has_doubt_at(shelter)
  }

  prove Listing(found, now, known, language).shows_doubt_at(shelter)
    == keeps_doubt(found, shelter, now, known, language)

  doubts_are_kept(found, shelter, now, known, language)
}

spec fn keeps_doubt(
  found: Situation,
  shelter: Shelter,
  now: Moment,
  known: KnownCodes,
  language: Language?,
) -> Bool {
  any warning: Warning {
    warning.may_cover(shelter)
      and ((any message in found.unsettled {
        is_kept(warning, message, :may_concern(shelter), now, known, language)
      })
        or (not warning.covers(shelter) and any message in found.current {
          is_kept(warning, message, :may_concern(shelter), now, known, language)
        }))
  }
}

spec fn are_warnings_of(warnings: [Warning], chosen: [Message], now: Moment) -> Bool {
  every warning: Warning {
    warnings.has(warning)
      == (is_in_effect(warning.info, now)
        and any message in chosen { comes_from(warning, message) })
  }
}

proof fn doubts_are_kept(
  found: Situation,
  shelter: Shelter,
  now: Moment,
  known: KnownCodes,
  language: Language?,
) {
  require are_warnings_of(found.warnings, found.current, now),
    are_warnings_of(found.lingering, found.unsettled, now)

  claim if keeps_doubt(found, shelter, now, known, language) { is_doubtful_at(found, shelter) }
  claim if language is none and is_doubtful_at(found, shelter) {
    keeps_doubt(found, shelter, now, known, language)
  }

  claim if is_doubtful_at(found, shelter)
      and (every warning in found.warnings {
        is_placed(warning.info, known) and not warning.covers(shelter)
      })
      and every warning in found.lingering { is_placed(warning.info, known) } {
    keeps_doubt(found, shelter, now, known, language)
  }

  something_is_kept(found.current, :may_concern(shelter), now, known, language)
  something_is_kept(found.unsettled, :may_concern(shelter), now, known, language)
}

// Neither the order of the messages, nor repeating some, nor adding drills changes what's shown.
pub proof fn same_messages_same_listing(
  found_a: Situation,
  a: [Message],
  found_b: Situation,
  b: [Message],
  any_rejected: Bool,
  now: Moment,
  known: KnownCodes,
  language: Language?,
  shelter: Shelter,
  warning: Warning,
) {
  require lifecycle.have_same_real_messages(a, b)
  require describes(found_a, a, any_rejected, now, known),
    describes(found_b, b, any_rejected, now, known)

  spec one = Listing(found_a, now, known, language)
  spec other = Listing(found_b, now, known, language)
  claim one.alerts_at(shelter).has(warning) == other.alerts_at(shelter).has(warning)
  claim one.maybes_at(shelter).has(warning) == other.maybes_at(shelter).has(warning)
  claim one.lingering_at(shelter).has(warning) == other.lingering_at(shelter).has(warning)
  claim one.unplaced().has(warning) == other.unplaced().has(warning)
  claim one.lingering_unplaced().has(warning) == other.lingering_unplaced().has(warning)

  lifecycle.only_real_messages_matter(a, b, now)
  prove every message: Message { found_a.current.has(message) == found_b.current.has(message) }
  prove every message: Message {
    found_a.unsettled.has(message) == found_b.unsettled.has(message)
  }

  only_translations_are_left_out(found_a, now, known, language, shelter, warning)
  only_translations_are_left_out(found_b, now, known, language, shelter, warning)
}
