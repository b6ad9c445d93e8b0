// Which warnings the report shows, once translations are left out. A message's languages needn't
// agree on where or when, so a translation is only left out where a counterpart in the reader's
// language is shown in its place. Verdicts are made without this module.
part listing_rules

import ./known_codes { KnownCodes }
import ./languages { Language, is_in }
import ./lifecycle { is_in_effect }
import ./messages { Certainty, Info, Message, Severity, Urgency }
import ./shelters { Shelter }
import ./situation {
  Situation, Warning, comes_from, describes, is_doubtful_at, is_in_force, is_mapped, may_reach,
  reaches,
}

// These are the same words in every language, so infos that differ in them are different warnings.
data Rating { severity: Severity, urgency: Urgency, certainty: Certainty }

fn rating_of(info: Info) -> Rating {
  Rating { severity: info.severity, urgency: info.urgency, certainty: info.certainty }
}

// The warnings of one message that have one rating, in the reader's language and in any other.
data Versions { mine: List<Warning>, others: List<Warning>, is_mine_unplaced: Bool }

fn versions_of(
  message: Message,
  now: Moment,
  known: KnownCodes,
  language: Language?,
) -> List<Versions> {
  claim every versions in result { is_flagged_rightly(versions, known) }
  claim every topic: Topic {
    every warning: Warning {
      (any versions in result { offers(versions, warning, topic, known) })
        == is_kept(warning, message, topic, now, known, language)
    }
  }

  warnings = situation.warnings_of(message, now)
  ratings = Set.of(warnings.map(warning => rating_of(warning.info))).keys()
  all = ratings.map(rating => Versions(warnings, rating, known, language))

  prove every i in 0..ratings.size {
    every topic: Topic {
      every warning: Warning {
        offers(all[i], warning, topic, known)
          == (rating_of(warning.info) == ratings[i]
            and is_kept(warning, message, topic, now, known, language))
      }
    }
  }

  prove every warning: Warning {
    if comes_from(warning, message) and is_in_effect(warning.info, now) {
      warnings.has(warning)
        and any i in 0..ratings.size { ratings[i] == rating_of(warning.info) and all.has(all[i]) }
    }
  }

  all
}

fn Versions.new(
  warnings: [Warning],
  rating: Rating,
  known: KnownCodes,
  language: Language?,
) -> Versions {
  claim is_flagged_rightly(result, known)
  claim every one: Warning {
    result.mine.has(one)
      == (warnings.has(one) and rating_of(one.info) == rating and is_in(one.info, language))
  }

  claim every one: Warning {
    result.others.has(one)
      == (warnings.has(one) and rating_of(one.info) == rating and not is_in(one.info, language))
  }

  mine = warnings.filter(one => rating_of(one.info) == rating and is_in(one.info, language))
  others = warnings.filter(one => rating_of(one.info) == rating and not is_in(one.info, language))
  Versions { is_mine_unplaced: mine.any(one => not one.is_on_the_map(known)), mine, others }
}

fn versions_in(
  chosen: [Message],
  now: Moment,
  known: KnownCodes,
  language: Language?,
) -> List<Versions> {
  claim are_versions_of(result, chosen, now, known, language)

  chosen.flat_map(message => versions_of(message, now, known, language))
}

// The wanted warnings, in the reader's language where that `is_enough`, and otherwise in the rest.
fn choose(
  all: [Versions],
  is_enough: fn(Versions) -> Bool,
  is_wanted: fn(Warning) -> Bool,
) -> List<read Warning> {
  from all

  claim every warning: Warning {
    result.has(warning)
      == (is_wanted(warning) and any versions in all {
        if is_enough(versions) { versions.mine.has(warning) } else { versions.others.has(warning) }
      })
  }

  var shown = List<read Warning>()
  for versions in all {
    for warning in if is_enough(versions) { versions.mine } else { versions.others } {
      if is_wanted(warning) { shown.push(warning) }
    }
  }

  shown
}

// Whether the shelter's doubt is raised in the reader's language, under it or in "Needs review".
fn Versions.raises_doubt_at(self, shelter: Shelter) -> Bool {
  claim every known: KnownCodes {
    if is_flagged_rightly(self, known) {
      result == any mine in @mine { fits(mine.info, :may_concern(shelter), known) }
    }
  }

  @is_mine_unplaced or @mine.any(warning => warning.may_cover(shelter))
}

pub type Listing { in_force: List<Versions>, lingering: List<Versions> }

pub fn Listing.new(
  found: Situation,
  now: Moment,
  known: KnownCodes,
  language: Language?,
) -> Listing {
  Listing {
    in_force: versions_in(found.current, now, known, language),
    lingering: versions_in(found.unsettled, now, known, language),
  }
}

pub fn Listing.alerts_at(self, shelter: Shelter) -> List<read Warning> {
  from self

  claim every known: KnownCodes {
    every warning: Warning {
      result.has(warning)
        == any versions in @in_force { offers(versions, warning, :covers(shelter), known) }
    }
  }

  choose(
    @in_force,
    versions => versions.mine.any(warning => warning.covers(shelter)),
    warning => warning.covers(shelter),
  )
}

// The warnings that may apply to the shelter, but don't cover it.
pub fn Listing.maybes_at(self, shelter: Shelter) -> List<read Warning> {
  from self

  claim every known: KnownCodes {
    every warning: Warning {
      if every versions in @in_force { is_flagged_rightly(versions, known) } {
        result.has(warning)
          == (warning.may_cover(shelter)
            and not warning.covers(shelter)
            and any versions in @in_force {
              offers(versions, warning, :may_concern(shelter), known)
            })
      }
    }
  }

  choose(
    @in_force,
    versions => versions.raises_doubt_at(shelter),
    warning => warning.suspicion_at(shelter) is not none and not warning.covers(shelter),
  )
}

pub fn Listing.lingering_at(self, shelter: Shelter) -> List<read Warning> {
  from self

  claim every known: KnownCodes {
    every warning: Warning {
      if every versions in @lingering { is_flagged_rightly(versions, known) } {
        result.has(warning)
          == (warning.may_cover(shelter) and any versions in @lingering {
            offers(versions, warning, :may_concern(shelter), known)
          })
      }
    }
  }

  choose(
    @lingering,
    versions => versions.raises_doubt_at(shelter),
    warning => warning.may_cover(shelter),
  )
}

pub fn Listing.unplaced(self, known: KnownCodes) -> List<read Warning> {
  from self

  choose(
    @in_force,
    versions => versions.is_mine_unplaced,
    warning => not warning.is_on_the_map(known),
  )
}

pub fn Listing.lingering_unplaced(self, known: KnownCodes) -> List<read Warning> {
  from self

  choose(
    @lingering,
    versions => versions.is_mine_unplaced,
    warning => not warning.is_on_the_map(known),
  )
}

// Whether the shelter has a "May apply" or "May still apply" line.
pub fn Listing.has_doubt_at(self, shelter: Shelter) -> Bool {
  claim every known: KnownCodes {
    if (every versions in @in_force { is_flagged_rightly(versions, known) })
        and every versions in @lingering { is_flagged_rightly(versions, known) } {
      result == any warning: Warning {
        warning.may_cover(shelter)
          and ((any versions in @lingering {
            offers(versions, warning, :may_concern(shelter), known)
          })
            or (not warning.covers(shelter) and any versions in @in_force {
              offers(versions, warning, :may_concern(shelter), known)
            }))
      }
    }
  }

  not @lingering_at(shelter).is_empty() or not @maybes_at(shelter).is_empty()
}
