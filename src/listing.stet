// Which warnings the report shows, once translations are left out. A message's languages needn't
// agree on where or when, so a translation is only left out where a counterpart in the reader's
// language is shown in its place. Verdicts are made without this module.
part listing_rules

import ./coverage { may_reach, reaches }
import ./gists { FullestGists, Gist, are_rated_alike, says_as_much }
import ./known_codes { KnownCodes }
import ./languages { Language, is_in }
import ./lifecycle { is_in_effect }
import ./messages { Info, Message }
import ./placement { is_placed }
import ./shelters { Shelter }
import ./situation { Situation, describes, is_doubtful_at, is_in_force }
import ./warnings { Warning, comes_from, warnings_of }

// A warning, with what's asked about it at every shelter.
data Version { warning: Warning, gist: Gist, is_unplaced: Bool }

fn Version.new(warning: Warning, known: KnownCodes) -> Version {
  Version { warning, gist: Gist(warning.info), is_unplaced: not warning.is_placed(known) }
}

// Whether it raises a doubt about the shelter, under it or in "Needs review".
fn Version.raises_doubt_at(self, shelter: Shelter) -> Bool {
  @is_unplaced or @warning.may_cover(shelter)
}

// The warnings of one message, in the reader's language and in any other.
data Versions { mine: List<Version>, others: List<Version> }

fn Versions.new(message: Message, now: Moment, known: KnownCodes, language: Language?) -> Versions {
  claim is_flagged_rightly(result, known)
  claim every topic: Topic {
    every warning: Warning {
      offers(result, warning, topic, known)
        == is_kept(warning, message, topic, now, known, language)
    }
  }

  all = warnings_of(message, now).map(warning => Version(warning, known))
  mine = all.filter(one => is_in(one.warning.info, language))
  others = all.filter(one => not is_in(one.warning.info, language))

  prove every one in all {
    one.gist == Gist(one.warning.info)
      and comes_from(one.warning, message)
      and is_in_effect(one.warning.info, now)
  }

  prove every warning: Warning {
    if comes_from(warning, message) and is_in_effect(warning.info, now) {
      if is_in(warning.info, language) {
        any one in mine { one.warning == warning }
      } else {
        any one in others { one.warning == warning }
      }
    }
  }

  prove every info in message.infos {
    if is_in_effect(info, now) and is_in(info, language) {
      any one in mine { one.warning.info == info }
    }
  }

  prove every a: Info {
    every b: Info {
      Gist(a).can_replace(Gist(b)) == (are_rated_alike(a, b) and says_as_much(a, b))
    }
  } by {
    gists.gists_compare_as_infos_do(a, b)
  }

  Versions { mine, others }
}

fn versions_in(
  chosen: [Message],
  now: Moment,
  known: KnownCodes,
  language: Language?,
) -> List<Versions> {
  claim are_versions_of(result, chosen, now, known, language)

  chosen.map(message => Versions(message, now, known, language))
}

// The wanted warnings, except where one in the reader's language `is_in_place` and can replace
// them. `is_in_place` has to hold of any that's wanted.
fn Versions.choose(
  self,
  is_in_place: fn(Version) -> Bool,
  is_wanted: fn(Version) -> Bool,
) -> List<read Warning> {
  from self

  claim every warning: Warning {
    result.has(warning) == is_chosen(self, warning, is_in_place, is_wanted)
  }

  var shown = List<read Warning>(), counterparts = FullestGists()
  for at, mine in @mine {
    invariant every gist: Gist {
      counterparts.can_replace(gist)
        == any one in @mine[..at] { is_in_place(one) and one.gist.can_replace(gist) }
    }

    invariant every warning: Warning {
      shown.has(warning) == any one in @mine[..at] {
        one.warning == warning and is_in_place(one) and is_wanted(one)
      }
    }

    if not is_in_place(mine) { continue }
    counterparts.add(mine.gist)
    if is_wanted(mine) { shown.push(mine.warning) }
  }

  spec in_mine = shown
  for at, other in @others {
    invariant every warning: Warning {
      shown.has(warning)
        == (in_mine.has(warning) or any one in @others[..at] {
          one.warning == warning and not counterparts.can_replace(one.gist) and is_wanted(one)
        })
    }

    if not counterparts.can_replace(other.gist) and is_wanted(other) { shown.push(other.warning) }
  }

  shown
}

fn choose(
  all: [Versions],
  is_in_place: fn(Version) -> Bool,
  is_wanted: fn(Version) -> Bool,
) -> List<read Warning> {
  from all

  claim every warning: Warning {
    result.has(warning)
      == any versions in all { is_chosen(versions, warning, is_in_place, is_wanted) }
  }

  var shown = List<read Warning>()
  for versions in all { shown.append(versions.choose(is_in_place, is_wanted)) }
  shown
}

pub type Listing { in_force: List<Versions>, lingering: List<Versions> }

pub fn Listing.new(
  found: Situation,
  now: Moment,
  known: KnownCodes,
  language: Language?,
) -> Listing {
  Listing {
    in_force: versions_in(found.current, now, known, language),
    lingering: versions_in(found.unsettled, now, known, language),
  }
}

pub fn Listing.alerts_at(self, shelter: Shelter) -> List<read Warning> {
  from self

  claim every known: KnownCodes {
    every warning: Warning {
      result.has(warning)
        == any versions in @in_force { offers(versions, warning, :covers(shelter), known) }
    }
  }

  choose(@in_force, mine => mine.warning.covers(shelter), one => one.warning.covers(shelter))
}

// The warnings that may apply to the shelter, but don't cover it.
pub fn Listing.maybes_at(self, shelter: Shelter) -> List<read Warning> {
  from self

  claim every known: KnownCodes {
    every warning: Warning {
      if every versions in @in_force { is_flagged_rightly(versions, known) } {
        result.has(warning)
          == (warning.may_cover(shelter)
            and not warning.covers(shelter)
            and any versions in @in_force {
              offers(versions, warning, :may_concern(shelter), known)
            })
      }
    }
  }

  choose(
    @in_force,
    mine => mine.raises_doubt_at(shelter),
    one => one.warning.why_may_apply(shelter) is not none and not one.warning.covers(shelter),
  )
}

pub fn Listing.lingering_at(self, shelter: Shelter) -> List<read Warning> {
  from self

  claim every known: KnownCodes {
    every warning: Warning {
      if every versions in @lingering { is_flagged_rightly(versions, known) } {
        result.has(warning)
          == (warning.may_cover(shelter) and any versions in @lingering {
            offers(versions, warning, :may_concern(shelter), known)
          })
      }
    }
  }

  choose(@lingering, mine => mine.raises_doubt_at(shelter), one => one.warning.may_cover(shelter))
}

pub fn Listing.unplaced(self) -> List<read Warning> {
  from self

  claim every known: KnownCodes {
    every warning: Warning {
      if every versions in @in_force { is_flagged_rightly(versions, known) } {
        result.has(warning)
          == any versions in @in_force { offers(versions, warning, :unplaced, known) }
      }
    }
  }

  choose(@in_force, mine => mine.is_unplaced, one => one.is_unplaced)
}

pub fn Listing.lingering_unplaced(self) -> List<read Warning> {
  from self

  claim every known: KnownCodes {
    every warning: Warning {
      if every versions in @lingering { is_flagged_rightly(versions, known) } {
        result.has(warning)
          == any versions in @lingering { offers(versions, warning, :unplaced, known) }
      }
    }
  }

  choose(@lingering, mine => mine.is_unplaced, one => one.is_unplaced)
}

// Whether the shelter has a "May apply" or "May still apply" line.
pub fn Listing.shows_doubt_at(self, shelter: Shelter) -> Bool {
  claim every known: KnownCodes {
    if (every versions in @in_force { is_flagged_rightly(versions, known) })
        and every versions in @lingering { is_flagged_rightly(versions, known) } {
      result == any warning: Warning {
        warning.may_cover(shelter)
          and ((any versions in @lingering {
            offers(versions, warning, :may_concern(shelter), known)
          })
            or (not warning.covers(shelter) and any versions in @in_force {
              offers(versions, warning, :may_concern(shelter), known)
            }))
      }
    }
  }

  not @lingering_at(shelter).is_empty() or not @maybes_at(shelter).is_empty()
}
