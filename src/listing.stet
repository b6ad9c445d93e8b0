// Which warnings the report shows, once translations are left out. A message's languages needn't
// agree on where or when, so a translation is only left out where a counterpart in the reader's
// language is shown in its place. Verdicts are made without this module.
part listing_rules

import ./coverage { may_reach, reaches }
import ./gists { FullestGists, Gist, are_rated_alike, says_as_much }
import ./known_codes { KnownCodes }
import ./languages { Language, is_in }
import ./lifecycle { is_in_effect, is_unsettled, stands }
import ./messages { Info, Message }
import ./shelters { Shelter }
import ./situation { Situation, describes, is_doubtful_at, is_in_force }
import ./warnings {
  Bulletin, Warning, are_bulletins_of, comes_from, holds, is_bulletin_of, warning_of,
}

// A part of the report that lists warnings. The last two are under "Needs review".
pub type Topic =
  | alerts(read Shelter)
  | may_apply(read Shelter)
  | may_still_apply(read Shelter)
  | unplaced
  | lingering_unplaced

fn Topic.is_about_lingering(self) -> Bool { self is :may_still_apply(_) | :lingering_unplaced }

// Whether the warning is listed here, unless it's left out for its language.
fn Topic.lists(self, warning: Warning) -> Bool {
  claim result == belongs(warning, self)

  match self {
    :alerts(shelter) => warning.covers(shelter)
    :may_apply(shelter) => warning.may_apply_to(shelter)
    :may_still_apply(shelter) => warning.may_cover(shelter)
    :unplaced | :lingering_unplaced => not warning.is_placed
  }
}

// Whether a counterpart can take a warning's place here. For a doubt, it may do that from another
// part of the report, as one of the shelter's alerts or under "Needs review".
fn Topic.accepts(self, counterpart: Warning) -> Bool {
  claim result == is_in_place(counterpart, self)

  match self {
    :may_apply(shelter) | :may_still_apply(shelter) =>
      not counterpart.is_placed or counterpart.may_cover(shelter)
    :alerts(_) | :unplaced | :lingering_unplaced => @lists(counterpart)
  }
}

// A warning that may be shown, with the gist that's compared at every shelter.
data Candidate { warning: read Warning, gist: Gist }

// The warnings of one bulletin, in the reader's language and in any other.
data ByLanguage { mine: List<Candidate>, others: List<Candidate> }

fn ByLanguage.new(bulletin: Bulletin, language: Language?) -> ByLanguage {
  from bulletin

  claim every topic: Topic {
    every warning: Warning {
      offers(result, warning, topic) == keeps(bulletin, warning, topic, language)
    }
  }

  all = bulletin.warnings.map(warning => Candidate { warning, gist: Gist(warning.info) })
  mine = all.filter(one => is_in(one.warning.info, language))
  others = all.filter(one => not is_in(one.warning.info, language))

  prove every one in all {
    one.gist == Gist(one.warning.info) and bulletin.warnings.has(one.warning)
  }

  prove every warning in bulletin.warnings {
    if is_in(warning.info, language) {
      any one in mine { one.warning == warning }
    } else {
      any one in others { one.warning == warning }
    }
  }

  prove every a: Info {
    every b: Info {
      Gist(a).can_replace(Gist(b)) == (are_rated_alike(a, b) and says_as_much(a, b))
    }
  } by {
    gists.gists_compare_as_infos_do(a, b)
  }

  ByLanguage { mine, others }
}

// Adds what the topic shows of this bulletin.
fn ByLanguage.choose(self, topic: Topic, edit shown: List<read Warning>) {
  from self

  claim every warning: Warning {
    shown.has(warning) == ((old shown).has(warning) or offers(self, warning, topic))
  }

  var counterparts = FullestGists()
  for at, mine in @mine {
    invariant every gist: Gist {
      counterparts.can_replace(gist) == any one in @mine[..at] {
        is_in_place(one.warning, topic) and one.gist.can_replace(gist)
      }
    }

    invariant every warning: Warning {
      shown.has(warning)
        == ((old shown).has(warning)
          or (belongs(warning, topic) and any one in @mine[..at] { one.warning == warning }))
    }

    if not topic.accepts(mine.warning) { continue }
    counterparts.add(mine.gist)
    if topic.lists(mine.warning) { shown.push(mine.warning) }
  }

  spec with_mine = shown
  for at, other in @others {
    invariant every warning: Warning {
      shown.has(warning)
        == (with_mine.has(warning) or any one in @others[..at] {
          one.warning == warning
            and not counterparts.can_replace(one.gist)
            and belongs(warning, topic)
        })
    }

    if not counterparts.can_replace(other.gist) and topic.lists(other.warning) {
      shown.push(other.warning)
    }
  }
}

// A situation's bulletins, for a reader of one language.
pub type Listing { in_force: List<ByLanguage>, lingering: List<ByLanguage> }

pub fn Listing.new(found: Situation, language: Language?) -> Listing {
  from found

  claim every topic: Topic {
    every warning: Warning {
      is_offered(result, warning, topic) == is_shown(found, warning, topic, language)
    }
  }

  Listing {
    in_force: found.in_force.map(bulletin => ByLanguage(bulletin, language)),
    lingering: found.lingering.map(bulletin => ByLanguage(bulletin, language)),
  }
}

pub fn Listing.warnings(self, topic: Topic) -> List<read Warning> {
  from self

  claim every warning: Warning { result.has(warning) == is_offered(self, warning, topic) }

  var shown = List<read Warning>()
  for bulletin in if topic.is_about_lingering() { @lingering } else { @in_force } {
    bulletin.choose(topic, edit shown)
  }

  shown
}

// Whether the shelter has a "May apply" or "May still apply" line.
pub fn Listing.shows_doubt_at(self, shelter: Shelter) -> Bool {
  claim result == any warning: Warning {
    is_offered(self, warning, :may_still_apply(shelter))
      or is_offered(self, warning, :may_apply(shelter))
  }

  not @warnings(:may_still_apply(shelter)).is_empty()
    or not @warnings(:may_apply(shelter)).is_empty()
}
