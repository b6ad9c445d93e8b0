// Which warnings the report shows, once translations are left out. A message's languages needn't
// agree on where or when, so a translation is only left out where a counterpart in the reader's
// language is shown in its place. Verdicts are made without this module.
import ./languages { Language, is_in }
import ./messages { Certainty, Info, Message, Severity, Urgency }
import ./shelters { Shelter }
import ./situation { Situation, Warning }

// These are the same words in every language, so infos that differ in them are different warnings.
data Rating { severity: Severity, urgency: Urgency, certainty: Certainty }

fn rating_of(info: Info) -> Rating {
  Rating { severity: info.severity, urgency: info.urgency, certainty: info.certainty }
}

// The warnings of one message that have one rating, in the reader's language and in any other.
data Versions { mine: List<Warning>, others: List<Warning> }

fn versions_in(chosen: [Message], now: Moment, language: Language?) -> List<Versions> {
  var all = List<Versions>()
  for message in chosen {
    warnings = situation.warnings_of(message, now)
    for rating in Set.of(warnings.map(warning => rating_of(warning.info))) {
      all.push(Versions {
        mine: warnings.filter(one => rating_of(one.info) == rating and is_in(one.info, language)),
        others: warnings.filter(one => {
          rating_of(one.info) == rating and not is_in(one.info, language)
        }),
      })
    }
  }

  all
}

fn Versions.for_alerts(self, shelter: Shelter) -> [Warning] {
  from self

  if @mine.any(warning => warning.covers(shelter)) { @mine } else { @others }
}

pub type Listing { in_force: List<Versions> }

pub fn Listing.new(found: Situation, now: Moment, language: Language?) -> Listing {
  Listing { in_force: versions_in(found.current, now, language) }
}

pub fn Listing.alerts_at(self, shelter: Shelter) -> List<read Warning> {
  from self

  var shown = List<read Warning>()
  for versions in @in_force {
    for warning in versions.for_alerts(shelter) {
      if warning.covers(shelter) { shown.push(warning) }
    }
  }

  shown
}
