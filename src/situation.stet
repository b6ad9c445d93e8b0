// What a feed means for a place: it's under a warning, it needs review, or it's clear.
import ./geo { Point }
import ./lifecycle { is_in_effect, stands }
import ./messages { Area, Info, Message, MessageId, Scope }
import ./polygons { Flaw }

// One info block that's in force, with the message that it came in.
pub data Warning { id: MessageId, scope: Scope, info: Info }

// Why an area may reach places that its shapes don't cover.
pub type Doubt = no_shape | geocodes | no_radius | bad_polygon(Flaw)

spec fn is_placed(area: Area) -> Bool {
  area.polygons.size + area.circles.size > 0
    and area.geocodes.size == 0
    and area.circles.all(circle => circle.radius > 0)
    and area.polygons.all(polygon => polygon.flaw is none)
}

spec fn reaches(area: Area, place: Point) -> Bool {
  (any polygon in area.polygons { polygon.covers(place) })
    or (any circle in area.circles { circle.covers(place) })
}

pub fn doubt_about(area: Area) -> Doubt? {
  claim (result is none) == is_placed(area)

  if area.polygons.is_empty() and area.circles.is_empty() { return :no_shape }
  for polygon in area.polygons {
    if polygon.flaw is some(flaw) { return :bad_polygon(flaw) }
  }

  if area.circles.any(circle => circle.radius == 0) { return :no_radius }
  if area.geocodes.is_empty() { none } else { :geocodes }
}

pub fn covers(area: Area, place: Point) -> Bool {
  claim result == reaches(area, place)

  area.polygons.any(polygon => polygon.covers(place))
    or area.circles.any(circle => circle.covers(place))
}

pub fn Warning.covers(self, place: Point) -> Bool {
  claim result == any area in @info.areas { reaches(area, place) }

  @info.areas.any(area => covers(area, place))
}

pub fn Warning.is_on_the_map(self) -> Bool {
  not @info.areas.is_empty() and @info.areas.all(area => doubt_about(area) is none)
}

pub type Situation {
  pub readonly warnings: List<Warning>,
  pub readonly unplaced: List<Warning>,
  // Messages that stand but have no info, and so don't say where they apply.
  pub readonly blank: List<MessageId>,
  // Messages that would still matter, had they not ended in a loop of references.
  pub readonly looped: List<MessageId>,
  pub readonly rejected_files: Size,
}

// `feed` has the valid messages.
pub fn Situation.new(feed: [Message], rejected_files: Size, now: Moment) -> Situation {
  // Every warning is in effect, and comes from a message that stands.
  claim every warning in result.warnings {
    is_in_effect(warning.info, now) and any message in feed {
      stands(message, feed, now) and message.id == warning.id and message.infos.has(warning.info)
    }
  }

  // None is left out.
  claim every message in feed {
    if stands(message, feed, now) { has_all_of(result.warnings, message, now) }
  }

  current = lifecycle.current_messages(feed, now)
  warnings = warnings_in(current, now)
  looped = lifecycle.lost_in_loops(feed, now).filter(message => {
    message.infos.is_empty() or message.infos.any(info => is_in_effect(info, now))
  })

  Situation {
    unplaced: warnings.filter(warning => not warning.is_on_the_map()),
    warnings,
    blank: current.filter(message => message.infos.is_empty()).map(message => message.id),
    looped: looped.map(message => message.id),
    rejected_files,
  }
}

// Whether `warnings` has each of the message's infos that's in effect.
spec fn has_all_of(warnings: [Warning], message: Message, now: Moment) -> Bool {
  every info in message.infos {
    if is_in_effect(info, now) {
      warnings.has(Warning { id: message.id, scope: message.scope, info })
    }
  }
}

fn warnings_in(current: [Message], now: Moment) -> List<Warning> {
  claim every message in current { has_all_of(result, message, now) }
  claim every warning in result {
    is_in_effect(warning.info, now)
      and any message in current { message.id == warning.id and message.infos.has(warning.info) }
  }

  var warnings = List<Warning>()
  for message in current {
    for info in message.infos {
      if is_in_effect(info, now) {
        warnings.push(Warning { id: message.id, scope: message.scope, info })
      }
    }
  }

  warnings
}

pub fn Situation.needs_review(self) -> Bool {
  @rejected_files > 0 or @unplaced.size > 0 or @blank.size > 0 or @looped.size > 0
}

pub type Verdict = alert | review | clear

pub fn Situation.verdict(self, place: Point) -> Verdict {
  claim (result is :alert) == any warning in @warnings { warning.covers(place) }

  if @warnings.any(warning => warning.covers(place)) { return :alert }
  if @needs_review() { :review } else { :clear }
}

spec fn is_elsewhere(info: Info, place: Point) -> Bool {
  info.areas.size > 0 and every area in info.areas { is_placed(area) and not reaches(area, place) }
}

// No shelter wrongly looks clear: every file was valid, and every warning that stands is known to
// be for another time or another place.
pub proof fn clear_is_safe(feed: [Message], rejected_files: Size, now: Moment, place: Point) {
  claim if Situation(feed, rejected_files, now).verdict(place) is :clear {
    rejected_files == 0 and every message in feed {
      if stands(message, feed, now) {
        message.infos.size > 0 and every info in message.infos {
          not is_in_effect(info, now) or is_elsewhere(info, place)
        }
      }
    }
  }
}
