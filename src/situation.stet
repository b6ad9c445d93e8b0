// What a feed means for a shelter: it's under a warning, it needs review, or it's clear.
part situation_rules

import ./coverage { may_reach, reaches }
import ./geocodes { Geocode, Scheme, have_same_codes, leaves_empty, lists }
import ./known_codes { KnownCodes }
import ./lifecycle {
  ends, have_same_real_messages, is_in_effect, is_lost, is_real_warning, is_unsettled, stands,
}
import ./messages { Area, Info, Message, MessageId }
import ./placement { is_placed }
import ./shelters { Shelter }
import ./warnings {
  Bulletin, Warning, any_warning, are_bulletins_of, bulletins_of, comes_from, holds, warning_of,
}

pub type Situation {
  pub readonly in_force: List<Bulletin>,
  // Warnings that have ended but may still apply, as their ending isn't settled.
  pub readonly lingering: List<Bulletin>,
  // Whether a warning in either list can't be placed. It's kept, as every verdict asks.
  has_unplaced: Bool,
  pub readonly ended_by_own_sender: Set<MessageId>,
  // Messages that stand, or whose ending isn't settled, but have no info to say where they apply.
  pub readonly blank: List<MessageId>,
  // Messages that would still matter, had they not ended in a loop of references.
  pub readonly looped: List<MessageId>,
  pub readonly rejected_files: Size,
}

pub type Verdict = alert | review | clear

pub fn Situation.verdict(self, shelter: Shelter) -> Verdict {
  claim (result is :alert)
    == any warning: Warning { holds(@in_force, warning) and warning.covers(shelter) }
  claim result is :alert or (result is :review) == (@needs_review() or @has_doubt_at(shelter))

  if any_warning(@in_force, warning => warning.covers(shelter)) { return :alert }
  if @needs_review() or @has_doubt_at(shelter) { :review } else { :clear }
}

// Whether something needs review that may apply to any shelter.
pub fn Situation.needs_review(self) -> Bool {
  @rejected_files > 0 or @has_unplaced or @blank.size > 0 or @looped.size > 0
}

// A doubt is a warning that may apply to a shelter, or may still apply.
pub fn Situation.has_doubt_at(self, shelter: Shelter) -> Bool {
  claim result == is_doubtful_at(self, shelter)

  any_warning(@lingering, warning => warning.may_cover(shelter))
    or any_warning(@in_force, warning => warning.may_apply_to(shelter))
}

// `feed` has the valid messages.
pub fn Situation.new(
  feed: [Message],
  rejected_files: Size,
  now: Moment,
  known: KnownCodes,
) -> Situation {
  claim describes(result, feed, rejected_files > 0, now, known)

  // No warning is left out.
  claim every message in feed {
    if stands(message, feed, now) { has_all_of(result.in_force, message, now, known) }
  }

  claim every message in feed {
    if is_unsettled(message, feed, now) { has_all_of(result.lingering, message, now, known) }
  }

  current = lifecycle.current_messages(feed, now)
  in_force = bulletins_of(current, now, known)
  unsettled = lifecycle.unsettled_messages(feed, now)
  lingering = bulletins_of(unsettled, now, known)
  found = Situation {
    has_unplaced: has_unplaced(in_force) or has_unplaced(lingering),
    in_force,
    lingering,
    ended_by_own_sender: lifecycle.ids_ended_by_own_sender(feed, now),
    blank: blank_ids(current) + blank_ids(unsettled),
    looped: looped_ids(feed, now),
    rejected_files,
  }

  // The lists are tied to the feed one at a time, which keeps the proof quick.
  prove every warning: Warning {
    holds(found.in_force, warning) == is_in_force(warning, feed, now, known)
  }

  prove every id: MessageId { found.blank.has(id) == is_blank(id, feed, now) }
  proof verdicts_follow(found, feed, now, known)
  proof bulletins_follow(found, current, unsettled, feed, now, known)
  found
}

fn has_unplaced(bulletins: [Bulletin]) -> Bool {
  claim result == any warning: Warning { holds(bulletins, warning) and not warning.is_placed }

  any_warning(bulletins, warning => not warning.is_placed)
}

fn blank_ids(chosen: [Message]) -> List<MessageId> {
  claim every id: MessageId {
    result.has(id) == any message in chosen { message.id == id and message.infos.size == 0 }
  }

  chosen.filter(message => message.infos.is_empty()).map(message => message.id)
}

fn looped_ids(feed: [Message], now: Moment) -> List<MessageId> {
  claim every id: MessageId { result.has(id) == is_looped(id, feed, now) }

  looped = lifecycle.lost_in_loops(feed, now).filter(message => {
    message.infos.is_empty() or message.infos.any(info => is_in_effect(info, now))
  })

  looped.map(message => message.id)
}
