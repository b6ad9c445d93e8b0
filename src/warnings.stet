// The warnings that a message gives at some moment, and how each stands to a shelter.
import ./coverage { covers, may_apply, may_reach, might_name, names, reaches }
import ./geocodes { Scheme, lists_any }
import ./known_codes { KnownCodes }
import ./lifecycle { is_in_effect }
import ./messages { Info, Message, MessageId, Scope }
import ./placement { is_placed, why_unplaced }
import ./shelters { Shelter }

// One info block that's in effect, with the message that it came in. A message's warnings share
// its name.
pub data Warning { id: Frozen<MessageId>, scope: Scope, info: Info, is_placed: Bool }

fn Warning.new(id: Frozen<MessageId>, scope: Scope, info: Info, known: KnownCodes) -> Warning {
  claim result == Warning { id, scope, info, is_placed: is_placed(info, known) }

  has_unplaced_area = info.areas.any(area => why_unplaced(area, known) is not none)
  Warning { id, scope, info, is_placed: not info.areas.is_empty() and not has_unplaced_area }
}

pub fn Warning.covers(self, shelter: Shelter) -> Bool {
  claim result == any area in @info.areas { reaches(area, shelter) }

  @info.areas.any(area => covers(area, shelter))
}

// Why a warning may apply to a shelter, even if it doesn't cover it.
pub type MayApplyReason = named | no_code(Frozen<Scheme>)

pub fn Warning.why_may_apply(self, shelter: Shelter) -> MayApplyReason? {
  claim (result is some(:named)) == any area in @info.areas { names(area, shelter) }
  claim (result is not none)
    == any area in @info.areas { names(area, shelter) or might_name(area, shelter) }

  if @info.areas.any(area => lists_any(shelter.codes, area.geocodes)) { return :named }
  for cell in shelter.codes {
    if @info.areas.any(area => cell.is_missing_for(area.geocodes)) { return :no_code(cell.scheme) }
  }

  none
}

// Whether it may apply to the shelter, though it doesn't cover it.
pub fn Warning.may_apply_to(self, shelter: Shelter) -> Bool {
  claim result
    == (may_reach(@info, shelter) and not any area in @info.areas { reaches(area, shelter) })

  @info.areas.any(area => may_apply(area, shelter)) and not @covers(shelter)
}

// Whether it covers the shelter, or may apply to it.
pub fn Warning.may_cover(self, shelter: Shelter) -> Bool {
  claim result == may_reach(@info, shelter)

  @covers(shelter) or @info.areas.any(area => may_apply(area, shelter))
}

// The warnings that one message gives. They're kept together, since only they can translate each
// other, and different messages can have the same name.
pub data Bulletin { warnings: List<Warning> }

// Whether the warning is one of the message's infos that's in effect.
pub spec fn comes_from(warning: Warning, message: Message, now: Moment, known: KnownCodes) -> Bool {
  message.id == warning.id.value
    and message.scope == warning.scope
    and message.infos.has(warning.info)
    and is_in_effect(warning.info, now)
    and warning.is_placed == is_placed(warning.info, known)
}

pub spec fn warning_of(info: Info, message: Message, known: KnownCodes) -> Warning {
  Warning {
    id: Frozen.of(message.id),
    scope: message.scope,
    info,
    is_placed: is_placed(info, known),
  }
}

pub spec fn is_bulletin_of(
  bulletin: Bulletin,
  message: Message,
  now: Moment,
  known: KnownCodes,
) -> Bool {
  (every warning: Warning {
    bulletin.warnings.has(warning) == comes_from(warning, message, now, known)
  })
    and every info in message.infos {
      if is_in_effect(info, now) { bulletin.warnings.has(warning_of(info, message, known)) }
    }
}

fn Bulletin.new(message: Message, now: Moment, known: KnownCodes) -> Bulletin {
  claim is_bulletin_of(result, message, now, known)

  var warnings = List<Warning>()
  id = Frozen.of(message.id)
  for info in message.infos {
    if is_in_effect(info, now) { warnings.push(Warning(id, message.scope, info, known)) }
  }

  Bulletin { warnings }
}

// Each of the messages that has an info in effect has a bulletin, and there are no others.
pub spec fn are_bulletins_of(
  bulletins: [Bulletin],
  chosen: [Message],
  now: Moment,
  known: KnownCodes,
) -> Bool {
  (every bulletin in bulletins {
    any message in chosen { is_bulletin_of(bulletin, message, now, known) }
  })
    and every message in chosen {
      if any info in message.infos { is_in_effect(info, now) } {
        any bulletin in bulletins { is_bulletin_of(bulletin, message, now, known) }
      }
    }
}

// A message with nothing in effect gets no bulletin, as each one is looked at for every shelter.
pub fn bulletins_of(chosen: [Message], now: Moment, known: KnownCodes) -> List<Bulletin> {
  claim are_bulletins_of(result, chosen, now, known)
  claim every warning: Warning {
    holds(result, warning) == any message in chosen { comes_from(warning, message, now, known) }
  }

  chosen.filter_map(message => {
    bulletin = Bulletin(message, now, known)
    if bulletin.warnings.is_empty() { none } else { bulletin }
  })
}

pub spec fn holds(bulletins: [Bulletin], warning: Warning) -> Bool {
  any bulletin in bulletins { bulletin.warnings.has(warning) }
}

pub fn any_warning(bulletins: [Bulletin], is_wanted: fn(Warning) -> Bool) -> Bool {
  bulletins.any(bulletin => bulletin.warnings.any(warning => is_wanted(warning)))
}
