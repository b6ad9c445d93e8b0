// The warnings that a message gives at some moment, and how each stands to a shelter.
import ./coverage { covers, may_reach, might_name, names, reaches }
import ./geocodes { Scheme, lists_any }
import ./known_codes { KnownCodes }
import ./lifecycle { is_in_effect }
import ./messages { Info, Message, MessageId, Scope }
import ./placement { is_placed, why_unplaced }
import ./shelters { Shelter }

// One info block that's in effect, with the message that it came in. A message's warnings share
// its name.
pub data Warning { id: Frozen<MessageId>, scope: Scope, info: Info, is_placed: Bool }

fn Warning.new(id: Frozen<MessageId>, scope: Scope, info: Info, known: KnownCodes) -> Warning {
  claim result == Warning { id, scope, info, is_placed: is_placed(info, known) }

  has_unplaced_area = info.areas.any(area => why_unplaced(area, known) is not none)
  Warning { id, scope, info, is_placed: not info.areas.is_empty() and not has_unplaced_area }
}

pub fn Warning.covers(self, shelter: Shelter) -> Bool {
  claim result == any area in @info.areas { reaches(area, shelter) }

  @info.areas.any(area => covers(area, shelter))
}

// Why a warning may apply to a shelter, even if it doesn't cover it.
pub type MayApplyReason = named | no_code(Frozen<Scheme>)

pub fn Warning.why_may_apply(self, shelter: Shelter) -> MayApplyReason? {
  claim (result is some(:named)) == any area in @info.areas { names(area, shelter) }
  claim (result is not none)
    == any area in @info.areas { names(area, shelter) or might_name(area, shelter) }

  if @info.areas.any(area => lists_any(shelter.codes, area.geocodes)) { return :named }
  for cell in shelter.codes {
    if @info.areas.any(area => cell.is_missing_for(area.geocodes)) { return :no_code(cell.scheme) }
  }

  none
}

pub fn Warning.may_cover(self, shelter: Shelter) -> Bool {
  claim result == may_reach(@info, shelter)

  @covers(shelter) or @why_may_apply(shelter) is not none
}

pub spec fn comes_from(warning: Warning, message: Message, known: KnownCodes) -> Bool {
  message.id == warning.id.value
    and message.scope == warning.scope
    and message.infos.has(warning.info)
    and warning.is_placed == is_placed(warning.info, known)
}

// Whether `warnings` has each of the message's infos that's in effect.
pub spec fn has_all_of(
  warnings: [Warning],
  message: Message,
  now: Moment,
  known: KnownCodes,
) -> Bool {
  every info in message.infos {
    if is_in_effect(info, now) {
      warnings.has(Warning {
        id: Frozen.of(message.id),
        scope: message.scope,
        info,
        is_placed: is_placed(info, known),
      })
    }
  }
}

pub fn warnings_of(message: Message, now: Moment, known: KnownCodes) -> List<Warning> {
  claim has_all_of(result, message, now, known)
  claim every warning: Warning {
    result.has(warning) == (is_in_effect(warning.info, now) and comes_from(warning, message, known))
  }

  var warnings = List<Warning>()
  id = Frozen.of(message.id)
  for info in message.infos {
    if is_in_effect(info, now) { warnings.push(Warning(id, message.scope, info, known)) }
  }

  warnings
}

pub fn warnings_in(chosen: [Message], now: Moment, known: KnownCodes) -> List<Warning> {
  claim every message in chosen { has_all_of(result, message, now, known) }
  claim every warning in result {
    is_in_effect(warning.info, now)
      and any message in chosen { comes_from(warning, message, known) }
  }

  var warnings = List<Warning>()
  for message in chosen { warnings.append(warnings_of(message, now, known)) }
  warnings
}
