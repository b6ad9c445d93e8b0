// Lays out the report. Every list but the shelters is sorted, so that the order of the files
// leaves no trace.
import ./coverage { covers, has_shapes }
import ./inbox { Entry }
import ./known_codes { KnownCodes }
import ./listing { Listing }
import ./messages { Area, Severity }
import ./placement { why_unplaced }
import ./shelters { Shelter }
import ./situation { Situation, Verdict }
import ./values { prose }
import ./warnings { Warning }
import ./wording { AsOf }

// The lines about one warning.
data Item { severity: Severity, lines: List<Text> }

pub fn shelter_lines(
  shelters: [Shelter],
  found: Situation,
  shown: Listing,
  as_of: AsOf,
) -> List<Text> {
  // Each shelter is listed under its own verdict, with its coordinates if its name is shared.
  claim every shelter in shelters {
    result.has(title_of(shelter, found.verdict(shelter), shares_name(shelter, shelters)))
  }

  name_counts = count_names(shelters)
  verdicts = shelters.map(shelter => found.verdict(shelter))
  tally = Verdict.all.map(kind => "{verdicts.count(verdict => verdict == kind)} {label(kind)}")
  var lines: List<Text> = ["Shelters at {as_of.show(as_of.now)}: {tally.join(", ")}"]
  for i, shelter in shelters {
    lines.push("")
    lines.push(title_of(shelter, verdicts[i], name_counts[shelter.name] > 1))
    lines.append(lines_under(shelter, verdicts[i], found, shown, as_of))
  }

  lines
}

spec fn shares_name(shelter: Shelter, shelters: [Shelter]) -> Bool {
  shelters.count(other => other.name == shelter.name) > 1
}

fn count_names(shelters: [Shelter]) -> Map<Text, Int> {
  claim every name: Text {
    (result.get(name) else 0) == shelters.count(other => other.name == name)
  }

  var counts = Map<Text, Int>()
  for shelter in shelters { counts.increment(shelter.name) }
  counts
}

fn title_of(shelter: Shelter, verdict: Verdict, is_name_shared: Bool) -> Text {
  title = "{label(verdict).pad_end(6)}  {shelter.name}"
  if is_name_shared { "{title} ({shelter.coordinates})" } else { title }
}

table label(verdict: Verdict) -> Str {
  :alert  => "ALERT"
  :review => "REVIEW"
  :clear  => "CLEAR"
}

fn lines_under(
  shelter: Shelter,
  verdict: Verdict,
  found: Situation,
  shown: Listing,
  as_of: AsOf,
) -> List<Text> {
  if verdict is :clear { return ["  No active alerts."] }
  var lines = List<Text>()
  if verdict is :alert { lines.append(alerts_at(shelter, shown, as_of)) }
  lines.append(doubts_at(shelter, found, shown, as_of))
  if found.needs_review() {
    lines.push(match verdict {
      :alert => "  Other alerts may apply: see \"Needs review\"."
      else => "  No alert is known to cover it, but see \"Needs review\"."
    })
  }

  lines
}

fn alerts_at(shelter: Shelter, shown: Listing, as_of: AsOf) -> List<Text> {
  worst_first(shown.warnings(:alerts(shelter)).map(warning => {
    areas = warning.info.areas.filter_map(area => {
      if not covers(area, shelter) { return none }
      "Area: {area.description}{if has_shapes(area) { "" } else { " (by geocode)" }}"
    })

    describe(warning, areas, as_of)
  }))
}

fn doubts_at(shelter: Shelter, found: Situation, shown: Listing, as_of: AsOf) -> List<Text> {
  var lines =
    shown.warnings(:may_apply(shelter)).map(warning => may_apply_line(warning, shelter, as_of))
  for warning in shown.warnings(:may_still_apply(shelter)) {
    lines.push(lingering_line(warning, found, as_of))
  }

  lines.sort()
  lines.dedup()
  lines
}

fn may_apply_line(warning: Warning, shelter: Shelter, as_of: AsOf) -> Text {
  why = warning.why_may_apply(shelter) else panic("a warning only may apply for a reason")
  reason = match why {
    :named => "its geocodes name this shelter, though its shapes don't cover it"
    :no_code(scheme) => "this shelter has no {scheme.spelling} code"
  }

  doubt_line("May apply", warning, reason, as_of)
}

fn lingering_line(warning: Warning, found: Situation, as_of: AsOf) -> Text {
  reason = if found.ended_by_own_sender.has(warning.id.value) {
    "its update hasn't fully taken effect"
  } else {
    "only another sender ended it"
  }

  doubt_line("May still apply", warning, reason, as_of)
}

fn doubt_line(start: Str, warning: Warning, reason: Str, as_of: AsOf) -> Text {
  line = "  {start}: {warning.info.event} ({as_of.name(warning.id.value)}), as {reason}."
  if restriction_on(warning) is some(mark) { "{line} {mark}." } else { line }
}

fn restriction_on(warning: Warning) -> Text? {
  if warning.scope is :public { none } else { "Not for the public: {warning.scope.word}" }
}

pub fn review_lines(
  entries: [Entry],
  found: Situation,
  shown: Listing,
  as_of: AsOf,
  known: KnownCodes,
) -> List<Text> {
  if not found.needs_review() { return [] }
  unplaced = worst_first(shown.warnings(:unplaced).map(warning => {
    reasons = warning.info.areas.filter_map(area => unplaced_line(area, known))
    describe(warning, if reasons.is_empty() { ["It names no area."] } else { reasons }, as_of)
  }))

  var others = found.blank.map(id => "  Message {as_of.name(id)}, doesn't say what or where.")
  for id in found.looped {
    others.push("  Message {as_of.name(id)}, was ended by messages that end each other.")
  }

  for warning in shown.warnings(:lingering_unplaced) {
    others.push(lingering_line(warning, found, as_of))
  }

  for entry in entries {
    if entry.contents is not :valid(_) {
      others.push("  File {entry.file} was rejected, and may hold a warning.")
    }
  }

  others.sort()
  others.dedup()
  heading: List<Text> = ["", "Needs review (each of these may apply to any shelter)"]
  heading + unplaced + others
}

pub fn fault_lines(entries: [Entry]) -> List<Text> {
  var by_file = entries.map(entry => faults_of(entry))
  by_file.sort()
  by_file.dedup()
  lines = by_file.flat_map(faults => faults)
  heading: List<Text> = ["", "Faults"]
  if lines.is_empty() { [] } else { heading + lines }
}

fn faults_of(entry: Entry) -> List<Text> {
  match entry.contents {
    :valid(_) => []
    :invalid(faults) => faults.map(fault => "  {entry.file}:{fault}")
    :unreadable(reason) => ["  {entry.file}: {reason}"]
  }
}

fn unplaced_line(area: Area, known: KnownCodes) -> Text? {
  unknown = area.geocodes.filter(code => not known.has(code))
  codes = unknown.map(code => "{prose(code.scheme.spelling)} {prose(code.value)}").join(", ")
  reason = match try why_unplaced(area, known) {
    :no_shape if area.geocodes.is_empty() => "has no polygon or circle"
    :no_shape => "has only geocodes ({codes})"
    :geocodes => "has geocodes that may reach beyond its shapes ({codes})"
    :no_radius => "has a circle with no radius"
    :bad_polygon(flaw) => "{flaw.message}"
  }

  "Area \"{area.description}\" {reason}."
}

fn describe(warning: Warning, about_areas: [Text], as_of: AsOf) -> Item {
  info = warning.info
  until = if info.expires is some(end) { "until {as_of.show(end)}" } else { "with no expiry" }
  var details = List<Text>()
  if info.headline != "" { details.push(info.headline) }
  details.extend(about_areas)
  details.push("Urgency: {info.urgency.word}. Certainty: {info.certainty.word}.")
  if info.onset is some(onset) { details.push("Onset: {as_of.show(onset)}") }
  if info.description != "" { details.push("Description: {info.description}") }
  if not info.responses.is_empty() {
    details.push("Response: {info.responses.map(response => response.word).join(", ")}")
  }

  if info.instruction != "" { details.push("Instruction: {info.instruction}") }
  if info.language is some(tag) { details.push("Language: {tag}") }
  if restriction_on(warning) is some(mark) { details.push(mark) }
  details.push("Message: {as_of.name(warning.id.value)}")

  title: List<Text> = ["  [{info.severity.word}] {info.event}, {until}"]
  Item { severity: info.severity, lines: title + details.map(detail => "    {detail}") }
}

// A message that was received twice is shown once.
fn worst_first(take items: List<Item>) -> List<Text> {
  items.sort_by(item => (Int(item.severity), item.lines[..]))
  items.dedup()
  items.flat_map(item => item.lines)
}
