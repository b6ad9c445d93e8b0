// The parts of a valid CAP message that the report needs. Each `word` is CAP's own spelling.
import ./geo { Circle }
import ./geocodes { Geocode }
import ./polygons { Polygon }

// The three things by which one message names another.
pub data MessageId { sender: Text, identifier: Text, sent: Moment }

pub data Message {
  id: MessageId,
  status: Status,
  kind: Kind,
  scope: Scope,
  references: List<MessageId>,
  infos: List<Info>,
}

pub data Info {
  language: Text?,
  categories: List<Category>,
  event: Text,
  responses: List<Response>,
  urgency: Urgency,
  severity: Severity,
  certainty: Certainty,
  effective: Moment,
  onset: Moment?,
  expires: Moment?,
  headline: Text,
  description: Text,
  instruction: Text,
  areas: List<Area>,
}

pub data Area {
  description: Text,
  polygons: List<Polygon>,
  circles: List<Circle>,
  geocodes: List<Geocode>,
}

pub table Status | word: Str {
  actual         | "Actual"
  exercise       | "Exercise"
  system         | "System"
  technical_test | "Test"
  draft          | "Draft"
}

// CAP's msgType. `warns` says whether its infos are warnings, and `revises` whether it ends the
// messages that it references.
pub table Kind | word: Str | warns: Bool | revises: Bool {
  alert        | "Alert"   | true        | false
  update       | "Update"  | true        | true
  cancel       | "Cancel"  | false       | true
  ack          | "Ack"     | false       | false
  error        | "Error"   | false       | false
}

pub table Scope | word: Str {
  public        | "Public"
  restricted    | "Restricted"
  private       | "Private"
}

pub table Category | word: Str {
  geo              | "Geo"
  met              | "Met"
  safety           | "Safety"
  security         | "Security"
  rescue           | "Rescue"
  fire             | "Fire"
  health           | "Health"
  env              | "Env"
  transport        | "Transport"
  infra            | "Infra"
  cbrne            | "CBRNE"
  other            | "Other"
}

pub table Response | word: Str {
  shelter          | "Shelter"
  evacuate         | "Evacuate"
  prepare          | "Prepare"
  execute          | "Execute"
  avoid            | "Avoid"
  monitor          | "Monitor"
  assess           | "Assess"
  all_clear        | "AllClear"
  no_action        | "None"
}

pub table Urgency | word: Str {
  immediate       | "Immediate"
  expected        | "Expected"
  future          | "Future"
  past            | "Past"
  unknown         | "Unknown"
}

// The worst comes first, which is the report's order.
pub table Severity | word: Str {
  extreme          | "Extreme"
  severe           | "Severe"
  moderate         | "Moderate"
  minor            | "Minor"
  unknown          | "Unknown"
}

pub table Certainty | word: Str {
  observed          | "Observed"
  likely            | "Likely"
  possible          | "Possible"
  unlikely          | "Unlikely"
  unknown           | "Unknown"
}
