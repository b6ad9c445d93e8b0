// Small values for the tests of the rules.
import ./geo { Circle, Point }
import ./geocodes { Cell, Geocode, Scheme }
import ./known_codes { KnownCodes }
import ./messages { Area, Info, Kind, Message, MessageId }

pub fn hour(n: Int) -> Moment { Moment.from_seconds(n * 3600) }

pub fn id(identifier: Str, sent: Int) -> MessageId {
  MessageId { sender: "county", identifier, sent: hour(sent) }
}

pub const town = Point { latitude: 0, longitude: 0 }

pub fn around_town() -> Area {
  circle = Circle { center: town, radius: 1_000_000_000 }
  Area { description: "Town", polygons: [], circles: [circle], geocodes: [] }
}

pub fn flood(effective: Moment) -> Info {
  Info {
    language: none,
    categories: [:met],
    event: "Flood",
    responses: [],
    urgency: :immediate,
    severity: :severe,
    certainty: :likely,
    effective,
    onset: none,
    expires: none,
    headline: "",
    description: "",
    instruction: "",
    areas: [around_town()],
  }
}

// A real message about a flood in town.
pub fn message(kind: Kind, own_id: MessageId, references: [MessageId] = []) -> Message {
  infos: List<Info> = [flood(own_id.sent)]
  Message { id: own_id, status: :actual, kind, scope: :public, references, infos }
}

pub fn geocode(scheme: Str, value: Str) -> Geocode { Geocode { scheme: Scheme(scheme), value } }

pub fn cell(scheme: Str, values: [Text]) -> Cell {
  Cell { scheme: Frozen.of(Scheme(scheme)), values: Set.of(values) }
}

pub const no_codes = KnownCodes([], [])
