// Codes for counties, zones and the like: those that a warning has, and those that a shelter lists.

// A kind of code, which CAP calls a valueName. Schemes are compared by their keys.
pub type Scheme { pub readonly spelling: Text, pub readonly key: Text }

pub fn Scheme.new(spelling: Str) -> Scheme { Scheme { spelling, key: spelling.lower_ascii() } }

pub data Geocode { scheme: Scheme, value: Text }

// A shelter's values in one column of the list. A column's cells share its scheme.
pub data Cell { scheme: Frozen<Scheme>, values: Set<Text> }
