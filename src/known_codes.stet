// The geocodes that the coordinator has accounted for. They only reach the shelters that list them.
import ./geocodes { Geocode, lists }
import ./shelters { Shelter }

// Each is a scheme's key and a value.
pub type KnownCodes { exact: Set<(Text, Text)> }

pub spec fn is_known(code: Geocode, shelters: [Shelter]) -> Bool {
  any shelter in shelters { lists(shelter.codes, code) }
}

pub fn KnownCodes.new(shelters: [Shelter]) -> KnownCodes {
  claim every code: Geocode { result.has(code) == is_known(code, shelters) }

  var exact = Set<(Text, Text)>()
  for shelter in shelters {
    for cell in shelter.codes {
      for value in cell.values { exact.add((cell.scheme.key, value)) }
    }
  }

  KnownCodes { exact }
}

pub fn KnownCodes.has(self, code: Geocode) -> Bool { @exact.has((code.scheme.key, code.value)) }
