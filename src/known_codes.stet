// The geocodes that the coordinator has accounted for. They only reach the shelters that list them.
import ./geocodes { Geocode, Scheme, lists }
import ./shelters { BadList, Shelter, for_each_row }

// A row of --elsewhere. If it ended with *, `value` is what came before that.
pub data Pattern { scheme: Scheme, value: Text, is_prefix: Bool }

pub fn parse_elsewhere(text: Str, shelters: [Shelter]) -> List<Pattern> fails BadList {
  var columns = Set<Text>(), patterns = List<Pattern>()
  for shelter in shelters {
    for cell in shelter.codes { columns.add(cell.scheme.key) }
  }

  for_each_row(text, (cells, line) => {
    [name, value] = cells else fail BadList { line, reason: "expected scheme,value" }
    scheme = Scheme(name)
    if not columns.has(scheme.key) {
      fail BadList { line, reason: "the shelter list has no scheme \"{name}\"" }
    }

    if value.is_empty() { fail BadList { line, reason: "the value is blank" } }
    prefix = value.strip_suffix("*")
    patterns.push(Pattern { scheme, value: prefix else value, is_prefix: prefix is not none })
  })

  patterns
}

spec fn gives(pattern: Pattern, code: Geocode) -> Bool {
  pattern.scheme.key == code.scheme.key
    and if pattern.is_prefix {
      code.value.first_bytes(pattern.value.size) == pattern.value
    } else {
      code.value == pattern.value
    }
}

pub spec fn is_known(code: Geocode, shelters: [Shelter], elsewhere: [Pattern]) -> Bool {
  (any shelter in shelters { lists(shelter.codes, code) })
    or any pattern in elsewhere { gives(pattern, code) }
}

// Each pair is a scheme's key and a value. A code is looked up once for each size of prefix, and
// not once for each prefix.
pub type KnownCodes {
  exact: Set<(Text, Text)>,
  prefixes: Set<(Text, Text)>,
  prefix_sizes: Set<Int>,
}

pub fn KnownCodes.new(shelters: [Shelter], elsewhere: [Pattern]) -> KnownCodes {
  claim every code: Geocode { result.has(code) == is_known(code, shelters, elsewhere) }

  var exact = Set<(Text, Text)>(), prefixes = Set<(Text, Text)>(), prefix_sizes = Set<Int>()
  for shelter in shelters {
    for cell in shelter.codes {
      for value in cell.values { exact.add((cell.scheme.key, value)) }
    }
  }

  for pattern in elsewhere {
    if pattern.is_prefix {
      prefixes.add((pattern.scheme.key, pattern.value))
      prefix_sizes.add(pattern.value.size)
    } else {
      exact.add((pattern.scheme.key, pattern.value))
    }
  }

  KnownCodes { exact, prefixes, prefix_sizes }
}

pub fn KnownCodes.has(self, code: Geocode) -> Bool {
  @exact.has((code.scheme.key, code.value))
    or @prefix_sizes.any(size => @prefixes.has((code.scheme.key, code.value.first_bytes(size))))
}
