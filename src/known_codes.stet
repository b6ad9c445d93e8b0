// The geocodes that the coordinator has accounted for. They only reach the shelters that list them.
import ./geocodes { Geocode, Scheme, have_same_codes, is_code, lists }
import ./shelters { BadList, Shelter, for_each_row }

// A row of --elsewhere. If it ended with *, `value` is what came before that.
pub data Pattern { scheme: Scheme, value: Text, is_prefix: Bool }

pub fn parse_elsewhere(text: Str, shelters: [Shelter]) -> List<Pattern> fails BadList {
  var columns = Set<Text>(), patterns = List<Pattern>()
  for shelter in shelters {
    for cell in shelter.codes { columns.add(cell.scheme.key) }
  }

  for_each_row(text, (cells, line) => {
    [name, value] = cells else fail BadList { line, reason: "expected scheme,value" }
    scheme = Scheme(name)
    if not columns.has(scheme.key) {
      fail BadList { line, reason: "the shelter list has no scheme \"{name}\"" }
    }

    if value.is_empty() { fail BadList { line, reason: "the value is blank" } }
    prefix = value.strip_suffix("*")
    patterns.push(Pattern { scheme, value: prefix else value, is_prefix: prefix is not none })
  })

  patterns
}

spec fn gives(pattern: Pattern, code: Geocode) -> Bool {
  pattern.scheme.key == code.scheme.key
    and if pattern.is_prefix {
      is_code(code.value) and code.value.starts_with(pattern.value)
    } else {
      code.value == pattern.value
    }
}

pub spec fn is_known(code: Geocode, shelters: [Shelter], elsewhere: [Pattern]) -> Bool {
  code.value != ""
    and ((any shelter in shelters { lists(shelter.codes, code) })
      or any pattern in elsewhere { gives(pattern, code) })
}

// Each pair is a scheme's key and a value. A code is looked up once for each size of prefix, and
// not once for each prefix.
pub type KnownCodes {
  exact: Set<(Text, Text)>,
  prefixes: Set<(Text, Text)>,
  prefix_sizes: Set<Int>,
}

pub spec fn is_made_from(known: KnownCodes, shelters: [Shelter], elsewhere: [Pattern]) -> Bool {
  every code: Geocode { known.has(code) == is_known(code, shelters, elsewhere) }
}

pub fn KnownCodes.new(shelters: [Shelter], elsewhere: [Pattern]) -> KnownCodes {
  claim is_made_from(result, shelters, elsewhere)

  var exact = listed_codes(shelters), prefixes = Set<(Text, Text)>(), prefix_sizes = Set<Int>()
  for at, pattern in elsewhere {
    invariant every pair: (Text, Text) {
      exact.has(pair) == (is_listed(pair, shelters) or has_row(elsewhere[..at], pair, false))
    }

    invariant every pair: (Text, Text) {
      prefixes.has(pair) == has_row(elsewhere[..at], pair, true)
    }

    invariant every done in elsewhere[..at] {
      not done.is_prefix or prefix_sizes.has(done.value.size)
    }

    if pattern.is_prefix {
      prefixes.add((pattern.scheme.key, pattern.value))
      prefix_sizes.add(pattern.value.size)
    } else {
      exact.add((pattern.scheme.key, pattern.value))
    }
  }

  proof prefixes_are_first_bytes()
  KnownCodes { exact, prefixes, prefix_sizes }
}

proof fn prefixes_are_first_bytes() {
  claim every text: Text {
    every size: Int { text.starts_with(text.first_bytes(size)) }
  }

  claim every text: Text {
    every prefix: Text {
      if text.starts_with(prefix) { text.first_bytes(prefix.size) == prefix }
    }
  }
}

spec fn has_row(elsewhere: [Pattern], pair: (Text, Text), is_prefix: Bool) -> Bool {
  any row in elsewhere {
    row.scheme.key == pair.0 and row.value == pair.1 and row.is_prefix == is_prefix
  }
}

spec fn is_listed(pair: (Text, Text), shelters: [Shelter]) -> Bool {
  any shelter in shelters {
    any cell in shelter.codes { cell.scheme.key == pair.0 and cell.values.has(pair.1) }
  }
}

fn listed_codes(shelters: [Shelter]) -> Set<(Text, Text)> {
  claim every pair: (Text, Text) { result.has(pair) == is_listed(pair, shelters) }

  var listed = Set<(Text, Text)>()
  for shelter in shelters {
    for cell in shelter.codes {
      for value in cell.values { listed.add((cell.scheme.key, value)) }
    }
  }

  listed
}

pub fn KnownCodes.has(self, code: Geocode) -> Bool {
  if code.value == "" { return false }  // It names no place.
  if @exact.has((code.scheme.key, code.value)) { return true }
  is_code(code.value)
    and @prefix_sizes.any(size => @prefixes.has((code.scheme.key, code.value.first_bytes(size))))
}

// A value that isn't one code may have a shelter's own in it, so it's only known if it's spelled
// out.
pub proof fn no_star_vouches_for_other_text(
  shelters: [Shelter],
  elsewhere: [Pattern],
  code: Geocode,
) {
  claim if KnownCodes(shelters, elsewhere).has(code) and not is_code(code.value) {
    (any shelter in shelters { lists(shelter.codes, code) })
      or any row in elsewhere { not row.is_prefix and row.value == code.value }
  }
}

// The order of the rows, columns and values doesn't change which codes are known.
pub proof fn order_is_ignored(
  a: [Shelter],
  a_elsewhere: [Pattern],
  b: [Shelter],
  b_elsewhere: [Pattern],
) {
  require every one in a {
    any other in b { have_same_codes(one.codes, other.codes) }
  }

  require every one in b {
    any other in a { have_same_codes(one.codes, other.codes) }
  }

  require every row in a_elsewhere { b_elsewhere.has(row) }
  require every row in b_elsewhere { a_elsewhere.has(row) }

  claim every code: Geocode {
    KnownCodes(a, a_elsewhere).has(code) == KnownCodes(b, b_elsewhere).has(code)
  }
}
