import ./samples { flood, hour }

fn matches(chosen: Str, language: Text?) -> Bool {
  is_in(Info { ..flood(hour(1)), language }, Language.parse(chosen) else panic("it's a tag"))
}

test matches {
  "es", "es"              => true
  "es", "es-US"           => true
  "es", "est"             => false
  "es", "en-es"           => false
  "ES-us", "es-US"        => true
  "en-CA", "en"           => false
  "en-CA", "en-US"        => false
  "en-C", "en-CA"         => false
  "zh-hant", "ZH-Hant-TW" => true
  " fr ", "fr"            => true
  "en", none              => true
  "en-US", none           => true
  "en-CA", none           => false
}

test "a tag has the form that it must have in a message" {
  bad = each("", " ", "en_CA", "en-", "-en", "en--CA", "e1", "español", "en,fr", "*", "abcdefghi")
  expect Language.parse(bad) is none
  expect Language.parse(each("x", "es-419", "abcdefgh-12345678")) is not none
}
