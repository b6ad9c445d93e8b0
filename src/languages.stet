// The language that the coordinator reads, and which infos are in it.
import ./messages { Info }
import ./values

pub type Language { pub readonly tag: Text }  // It's in lower case.

pub fn Language.parse(text: Str) -> Language? {
  tag = values.language(text) catch _ { return none }
  Language { tag: tag.lower_ascii() }
}

// If no language was chosen, no info is in it.
pub fn is_in(info: Info, language: Language?) -> Bool {
  chosen = language else return false
  tag = (info.language else "en-US").lower_ascii()
  tag == chosen.tag or tag.starts_with("{chosen.tag}-")
}
