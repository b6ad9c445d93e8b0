// The language that the coordinator reads, and which infos are in it.
import ./messages { Info }
import ./values

pub type Language { pub readonly tag: Text }

pub fn Language.parse(text: Str) -> Language? {
  tag = values.language(text) catch _ { return none }
  Language { tag }
}

// If no language was chosen, no info is in it.
pub fn is_in(info: Info, language: Language?) -> Bool {
  chosen = language else return false
  tag = (info.language else "en-US").bytes
  size = chosen.tag.size
  (tag.size == size or tag.get(size) is some('-')) and tag[..size].equals_no_case_ascii(chosen.tag)
}
