// The files that were given, and what came of reading each.
import ./cap
import ./faults { Fault }
import ./messages { Message }
import ./situation { Situation }

pub type Contents = valid(Message) | invalid(List<Fault>) | unreadable(Text)
pub data Entry { file: Text, contents: Contents }

pub fn validate(bytes: [u8]) -> Contents {
  Contents.valid(cap.read(bytes)) catch invalid { :invalid(invalid.faults) }
}

pub fn Entry.message(self) -> Message? {
  if @contents is :valid(message) { message } else { none }
}

pub fn valid_messages(entries: [Entry]) -> List<Message> {
  claim every entry in entries {
    if entry.contents is :valid(message) { result.has(message) }
  }

  claim every message in result {
    any entry in entries { entry.contents == :valid(message) }
  }

  entries.filter_map(entry => entry.message())
}

pub fn assess(entries: [Entry], now: Moment) -> Situation {
  claim result.needs_review() or every entry in entries { entry.contents is :valid(_) }

  rejected_files = entries.count(entry => entry.contents is not :valid(_))
  Situation(valid_messages(entries), rejected_files, now)
}
