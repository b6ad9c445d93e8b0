// The files that were given, and what came of reading each.
import ./cap
import ./faults { Fault }
import ./known_codes { KnownCodes }
import ./lifecycle
import ./messages { Message }
import ./situation { Situation, agree, describes }
import ./warnings { Warning, holds }
import ./xml

pub type Contents = valid(Message) | invalid(List<Fault>) | unreadable(Text)
pub data Entry { file: Text, contents: Contents }

pub fn validate(bytes: [u8]) -> Contents {
  // No file can make the reader panic or run forever. The XML reader's depth limit bounds the
  // recursion, and no file has enough lines to overflow a position. Memory is only tested.
  claim never panics except ["deep recursion", xml.Reader.current_position, cap.read]
  claim terminates

  claim (result is :valid(_)) == (cap.read(bytes) returns _)
  claim if result is :valid(message) { cap.read(bytes) == message }

  Contents.valid(cap.read(bytes)) catch invalid { :invalid(invalid.faults) }
}

pub fn Entry.message(self) -> Message? {
  if @contents is :valid(message) { message } else { none }
}

pub fn valid_messages(entries: [Entry]) -> List<Message> {
  claim every entry in entries {
    if entry.contents is :valid(message) { result.has(message) }
  }

  claim every message in result {
    any entry in entries { entry.contents == :valid(message) }
  }

  entries.filter_map(entry => entry.message())
}

spec fn has_rejected(entries: [Entry]) -> Bool {
  any entry in entries { entry.contents is not :valid(_) }
}

pub fn assess(entries: [Entry], now: Moment, known: KnownCodes) -> Situation {
  claim describes(result, valid_messages(entries), has_rejected(entries), now, known)
  claim result.needs_review() or every entry in entries { entry.contents is :valid(_) }

  rejected_files = entries.count(entry => entry.contents is not :valid(_))
  Situation(valid_messages(entries), rejected_files, now, known)
}

// Whether each real message in the files `a` is also in the files `b`, under any name.
spec fn real_ones_are_in(a: [Entry], b: [Entry]) -> Bool {
  every entry in a {
    if entry.contents is :valid(message) and message.status is :actual {
      any other in b { other.contents == entry.contents }
    }
  }
}

// Reordering, renaming or repeating files changes nothing, and nor does adding valid drills.
pub proof fn same_files_same_answer(a: [Entry], b: [Entry], now: Moment, known: KnownCodes) {
  require real_ones_are_in(a, b), real_ones_are_in(b, a)
  require has_rejected(a) == has_rejected(b)

  claim agree(assess(a, now, known), assess(b, now, known))

  situation.same_messages_same_answer(
    assess(a, now, known),
    valid_messages(a),
    assess(b, now, known),
    valid_messages(b),
    has_rejected(a),
    now,
    known,
  )
}

// A rejected file calls for review, but it never adds a warning or takes one away, and never
// settles or unsettles an ending.
pub proof fn bad_files_neither_warn_nor_cancel(
  a: [Entry],
  b: [Entry],
  now: Moment,
  known: KnownCodes,
) {
  require real_ones_are_in(a, b), real_ones_are_in(b, a)

  claim every warning: Warning {
    holds(assess(a, now, known).in_force, warning) == holds(assess(b, now, known).in_force, warning)
  }

  claim every warning: Warning {
    holds(assess(a, now, known).lingering, warning)
      == holds(assess(b, now, known).lingering, warning)
  }

  lifecycle.only_real_messages_matter(valid_messages(a), valid_messages(b), now)
}

// Once a real update or cancellation has been sent, nothing that it names is ever a warning again,
// whatever other files come before or after it.
pub proof fn nothing_comes_back(
  entries: [Entry],
  revision: Message,
  now: Moment,
  known: KnownCodes,
) {
  require any entry in entries { entry.contents == :valid(revision) }
  require revision.status is :actual, revision.kind is :update | :cancel, revision.id.sent <= now

  claim every bulletin in assess(entries, now, known).in_force {
    every warning in bulletin.warnings { not revision.references.has(warning.id.value) }
  }
}
