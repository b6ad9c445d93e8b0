// Says what became of each valid message, so that a reader can see why an alert isn't listed.
import ./inbox { Entry }
import ./lifecycle { is_in_effect, is_revision }
import ./messages { Info, Kind, Message, MessageId }
import ./wording { AsOf }

data Ending { kind: Kind, by: MessageId }

type Ledger {
  as_of: AsOf,
  ended: Set<MessageId>,
  first_endings: Map<MessageId, Frozen<Ending>> = Map(),
  namesakes: Map<MessageId, Set<Message>> = Map(),  // The real messages that have each name.
}

pub fn lines(entries: [Entry], as_of: AsOf) -> List<Text> {
  ledger = Ledger(inbox.valid_messages(entries), as_of)
  var accounts = entries.filter_map(entry => ledger.account(entry.file, try entry.message()))
  if accounts.is_empty() { return [] }
  accounts.sort()
  accounts.dedup()
  heading: List<Text> = ["", "Valid messages"]
  heading + accounts.flat_map(account => account)
}

fn Ledger.new(feed: [Message], as_of: AsOf) -> Ledger {
  var ledger = Ledger { as_of, ended: lifecycle.ended_ids(feed, as_of.now) }
  var revisions = List<read Message>()
  for message in feed {
    if is_revision(message, as_of.now) { revisions.push(message) }
    if message.status is :actual {
      ledger.namesakes.get_or_insert(message.id, Set()).add(without_categories(message))
    }
  }

  // Names break the ties, so that the order of the files can't.
  revisions.sort_by(message => {
    (message.id.sent, message.id.sender[..], message.id.identifier[..], Int(message.kind))
  })

  for message in revisions {
    ending = Frozen.of(Ending { kind: message.kind, by: message.id })
    for id in message.references { _ = ledger.first_endings.get_or_insert(id, ending) }
  }

  ledger
}

// The report never shows a category, so messages that differ only in theirs count as copies.
fn without_categories(message: Message) -> Message {
  Message { ..message, infos: message.infos.map(info => Info { ..info, categories: [] }) }
}

fn Ledger.account(self, file: Str, message: Message) -> List<Text> {
  title: List<Text> = ["  {file}: {message.kind.word} {@as_of.name(message.id)}"]
  title + ([@fate(message)] + @oddities(message)).map(note => "    {note}")
}

fn Ledger.fate(self, message: Message) -> Text {
  match lifecycle.standing(message, @ended, @as_of.now) {
    :not_real => "Ignored, as its status is {message.status.word}."
    :not_yet_sent => "Ignored, as it hadn't been sent yet."
    :not_a_warning => if message.kind.revises { "Applied." } else { "Changes nothing." }
    :ended => @first_ending(message.id)
    :current => @timing(message)
  }
}

fn Ledger.first_ending(self, id: MessageId) -> Text {
  first = @first_endings.get(id) else panic("an ended message is named by a revision")
  "{if first.kind is :cancel { "Cancelled" } else { "Replaced" }} by {@as_of.name(first.by)}."
}

fn Ledger.timing(self, message: Message) -> Text {
  now = @as_of.now
  if message.infos.is_empty() { return "Has no <info>." }
  if message.infos.any(info => is_in_effect(info, now)) { return "In force." }
  starts = message.infos.map(info => info.effective).filter(start => start > now)
  if starts.min() is some(start) { "Takes effect at {@as_of.show(start)}." } else { "Expired." }
}

fn Ledger.oddities(self, message: Message) -> List<Text> {
  var notes = List<Text>()
  if message.status is :actual and @namesakes[message.id].size > 1 {
    notes.push("A different message has the same sender, identifier and time. Both count.")
  }

  if not is_revision(message, @as_of.now) { return notes }
  if message.references.is_empty() { notes.push("It names no earlier message, so it ends none.") }
  for id in message.references {
    if not @namesakes.has(id) {
      notes.push("It names {@as_of.name(id)}, which isn't a real message in these files.")
    }
  }

  notes
}
