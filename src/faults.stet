import scan { Position }

// Something that's wrong with a file, and where it is.
pub data Fault { position: Position, message: Text }

pub Fault is Shown {
  fn text(self) -> Text { "{@position.line}:{@position.column}: {@message}" }
}

// This counts lines from the start of the text, so it's for a fault that ends the reading.
pub fn fault_at(text: Str, offset: Size, message: Str) -> Fault {
  before = with_plain_line_ends(text.first_bytes(offset))
  Fault { position: scan.position(before, before.size), message }
}

// In XML, a line can end with LF, CR LF or CR.
pub fn with_plain_line_ends(text: Str) -> Text { text.replace("\r\n", "\n").replace("\r", "\n") }
