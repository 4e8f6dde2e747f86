// The public types that a buffer's calls take and return, and how they read when they're printed.

part of redaction

// Stands for one checker. Use it only with the buffer that it came from, whose stamp it has.
pub type Checker { index: Size, stamp: u32 }

pub Checker is Equal

// Bytes that a checker can read, beginning at the offset `start`. They're never in two documents.
pub data View {
  bytes: [u8],
  start: Size,
  // Whether their document, or else the input, is known to end where these bytes do.
  is_last: Bool,
  // The number of the last document that began at or before `start`, if any has begun.
  document: Size? = none,
  // Whether the document ends there and the input doesn't. It's put this way round so that, with no
  // documents, a view equals one that's built from its first three fields.
  ends_only_document: Bool = false,
}

// Whether the whole input ends where these bytes do.
pub fn View.ends_input(self) -> Bool { @is_last and not @ends_only_document }

// Each document comes out as an opening, then its pieces, and then a record.
pub type Event = opening(Document) | piece(Piece) | record(Record)

// What became of one document. Its bytes were at `old_span`, and its output is at `new_span`.
pub data Record {
  number: Size,
  name: Text,
  // The bytes before the first CR or LF, and at most 60. As in the output, any that are marked are
  // replaced by their label.
  first_line: List<u8>,
  old_span: Span,
  new_span: Span,
  // How many labels came out.
  label_count: Size,
  // Ordered by checker and then by label, as those were added.
  grounds: List<Ground>,
}

// This checker marked something with this label, which may have lost to another.
pub data Ground { checker: Checker, label: Label }

pub type Written = all | stopped(Full)

pub type Filled = added(Size) | full(Holdup)

// The ring took the first `accepted` bytes, and has no room for the rest.
pub data Full { accepted: Size, holdup: Holdup }

// Why the oldest byte is still in the ring. With `output`, everyone has cleared it, and it's only
// waiting for a call of `release`.
pub type Holdup = checker(Laggard) | output

// `document` is the one that the checker is stuck in, if any has begun.
pub data Laggard { checker: Checker, name: Text, cursor: Size, document: Document? = none }

Holdup is Shown {
  fn text(self) -> Text {
    match self {
      :checker(laggard) => {
        waiting = "waiting for {laggard.name} at byte {laggard.cursor}"
        if laggard.document is some(document) { "{waiting} in {document.name}" } else { waiting }
      }
      :output => "waiting for the output to be released"
    }
  }
}

// A call that's refused changes nothing.
pub type Refusal =
  | bad_window
  | no_checkers
  | input_has_begun
  | input_has_ended
  | already_cleared
  | not_written
  | empty_range
  | bad_count
  | in_two_documents

Refusal is Shown {
  fn text(self) -> Text {
    match self {
      :bad_window => "the window has to be at least 1, and at most the capacity"
      :no_checkers => "a checker has to be added before any input"
      :input_has_begun => "a checker or a first document can't be added once the input has begun"
      :input_has_ended => "the input has ended"
      :already_cleared => "the checker has already cleared that offset"
      :not_written => "the input hasn't reached that offset"
      :empty_range => "a mark has to end after it starts"
      :bad_count => "the reader's count doesn't fit the space that it was given"
      :in_two_documents => "a mark or an advance can't have bytes in two documents"
    }
  }
}
