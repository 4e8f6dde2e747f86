// The buffer that the tests of documents, advances and first lines share, and its helpers.

import redaction { Buffer, Checker, Event, Ground, Label, Record, Span }

// The checkers are `names` and, if there are two, `streets`. Each has its label.
pub data Rig { buffer: Buffer, checkers: List<Checker>, name: Label, street: Label }

// An event that owns its text.
pub type Seen = opening(Size, Text) | piece(Text) | record(Record)

pub data DiskFull {}

pub fn Rig.new(capacity: Int = 32, window: Int = 4, checker_count: Size = 2) -> Rig {
  var buffer = Buffer.new(capacity, window, id: 1)
  checkers = ["names", "streets"][..checker_count].map(name => buffer.add_checker(name))
  (name, street) = (buffer.add_label("[NAME]", 1), buffer.add_label("[STREET]", 2))
  Rig { buffer, checkers, name, street }
}

pub fn Rig.names(self) -> Checker { @checkers[0] }

pub fn Rig.streets(self) -> Checker { @checkers[1] }

pub fn Rig.by_names(self) -> Ground { Ground { checker: @names(), label: @name } }

pub fn Rig.by_streets(self) -> Ground { Ground { checker: @streets(), label: @street } }

pub fn Rig.add(edit self, name: Str, text: Str) {
  @buffer.begin_document(name)
  expect @buffer.write(text) == :all
}

pub fn Rig.mark_name(edit self, start: Int, end: Int) { @buffer.mark(@names(), start, end, @name) }

pub fn Rig.mark_street(edit self, start: Int, end: Int) {
  @buffer.mark(@streets(), start, end, @street)
}

// Advances every checker, past any number of documents.
pub fn Rig.clear_up_to(edit self, offset: Int) {
  for checker in @checkers { @buffer.advance_across_documents(checker, offset) }
}

pub fn Rig.release(edit self) -> List<Seen> {
  var seen = List<Seen>()
  @buffer.release_documents(event => seen.push(see(event)))
  seen
}

pub fn see(event: Event) -> Seen {
  match event {
    :opening(document) => :opening(document.number, document.name)
    :piece(piece) => :piece(piece.bytes.utf8_lossy())
    :record(record) => :record(record)
  }
}

pub fn record_of(
  number: Size,
  name: Str,
  line: [u8],
  from: (Size, Size),
  to: (Size, Size),
  label_count: Size = 0,
  take grounds: List<Ground> = [],
) -> Seen {
  (old_span, new_span) = (Span { start: from.0, end: from.1 }, Span { start: to.0, end: to.1 })
  :record(Record { number, name, first_line: line, old_span, new_span, label_count, grounds })
}

pub fn two_letters() -> Rig {
  var it = Rig.new()
  it.add("a.txt", "At Ann Lee Row")
  it.add("b.txt", "Bo left")
  it.buffer.end_input()
  it.mark_street(7, 14)
  it.mark_name(14, 16)
  for _ in 0..2 { it.mark_name(3, 10) }
  it.clear_up_to(21)
  it
}

pub fn Rig.two_letters_redacted(self) -> List<Seen> {
  [
    :opening(0, "a.txt"),
    :piece("At "),
    :piece("[STREET]"),
    record_of(0, "a.txt", "At [STREET]", (0, 14), (0, 11), 1, [@by_names(), @by_streets()]),
    :opening(1, "b.txt"),
    :piece("[NAME]"),
    :piece(" left"),
    record_of(1, "b.txt", "[NAME] left", (14, 21), (11, 22), 1, [@by_names()]),
  ]
}
