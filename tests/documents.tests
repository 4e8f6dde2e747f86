// Many documents in one export, each with its own opening and record.

import redaction { Buffer, Checker, Document, Event, Ground, Label, Record, Span }
import sim
import tasks

type Export { buffer: Buffer, names: Checker, streets: Checker, name: Label, street: Label }

// An event that owns its text.
type Seen = opening(Size, Text) | piece(Text) | record(Record)

data DiskFull {}

fn Export.new(capacity: Int = 32, window: Int = 4) -> Export {
  var buffer = Buffer.new(capacity, window, id: 1)
  (names, streets) = (buffer.add_checker("names"), buffer.add_checker("streets"))
  (name, street) = (buffer.add_label("[NAME]", 1), buffer.add_label("[STREET]", 2))
  Export { buffer, names, streets, name, street }
}

fn Export.add(edit self, name: Str, text: Str) {
  @buffer.begin_document(name)
  expect @buffer.write(text) == :all
}

fn Export.mark_name(edit self, start: Int, end: Int) { @buffer.mark(@names, start, end, @name) }

fn Export.mark_street(edit self, start: Int, end: Int) {
  @buffer.mark(@streets, start, end, @street)
}

fn Export.by_names(self) -> Ground { Ground { checker: @names, label: @name } }

fn Export.by_streets(self) -> Ground { Ground { checker: @streets, label: @street } }

fn Export.advance_both(edit self, offset: Int) {
  for checker in [@names, @streets] { @buffer.advance_across_documents(checker, offset) }
}

// Returns a view's text and document, and whether that document and the input end there.
fn Export.view_from(self, offset: Int) -> (Text, Size, Bool, Bool) {
  view = @buffer.view_from(@names, offset)
  document = view.document else panic("a document has begun")
  (view.bytes.utf8_lossy(), document, view.is_last, view.ends_input())
}

fn Export.release(edit self) -> List<Seen> {
  var seen = List<Seen>()
  @buffer.release_documents(event => seen.push(see(event)))
  seen
}

fn see(event: Event) -> Seen {
  match event {
    :opening(document) => :opening(document.number, document.name)
    :piece(piece) => :piece(piece.bytes.utf8_lossy())
    :record(record) => :record(record)
  }
}

fn record_of(
  number: Size,
  name: Str,
  line: [u8],
  from: (Size, Size),
  to: (Size, Size),
  label_count: Size = 0,
  take grounds: List<Ground> = [],
) -> Seen {
  (old_span, new_span) = (Span { start: from.0, end: from.1 }, Span { start: to.0, end: to.1 })
  :record(Record { number, name, first_line: line, old_span, new_span, label_count, grounds })
}

fn two_letters() -> Export {
  var it = Export.new()
  it.add("a.txt", "At Ann Lee Row")
  it.add("b.txt", "Bo left")
  it.buffer.end_input()
  it.mark_street(7, 14)
  it.mark_name(14, 16)
  for _ in 0..2 { it.mark_name(3, 10) }
  it.advance_both(21)
  it
}

fn Export.two_letters_redacted(self) -> List<Seen> {
  [
    :opening(0, "a.txt"),
    :piece("At "),
    :piece("[STREET]"),
    record_of(0, "a.txt", "At [STREET]", (0, 14), (0, 11), 1, [@by_names(), @by_streets()]),
    :opening(1, "b.txt"),
    :piece("[NAME]"),
    :piece(" left"),
    record_of(1, "b.txt", "[NAME] left", (14, 21), (11, 22), 1, [@by_names()]),
  ]
}

test "each document comes out between its opening and its record" {
  var it = two_letters()
  expect it.release() == it.two_letters_redacted()
  expect it.buffer.is_done() and it.buffer.map.to_new(17) == :kept(18)
  expect it.release() == []
}

test "whatever the output fails at comes first next time, and taking the map changes no record" {
  var it = two_letters(), seen = List<Seen>()
  for failures in 0..8 {
    expect it.buffer.release_documents(event => {
      if seen.size == failures { fail DiskFull {} }
      seen.push(see(event))
    }) fails DiskFull {}

    _ = it.buffer.take_map()
    expect not it.buffer.is_done()
  }

  expect seen + it.release() == it.two_letters_redacted() and it.buffer.is_done()
}

test "a view stops at the end of its document, and says separately whether the input ends" {
  var it = Export.new()
  it.add("a", "Hi Ann")
  expect it.view_from(4) == ("nn", 0, false, false)
  it.add("b", " Lee")
  expect it.view_from(4) == ("nn", 0, true, false)
  expect it.view_from(6) == (" Lee", 1, false, false)
  it.buffer.end_input()
  expect it.view_from(4) == ("nn", 0, true, false)
  expect it.view_from(6) == (" Lee", 1, true, true)

  it.advance_both(10)
  _ = it.release()
  expect it.buffer.is_done() and it.view_from(10) == ("", 1, true, true)
}

test "the input ends at its last byte, even if an empty document follows" {
  var it = Export.new()
  it.add("a", "x")
  it.add("b", "")
  expect it.view_from(0) == ("x", 0, true, false) and it.view_from(1) == ("", 1, false, false)
  it.buffer.end_input()
  expect it.view_from(0) == ("x", 0, true, true) and it.view_from(1) == ("", 1, true, true)
}

test "a full ring names the document that its checker is stuck in, and lets another begin" {
  var it = Export.new(capacity: 8, window: 2)
  it.add("a", "abcde")
  it.add("b", "fgh")
  it.buffer.advance_across_documents(it.names, 8)
  it.buffer.advance(it.streets, 5)
  expect it.release() == [
    :opening(0, "a"),
    :piece("abcde"),
    record_of(0, "a", "abcde", (0, 5), (0, 5)),
    :opening(1, "b"),
  ]

  :stopped(full) = it.buffer.write("ijklmnop") else panic("it can't all fit")
  expect full.accepted == 5 and "{full.holdup}" == "waiting for streets at byte 5 in b"
  expect full.holdup is :checker(laggard) and laggard.document == Document { number: 1, name: "b" }

  expect it.buffer.begin_document("c") == 2
  it.buffer.end_input()
  it.advance_both(13)
  expect it.release().last() == record_of(2, "c", "", (13, 13), (13, 13))
}

test "a mark can't have bytes in two documents, but the other reasons come first" {
  var it = Export.new()
  it.add("a", "Hi Ann")
  it.add("b", " Lee")
  it.buffer.end_input()
  expect it.mark_street(3, 10) fails :in_two_documents
  expect it.mark_street(5, 7) fails :in_two_documents
  expect it.mark_street(3, 11) fails :not_written
  expect it.mark_street(10, 3) fails :empty_range
  it.mark_name(3, 6)
  it.mark_name(6, 10)
  it.advance_both(10)
  expect it.mark_street(3, 10) fails :already_cleared
  expect it.release() == [
    :opening(0, "a"),
    :piece("Hi "),
    :piece("[NAME]"),
    record_of(0, "a", "Hi [NAME]", (0, 6), (0, 9), 1, [it.by_names()]),
    :opening(1, "b"),
    :piece("[NAME]"),
    record_of(1, "b", "[NAME]", (6, 10), (9, 15), 1, [it.by_names()]),
  ]
}

test "grounds are in the order that their checkers and then their labels were added" {
  var it = Export.new()
  it.buffer.begin_document("a")
  accounts = it.buffer.add_checker("accounts")
  expect it.buffer.write("x") == :all
  account = it.buffer.add_label("", priority: 3)
  grounds = [it.names, it.streets, accounts].flat_map(checker => {
    [it.name, it.street, account].map(label => Ground { checker, label })
  })

  for ground in reverse grounds { it.buffer.mark(ground.checker, 0, 1, ground.label) }
  it.buffer.end_input()
  it.advance_both(1)
  it.buffer.advance(accounts, 1)
  expect it.release().last() == record_of(0, "a", "", (0, 1), (0, 0), 1, grounds)
}

test "a document may be empty, and its name may be empty or repeat" {
  var it = Export.new()
  expect it.buffer.begin_document("a") == 0
  it.add("a", "x")
  expect it.buffer.begin_document("") == 2
  it.buffer.end_input()
  expect it.release() == [:opening(0, "a"), record_of(0, "a", "", (0, 0), (0, 0)), :opening(1, "a")]
  it.advance_both(1)
  expect it.release() == [
    :piece("x"),
    record_of(1, "a", "x", (0, 1), (0, 1)),
    :opening(2, ""),
    record_of(2, "", "", (1, 1), (1, 1)),
  ]
}

test "a document may be longer than the ring, and its record waits for no further advance" {
  var it = Export.new(capacity: 4, window: 1)
  it.add("a", "abcd")
  it.mark_name(0, 1)
  it.mark_street(0, 4)
  it.advance_both(3)
  expect it.release() == [:opening(0, "a")]
  expect it.buffer.write("efg") == :all
  it.mark_street(3, 7)
  it.advance_both(7)
  expect it.release() == [:piece("[STREET]")]
  it.buffer.begin_document("b")
  expect it.release() == [
    record_of(0, "a", "[STREET]", (0, 7), (0, 8), 1, [it.by_names(), it.by_streets()]),
    :opening(1, "b"),
  ]
}

test "a document is refused wherever input is, and the first has to come before any" {
  var bare = Buffer.new(32, window: 4, id: 2)
  expect bare.begin_document("a") fails :no_checkers

  var it = Export.new()
  expect it.buffer.write("x") == :all
  expect it.buffer.begin_document("a") fails :input_has_begun
  it.buffer.end_input()
  expect it.buffer.begin_document("a") fails :input_has_ended
  it.advance_both(1)
  expect it.release() == [:piece("x")] and it.buffer.is_done()
}

test "a late checker and a late first document are refused in the same words" {
  var it = Export.new(), reasons = List<Text>()
  expect it.buffer.write("x") == :all
  _ = it.buffer.begin_document("a") catch refusal { reasons.push("{refusal}") }
  _ = it.buffer.add_checker("late") catch refusal { reasons.push("{refusal}") }
  reason = "a checker or a first document can't be added once the input has begun"
  expect reasons == [reason, reason]
}

test "a release that has no place for records can't run documents together" {
  sim.allow_panics(1)
  expect tasks.isolated(() => {
    var it = two_letters()
    it.buffer.release(_ => fail DiskFull {})
  }) fails tasks.StopReport { .. }
}

fn Export.finish(edit self) -> List<Seen> {
  @buffer.end_input()
  @advance_both(@buffer.written())
  @release()
}

fn first_lines(seen: [Seen]) -> List<List<u8>> {
  seen.filter_map(event => if event is :record(it) { some(it.first_line) } else { none })
}

fn lunch() -> Export {
  var it = Export.new()
  it.add("a.txt", "Re: lunch\nAnn Lee will come")
  it.add("b.txt", "Noted")
  it.buffer.end_input()
  it.mark_name(10, 17)
  it.advance_both(32)
  it
}

fn Export.lunch_redacted(self) -> List<Seen> {
  [
    :opening(0, "a.txt"),
    :piece("Re: lunch\n"),
    :piece("[NAME]"),
    :piece(" will come"),
    record_of(0, "a.txt", "Re: lunch", (0, 27), (0, 26), 1, [@by_names()]),
    :opening(1, "b.txt"),
    :piece("Noted"),
    record_of(1, "b.txt", "Noted", (27, 32), (26, 31)),
  ]
}

test "a record has its document's first line" {
  var it = lunch()
  expect it.release() == it.lunch_redacted()
}

// Returns all that's offered to an output that fails the first time at everything.
fn Export.release_with_failures(edit self) -> List<Seen> {
  var offered = List<Seen>()
  while not @buffer.is_done() {
    @buffer.release_documents(event => {
      offered.push(see(event))
      if offered.size % 2 == 1 { fail DiskFull {} }
    }) catch _ {}
  }

  offered
}

test "a first line is the same however often the output fails" {
  var plain = lunch(), marked = two_letters()
  expect plain.release_with_failures() == plain.lunch_redacted().flat_map(it => [it, it])
  expect marked.release_with_failures() == marked.two_letters_redacted().flat_map(it => [it, it])
}

test "a first line ends at either line break or with its document, and keeps its spaces" {
  var it = Export.new()
  for text in ["Hi\r\nall", "", "\nlate", " a\tb ", "x"] { it.add("a", text) }
  expect first_lines(it.finish()) == ["Hi", "", "", " a\tb ", "x"]
}

test "a first line may be longer than the ring, and its first 60 bytes last as long as the record" {
  var it = Export.new(capacity: 8, window: 2), seen = List<Seen>()
  for count in [7, 6] {
    it.buffer.begin_document("a")
    text = "0123456789".repeat(count) + "\nend"
    for bytes in text.bytes.chunks(3) {
      expect it.buffer.write(bytes) == :all
      it.advance_both(it.buffer.written())
      seen.append(it.release())
    }
  }

  seen.append(it.finish())
  line = "0123456789".repeat(6)
  expect it.buffer.is_done() and first_lines(seen) == [line.bytes, line.bytes]
}

test "a first line may end inside a character" {
  var it = Export.new(capacity: 128)
  it.add("a", "a".repeat(59) + "é")
  expect first_lines(it.finish()) == [List.filled(59, u8('a')) + [0xC3]]
}

// Returns the first line of a document that has one mark. It has to be the same in a ring that
// holds the whole document, and in one that's released after each byte.
fn marked_line(text: Str, start: Int, end: Int, label: Str = "[NAME]") -> List<u8> {
  var whole = Export.new(capacity: 128)
  whole.add("a", text)
  whole.buffer.mark(whole.names, start, end, whole.buffer.add_label(label, 1))

  var slow = Export.new(capacity: 2, window: 1)
  handle = slow.buffer.add_label(label, 1)
  slow.buffer.begin_document("a")
  for at in 0..text.size {
    expect slow.buffer.write(text.bytes[at..at + 1]) == :all
    if start <= at < end {
      slow.buffer.mark(slow.names, max(start, at - 1), at + 1, handle)
    }

    slow.advance_both(at)
    _ = slow.release()
  }

  lines = first_lines(whole.finish())
  expect lines.size == 1 and first_lines(slow.finish()) == lines
  lines[0]
}

test "a first line never has a marked byte, but has its label" {
  expect marked_line("Ann Lee wrote\nthis", 0, 7) == "[NAME] wrote"
  expect marked_line("To Ann Lee", 3, 10, label: "") == "To "
  expect marked_line("x".repeat(100), 2, 90) == "xx[NAME]"
  expect marked_line("x".repeat(58) + "Ann Lee", 58, 65) == "x".repeat(58) + "[N"
}

test "a line break that's hidden still ends the first line" {
  expect marked_line("Dear Ann\nLee, hello", 5, 12) == "Dear [NAME]"
  expect marked_line("Re: lunch\nAnn Lee will come", 9, 17) == "Re: lunch"
  expect marked_line("\r\nAnn will come", 0, 5) == ""
}

test "labels never give a first line a line break, more than 60 bytes or more of its document" {
  expect marked_line("To Bo, hello", 3, 5, label: "[A\nB]") == "To [A"
  expect marked_line("Bo " + "x".repeat(57), 0, 2) == "[NAME] " + "x".repeat(53)
  expect marked_line("x".repeat(50) + "0123456789more", 0, 50) == "[NAME]0123456789"
}
