// The first line of its document that each record has.

import ./rig { DiskFull, Rig, Seen, record_of, see, two_letters }

fn Rig.finish(edit self) -> List<Seen> {
  @buffer.end_input()
  @clear_up_to(@buffer.written())
  @release()
}

fn first_lines(seen: [Seen]) -> List<List<u8>> {
  seen.filter_map(event => if event is :record(it) { some(it.first_line) } else { none })
}

fn lunch() -> Rig {
  var it = Rig.new()
  it.add("a.txt", "Re: lunch\nAnn Lee will come")
  it.add("b.txt", "Noted")
  it.buffer.end_input()
  it.mark_name(10, 17)
  it.clear_up_to(32)
  it
}

fn Rig.lunch_redacted(self) -> List<Seen> {
  [
    :opening(0, "a.txt"),
    :piece("Re: lunch\n"),
    :piece("[NAME]"),
    :piece(" will come"),
    record_of(0, "a.txt", "Re: lunch", (0, 27), (0, 26), 1, [@by_names()]),
    :opening(1, "b.txt"),
    :piece("Noted"),
    record_of(1, "b.txt", "Noted", (27, 32), (26, 31)),
  ]
}

test "a record has its document's first line" {
  var it = lunch()
  expect it.release() == it.lunch_redacted()
}

// Returns all that's offered to an output that fails the first time at everything.
fn Rig.release_with_failures(edit self) -> List<Seen> {
  var offered = List<Seen>()
  while not @buffer.is_done() {
    @buffer.release_documents(event => {
      offered.push(see(event))
      if offered.size % 2 == 1 { fail DiskFull {} }
    }) catch _ {}
  }

  offered
}

test "a first line is the same however often the output fails" {
  var plain = lunch(), marked = two_letters()
  expect plain.release_with_failures() == plain.lunch_redacted().flat_map(it => [it, it])
  expect marked.release_with_failures() == marked.two_letters_redacted().flat_map(it => [it, it])
}

test "a piece that failed in a first line can come back longer, and is in the line once" {
  var it = Rig.new(checker_count: 1), offered = List<Seen>()
  it.add("a", "Hi\nAnn,bye")
  it.clear_up_to(1)
  expect it.buffer.release_documents(event => {
    offered.push(see(event))
    if event is :piece(_) { fail DiskFull {} }
  }) fails DiskFull {}

  expect offered == [:opening(0, "a"), :piece("H")]
  it.mark_name(3, 6)
  expect it.finish() == [
    :piece("Hi\n"),
    :piece("[NAME]"),
    :piece(",bye"),
    record_of(0, "a", "Hi", (0, 10), (0, 13), 1, [it.by_names()]),
  ]
}

test "a first line ends at either line break or with its document, and keeps its spaces" {
  var it = Rig.new()
  for text in ["Hi\r\nall", "", "\nlate", " a\tb ", "x"] { it.add("a", text) }
  expect first_lines(it.finish()) == ["Hi", "", "", " a\tb ", "x"]
}

test "a first line may be longer than the ring, and its first 60 bytes last as long as the record" {
  var it = Rig.new(capacity: 8, window: 2), seen = List<Seen>()
  for count in [7, 6] {
    it.buffer.begin_document("a")
    text = "0123456789".repeat(count) + "\nend"
    for bytes in text.bytes.chunks(3) {
      expect it.buffer.write(bytes) == :all
      it.clear_up_to(it.buffer.written())
      seen.append(it.release())
    }
  }

  seen.append(it.finish())
  line = "0123456789".repeat(6)
  expect it.buffer.is_done() and first_lines(seen) == [line.bytes, line.bytes]
}

test "a first line may end inside a character" {
  var it = Rig.new(capacity: 128)
  it.add("a", "a".repeat(59) + "é")
  expect first_lines(it.finish()) == [List.filled(59, u8('a')) + [0xC3]]
}

// Returns the first line of a document that has one mark. It has to be the same in a ring that
// holds the whole document, and in one that's released after each byte.
fn marked_line(text: Str, start: Int, end: Int, label: Str = "[NAME]") -> List<u8> {
  var whole = Rig.new(capacity: 128)
  whole.add("a", text)
  whole.buffer.mark(whole.names(), start, end, whole.buffer.add_label(label, 1))

  var slow = Rig.new(capacity: 2, window: 1)
  handle = slow.buffer.add_label(label, 1)
  slow.buffer.begin_document("a")
  for at in 0..text.size {
    expect slow.buffer.write(text.bytes[at..at + 1]) == :all
    if start <= at < end {
      slow.buffer.mark(slow.names(), max(start, at - 1), at + 1, handle)
    }

    slow.clear_up_to(at)
    _ = slow.release()
  }

  lines = first_lines(whole.finish())
  expect lines.size == 1 and first_lines(slow.finish()) == lines
  lines[0]
}

test "a first line never has a marked byte, but has its label" {
  expect marked_line("Ann Lee wrote\nthis", 0, 7) == "[NAME] wrote"
  expect marked_line("To Ann Lee", 3, 10, label: "") == "To "
  expect marked_line("x".repeat(100), 2, 90) == "xx[NAME]"
  expect marked_line("x".repeat(58) + "Ann Lee", 58, 65) == "x".repeat(58) + "[N"
}

test "a line break that's hidden still ends the first line" {
  expect marked_line("Dear Ann\nLee, hello", 5, 12) == "Dear [NAME]"
  expect marked_line("Re: lunch\nAnn Lee will come", 9, 17) == "Re: lunch"
  expect marked_line("\r\nAnn will come", 0, 5) == ""
}

test "labels never give a first line a line break, more than 60 bytes or more of its document" {
  expect marked_line("To Bo, hello", 3, 5, label: "[A\nB]") == "To [A"
  expect marked_line("Bo " + "x".repeat(57), 0, 2) == "[NAME] " + "x".repeat(53)
  expect marked_line("x".repeat(50) + "0123456789more", 0, 50) == "[NAME]0123456789"
}
