// Releases what's ready, as one text.
fn Buffer.drain(edit self) -> Text {
  var output = List<u8>()
  @release(piece => output.extend(piece.bytes))
  output.into_text_lossy()
}

test "bytes wait for the slowest checker" {
  var buffer = Buffer.new(16, window: 1, id: 1)
  fast = buffer.add_checker("fast")
  slow = buffer.add_checker("slow")
  expect buffer.write("dear sir") == :all
  buffer.advance(fast, 8)
  expect buffer.drain() == ""
  buffer.advance(slow, 4)
  expect buffer.drain() == "dear"

  buffer.end_input()
  buffer.advance(slow, 8)
  expect not buffer.is_done()
  expect buffer.drain() == " sir" and buffer.is_done()
}

test "a full ring stops the input and names the checker that holds it up, or else the output" {
  var buffer = Buffer.new(4, window: 1, id: 1)
  names = buffer.add_checker("names")
  accounts = buffer.add_checker("accounts")
  expect buffer.write("abc") == :all and buffer.holdup() is none
  buffer.advance(names, 3)

  holdup: Holdup = :checker(Laggard { checker: accounts, name: "accounts", cursor: 0 })
  expect buffer.write("def") == :stopped(Full { accepted: 1, holdup })
  expect buffer.write("ef") == :stopped(Full { accepted: 0, holdup })
  expect "{try buffer.holdup()}" == "waiting for accounts at byte 0"

  buffer.advance(accounts, 4)
  expect "{try buffer.holdup()}" == "waiting for the output to be released"
  expect buffer.drain() == "abc" and buffer.write("efg") == :all
  expect "{try buffer.holdup()}" == "waiting for names at byte 3"

  for checker in [names, accounts] { buffer.advance(checker, 7) }
  expect "{try buffer.holdup()}" == "waiting for the output to be released"
}

test "a checker sees a whole window across the seam, and is told where the input ends" {
  var buffer = Buffer.new(8, window: 4, id: 1)
  checker = buffer.add_checker("names")
  _ = buffer.write("signed A")
  buffer.advance(checker, 7)
  _ = buffer.drain()
  _ = buffer.write("nn Lee")
  buffer.end_input()
  expect buffer.view(checker) == View { bytes: "Ann ", start: 7, is_last: false }
  expect buffer.view_from(checker, 11) == View { bytes: "Lee", start: 11, is_last: true }
}

test "a cursor can't go back, or past the input" {
  var buffer = Buffer.new(8, window: 1, id: 1)
  checker = buffer.add_checker("names")
  _ = buffer.write("abcd")
  buffer.advance(checker, 2)
  expect buffer.advance(checker, each(1, -1, Int.min_value())) fails :already_cleared
  expect buffer.advance(checker, each(5, Int.max_value())) fails :not_written
  expect buffer.view_from(checker, 1) fails :already_cleared
  expect buffer.view_from(checker, 5) fails :not_written
  expect buffer.cursor(checker) == 2
}

test "checkers come first, then the input, and then its end" {
  var buffer = Buffer.new(8, window: 1, id: 1)
  expect buffer.write("a") fails :no_checkers
  _ = buffer.add_checker("names")
  expect buffer.write("a") == :all
  expect buffer.add_checker("late") fails :input_has_begun
  buffer.end_input()
  expect buffer.write("b") fails :input_has_ended
  expect buffer.written() == 1
}

test "each refusal says what was wrong" {
  (refusal, words) = each(
    (Refusal.bad_window, "the window has to be at least 1, and at most the capacity"),
    (Refusal.no_checkers, "a checker has to be added before any input"),
    (Refusal.input_has_ended, "the input has ended"),
    (Refusal.already_cleared, "the checker has already cleared that offset"),
    (Refusal.not_written, "the input hasn't reached that offset"),
    (Refusal.empty_range, "a mark has to end after it starts"),
    (Refusal.bad_count, "the reader's count doesn't fit the space that it was given"),
  )
  expect "{refusal}" == words
}

test "the window has to fit in the ring" {
  expect Buffer.new(each(0, -1), window: 1, id: 1) fails :bad_window
  expect Buffer.new(8, window: each(0, 9), id: 1) fails :bad_window
}

test "an empty input is done as soon as it ends" {
  var buffer = Buffer.new(1, window: 1, id: 1)
  checker = buffer.add_checker("names")
  expect not buffer.is_done()
  buffer.end_input()
  expect buffer.view(checker).is_last and buffer.drain() == "" and buffer.is_done()
}

// Redacts "0123456789" by marks of the form (start, end, label). A and B tie, and C outranks them.
fn redact(ranges: [(Int, Int, Str)]) -> Text {
  var buffer = Buffer.new(10, window: 1, id: 1)
  checker = buffer.add_checker("only")
  var by_text = Map<Text, Label>()
  for (text, priority) in [("A", 1), ("B", 1), ("C", 2), ("", 0)] {
    by_text[text] = buffer.add_label(text, priority)
  }

  _ = buffer.write("0123456789")
  for (start, end, text) in ranges { buffer.mark(checker, start, end, by_text[text]) }
  buffer.advance(checker, 10)
  buffer.drain()
}

test "a marked range is replaced by its label" {
  expect redact([(2, 5, "A")]) == "01A56789"
  expect redact([(9, 10, "B"), (0, 1, "A")]) == "A12345678B"
  expect redact([(0, 10, "")]) == ""
}

test "overlapping marks become one, with the label of the highest priority" {
  expect redact([(1, 4, "A"), (3, 6, "C")]) == "0C6789"
  expect redact([(1, 8, "A"), (3, 4, "C")]) == "0C89"
  expect redact([(1, 3, "C"), (5, 8, "B"), (2, 6, "A")]) == "0C89"
}

test "a tie goes to the label that was added first" {
  expect redact([(1, 4, "A"), (3, 6, "B")]) == "0A6789"
  expect redact([(1, 4, "B"), (3, 6, "A")]) == "0A6789"
}

test "marks that only touch keep their own labels" {
  expect redact([(1, 3, "A"), (3, 5, "C")]) == "0AC56789"
}

test "marks that only touch stay two redactions, even with the same label" {
  var buffer = Buffer.new(16, window: 4, id: 1)
  names = buffer.add_checker("names")
  name = buffer.add_label("[NAME]", priority: 1)
  _ = buffer.write("AnnLee")
  buffer.mark(names, 0, 3, name)
  buffer.mark(names, 3, 6, name)
  buffer.advance(names, 6)
  expect buffer.drain() == "[NAME][NAME]" and buffer.map.replacements.size == 2
}

test "a label waits while a slower checker could still outrank it" {
  var buffer = Buffer.new(32, window: 1, id: 1)
  names = buffer.add_checker("names")
  emails = buffer.add_checker("emails")
  name = buffer.add_label("[NAME]", priority: 1)
  email = buffer.add_label("[EMAIL]", priority: 2)
  _ = buffer.write("to Ann Lee@x.org.")
  buffer.mark(names, 3, 10, name)
  buffer.advance(names, 17)
  buffer.advance(emails, 7)
  expect buffer.drain() == "to " and buffer.released() == 7

  buffer.mark(emails, 7, 16, email)
  buffer.advance(emails, 17)
  expect buffer.drain() == "[EMAIL]."
}

test "a hidden range can be longer than the ring" {
  var buffer = Buffer.new(4, window: 2, id: 1)
  checker = buffer.add_checker("privilege")
  label = buffer.add_label("[PRIVILEGED]", priority: 0)
  for _ in 0..100 {
    _ = buffer.write("xxx")
    buffer.mark(checker, buffer.cursor(checker), buffer.written(), label)
    buffer.advance(checker, buffer.written() - 1)
    expect buffer.drain() == ""
  }

  _ = buffer.write("end")
  buffer.advance(checker, 303)
  expect buffer.drain() == "[PRIVILEGED]end"
}

test "a mark is refused if it's empty, already cleared or not yet written" {
  var buffer = Buffer.new(8, window: 1, id: 1)
  checker = buffer.add_checker("names")
  label = buffer.add_label("X", priority: 0)
  _ = buffer.write("abcd")
  buffer.advance(checker, 2)
  expect buffer.mark(checker, 3, each(3, 2), label) fails :empty_range
  expect buffer.mark(checker, each(1, Int.min_value()), 3, label) fails :already_cleared
  expect buffer.mark(checker, 2, each(5, Int.max_value()), label) fails :not_written
  buffer.advance(checker, 4)
  expect buffer.drain() == "abcd"
}

data DiskFull {}

test "the next release begins where the output failed" {
  var buffer = Buffer.new(8, window: 1, id: 1)
  checker = buffer.add_checker("names")
  _ = buffer.write("a secret")
  buffer.mark(checker, 2, 8, buffer.add_label("X", priority: 0))
  buffer.advance(checker, 8)
  buffer.end_input()

  expect buffer.release(_ => fail DiskFull {}) fails DiskFull {}
  expect buffer.released() == 0
  expect buffer.release(piece => if piece.label is not none { fail DiskFull {} }) fails DiskFull {}
  expect buffer.released() == 2 and not buffer.is_done()
  expect buffer.drain() == "X" and buffer.is_done()
}

test "a piece that failed isn't taken, and can come back longer" {
  var buffer = Buffer.new(32, window: 4, id: 1), offered = List<Text>()
  checker = buffer.add_checker("names")
  _ = buffer.write("abcdefgh")
  buffer.advance(checker, 3)
  expect buffer.release(piece => {
    offered.push(piece.bytes.utf8_lossy())
    fail DiskFull {}
  }) fails DiskFull {}

  expect offered == ["abc"] and buffer.released() == 0
  buffer.advance(checker, 8)
  buffer.release(piece => offered.push(piece.bytes.utf8_lossy()))
  expect offered == ["abc", "abcdefgh"]
}

test "an output that fails in the middle of a batch loses and repeats nothing" {
  var buffer = Buffer.new(12, window: 1, id: 1)
  checker = buffer.add_checker("digits")
  label = buffer.add_label("X", priority: 0)
  _ = buffer.write("a1b2c3d4e5f6")
  for start in 1..12 by 2 { buffer.mark(checker, start, start + 1, label) }
  buffer.advance(checker, 12)

  accepted = each(0..12)
  var output = List<u8>()
  expect buffer.release(piece => {
    if output.size == accepted { fail DiskFull {} }
    output.extend(piece.bytes)
  }) fails DiskFull {}

  expect buffer.released() == accepted and buffer.map.new_span.end == accepted
  expect output.utf8_lossy() + buffer.drain() == "aXbXcXdXeXfX"
  expect buffer.map.replacements.map(it => it.new_span.start) == [1, 3, 5, 7, 9, 11]
}

test "the map leads from old offsets to new ones, and back" {
  var buffer = Buffer.new(32, window: 1, id: 1)
  checker = buffer.add_checker("names")
  name = buffer.add_label("[NAME]", priority: 0)
  _ = buffer.write("ask Ann (draft) now")
  buffer.mark(checker, 4, 7, name)
  buffer.mark(checker, 8, 16, buffer.add_label("", priority: 0))
  buffer.advance(checker, 19)
  expect buffer.drain() == "ask [NAME] now"

  map = buffer.map
  ann = Replacement {
    old_span: Span { start: 4, end: 7 },
    new_span: Span { start: 4, end: 10 },
    label: name,
  }

  expect map.to_new(3) == :kept(3) and map.to_old(3) == :kept(3)
  expect map.to_new(each(4, 6)) == :replaced(ann) and map.to_old(each(4, 9)) == :replaced(ann)
  expect map.to_new(7) == :kept(10) and map.to_old(10) == :kept(7)
  expect map.to_new(8) is some(:replaced(draft)) and draft.new_span == Span { start: 11, end: 11 }
  expect map.to_new(16) == :kept(11) and map.to_old(11) == :kept(16)
  expect map.to_new(each(-1, 19)) is none and map.to_old(each(-1, 14)) is none
}

test "the lowest id and the highest give the same output and map" {
  var buffer = Buffer.new(16, window: 4, id: each(u32(0), 4_294_967_295))
  names = buffer.add_checker("names")
  name = buffer.add_label("[NAME]", priority: 1)
  _ = buffer.write("Ann Lee")
  buffer.end_input()
  buffer.mark(names, 0, 3, name)
  buffer.advance(names, 7)
  expect buffer.drain() == "[NAME] Lee" and buffer.map.to_new(4) == :kept(7)
}

test "each map that's taken begins where the last one ended" {
  var buffer = Buffer.new(32, window: 1, id: 1)
  checker = buffer.add_checker("names")
  _ = buffer.write("to Ann Lee.")
  buffer.mark(checker, 3, 10, buffer.add_label("X", priority: 0))
  buffer.advance(checker, 6)
  expect buffer.drain() == "to "
  first = buffer.take_map()
  expect first.old_span == Span { start: 0, end: 3 } and first.to_new(3) is none

  buffer.advance(checker, 11)
  expect buffer.drain() == "X."
  second = buffer.take_map()
  expect second.old_span == Span { start: 3, end: 11 }
  expect second.new_span == Span { start: 3, end: 5 }
  expect second.to_new(2) is none and second.to_new(10) == :kept(4)
  expect buffer.map.replacements.is_empty()
}

// Offers `bytes` to the buffer as a reader would.
fn Buffer.read_from(edit self, bytes: [u8]) -> Filled {
  @fill((edit space) => {
    count = min(space.size, bytes.size)
    space[..count].copy_from(bytes[..count])
    count
  })
}

test "a reader fills the ring in place, until it's full" {
  var buffer = Buffer.new(4, window: 1, id: 1)
  expect buffer.read_from("abc") fails Refusal.no_checkers
  checker = buffer.add_checker("names")
  expect buffer.read_from("abc") == :added(3) and buffer.read_from("def") == :added(1)
  expect buffer.fill(_ => panic("there is no space to offer")) is :full(:checker(_))
  buffer.advance(checker, 4)
  expect buffer.drain() == "abcd"
  buffer.end_input()
  expect buffer.read_from("e") fails Refusal.input_has_ended
}

test "a reader that fails or miscounts adds nothing" {
  var buffer = Buffer.new(4, window: 1, id: 1)
  _ = buffer.add_checker("names")
  count = each(-1, 5)
  expect buffer.fill(_ => count) fails Refusal.bad_count
  expect buffer.fill(_ => fail DiskFull {}) fails DiskFull {}
  expect buffer.written() == 0
}

test "hidden bytes don't come back through space that a reader left unfilled" {
  var buffer = Buffer.new(6, window: 1, id: 1)
  checker = buffer.add_checker("names")
  _ = buffer.write("dear")
  buffer.advance(checker, 4)
  _ = buffer.drain()
  _ = buffer.write("Anna")
  buffer.mark(checker, 4, 8, buffer.add_label("X", priority: 0))
  buffer.advance(checker, 8)
  expect buffer.drain() == "X"

  expect buffer.fill(space => space.size) == :added(4)
  expect buffer.fill(space => space.size) == :added(2)
  buffer.advance(checker, 14)
  expect buffer.drain() == "ar\0\0\0\0"
}
