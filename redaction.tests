// Releases what's ready, as one text.
fn Buffer.drain(edit self) -> Text {
  var output = List<u8>()
  @release(bytes => output.extend(bytes))
  output.into_text_lossy()
}

test "bytes wait for the slowest checker" {
  var buffer = Buffer.new(16, window: 1)
  fast = buffer.add_checker("fast")
  slow = buffer.add_checker("slow")
  expect buffer.write("dear sir") == :all
  buffer.advance(fast, 8)
  expect buffer.drain() == ""
  buffer.advance(slow, 4)
  expect buffer.drain() == "dear"

  buffer.end_input()
  buffer.advance(slow, 8)
  expect not buffer.is_done()
  expect buffer.drain() == " sir" and buffer.is_done()
}

test "a full ring stops the input and names the checker that holds it up" {
  var buffer = Buffer.new(4, window: 1)
  names = buffer.add_checker("names")
  accounts = buffer.add_checker("accounts")
  expect buffer.write("abc") == :all and buffer.holdup() is none
  buffer.advance(names, 3)

  holdup: Holdup = :checker(Laggard { checker: accounts, name: "accounts", cursor: 0 })
  expect buffer.write("def") == :stopped(Full { accepted: 1, holdup })
  expect buffer.write("ef") == :stopped(Full { accepted: 0, holdup })
  expect "{try buffer.holdup()}" == "waiting for accounts at byte 0"

  buffer.advance(accounts, 4)
  expect "{try buffer.holdup()}" == "waiting for the output to be released"
  expect buffer.drain() == "abc" and buffer.write("efg") == :all
  expect "{try buffer.holdup()}" == "waiting for names at byte 3"
}

test "a checker sees a whole window across the seam, and is told where the document ends" {
  var buffer = Buffer.new(8, window: 4)
  checker = buffer.add_checker("names")
  _ = buffer.write("signed A")
  buffer.advance(checker, 7)
  _ = buffer.drain()
  _ = buffer.write("nn Lee")
  buffer.end_input()
  expect buffer.view(checker) == View { bytes: "Ann ", start: 7, is_last: false }
  expect buffer.view_from(checker, 11) == View { bytes: "Lee", start: 11, is_last: true }
}

test "a cursor can't go back, or past the input" {
  var buffer = Buffer.new(8, window: 1)
  checker = buffer.add_checker("names")
  _ = buffer.write("abcd")
  buffer.advance(checker, 2)
  expect buffer.advance(checker, each(1, -1, Int.min_value())) fails :already_cleared
  expect buffer.advance(checker, each(5, Int.max_value())) fails :not_written
  expect buffer.view_from(checker, 1) fails :already_cleared
  expect buffer.view_from(checker, 5) fails :not_written
  expect buffer.cursor(checker) == 2
}

test "checkers come first, then the input, and then its end" {
  var buffer = Buffer.new(8, window: 1)
  expect buffer.write("a") fails :no_checkers
  _ = buffer.add_checker("names")
  expect buffer.write("a") == :all
  expect buffer.add_checker("late") fails :input_has_begun
  buffer.end_input()
  expect buffer.write("b") fails :input_has_ended
  expect buffer.written() == 1
}

test "the window has to fit in the ring" {
  expect Buffer.new(each(0, -1), window: 1) fails :bad_window
  expect Buffer.new(8, window: each(0, 9)) fails :bad_window
}

test "an empty document is done as soon as it ends" {
  var buffer = Buffer.new(1, window: 1)
  checker = buffer.add_checker("names")
  expect not buffer.is_done()
  buffer.end_input()
  expect buffer.view(checker).is_last and buffer.drain() == "" and buffer.is_done()
}
