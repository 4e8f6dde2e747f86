// Among documents, an advance clears bytes of just one, so that none gets out unread.

import redaction { Buffer, Checker, Label }
import ./rig { Rig, Seen }

// Returns a rig that has one checker, and a document for each text.
fn rig_with(texts: [Str], capacity: Int = 32) -> Rig {
  var it = Rig.new(capacity, checker_count: 1)
  for text in texts { it.add("a", text) }
  it
}

fn Rig.advance(edit self, offset: Int) { @buffer.advance(@names(), offset) }

// Writes each opening as `<number>`, and each record as `</number>`.
fn outline(seen: [Seen]) -> Text {
  texts = seen.map(event => match event {
    :opening(number, _) => "<{number}>"
    :piece(text) => text
    :record(record) => "</{record.number}>"
  })

  texts.join("")
}

test "an advance can't clear bytes of two documents, but the other reasons come first" {
  var it = rig_with(["Thanks", "Ann wrote"])
  it.buffer.end_input()
  expect it.advance(15) fails :in_two_documents
  expect it.advance(7) fails :in_two_documents
  expect it.advance(16) fails :not_written
  expect it.buffer.cursor(it.names()) == 0 and outline(it.release()) == "<0>"

  it.advance(6)
  it.mark_name(6, 9)
  it.advance(15)
  expect it.advance(0) fails :already_cleared
  expect outline(it.release()) == "Thanks</0><1>[NAME] wrote</1>"
}

test "a mark and an advance are refused in the same words" {
  var it = rig_with(["Thanks", "Ann wrote"]), reasons = List<Text>()
  it.mark_name(5, 7) catch refusal { reasons.push("{refusal}") }
  it.advance(7) catch refusal { reasons.push("{refusal}") }
  reason = "a mark or an advance can't have bytes in two documents"
  expect reasons == [reason, reason]
}

test "a caller can ask to pass many documents" {
  var it = rig_with(["Thanks", "Ann wrote"])
  it.buffer.end_input()
  it.mark_name(6, 9)
  it.buffer.advance_across_documents(it.names(), 15)
  expect outline(it.release()) == "<0>Thanks</0><1>[NAME] wrote</1>"
}

test "with no documents, an advance may pass all of the input" {
  var it = rig_with([])
  expect it.buffer.write("ThanksAnn wrote") == :all
  it.buffer.end_input()
  it.advance(15)
  expect outline(it.release()) == "ThanksAnn wrote"
}

test "an advance passes empty documents" {
  var it = rig_with(["", "ab", "", "", "cd", ""])
  it.buffer.end_input()
  it.advance(1)
  expect it.advance(3) fails :in_two_documents
  for offset in [2, 2, 4] { it.advance(offset) }
  expect outline(it.release()) == "<0></0><1>ab</1><2></2><3></3><4>cd</4><5></5>"
    and it.buffer.is_done()
}

test "a checker that reads ahead can't clear a document whose end it missed" {
  var it = rig_with(["Offer 40k (private)"], capacity: 64)
  before = it.buffer.view_from(it.names(), 19)
  expect before.bytes == "" and before.document == 0 and not before.is_last

  it.add("a", "Thanks\n")
  after = it.buffer.view_from(it.names(), 19)
  expect after.bytes == "Thanks\n" and after.document == 1
  expect it.advance(26) fails :in_two_documents
  expect outline(it.release()) == "<0>"

  it.mark_name(0, 19)
  for offset in [19, 26] { it.advance(offset) }
  it.buffer.end_input()
  expect outline(it.release()) == "[NAME]</0><1>Thanks\n</1>"
}

// This is README.md's example, so keep the two alike.
// Hides each line that ends in "(private)". `line` is what it has read beyond its cursor.
type LineChecker { checker: Checker, label: Label, line: List<u8> = [], document: Size? = none }

fn LineChecker.take_turn(edit self, edit buffer: Buffer) {
  loop {
    view = buffer.view_from(@checker, buffer.cursor(@checker) + @line.size)
    if view.document != @document {
      // The last document ended where the reading stopped, though no view may have said so.
      @document = view.document
      @end_line(edit buffer)
      continue
    }

    size = view.bytes.find('\n').map(at => at + 1) else view.bytes.size
    @line.extend(view.bytes[..size])
    if view.is_last or @line.ends_with("\n") { @end_line(edit buffer) }
    if size == 0 { return }
  }
}

fn LineChecker.end_line(edit self, edit buffer: Buffer) {
  (start, text) = (buffer.cursor(@checker), @line.cut('\n').0)
  if text.ends_with("(private)") { buffer.mark(@checker, start, start + text.size, @label) }
  buffer.advance(@checker, start + @line.size)  // Only as far as it has judged.
  @line.clear()
}

type Step = begin | write(Word) | take_turn

table Word  | spelling: Str {
  offer     | "Offer "
  private   | "(private)"
  line_feed | "\n"
}

test "the example's checker hides each private line, whatever its pace" (steps: [Step]) {
  var it = rig_with([""], capacity: 9 * steps.size + 4), texts: List<Text> = [""]
  var lines = LineChecker { checker: it.names(), label: it.name }
  for step in steps {
    match step {
      :begin => {
        it.add("a", "")
        texts.push("")
      }
      :write(word) => {
        expect it.buffer.write(word.spelling) == :all
        texts[texts.size - 1].add(word.spelling)
      }
      :take_turn => lines.take_turn(edit it.buffer)
    }
  }

  it.buffer.end_input()
  lines.take_turn(edit it.buffer)

  var expected = ""
  for number, text in texts {
    redacted =
      text.split('\n').map(line => if line.ends_with("(private)") { "[NAME]" } else { line })
    expected.add("<{number}>{redacted.join("\n")}</{number}>")
  }

  expect outline(it.release()) == expected
}
