// Many documents in one input, each with its own opening and record.

import redaction { Buffer, Document, Ground }
import sim
import tasks
import ./rig { DiskFull, Rig, Seen, record_of, see, two_letters }

test "each document comes out between its opening and its record" {
  var it = two_letters()
  expect it.release() == it.two_letters_redacted()
  expect it.buffer.is_done() and it.buffer.map.to_new(17) == :kept(18)
  expect it.release() == []
}

test "a release goes on from where the output failed, and taking the map changes no record" {
  var it = two_letters(), seen = List<Seen>()
  for failures in 0..8 {
    expect it.buffer.release_documents(event => {
      if seen.size == failures { fail DiskFull {} }
      seen.push(see(event))
    }) fails DiskFull {}

    _ = it.buffer.take_map()
    expect not it.buffer.is_done()
  }

  expect seen + it.release() == it.two_letters_redacted() and it.buffer.is_done()
}

// Returns a view's text and document, and whether that document and the input end there.
fn Rig.view_from(self, offset: Int) -> (Text, Size, Bool, Bool) {
  view = @buffer.view_from(@names(), offset)
  document = view.document else panic("a document has begun")
  (view.bytes.utf8_lossy(), document, view.is_last, view.ends_input())
}

test "a view stops at the end of its document, and says separately whether the input ends" {
  var it = Rig.new()
  it.add("a", "Hi Ann")
  expect it.view_from(4) == ("nn", 0, false, false)
  it.add("b", " Lee")
  expect it.view_from(4) == ("nn", 0, true, false)
  expect it.view_from(6) == (" Lee", 1, false, false)
  it.buffer.end_input()
  expect it.view_from(4) == ("nn", 0, true, false)
  expect it.view_from(6) == (" Lee", 1, true, true)

  it.clear_up_to(10)
  _ = it.release()
  expect it.buffer.is_done() and it.view_from(10) == ("", 1, true, true)
}

test "the input ends at its last byte, even if an empty document follows" {
  var it = Rig.new()
  it.add("a", "x")
  it.add("b", "")
  expect it.view_from(0) == ("x", 0, true, false) and it.view_from(1) == ("", 1, false, false)
  it.buffer.end_input()
  expect it.view_from(0) == ("x", 0, true, true) and it.view_from(1) == ("", 1, true, true)
}

test "a full ring names the document that its checker is stuck in, and lets another begin" {
  var it = Rig.new(capacity: 8, window: 2)
  it.add("a", "abcde")
  it.add("b", "fgh")
  it.buffer.advance_across_documents(it.names(), 8)
  it.buffer.advance(it.streets(), 5)
  expect it.release() == [
    :opening(0, "a"),
    :piece("abcde"),
    record_of(0, "a", "abcde", (0, 5), (0, 5)),
    :opening(1, "b"),
  ]

  :stopped(full) = it.buffer.write("ijklmnop") else panic("it can't all fit")
  expect full.accepted == 5 and "{full.holdup}" == "waiting for streets at byte 5 in b"
  expect full.holdup is :checker(laggard) and laggard.document == Document { number: 1, name: "b" }

  expect it.buffer.begin_document("c") == 2
  it.buffer.end_input()
  it.clear_up_to(13)
  expect it.release().last() == record_of(2, "c", "", (13, 13), (13, 13))
}

test "a mark can't have bytes in two documents, but the other reasons come first" {
  var it = Rig.new()
  it.add("a", "Hi Ann")
  it.add("b", " Lee")
  it.buffer.end_input()
  expect it.mark_street(3, 10) fails :in_two_documents
  expect it.mark_street(5, 7) fails :in_two_documents
  expect it.mark_street(3, 11) fails :not_written
  expect it.mark_street(10, 3) fails :empty_range
  it.mark_name(3, 6)
  it.mark_name(6, 10)
  it.clear_up_to(10)
  expect it.mark_street(3, 10) fails :already_cleared
  expect it.release() == [
    :opening(0, "a"),
    :piece("Hi "),
    :piece("[NAME]"),
    record_of(0, "a", "Hi [NAME]", (0, 6), (0, 9), 1, [it.by_names()]),
    :opening(1, "b"),
    :piece("[NAME]"),
    record_of(1, "b", "[NAME]", (6, 10), (9, 15), 1, [it.by_names()]),
  ]
}

test "grounds are in the order that their checkers and then their labels were added" {
  var it = Rig.new()
  it.buffer.begin_document("a")
  accounts = it.buffer.add_checker("accounts")
  expect it.buffer.write("x") == :all
  account = it.buffer.add_label("", priority: 3)
  grounds = [it.names(), it.streets(), accounts].flat_map(checker => {
    [it.name, it.street, account].map(label => Ground { checker, label })
  })

  for ground in reverse grounds { it.buffer.mark(ground.checker, 0, 1, ground.label) }
  it.buffer.end_input()
  it.clear_up_to(1)
  it.buffer.advance(accounts, 1)
  expect it.release().last() == record_of(0, "a", "", (0, 1), (0, 0), 1, grounds)
}

test "a document may be empty, and its name may be empty or repeat" {
  var it = Rig.new()
  expect it.buffer.begin_document("a") == 0
  it.add("a", "x")
  expect it.buffer.begin_document("") == 2
  it.buffer.end_input()
  expect it.release() == [:opening(0, "a"), record_of(0, "a", "", (0, 0), (0, 0)), :opening(1, "a")]
  it.clear_up_to(1)
  expect it.release() == [
    :piece("x"),
    record_of(1, "a", "x", (0, 1), (0, 1)),
    :opening(2, ""),
    record_of(2, "", "", (1, 1), (1, 1)),
  ]
}

test "a document may be longer than the ring, and its record waits for no further advance" {
  var it = Rig.new(capacity: 4, window: 1)
  it.add("a", "abcd")
  it.mark_name(0, 1)
  it.mark_street(0, 4)
  it.clear_up_to(3)
  expect it.release() == [:opening(0, "a")]
  expect it.buffer.write("efg") == :all
  it.mark_street(3, 7)
  it.clear_up_to(7)
  expect it.release() == [:piece("[STREET]")]
  it.buffer.begin_document("b")
  expect it.release() == [
    record_of(0, "a", "[STREET]", (0, 7), (0, 8), 1, [it.by_names(), it.by_streets()]),
    :opening(1, "b"),
  ]
}

test "a document is refused wherever input is, and the first has to come before any" {
  var bare = Buffer.new(32, window: 4, id: 2)
  expect bare.begin_document("a") fails :no_checkers

  var it = Rig.new()
  expect it.buffer.write("x") == :all
  expect it.buffer.begin_document("a") fails :input_has_begun
  it.buffer.end_input()
  expect it.buffer.begin_document("a") fails :input_has_ended
  it.clear_up_to(1)
  expect it.release() == [:piece("x")] and it.buffer.is_done()
}

test "a late checker and a late first document are refused in the same words" {
  var it = Rig.new(), reasons = List<Text>()
  expect it.buffer.write("x") == :all
  _ = it.buffer.begin_document("a") catch refusal { reasons.push("{refusal}") }
  _ = it.buffer.add_checker("late") catch refusal { reasons.push("{refusal}") }
  reason = "a checker or a first document can't be added once the input has begun"
  expect reasons == [reason, reason]
}

test "a release that has no place for records can't run documents together" {
  sim.allow_panics(1)
  expect tasks.isolated(() => {
    var it = two_letters()
    it.buffer.release(_ => fail DiskFull {})
  }) fails tasks.StopReport { .. }
}
