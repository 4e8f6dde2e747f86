// Runs inputs of very many documents, each of which would take hours if a call's time grew in
// proportion to the documents that are waiting, or to a document's grounds.

import redaction { Buffer, Checker, Ground, Label, Record, Span }

const million = 1_000_000

fn main() {
  time("a million waiting", () => run_a_million_waiting())
  time("100,000 of 4 KiB", () => run_stream(count: 100_000, size: 4096))
  time("a million grounds", () => run_a_million_grounds())
}

fn time<E>(name: Str, run: fn() fails E) {
  start = Clock.monotonic()
  run()
  taken = Clock.monotonic() - start
  Console.print("{name}: {taken.ms()} ms")
  check(taken < 10s, "too slow")
}

// Every document is in the ring before any is released.
fn run_a_million_waiting() {
  var buffer = Buffer.new(4 << 20, window: 4, id: 1)
  (names, streets) = (buffer.add_checker("names"), buffer.add_checker("streets"))
  (name, _) = (buffer.add_label("[NAME]", 1), buffer.add_label("[STREET]", 2))
  for number in 0..million {
    buffer.begin_document("{number}")
    check(buffer.write("x") is :all, "no room")
  }

  buffer.end_input()
  mark_each_document(edit buffer, names, name)
  buffer.advance_across_documents(streets, million)

  var count = 0, last: Record? = none
  buffer.release_documents(event => {
    is_right = match event {
      :opening(document) => count == 3 * document.number
      :piece(piece) => count % 3 == 1 and piece.bytes == "[NAME]"
      :record(record) => {
        last = record
        count == 3 * record.number + 2
      }
    }

    check(is_right, "the wrong event")
    count += 1
  })

  expected = Record {
    number: 999_999,
    name: "999999",
    first_line: copy "[NAME]".bytes,
    old_span: Span { start: 999_999, end: million },
    new_span: Span { start: 5_999_994, end: 6_000_000 },
    label_count: 1,
    grounds: [Ground { checker: names, label: name }],
  }

  check(last == expected and buffer.is_done(), "the wrong last record")
}

// The documents go round the ring, and are released whenever it's full.
fn run_stream(count: Int, size: Int) {
  var buffer = Buffer.new(4 << 20, window: size, id: 2)
  (names, name) = (buffer.add_checker("names"), buffer.add_label("[NAME]", 1))
  text = "x".repeat(size)
  var records = 0
  for number in 0..count {
    buffer.begin_document("{number}")
    check(buffer.write(text) is :all, "no room")
    if number == count - 1 { buffer.end_input() } else if buffer.holdup() is none { continue }

    mark_each_document(edit buffer, names, name)
    buffer.release_documents(event => {
      :record(record) = event else return
      records += 1
      check(
        record.new_span.end == records * (size + 5) and record.label_count == 1,
        "a wrong record",
      )
    })

    _ = buffer.take_map()
  }

  check(records == count and buffer.is_done(), "the wrong count")
}

// One document gets its grounds in the reverse of their order.
fn run_a_million_grounds() {
  var buffer = Buffer.new(1, window: 1, id: 3)
  checkers = List.filled_by(100, _ => buffer.add_checker("checker"))
  labels = List.filled_by(million / 100, _ => buffer.add_label("X", 0))
  grounds = checkers.flat_map(checker => labels.map(label => Ground { checker, label }))
  buffer.begin_document("a")
  check(buffer.write("x") is :all, "no room")
  buffer.end_input()
  for ground in reverse grounds { buffer.mark(ground.checker, 0, 1, ground.label) }
  for checker in checkers { buffer.advance(checker, 1) }
  buffer.release_documents(event => {
    if event is :record(record) { check(record.grounds == grounds, "the wrong grounds") }
  })

  check(buffer.is_done(), "no record")
}

// Views each document that has come in, marks its first byte and clears it.
fn mark_each_document(edit buffer: Buffer, checker: Checker, label: Label) {
  while buffer.cursor(checker) < buffer.written() {
    view = buffer.view(checker)
    (start, end) = (view.start, view.start + view.bytes.size)
    buffer.mark(checker, start, start + 1, label)
    buffer.advance(checker, end)
  }
}

fn check(is_right: Bool, problem: Str) {
  if not is_right { panic("{problem}") }
}
