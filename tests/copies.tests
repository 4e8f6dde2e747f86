// Untouched text is never copied. A copy needs memory, so these count what's allocated.

import redaction { Buffer }
import sim

const capacity = 1 << 16

// With no marks or a few, slices leave one at a time. With more, they leave in batches.
test "releasing allocates nothing for the text that it keeps" {
  mark_count = each(0, 1, 2, 8)
  var buffer = Buffer.new(capacity, window: 16, id: 1)
  checker = buffer.add_checker("names")
  label = buffer.add_label("", priority: 0)
  _ = buffer.write("x".repeat(capacity))
  for at in 1..=mark_count { buffer.mark(checker, at * 7000, at * 7000 + 1, label) }
  buffer.advance(checker, capacity)

  var size = 0
  allocated = sim.bytes_allocated(() => buffer.release(piece => { size += piece.bytes.size }))

  // The ranges and the map need a little, but the shortest slice has 6,999 bytes.
  expect allocated <= 500 * mark_count and size == capacity - mark_count
}

test "releasing documents allocates nothing for the text that it keeps" {
  var buffer = Buffer.new(capacity, window: 16, id: 1)
  checker = buffer.add_checker("names")
  label = buffer.add_label("", priority: 0)
  for mark_count in 0..4 {
    buffer.begin_document("a.txt")
    start = buffer.written()
    _ = buffer.write("x".repeat(capacity / 4))
    for at in 1..=mark_count {
      buffer.mark(checker, start + at * 4000, start + at * 4000 + 1, label)
    }
  }

  buffer.end_input()
  buffer.advance_across_documents(checker, capacity)

  var size = 0
  allocated = sim.bytes_allocated(() => buffer.release_documents(event => {
    if event is :piece(piece) { size += piece.bytes.size }
  }))

  // The shortest slice has 3,999 bytes.
  expect allocated <= 3000 and size == capacity - 6 and buffer.is_done()
}

test "unmarked text goes in, past a checker and out with no allocation at all" {
  var buffer = Buffer.new(100, window: 16, id: 1)
  checker = buffer.add_checker("names")
  line = "x".repeat(37)

  var seen = 0, size = 0
  allocated = sim.bytes_allocated(() => {
    for _ in 0..20 {
      _ = buffer.write(line)
      _ = buffer.fill(space => min(space.size, 11))
      seen += buffer.view(checker).bytes.size
      seen += buffer.view_from(checker, seen).bytes.size
      buffer.advance(checker, seen)
      buffer.release(piece => { size += piece.bytes.size })
    }
  })

  expect allocated == 0 and size == seen > 20 * 37
}
