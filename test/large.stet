// Streams 5 GiB, which is past any 32-bit offset, through a ring of 1 MB, and checks every byte
// that comes out. The input is one line repeated, in which two checkers mark overlapping ranges.

import redaction { Buffer, Checker, Label }

const line = "{"Nothing to see here. ".repeat(40)}Ann Lee Row.\n"
const redacted_line = "{"Nothing to see here. ".repeat(40)}[STREET].\n"
const line_count = (5 << 30) / line.size
const lines_per_chunk = 100

fn main() {
  var buffer = Buffer.new(1_000_003, window: 1, id: 1)
  (names, streets) = (buffer.add_checker("names"), buffer.add_checker("streets"))
  (name, street) = (buffer.add_label("[NAME]", 1), buffer.add_label("[STREET]", 2))
  (input, expected) = (line.repeat(lines_per_chunk), redacted_line.repeat(2))

  var output_size = 0, replaced = 0, stops = 0
  while not buffer.is_done() {
    left = line_count * line.size - buffer.written()
    if left == 0 {
      buffer.end_input()
    } else {
      _ = buffer.write(input.bytes[buffer.written() % line.size..].first_items(left))
    }

    mark_lines(edit buffer, names, name, line.size - 13)

    // This checker does nothing until it's named, or the input ends.
    if buffer.holdup() is some(holdup) {
      check(holdup is :checker(laggard) and laggard.name == "streets", "the wrong holdup")
      stops += 1
    } else if left > 0 {
      continue
    }

    mark_lines(edit buffer, streets, street, line.size - 9)
    buffer.release(piece => {
      rest = expected.bytes[output_size % redacted_line.size..]
      check(rest.starts_with(piece.bytes), "the wrong output")
      output_size += piece.bytes.size
    })

    map = buffer.take_map()
    replaced += map.replacements.size
    if not map.replacements.is_empty() {
      check(map.to_new(map.old_span.end - 1) == :kept(output_size - 1), "the wrong offset")
    }
  }

  check(output_size == line_count * redacted_line.size, "the wrong size")
  check(replaced == line_count and stops > 5000, "the wrong counts")
}

// Marks seven bytes at `column` in each whole line.
fn mark_lines(edit buffer: Buffer, checker: Checker, label: Label, column: Int) {
  end = buffer.written() - buffer.written() % line.size
  for start in buffer.cursor(checker)..end by line.size {
    buffer.mark(checker, start + column, start + column + 7, label)
  }

  buffer.advance(checker, end)
}

fn check(is_right: Bool, problem: Str) {
  if not is_right { panic("{problem}") }
}
