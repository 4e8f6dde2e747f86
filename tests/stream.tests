// Compares the package with a plain version on inputs that are too long for model.tests: rings
// of many kilobytes, marks of any size, and thousands of labels. Each piece has to be the same.

import random
import redaction { Buffer, Checker, Label, Replacement, Span }

// What the plain version knows of one byte. It's `joined` if a mark covers the byte before it too.
data Cell { byte: u8, label: Int? = none, is_joined: Bool = false }

data Stop {}

type Stream {
  buffer: Buffer,
  capacity: Int,
  checkers: List<Checker>,
  labels: List<Label> = [],
  priorities: List<Int> = [],
  cells: List<Cell> = [],
  // How much of the input has come out, and how long that output is.
  old_end: Int = 0,
  new_end: Int = 0,
  replacements: List<Replacement> = [],
}

fn Stream.add_label(edit self, priority: Int) {
  @labels.push(@buffer.add_label("<{@labels.size}>", priority))
  @priorities.push(priority)
}

fn Stream.better(self, a: Int?, b: Int) -> Int {
  if a is some(it) and (@priorities[it], -it) > (@priorities[b], -b) { it } else { b }
}

fn Stream.write(edit self, size: Int) {
  bytes = List.filled_by(size, i => u8(1 + (@cells.size + i) % 251))
  room = @capacity - (@cells.size - @buffer.released())
  expect (@buffer.write(bytes) is :all) == (size <= room)
  for byte in bytes.first_items(room) { @cells.push(Cell { byte }) }
}

fn Stream.mark(edit self, checker: Checker, start: Int, end: Int, label: Int) {
  @buffer.mark(checker, start, end, @labels[label])
  for at in start..end {
    @cells[at].label = @better(@cells[at].label, label)
    if at > start { @cells[at].is_joined = true }
  }
}

// Where the next piece ends, and its label if it has one.
fn Stream.next_piece(self, cleared: Int) -> (Int, Int?) {
  var end = @old_end + 1, label = @cells[@old_end].label
  if label is none {
    while end < cleared and end % @capacity != 0 and @cells[end].label is none { end += 1 }
  } else {
    while end < @cells.size and @cells[end].is_joined {
      label = @better(label, @cells[end].label else panic("a joined byte is marked"))
      end += 1
    }
  }

  (end, label)
}

// Releases to an output that fails after `limit` pieces.
fn Stream.release(edit self, limit: Int) {
  var pieces = List<(List<u8>, Label?)>(), has_failed = false
  released = @buffer.released()
  @buffer.release(piece => {
    if pieces.size == limit { fail Stop {} }
    pieces.push((copy piece.bytes, piece.label))
  }) catch _ {
    has_failed = true
  }

  cleared = @checkers.map(checker => @buffer.cursor(checker)).min() else panic("there is one")
  for (bytes, label) in pieces { @check_piece(bytes, label, cleared) }
  expect @buffer.released() == if has_failed { max(released, @old_end) } else { cleared }
  expect has_failed or @old_end == cleared or @next_piece(cleared).0 > cleared
  expect @buffer.map.old_span.end == @old_end and @buffer.map.new_span.end == @new_end
}

fn Stream.check_piece(edit self, bytes: [u8], label: Label?, cleared: Int) {
  (end, number) = @next_piece(cleared)
  expect end <= cleared and label == number.map(it => @labels[it])
  old_span = Span { start: @old_end, end }
  new_span = Span { start: @new_end, end: @new_end + bytes.size }
  if number is some(it) {
    expect bytes == "<{it}>"
    replacement = Replacement { old_span, new_span, label: @labels[it] }
    @replacements.push(replacement)
    expect [old_span.start, end - 1].all(at => @buffer.map.to_new(at) == :replaced(replacement))
    expect [@new_end, new_span.end - 1].all(at => @buffer.map.to_old(at) == :replaced(replacement))
  } else {
    expect bytes == @cells[@old_end..end].map(cell => cell.byte)
    for (before, after) in [(@old_end, @new_end), (end - 1, new_span.end - 1)] {
      expect @buffer.map.to_new(before) == :kept(after)
      expect @buffer.map.to_old(after) == :kept(before)
    }
  }

  (@old_end, @new_end) = (end, new_span.end)
}

// The free space holds what was there a lap ago, with the hidden bytes zeroed.
fn Stream.check_space(edit self) {
  var shown = List<u8>()
  _ = @buffer.fill(space => {
    shown.extend(space)
    0
  })

  for at, byte in shown {
    cell = @cells.get(@cells.size + at - @capacity) else Cell { byte: 0 }
    expect byte == if cell.label is none { cell.byte } else { 0 }
  }
}

// The plain version isn't told of these calls, so a later piece would show any trace of them.
fn Stream.check_refusals(edit self, checker: Checker) {
  (cursor, written, label) = (@buffer.cursor(checker), @cells.size, @labels[0])
  expect @buffer.mark(checker, cursor - 1, written, label) fails :already_cleared
  expect @buffer.mark(checker, cursor, written + 1, label) fails :not_written
  expect @buffer.mark(checker, written, cursor, label) fails :empty_range
  expect @buffer.advance(checker, cursor - 1) fails :already_cleared
  expect @buffer.advance(checker, written + 1) fails :not_written
  expect @buffer.cursor(checker) == cursor
}

// Marks up to `reach` bytes ahead, in any order, and then clears some of that.
fn Stream.take_turn(edit self, edit rng: random.Rng, reach: Int, spacing: Int) {
  checker = @checkers[rng.below(@checkers.size)]
  cursor = @buffer.cursor(checker)
  ahead = min(reach, @cells.size - cursor)
  for _ in 0..(ahead + rng.below(spacing)) / spacing {
    start = cursor + rng.below(ahead)
    size = if rng.below(200) == 0 { (1 << rng.below(14)) + rng.below(2) } else { 1 + rng.below(70) }
    @mark(checker, start, min(start + size, @cells.size), rng.below(@labels.size))
  }

  @buffer.advance(checker, cursor + min(ahead, rng.below(2 * ahead + 1)))
}

fn run(seed: Int, capacity: Int, label_count: Int, spacing: Int, extra_checkers: Int = 0) {
  var rng = random.new(seed)
  var buffer = Buffer.new(capacity, window: 1 + rng.below(capacity), id: 1)
  checkers =
    List.filled_by(1 + rng.below(4) + extra_checkers, i => buffer.add_checker("checker {i}"))
  var stream = Stream { buffer, capacity, checkers }
  for _ in 0..label_count { stream.add_label(rng.below(4)) }

  while stream.cells.size < 3 * capacity + 35_000 {
    amount = rng.below([10, 200, capacity + 2][rng.below(3)])
    match rng.below(40) {
      0..=9 => stream.write(amount)
      10..=28 => for _ in 0..=extra_checkers { stream.take_turn(edit rng, amount, spacing) }
      29..=33 => stream.release(Int.max_value())
      34..=36 => stream.release(amount)
      37 => {
        stream.check_space()
        stream.check_refusals(checkers[amount % checkers.size])
      }
      38 => stream.add_label(rng.below(6))
      else => {
        expect stream.buffer.take_map().replacements == stream.replacements.take()
      }
    }
  }

  for checker in checkers { stream.buffer.advance(checker, stream.cells.size) }
  stream.release(Int.max_value())
  stream.check_space()
  expect stream.old_end == stream.cells.size
  expect stream.buffer.map.replacements == stream.replacements
}

test "each piece is the plain version's, in rings on either side of a power of two" {
  set_time_limit(120s)
  run(
    seed: 1,
    each(100, 4096, 16_383, 16_384, 16_385, 40_000),
    label_count: 12,
    spacing: each(150, 2000),
  )
}

test "each piece is the plain version's, with thousands of labels" {
  run(seed: 2, capacity: 10_000, label_count: each(2000, 70_000), spacing: 200)
}

test "each piece is the plain version's, with dozens of checkers" {
  extra_checkers = each(8, 70)
  run(seed: 3, capacity: 20_000, label_count: 12, spacing: 100 * extra_checkers, extra_checkers)
}

test "each piece is the plain version's, on generated streams" (seed: u32, size: u16) {
  run(seed, 50 + size % 20_000, label_count: 1 + seed % 1500, spacing: 20 + seed % 400)
}
