// Runs the package and the plain version through the same steps, and compares them after each.

import random
import redaction { Buffer, Checker, Holdup, Label, Laggard, OffsetMap, Replacement, Span }
import ./plain { Part, Plain, PlainLabel, PlainMark }

const names: List<Text> = ["ann", "bo", "cy"]

// No label has a lower-case letter, and the document has nothing else.
const labels: List<PlainLabel> = [
  PlainLabel { text: "A", priority: 0 },
  PlainLabel { text: "", priority: Int.min_value() + 1 },
  PlainLabel { text: "[LONG LABEL]", priority: Int.max_value() },
  PlainLabel { text: "BB", priority: 0 },
]

// Each number is reduced to a choice that's allowed when its step is taken.
type Step =
  | write(u8)
  | fill(u8)
  | mark(u8, u8, u8, u8)
  | advance(u8, u8)
  | release
  | release_some(u8)
  | take_map

type Capacity = Int where 1 <= it <= 40
type CheckerCount = Int where 1 <= it <= 3
data Stop {}

type Pair {
  buffer: Buffer,
  plain: Plain,
  capacity: Int,
  window: Int,
  checkers: List<Checker>,
  labels: List<Label>,
  output: List<u8> = [],
  maps: List<OffsetMap> = [],
}

fn Pair.new(capacity: Int, window: Int, checker_count: Int) -> Pair {
  var buffer = Buffer.new(capacity, window)
  checkers = names[..checker_count].map(name => buffer.add_checker(name))
  handles = labels.map(label => buffer.add_label(label.text, label.priority))
  plain = Plain { labels, cursors: List.filled(checker_count, 0) }
  Pair { buffer, plain, capacity, window, checkers, labels: handles }
}

fn Pair.take_step(edit self, step: Step) {
  match step {
    :write(size) => @write(Int(size) % (@capacity + 3))
    :fill(size) => @fill(size)
    :mark(who, skip, size, label) => @mark(Int(who) % @checkers.size, skip, size, label)
    :advance(who, distance) => {
      index = Int(who) % @checkers.size
      @advance(index, min(@plain.cursors[index] + distance, @plain.document.size))
    }
    :release => @release()
    :release_some(count) => @release_some(Int(count) % 4)
    :take_map => @maps.push(@buffer.take_map())
  }

  @check_state()
}

fn letters(start: Int, size: Int) -> List<u8> {
  List.filled_by(size, i => u8(97 + (start + i) % 26))
}

fn Pair.write(edit self, size: Int) {
  written = @plain.document.size
  bytes = letters(written, size)
  accepted = min(size, @capacity - (written - @buffer.released()))
  @plain.document.extend(bytes[..accepted])
  match @buffer.write(bytes) {
    :all => { expect accepted == size }
    :stopped(full) => {
      expect full.accepted == accepted and accepted < size and full.holdup == @holdup()
    }
  }
}

fn Pair.fill(edit self, size: Int) {
  written = @plain.document.size
  var bytes = List<u8>()
  filled = @buffer.fill((edit space) => {
    expect not space.is_empty()
    space.fill('?')  // A reader may use all of its space as scratch.
    bytes = letters(written, min(size, space.size))
    space[..bytes.size].copy_from(bytes)
    bytes.size
  })

  was_full = written - @buffer.released() == @capacity
  expect filled == if was_full { :full(@holdup()) } else { :added(bytes.size) }
  @plain.document.extend(bytes)
}

fn Pair.mark(edit self, index: Int, skip: Int, size: Int, pick: Int) {
  (cursor, written) = (@plain.cursors[index], @plain.document.size)
  if cursor == written { return }
  start = cursor + skip % (written - cursor)
  (end, label) = (min(start + 1 + size % 6, written), pick % labels.size)
  @buffer.mark(@checkers[index], start, end, @labels[label])
  @plain.marks.push(PlainMark { start, end, label })
}

fn Pair.advance(edit self, index: Int, offset: Int) {
  @buffer.advance(@checkers[index], offset)
  @plain.cursors[index] = offset
}

fn Pair.release(edit self) {
  @buffer.release(piece => {
    expect (piece.label is none) == (piece.bytes.first() is some('a'..='z'))
    @output.extend(piece.bytes)
  })

  expect @buffer.released() == @plain.cleared()
  expect @output == @plain.parts().flat_map(part => part.output)
}

// Releases to an output that fails after a few pieces.
fn Pair.release_some(edit self, count: Int) {
  var left = count
  @buffer.release(piece => {
    if left == 0 { fail Stop {} }
    left -= 1
    @output.extend(piece.bytes)
  }) catch _ {}

  expect @plain.parts().flat_map(part => part.output).starts_with(@output)
}

// Who should be named if the ring is full.
fn Pair.holdup(self) -> Holdup {
  cursor = @plain.cleared()
  if cursor > @buffer.released() { return :output }
  index = @plain.cursors.find(cursor) else panic("someone is the slowest")
  :checker(Laggard { checker: @checkers[index], name: names[index], cursor })
}

fn Pair.check_state(self) {
  written = @plain.document.size
  expect @buffer.written() == written and @buffer.released() <= @plain.cleared()
  is_full = written - @buffer.released() == @capacity
  expect @buffer.holdup() == if is_full { some(@holdup()) } else { none }

  for index, cursor in @plain.cursors {
    view = @buffer.view(@checkers[index])
    expect view.start == cursor and @plain.document[cursor..].starts_with(view.bytes)
    expect view.bytes.size >= min(@window, written - cursor)
  }
}

fn Pair.finish(edit self) {
  @buffer.end_input()
  for index in 0..@checkers.size { @advance(index, @plain.document.size) }
  @release()
  expect @buffer.is_done()

  @maps.push(@buffer.take_map())
  var new_start = 0
  for part in @plain.parts() {
    @check_maps(part, new_start)
    new_start += part.output.size
  }
}

// Exactly one of the maps should know each byte, on each side.
fn Pair.check_maps(self, part: Part, new_start: Int) {
  old_span = Span { start: part.start, end: part.end }
  new_span = Span { start: new_start, end: new_start + part.output.size }
  replacement = part.label.map(label => Replacement { old_span, new_span, label: @labels[label] })
  for offset in old_span.start..old_span.end {
    found = @maps.filter_map(map => map.to_new(offset))
    expect found == [if replacement is some(it) { :replaced(it) } else { :kept(new_start) }]
  }

  for offset in new_span.start..new_span.end {
    found = @maps.filter_map(map => map.to_old(offset))
    expect found == [if replacement is some(it) { :replaced(it) } else { :kept(part.start) }]
  }
}

test "it agrees with the plain version" (capacity: Capacity, count: CheckerCount, steps: [Step]) {
  var pair = Pair.new(capacity, window: (capacity + 1) / 2, count)
  for step in steps { pair.take_step(step) }
  pair.finish()
}

// Generated lists are short, so these runs are the ones that go round the ring many times.
test "it agrees with the plain version on long runs" (capacity: Capacity, seed: u32) {
  var rng = random.new(seed)
  var pair = Pair.new(capacity, window: 1 + rng.below(capacity), 1 + rng.below(3))
  for _ in 0..200 {
    [a, b, c, d] = List.filled_by(4, _ => u8(rng.below(256))) else panic("there are four")
    pair.take_step(match rng.below(16) {
      0..=1 => :write(a)
      2 => :fill(a)
      3..=7 => :mark(a, b, c, d)
      8..=12 => :advance(a, b % 16)
      13 => :release
      14 => :release_some(a)
      else => if a < 64 { :take_map } else { :release }
    })
  }

  pair.finish()
}
