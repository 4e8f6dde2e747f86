// Runs the package and the plain version through the same steps, and compares them after each.

import random
import redaction {
  Buffer, Checker, Document, Event, Holdup, Label, Laggard, OffsetMap, Refusal, Replacement, Span,
  View,
}
import ./plain { Part, Plain, PlainDocument, PlainEvent, PlainLabel, PlainMark, PlainRecord }

// The input has only lower-case letters and line breaks, and no label begins with either.
const labels: List<PlainLabel> = [
  PlainLabel { text: "A", priority: 0 },
  PlainLabel { text: "", priority: Int.min_value() + 1 },
  PlainLabel { text: "[LONG LABEL]", priority: Int.max_value() },
  PlainLabel { text: "BB", priority: 0 },
  PlainLabel { text: "C\nC", priority: -1 },
]

// Each number is reduced to a choice that's allowed when its step is taken. The steps that try a
// call aim at the edges of what's allowed, and are often refused.
type Step =
  | begin(u8)
  | write(u8)
  | fill(u8)
  | mark(u8, u8, u8, u8)
  | advance(u8, u8)
  | advance_others(u8, u8)
  | release
  | release_some(u8)
  | take_map
  | end_input
  | try_checker
  | try_reader(BadReader)
  | try_mark(u8, Edge, Edge)
  | try_advance(u8, Edge)
  | try_view(u8, Edge)

type BadReader = negative | too_many | broken
type Edge = lowest | oldest | behind | cursor | ahead | newest | end | beyond | highest

type Capacity = Int where 1 <= it <= 40
type CheckerCount = Int where 1 <= it <= 70
data Stop {}

type Pair {
  buffer: Buffer,
  plain: Plain,
  capacity: Int,
  window: Int,
  checkers: List<Checker>,
  labels: List<Label>,
  output: List<u8> = [],
  events: List<PlainEvent> = [],
  maps: List<OffsetMap> = [],
  has_ended: Bool = false,
}

fn Pair.new(capacity: Int, window: Int, checker_count: Int, id: u32) -> Pair {
  var buffer = Buffer.new(capacity, window, id)
  checkers = List.filled_by(checker_count, index => buffer.add_checker("checker {index}"))
  handles = labels.map(label => buffer.add_label(label.text, label.priority))
  plain = Plain { labels, cursors: List.filled(checker_count, 0) }
  Pair { buffer, plain, capacity, window, checkers, labels: handles }
}

fn Pair.take_step(edit self, step: Step) {
  match step {
    :begin(size) => @begin("é".repeat(size % 3))
    :write(size) => @write(Int(size) % (@capacity + 3))
    :fill(size) => @fill(size)
    :mark(who, skip, size, label) => @mark(Int(who) % @checkers.size, skip, size, label)
    :advance(who, distance) => {
      index = Int(who) % @checkers.size
      @advance(index, min(@plain.cursors[index] + distance, @plain.input.size))
    }
    :advance_others(who, distance) => for index in 0..@checkers.size {
      if index == Int(who) % @checkers.size { continue }
      @advance(index, min(@plain.cursors[index] + distance, @plain.input.size))
    }
    :release => @release()
    :release_some(count) => @release_some(Int(count) % 4)
    :take_map => @maps.push(@buffer.take_map())
    :end_input => {
      @buffer.end_input()
      @has_ended = true
    }
    :try_checker => @try_checker()
    :try_reader(reader) => @try_reader(reader)
    :try_mark(who, from, to) => @try_mark(Int(who) % @checkers.size, from, to)
    :try_advance(who, edge) => @try_advance(Int(who) % @checkers.size, edge)
    :try_view(who, edge) => @try_view(Int(who) % @checkers.size, edge)
  }

  @check_state()
}

// Some of its lines are short, and some are longer than a record's first line.
fn letters(start: Int, size: Int) -> List<u8> {
  List.filled_by(size, i => match (start + i) % 127 {
    11 | 29 => '\r'
    12 | 17 => '\n'
    else => u8(97 + (start + i) % 26)
  })
}

fn Pair.begin(edit self, name: Str) {
  if @has_ended {
    expect @buffer.begin_document(name) fails :input_has_ended
  } else if @plain.documents.is_empty() and not @plain.input.is_empty() {
    expect @buffer.begin_document(name) fails :input_has_begun
  } else {
    expect @buffer.begin_document(name) == @plain.documents.size
    @plain.documents.push(PlainDocument { name, start: @plain.input.size })
  }
}

fn Pair.write(edit self, size: Int) {
  written = @plain.input.size
  bytes = letters(written, size)
  if @has_ended {
    expect @buffer.write(bytes) fails :input_has_ended
    return
  }

  accepted = min(size, @capacity - (written - @buffer.released()))
  @plain.input.extend(bytes[..accepted])
  match @buffer.write(bytes) {
    :all => { expect accepted == size }
    :stopped(full) => {
      expect full.accepted == accepted and accepted < size and full.holdup == @holdup()
    }
  }
}

fn Pair.fill(edit self, size: Int) {
  if @has_ended {
    expect @buffer.fill(_ => panic("there is no more to read")) fails Refusal.input_has_ended
    return
  }

  written = @plain.input.size
  var bytes = List<u8>()
  filled = @buffer.fill((edit space) => {
    expect not space.is_empty()
    space.fill('?')  // A reader may use all of its space as scratch.
    bytes = letters(written, min(size, space.size))
    space[..bytes.size].copy_from(bytes)
    bytes.size
  })

  was_full = written - @buffer.released() == @capacity
  expect filled == if was_full { :full(@holdup()) } else { :added(bytes.size) }
  @plain.input.extend(bytes)
}

fn Pair.mark(edit self, index: Int, skip: Int, size: Int, pick: Int) {
  (cursor, written) = (@plain.cursors[index], @plain.input.size)
  if cursor == written { return }
  start = cursor + skip % (written - cursor)
  (end, label) = (min(start + 1 + size % 6, written), pick % labels.size)
  @mark_range(index, start, end, label)
}

fn Pair.mark_range(edit self, index: Int, start: Int, end: Int, label: Int) {
  refusal = refusal_of(() => @buffer.mark(@checkers[index], start, end, @labels[label]))
  expect refusal == @mark_refusal(index, start, end)
  if refusal is none {
    @plain.marks.push(PlainMark { start, end, label, checker: index })
  }
}

fn Pair.mark_refusal(self, index: Int, start: Int, end: Int) -> Refusal? {
  if start >= end { return :empty_range }
  if @refusal(index, start, end) is some(reason) { return reason }
  if @is_in_two_documents(start, end) { :in_two_documents } else { none }
}

fn Pair.is_in_two_documents(self, start: Int, end: Int) -> Bool {
  start < end and @plain.number_at(start) != @plain.number_at(end - 1)
}

// It only asks to pass documents once an ordinary advance has been refused for that.
fn Pair.advance(edit self, index: Int, offset: Int) {
  if @is_in_two_documents(@plain.cursors[index], offset) {
    expect @buffer.advance(@checkers[index], offset) fails :in_two_documents
    @check_state()
    @buffer.advance_across_documents(@checkers[index], offset)
  } else {
    @buffer.advance(@checkers[index], offset)
  }

  @plain.cursors[index] = offset
}

fn Pair.try_checker(edit self) {
  name = "checker {@checkers.size}"
  if @plain.input.is_empty() {
    @checkers.push(@buffer.add_checker(name))
    @plain.cursors.push(0)
  } else {
    expect @buffer.add_checker(name) fails :input_has_begun
  }
}

fn Pair.try_reader(edit self, reader: BadReader) {
  if @has_ended or @buffer.holdup() is not none {
    @fill(0)  // No reader is called.
  } else if reader is :broken {
    expect @buffer.fill((edit space) => misread(reader, edit space)) fails Stop {}
  } else {
    expect @buffer.fill((edit space) => misread(reader, edit space)) fails Refusal.bad_count
  }
}

fn misread(reader: BadReader, edit space: [u8]) -> Int {
  space.fill('?')
  match reader {
    :negative => -1
    :too_many => space.size + 1
    :broken => fail Stop {}
  }
}

fn Pair.try_mark(edit self, index: Int, from: Edge, to: Edge) {
  @mark_range(index, @offset_of(from, index), @offset_of(to, index), label: 2)
}

fn Pair.try_advance(edit self, index: Int, edge: Edge) {
  offset = @offset_of(edge, index)
  if @refusal(index, offset, offset) is some(reason) {
    expect refusal_of(() => @buffer.advance(@checkers[index], offset)) == reason
    expect refusal_of(() => @buffer.advance_across_documents(@checkers[index], offset)) == reason
  } else {
    @advance(index, offset)
  }
}

fn Pair.try_view(self, index: Int, edge: Edge) {
  offset = @offset_of(edge, index)
  refusal = refusal_of(() => @check_view(@buffer.view_from(@checkers[index], offset), offset))
  expect refusal == @refusal(index, offset, offset)
}

fn Pair.offset_of(self, edge: Edge, index: Int) -> Int {
  (cursor, written) = (@plain.cursors[index], @plain.input.size)
  match edge {
    :lowest => Int.min_value()
    :oldest => @buffer.released()
    :behind => cursor - 1
    :cursor => cursor
    :ahead => cursor + 1
    :newest => written - 1
    :end => written
    :beyond => written + 1
    :highest => Int.max_value()
  }
}

// Why a checker may not touch these offsets, if it may not.
fn Pair.refusal(self, index: Int, start: Int, end: Int) -> Refusal? {
  if start < @plain.cursors[index] { return :already_cleared }
  if end > @plain.input.size { :not_written } else { none }
}

fn refusal_of(call: fn() fails Refusal) -> Refusal? {
  call() catch refusal { return refusal }
  none
}

fn Pair.release(edit self) {
  @release_at_most(Int.max_value())
  expect @events == @plain.events(@has_ended)
  expect @buffer.released() == @plain.cleared()
  expect @output == @plain.parts().flat_map(part => part.output)
}

// Releases to an output that fails after a few pieces.
fn Pair.release_some(edit self, count: Int) {
  @release_at_most(count) catch _ {}
  expect @plain.events(@has_ended).first_items(@events.size) == @events
  expect @plain.parts().flat_map(part => part.output).starts_with(@output)
}

fn Pair.release_at_most(edit self, count: Int) {
  var left = count
  if @plain.documents.is_empty() {
    @buffer.release(piece => accept(:piece(piece), edit left, edit @output))
  } else {
    @buffer.release_documents(event => {
      accept(event, edit left, edit @output)
      @events.append(as_plain(event, @checkers, @labels))
    })
  }
}

fn accept(event: Event, edit left: Int, edit output: List<u8>) {
  if left == 0 { fail Stop {} }
  left -= 1
  :piece(piece) = event else return
  expect (piece.label is none) == (piece.bytes.first() is some('a'..='z' | '\r' | '\n'))
  output.extend(piece.bytes)
}

fn as_plain(event: Event, checkers: [Checker], handles: [Label]) -> List<PlainEvent> {
  match event {
    :opening(document) => [:opening(document.number, document.name)]
    :piece(piece) if piece.label is some(label) => [:label(position(handles, label))]
    :piece(piece) => piece.bytes.map(byte => PlainEvent.byte(byte))
    :record(it) => [
      :record(PlainRecord {
        number: it.number,
        name: it.name,
        first_line: it.first_line,
        old_span: (it.old_span.start, it.old_span.end),
        new_span: (it.new_span.start, it.new_span.end),
        label_count: it.label_count,
        grounds: it.grounds.map(ground => {
          (position(checkers, ground.checker), position(handles, ground.label))
        }),
      }),
    ]
  }
}

fn position<T: Equal>(all: [T], one: T) -> Int { all.find(one) else panic("it was never added") }

// Who should be named if the ring is full.
fn Pair.holdup(self) -> Holdup {
  cursor = @plain.cleared()
  if cursor > @buffer.released() { return :output }
  index = @plain.cursors.find(cursor) else panic("someone is the slowest")
  number = @plain.number_at(cursor)
  document = number.map(it => Document { number: it, name: @plain.documents[it].name })
  :checker(Laggard { checker: @checkers[index], name: "checker {index}", cursor, document })
}

fn Pair.check_state(self) {
  written = @plain.input.size
  expect @buffer.written() == written and @buffer.released() <= @plain.cleared()
  is_full = written - @buffer.released() == @capacity
  expect @buffer.holdup() == if is_full { some(@holdup()) } else { none }

  expect @buffer.cleared() == @plain.cleared()
  are_records_out = @events.count(event => event is :record(_)) == @plain.documents.size
  expect @buffer.is_done() == (@has_ended and @buffer.released() == written and are_records_out)
  for index, cursor in @plain.cursors { @check_view(@buffer.view(@checkers[index]), cursor) }
}

fn Pair.check_view(self, view: View, offset: Int) {
  number = @plain.number_at(offset)
  end = @plain.end_of(number else 0, @has_ended)
  rest = @plain.input[offset..end else @plain.input.size]
  expect view.start == offset and rest.starts_with(view.bytes)
  expect view.bytes.size >= min(@window, rest.size)
  expect view.document == number and view.is_last == (end == offset + view.bytes.size)
  expect view.ends_input() == (@has_ended and offset + view.bytes.size == @plain.input.size)
}

fn Pair.finish(edit self) {
  @take_step(:end_input)
  for index in 0..@checkers.size { @advance(index, @plain.input.size) }
  @release()
  expect @buffer.is_done()

  @maps.push(@buffer.take_map())
  var new_start = 0
  for part in @plain.parts() {
    @check_maps(part, new_start)
    new_start += part.output.size
  }
}

// Exactly one of the maps should know each byte, on each side.
fn Pair.check_maps(self, part: Part, new_start: Int) {
  old_span = Span { start: part.start, end: part.end }
  new_span = Span { start: new_start, end: new_start + part.output.size }
  replacement = part.label.map(label => Replacement { old_span, new_span, label: @labels[label] })
  for offset in old_span.start..old_span.end {
    found = @maps.filter_map(map => map.to_new(offset))
    expect found == [if replacement is some(it) { :replaced(it) } else { :kept(new_start) }]
  }

  for offset in new_span.start..new_span.end {
    found = @maps.filter_map(map => map.to_old(offset))
    expect found == [if replacement is some(it) { :replaced(it) } else { :kept(part.start) }]
  }
}

test "it agrees with the plain version" (
  capacity: Capacity,
  count: CheckerCount,
  steps: [Step],
  id: u32,
) {
  var pair = Pair.new(capacity, window: (capacity + 1) / 2, count, id)
  for step in steps { pair.take_step(step) }
  pair.finish()
}

test "it agrees with the plain version once a document has begun" (
  capacity: Capacity,
  count: CheckerCount,
  steps: [Step],
) {
  var pair = Pair.new(capacity, window: (capacity + 1) / 2, count, id: 1)
  pair.begin("first")
  for step in steps { pair.take_step(step) }
  pair.finish()
}

fn random_step(edit rng: random.Rng) -> Step {
  [a, b, c, d] = List.filled_by(4, _ => u8(rng.below(256))) else panic("there are four")
  (from, to) = (Edge.all[Int(b) % Edge.all.size], Edge.all[Int(c) % Edge.all.size])
  match rng.below(21) {
    0..=1 => :write(a)
    2 => :fill(a)
    3..=7 => :mark(a, b, c, d)
    8..=12 => :advance(a, b % 16)
    13 => :release
    14 => :release_some(a)
    15 => if a < 64 { :take_map } else { :release }
    16 => :advance_others(a, b % 32)
    17 => if a < 64 { :try_checker } else { :try_reader(BadReader.all[b % 3]) }
    18 => :try_mark(a, from, to)
    19 => :try_advance(a, to)
    else => :try_view(a, from)
  }
}

// With a `document_steps`, a document begins at first, and then about once in that many steps.
fn run_long(capacity: Int, checker_count: Int, seed: Int, document_steps: Int? = none) {
  var rng = random.new(seed)
  var pair = Pair.new(capacity, window: 1 + rng.below(capacity), checker_count, id: u32(seed))
  for at in 0..270 {
    if document_steps is some(steps) and (at == 0 or rng.below(steps) == 0) {
      pair.take_step(:begin(u8(rng.below(256))))
    }

    pair.take_step(random_step(edit rng))
  }

  pair.take_step(:end_input)
  for _ in 0..20 { pair.take_step(random_step(edit rng)) }
  pair.finish()
}

// Generated lists are short, so these runs are the ones that go round the ring many times.
test "it agrees with the plain version on long runs" (capacity: Capacity, seed: u32) {
  run_long(capacity, checker_count: 1 + seed % 3, seed)
}

test "it agrees with the plain version on many documents" (capacity: Capacity, seed: u32) {
  run_long(capacity, checker_count: 1 + seed % 3, seed, document_steps: [2, 6, 15, 60][seed % 4])
}

test "it agrees with the plain version with many checkers" {
  run_long(capacity: 12, checker_count: each(5, 8, 9, 17, 33, 65, 256), seed: each(0..3))
}

test "any one of hundreds of checkers holds the bytes back, and is named" {
  last = each(0, 4, 63, 64, 255, 256, 299)
  var pair = Pair.new(capacity: 8, window: 1, checker_count: 300, id: 1)
  pair.take_step(:write(8))
  for index in 0..300 {
    if index != last { pair.advance(index, 8) }
  }

  pair.take_step(:release)
  expect "{try pair.buffer.holdup()}" == "waiting for checker {last} at byte 0"
  pair.try_mark(last, :cursor, :newest)
  pair.finish()
  expect pair.output == "[LONG LABEL]h"
}
