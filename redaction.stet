// Holds bytes until several checkers have cleared them, and then releases them with the marked
// ranges replaced by labels.
//
// The input is all that's written to a buffer. The caller may divide it into documents, and if it
// doesn't, there are none. Every offset counts bytes from the start of the input, and a range
// leaves out its end.
//
// This file has every call of a buffer, and types.stet has what those take and return. The buffer
// also has one public field, `map`, whose own calls are in offsets.stet.

pub module

part checks, holdups, promises, records, releasing, state, types, views

import ./documents { Documents, GroundIndex, Noted }
import ./first_line { FirstLine, Share, is_line_of, joined, share_of }
import ./labels { Labels }
import ./marks { MarkQueue }
import ./merging { is_merged, is_unmarked }
import ./offsets
import ./outlet { Outlet, Sent }
import ./packing { Mark }
import ./ring { Ring }
import ./rules { are_right }
import ./stamps { stamp_of }
import ./unlikely { unlikely }

// These stay here, since `stet doc` doesn't follow an alias that's in a part.
pub type Document = documents.Document
pub type Label = labels.Label
pub type OffsetMap = offsets.OffsetMap
pub type Piece = outlet.Piece
pub type Position = offsets.Position
pub type Replacement = offsets.Replacement
pub type Span = offsets.Span

// Makes a buffer that holds up to `capacity` bytes. A view shows at least `window` bytes if that
// many are waiting, so make it more than any checker needs to see at once.
//
// Give a new `id` to every buffer that's made, such as a count of them, even when the same input is
// tried again. A buffer panics at another's checker or label, but if the two have the same id, it
// can't tell one from a match of its own that was added in the same place. Any id will do, and it
// has no effect on the output or the map.
pub fn Buffer.new(capacity: Int, window: Int, id: u32) -> Buffer fails Refusal {
  claim succeeds == (1 <= window <= capacity)
  claim if succeeds {
    result.ring.capacity == capacity and result.ring.window() == window
  }

  claim if succeeds {
    result.id == id and result.written() == 0 and not result.has_input_ended
  }

  claim if succeeds { result.map.old_span.start == 0 }

  if not 1 <= window <= capacity { fail :bad_window }
  Buffer { id, ring: Ring.new(capacity, window), marks: MarkQueue.new(capacity) }
}

// Adds a checker, which has to clear every byte. It's too late once there is input, since some of
// that may have been released.
pub fn Buffer.add_checker(edit self, name: Str) -> Checker fails Refusal {
  claim succeeds == ((old self).written() == 0)
  claim if succeeds {
    result.index == old @cursors.size and @cursors[result.index].name == name
  }

  claim if succeeds { @has_checker(result) and result.stamp == stamp_of(@id, name) }
  claim @cursors.size == old @cursors.size + Int(succeeds)

  if @written() > 0 { fail :input_has_begun }
  stamp = stamp_of(@id, name)
  @cursors.push(Cursor { name, stamp, offset: 0 })
  Checker { index: @cursors.size - 1, stamp }
}

// Adds a text that can replace marked bytes. Where marks overlap, the highest priority wins, and
// then the label that was added first. A label can be added at any time.
pub fn Buffer.add_label(edit self, text: [u8], priority: Int) -> Label {
  claim @labels.has_text(result, text) and @labels.priority(result.index) == priority
  claim not (old @labels).has(result) and result.stamp == stamp_of(@id, text, priority)

  @labels.add(text, priority, stamp_of(@id, text, priority))
}

// Begins a document where the input has got to, which ends the one before, and returns its number.
// The first has to come before any input. From then on, use `release_documents` and not `release`.
pub fn Buffer.begin_document(edit self, name: Str) -> ignorable Size fails Refusal {
  claim succeeds == ((old self).takes_input() and (old @documents.count > 0 or @written() == 0))
  claim if succeeds { result == old @documents.count } else { identical(self, old self) }
  claim if succeeds {
    @documents.starts == old @documents.starts + [@written()] and @documents.names[result] == name
  }

  claim (old @documents.names).is_prefix_of(@documents.names)

  @check_input()
  if not @has_documents() and @written() > 0 { fail :input_has_begun }
  @documents.begin(name, @written())
  @documents.count - 1
}

// Copies in as many of the bytes as fit.
pub fn Buffer.write(edit self, bytes: [u8]) -> Written fails Refusal {
  spec fitting = min(bytes.size, old (@ring.capacity - (@ring.end - @ring.start)))

  claim succeeds == (old self).takes_input()
  claim @written() == (old self).written() + if succeeds { fitting } else { 0 }
  claim if succeeds { @ring.shows((old self).written(), bytes[..fitting]) }
  claim @ring.input == old @ring.input + bytes[..if succeeds { fitting } else { 0 }]
  claim if succeeds {
    match result {
      :all => fitting == bytes.size
      :stopped(full) => full.accepted == fitting < bytes.size and @is_held_up_by(full.holdup)
    }
  }

  @check_input()
  accepted = @ring.write(bytes)
  if accepted == bytes.size { :all } else { :stopped(Full { accepted, holdup: @oldest_holdup() }) }
}

// Lets `read` put input straight into the ring, which saves the copy that `write` makes. It's given
// some free space, which is never empty, and returns how many bytes it put at the start of that.
pub fn Buffer.fill<E>(edit self, read: fn(edit [u8]) -> Int fails E) -> Filled fails Refusal | E {
  claim if succeeds { (old self).takes_input() }
  claim if succeeds { (result is :full(_)) == ((old self).ring.room() == 0) }
  claim if succeeds and result is :full(holdup) { @is_held_up_by(holdup) }
  claim @written() == (old self).written() + if succeeds and result is :added(n) { n } else { 0 }

  @check_input()
  if @holdup() is some(holdup) { return :full(holdup) }
  count = read(edit @ring.space())
  if not 0 <= count <= @ring.space().size { fail Refusal.bad_count }
  @ring.commit(count)
  proof rules.after_input(@outlet.sent, old @ring.input, @marks.pushed, @labels, @ring.input)
  :added(count)
}

// Ends the input here, and so its last document. What's held still has to be cleared and released.
pub fn Buffer.end_input(edit self) {
  claim @has_input_ended

  @has_input_ended = true
}

// Says what is stopping the input, or returns none if the ring has room.
pub fn Buffer.holdup(self) -> Holdup? {
  claim (result is not none) == (@written() - @released() == @ring.capacity)
  claim if result is some(holdup) { @is_held_up_by(holdup) }

  if @ring.room() == 0 { @oldest_holdup() } else { none }
}

// Shows the bytes at the checker's cursor. More may follow them, since the ring has a seam.
pub fn Buffer.view(self, checker: Checker) -> View {
  claim @has_checker(checker)
  claim result.start == @cursor(checker) and @is_true_view(result)
  claim never allocates

  @view_at(@cursor(checker))
}

// Shows the bytes at `offset`, for a checker that reads ahead of what it has cleared.
pub fn Buffer.view_from(self, checker: Checker, offset: Int) -> View fails Refusal {
  claim @has_checker(checker)
  claim succeeds == (@cursor(checker) <= offset <= @written())
  claim if succeeds { result.start == offset and @is_true_view(result) }
  claim never allocates

  @check_uncleared(checker, offset, offset)
  @view_at(offset)
}

// Hides the bytes from `start` up to `end`, none of which this checker may have cleared. Marks can
// come in any order, and can overlap, but each has to stay within one document.
pub fn Buffer.mark(edit self, checker: Checker, start: Int, end: Int, label: Label) fails Refusal {
  claim @has_checker(checker) and @labels.has(label)
  claim succeeds
    == (@cursor(checker) <= start < end <= @written() and @documents.is_in_one(start, end))
  claim if fails { identical(self, old self) }
  claim if succeeds {
    @marks.pushed == old @marks.pushed + [Mark { start, end, label: label.index }]
  }

  claim if succeeds and @has_documents() {
    @documents.noted
      == old @documents.noted + [Noted { offset: start, ground: (checker.index, label.index) }]
  }

  @check_checker(checker)
  if not @labels.has(label) { panic("the label is from another buffer") }

  // Accepting this would leave text showing whenever a caller passed a size in place of an end.
  if end <= start { fail :empty_range }
  @check_uncleared(checker, start, end)
  mark = Mark { start, end, label: label.index }
  if unlikely(@has_documents()) and not @documents.admit_mark(checker.index, mark) {
    fail :in_two_documents
  }

  proof rules.after_mark(@outlet.sent, @ring.input, @marks.pushed, @labels, mark)
  @marks.push(mark)
}

// Moves the checker's cursor forward, which clears every byte before `offset` for good. The
// bytes that it passes have to be in one document, since a checker that passes a document's end
// has often missed it, and so hasn't judged all that it's clearing.
pub fn Buffer.advance(edit self, checker: Checker, offset: Int) fails Refusal {
  spec from = (old self).cursor(checker)

  claim (old self).has_checker(checker) and @has_checker(checker)
  claim succeeds == (from <= offset <= @written() and @documents.is_in_one(from, offset))
  claim if succeeds { @cursor(checker) == offset } else { identical(self, old self) }
  claim @cursors.size == old @cursors.size
  claim every index, cursor in @cursors {
    index == checker.index or cursor == (old @cursors)[index]
  }

  @check_uncleared(checker, offset, offset)
  if @has_documents() and not @documents.admit_advance(@cursor(checker), offset) {
    fail :in_two_documents
  }

  @cursors[checker.index].offset = offset
}

// Does what `advance` does, but may pass any number of documents. It's for a caller that has judged
// each of those to its end, or means to let them out unread.
pub fn Buffer.advance_across_documents(edit self, checker: Checker, offset: Int) fails Refusal {
  claim (old self).has_checker(checker) and @has_checker(checker)
  claim succeeds == ((old self).cursor(checker) <= offset <= @written())
  claim if succeeds { @cursor(checker) == offset } else { identical(self, old self) }
  claim @cursors.size == old @cursors.size
  claim every index, cursor in @cursors {
    index == checker.index or cursor == (old @cursors)[index]
  }

  @check_uncleared(checker, offset, offset)
  @cursors[checker.index].offset = offset
}

// Passes everything that all the checkers have cleared to `emit`, in order. If `emit` fails, the
// piece that it was given counts as not taken. The next call begins at the same byte, but its first
// piece can be longer, if more has been cleared since.
//
// It panics if a document has begun, since it would run the documents together and lose their
// records.
pub fn Buffer.release<E>(edit self, emit: fn(Piece) fails E) fails E {
  claim if succeeds { @released() == @cleared() }
  claim (old @outlet.sent).is_prefix_of(@outlet.sent)

  if @has_documents() { panic("once a document has begun, use release_documents") }
  if @cursors.get(@slowest) is some(cursor) and cursor.offset == @released() { return }
  cleared = @cleared()
  @slowest = @cursors.find_where(cursor => cursor.offset == cleared) else 0
  @release_up_to(cleared, gathers_line: false, emit)
}

// Does what `release` does, but gives each document's opening before its pieces, and its record
// after them. Whatever `emit` fails at counts as not taken. An opening or a record is offered again
// as it was, and a piece can come back longer.
pub fn Buffer.release_documents<E>(edit self, emit: fn(Event) fails E) fails E {
  claim if succeeds { @released() == @cleared() }
  claim (old @outlet.sent).is_prefix_of(@outlet.sent)

  // No opening or record that's ready is left behind.
  claim if succeeds and @documents.closed() < @documents.count {
    @documents.is_open and not @ends_at(@documents.closed(), @released())
  }

  cleared = @cleared()
  loop {
    invariant @only_frees(old self) and @released() <= cleared
    decreases @documents.count - @documents.closed()

    if @documents.closed() < @documents.count and not @documents.is_open { @release_opening(emit) }
    end = @oldest_document_end()
    limit = min(end else cleared, cleared)
    if @documents.is_open { @first_line.search(@ring, limit) }
    @release_up_to(limit, gathers_line: true, piece => emit(:piece(piece)))
    if end != @released() { return }
    @release_record(emit)
  }
}

// Hands over the map, and starts a new one where it ends. The map grows with each replacement, so
// a long stream should call this now and then, and save or drop the result.
pub fn Buffer.take_map(edit self) -> OffsetMap {
  claim identical(result, old @map) and @map.replacements.is_empty()
  claim @map.old_span.start == result.old_span.end and @map.new_span.start == result.new_span.end

  @taken_label_count += @map.replacements.size
  next = OffsetMap.starting_at(@map.old_span.end, @map.new_span.end)
  replace(edit @map, next)
}

// How much of the input has come in.
pub fn Buffer.written(self) -> Size { @ring.end }

// How much of the input this checker has cleared.
pub fn Buffer.cursor(self, checker: Checker) -> Size {
  claim @has_checker(checker)

  @check_checker(checker)
  @cursors[checker.index].offset
}

// How much of the input every checker has cleared.
pub fn Buffer.cleared(self) -> Size {
  claim every cursor in @cursors { result <= cursor.offset }
  claim if @cursors.is_empty() {
    result == 0
  } else {
    any cursor in @cursors { result == cursor.offset }
  }

  var cleared = @written()
  for cursor in @cursors {
    invariant cleared == @written() or any each in @cursors { cleared == each.offset }

    cleared = min(cleared, cursor.offset)
  }

  cleared
}

// How much of the input has left the ring.
pub fn Buffer.released(self) -> Size { @ring.start }

// Whether the input has ended and all of it has been released, with every document's record.
pub fn Buffer.is_done(self) -> Bool {
  @has_input_ended and @released() == @written() and @documents.closed() == @documents.count
}
