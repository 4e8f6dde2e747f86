// Holds bytes until several checkers have cleared them, and then releases them with the marked
// ranges replaced by labels.
//
// The input is all that's written to a buffer. The caller may divide it into documents, and if it
// doesn't, there are none. Every offset counts bytes from the start of the input, and a range
// leaves out its end.

pub module

part promises, records, releasing

import ./documents { Documents, GroundIndex, Noted }
import ./first_line { FirstLine, Share, is_line_of, joined, share_of }
import ./labels { Labels }
import ./marks { MarkQueue }
import ./merging { is_merged, is_unmarked }
import ./offsets
import ./outlet { Outlet, Sent }
import ./packing { Mark }
import ./ring { Ring }
import ./rules { are_right }
import ./stamps { stamp_of }

pub unique type Buffer {
  id: u32,
  ring: Ring,
  cursors: List<Cursor> = [],
  // The checker that was the slowest at the last release. It usually still is.
  slowest: Size = 0,
  labels: Labels = Labels.new(),
  marks: MarkQueue,
  outlet: Outlet = Outlet.new(),
  has_input_ended: Bool = false,
  // The map of what has been emitted since the last call of `take_map`.
  pub readonly map: OffsetMap = OffsetMap.starting_at(0, 0),
  // How many labels were in the maps that have been taken.
  taken_label_count: Size = 0,
  documents: Documents = Documents.new(),
  // How much had come out at the last record.
  recorded: Totals = Totals {},
  // That of the oldest document that's waiting.
  first_line: FirstLine = FirstLine.starting_at(0),
  // For proofs: each opening that has come out.
  openings: ProofOnly<List<Opened>> = proof_only([]),
}
  // Each piece that has come out is right, even in view of all that has been marked since.
  claim are_right(@outlet.sent, @ring.input, @marks.pushed, @labels)
  // Each byte that has left the ring is in a piece, or in a range whose label has yet to come.
  claim @marks.has_reached(@outlet.old_end(), @ring.start)
  claim every mark in @marks.pushed { mark.end <= @ring.end }
  // The map is that of the pieces.
  claim @map.follows(@outlet) and @map.old_span.end == @outlet.old_end()
  // Nothing leaves the ring until every checker has cleared it, and there's always one to wait for.
  claim every cursor in @cursors { @ring.start <= cursor.offset <= @ring.end }
  claim @ring.end == 0 or @cursors.size > 0
  // The queue would take any mark that a checker may still make.
  claim every cursor in @cursors { @marks.settled() <= cursor.offset }
  claim @marks.settled() <= @ring.end
  claim @ring.capacity <= @marks.capacity() and @marks.is_ranked_by(@labels)
  // Every checker and label has the stamp that this buffer's id gives it.
  claim every cursor in @cursors { cursor.stamp == stamp_of(@id, cursor.name) }
  claim @labels.are_stamped_by(@id)
  // No mark is in two documents, or in one that begins after it's made.
  claim every mark in @documents.noted { mark.offset < @ring.end }
  claim every start in @documents.starts { start <= @ring.end }
  claim every mark in @marks.pushed { @documents.is_in_one(mark.start, mark.end) }
  // The output is in the oldest document that's waiting, and only moves while that one is open.
  claim @may_free_up_to(@ring.start)
  claim @documents.starts.get(@documents.closed()) is none
    or @documents.starts[@documents.closed()] <= @outlet.old_end()
  claim if 0 < @documents.count == @documents.closed() {
    @has_input_ended and @ring.start == @ring.end
  }
  // Each opening came out once, just where its document starts.
  claim @openings.size == @documents.closed() + Int(@documents.is_open)
  claim every number, it in @openings { @outlet.was_at(it.pieces, @documents.starts[number]) }
  // The first line is the oldest waiting document's, and is made of pieces that have come out.
  claim @first_line.start
    == (@documents.starts.get(@documents.closed())
      else if @has_documents() { @ring.end } else { 0 })
  claim every cursor in @cursors { @first_line.end <= cursor.offset }
  claim @is_open_up_to(@first_line.end) and @first_line.is_from(@outlet)
  claim if @has_documents() { @first_line.has_no_break(@ring.input) } else { @first_line.end == 0 }
  // Only `begin_document` adds a document, and only `release_documents` opens or closes one.
  claim every pub method except [begin_document] {
    @documents.starts == old @documents.starts and @documents.names == old @documents.names
  }
  claim every pub method except [release_documents] {
    @openings == old @openings and @documents.closed() == (old @documents).closed()
  }
  // Only `mark` adds a mark, and none is ever forgotten.
  claim every pub method except [mark] { @marks.pushed == old @marks.pushed }
  claim every pub method except [mark] { @documents.noted == old @documents.noted }
  claim every pub method except [mark, release, release_documents] { identical(@marks, old @marks) }
  // Nothing changes the id, or a label once it's added, and only a release emits.
  claim every pub method { @id == old @id and @labels.extends(old @labels) }
  claim every pub method except [release, release_documents] { @outlet.sent == old @outlet.sent }
  // Only a release frees a byte, and nothing changes one that's being held.
  claim every pub method {
    @ring.continues((old self).ring) and @ring.end >= old @ring.end
  }
  claim every pub method { (old @ring.input).is_prefix_of(@ring.input) }
  claim every pub method except [release, release_documents] { @ring.start == old @ring.start }
  // The input only grows by what the caller writes, and only ends when the caller says so.
  claim every pub method except [write, fill] { @ring.end == old @ring.end }
  claim every pub method except [end_input] { @has_input_ended == old @has_input_ended }
  // No part of the map is dropped, since only `take_map` begins a new one.
  claim every pub method except [take_map] { @map.old_span.start == old @map.old_span.start }
  // Only an advance clears a byte, and no checker is ever dropped.
  claim every pub method except [advance, advance_across_documents] {
    @cursors.starts_with(old @cursors)
  }
  // No call clears bytes of two documents, unless its caller asked for just that.
  claim every pub method except [advance_across_documents] {
    every index, before in old @cursors {
      @documents.is_in_one(before.offset, @cursors[index].offset)
    }
  }

pub type Document = documents.Document
pub type Label = labels.Label
pub type OffsetMap = offsets.OffsetMap
pub type Position = offsets.Position
pub type Replacement = offsets.Replacement
pub type Span = offsets.Span

// Stands for one checker. Use it only with the buffer that it came from, whose stamp it has.
pub type Checker { index: Size, stamp: u32 }

pub Checker is Equal

// The checker has cleared every byte before `offset`.
type Cursor { name: Text, stamp: u32, offset: Size }

// Bytes that a checker can read, beginning at the offset `start`. They're never in two documents.
pub data View {
  bytes: [u8],
  start: Size,
  // Whether their document, or else the input, is known to end where these bytes do.
  is_last: Bool,
  // The number of the last document that began at or before `start`, if any has begun.
  document: Size? = none,
  // Whether the document ends there and the input doesn't. It's put this way round so that, with no
  // documents, a view equals one that's built from its first three fields.
  ends_only_document: Bool = false,
}

// Whether the whole input ends where these bytes do.
pub fn View.ends_input(self) -> Bool { @is_last and not @ends_only_document }

// A part of the output: either a slice of the ring, or the text of a label.
pub type Piece = outlet.Piece

// Each document comes out as an opening, then its pieces, and then a record.
pub type Event = opening(Document) | piece(Piece) | record(Record)

// What became of one document. Its bytes were at `old_span`, and its output is at `new_span`.
pub data Record {
  number: Size,
  name: Text,
  // The bytes before the first CR or LF, and at most 60. As in the output, any that are marked are
  // replaced by their label.
  first_line: List<u8>,
  old_span: Span,
  new_span: Span,
  // How many labels came out.
  label_count: Size,
  // Ordered by checker and then by label, as those were added.
  grounds: List<Ground>,
}

// This checker marked something with this label, which may have lost to another.
pub data Ground { checker: Checker, label: Label }

pub type Written = all | stopped(Full)

pub type Filled = added(Size) | full(Holdup)

// The ring took the first `accepted` bytes, and has no room for the rest.
pub data Full { accepted: Size, holdup: Holdup }

// Why the oldest byte is still in the ring. With `output`, everyone has cleared it, and it's only
// waiting for a call of `release`.
pub type Holdup = checker(Laggard) | output

// `document` is the one that the checker is stuck in, if any has begun.
pub data Laggard { checker: Checker, name: Text, cursor: Size, document: Document? = none }

Holdup is Shown {
  fn text(self) -> Text {
    match self {
      :checker(laggard) => {
        waiting = "waiting for {laggard.name} at byte {laggard.cursor}"
        if laggard.document is some(document) { "{waiting} in {document.name}" } else { waiting }
      }
      :output => "waiting for the output to be released"
    }
  }
}

// A call that's refused changes nothing.
pub type Refusal =
  | bad_window
  | no_checkers
  | input_has_begun
  | input_has_ended
  | already_cleared
  | not_written
  | empty_range
  | bad_count
  | in_two_documents

Refusal is Shown {
  fn text(self) -> Text {
    match self {
      :bad_window => "the window has to be at least 1, and at most the capacity"
      :no_checkers => "a checker has to be added before any input"
      :input_has_begun => "a checker or a first document can't be added once the input has begun"
      :input_has_ended => "the input has ended"
      :already_cleared => "the checker has already cleared that offset"
      :not_written => "the input hasn't reached that offset"
      :empty_range => "a mark has to end after it starts"
      :bad_count => "the reader's count doesn't fit the space that it was given"
      :in_two_documents => "a mark or an advance can't have bytes in two documents"
    }
  }
}

// Makes a buffer that holds up to `capacity` bytes. A view shows at least `window` bytes if that
// many are waiting, so make it more than any checker needs to see at once.
//
// Give a new `id` to every buffer that's made, such as a count of them, even when the same input is
// tried again. A buffer panics at another's checker or label, but if the two have the same id, it
// can't tell one from a match of its own that was added in the same place. Any id will do, and it
// has no effect on the output or the map.
pub fn Buffer.new(capacity: Int, window: Int, id: u32) -> Buffer fails Refusal {
  claim succeeds == (1 <= window <= capacity)
  claim if succeeds {
    result.ring.capacity == capacity and result.ring.window() == window
  }

  claim if succeeds {
    result.id == id and result.written() == 0 and not result.has_input_ended
  }

  claim if succeeds { result.map.old_span.start == 0 }

  if not 1 <= window <= capacity { fail :bad_window }
  Buffer { id, ring: Ring.new(capacity, window), marks: MarkQueue.new(capacity) }
}

// Adds a checker, which has to clear every byte. It's too late once there is input, since some of
// that may have been released.
pub fn Buffer.add_checker(edit self, name: Str) -> Checker fails Refusal {
  claim succeeds == ((old self).written() == 0)
  claim if succeeds {
    result.index == old @cursors.size and @cursors[result.index].name == name
  }

  claim if succeeds { @has_checker(result) and result.stamp == stamp_of(@id, name) }
  claim @cursors.size == old @cursors.size + Int(succeeds)

  if @written() > 0 { fail :input_has_begun }
  stamp = stamp_of(@id, name)
  @cursors.push(Cursor { name, stamp, offset: 0 })
  Checker { index: @cursors.size - 1, stamp }
}

// Adds a text that can replace marked bytes. Where marks overlap, the highest priority wins, and
// then the label that was added first. A label can be added at any time.
pub fn Buffer.add_label(edit self, text: [u8], priority: Int) -> Label {
  claim @labels.has_text(result, text) and @labels.priority(result.index) == priority
  claim not (old @labels).has(result) and result.stamp == stamp_of(@id, text, priority)

  @labels.add(text, priority, stamp_of(@id, text, priority))
}

// Begins a document where the input has got to, which ends the one before, and returns its number.
// The first has to come before any input. From then on, use `release_documents` and not `release`.
pub fn Buffer.begin_document(edit self, name: Str) -> ignorable Size fails Refusal {
  claim succeeds == ((old self).takes_input() and (old @documents.count > 0 or @written() == 0))
  claim if succeeds { result == old @documents.count } else { identical(self, old self) }
  claim if succeeds {
    @documents.starts == old @documents.starts + [@written()] and @documents.names[result] == name
  }

  claim (old @documents.names).is_prefix_of(@documents.names)

  @check_input()
  if not @has_documents() and @written() > 0 { fail :input_has_begun }
  @documents.begin(name, @written())
  @documents.count - 1
}

// Copies in as many of the bytes as fit.
pub fn Buffer.write(edit self, bytes: [u8]) -> Written fails Refusal {
  spec fitting = min(bytes.size, old (@ring.capacity - (@ring.end - @ring.start)))

  claim succeeds == (old self).takes_input()
  claim @written() == (old self).written() + if succeeds { fitting } else { 0 }
  claim if succeeds { @ring.shows((old self).written(), bytes[..fitting]) }
  claim @ring.input == old @ring.input + bytes[..if succeeds { fitting } else { 0 }]
  claim if succeeds {
    match result {
      :all => fitting == bytes.size
      :stopped(full) => full.accepted == fitting < bytes.size and @is_held_up_by(full.holdup)
    }
  }

  @check_input()
  accepted = @ring.write(bytes)
  if accepted == bytes.size { :all } else { :stopped(Full { accepted, holdup: @oldest_holdup() }) }
}

// Lets `read` put input straight into the ring, which saves the copy that `write` makes. It's given
// some free space, which is never empty, and returns how many bytes it put at the start of that.
pub fn Buffer.fill<E>(edit self, read: fn(edit [u8]) -> Int fails E) -> Filled fails Refusal | E {
  claim if succeeds { (old self).takes_input() }
  claim if succeeds { (result is :full(_)) == ((old self).ring.room() == 0) }
  claim if succeeds and result is :full(holdup) { @is_held_up_by(holdup) }
  claim @written() == (old self).written() + if succeeds and result is :added(n) { n } else { 0 }

  @check_input()
  if @holdup() is some(holdup) { return :full(holdup) }
  count = read(edit @ring.space())
  if not 0 <= count <= @ring.space().size { fail Refusal.bad_count }
  @ring.commit(count)
  proof rules.after_input(@outlet.sent, old @ring.input, @marks.pushed, @labels, @ring.input)
  :added(count)
}

// Ends the input here, and so its last document. What's held still has to be cleared and released.
pub fn Buffer.end_input(edit self) {
  claim @has_input_ended

  @has_input_ended = true
}

// Says what is stopping the input, or returns none if the ring has room.
pub fn Buffer.holdup(self) -> Holdup? {
  claim (result is not none) == (@written() - @released() == @ring.capacity)
  claim if result is some(holdup) { @is_held_up_by(holdup) }

  if @ring.room() == 0 { @oldest_holdup() } else { none }
}

// Shows the bytes at the checker's cursor. More may follow them, since the ring has a seam.
pub fn Buffer.view(self, checker: Checker) -> View {
  claim @has_checker(checker)
  claim result.start == @cursor(checker) and @is_true_view(result)
  claim never allocates

  @view_at(@cursor(checker))
}

// Shows the bytes at `offset`, for a checker that reads ahead of what it has cleared.
pub fn Buffer.view_from(self, checker: Checker, offset: Int) -> View fails Refusal {
  claim @has_checker(checker)
  claim succeeds == (@cursor(checker) <= offset <= @written())
  claim if succeeds { result.start == offset and @is_true_view(result) }
  claim never allocates

  @check_uncleared(checker, offset, offset)
  @view_at(offset)
}

// Hides the bytes from `start` up to `end`, none of which this checker may have cleared. Marks can
// come in any order, and can overlap, but each has to stay within one document.
pub fn Buffer.mark(edit self, checker: Checker, start: Int, end: Int, label: Label) fails Refusal {
  claim @has_checker(checker) and @labels.has(label)
  claim succeeds
    == (@cursor(checker) <= start < end <= @written() and @documents.is_in_one(start, end))
  claim if fails { identical(self, old self) }
  claim if succeeds {
    @marks.pushed == old @marks.pushed + [Mark { start, end, label: label.index }]
  }

  claim if succeeds and @has_documents() {
    @documents.noted
      == old @documents.noted + [Noted { offset: start, ground: (checker.index, label.index) }]
  }

  @check_checker(checker)
  if not @labels.has(label) { panic("the label is from another buffer") }

  // Accepting this would leave text showing whenever a caller passed a size in place of an end.
  if end <= start { fail :empty_range }
  @check_uncleared(checker, start, end)
  mark = Mark { start, end, label: label.index }
  @check_undivided() catch _ {
    if not @documents.add_ground(checker.index, mark) { fail :in_two_documents }
  }

  proof rules.after_mark(@outlet.sent, @ring.input, @marks.pushed, @labels, mark)
  @marks.push(mark)
}

// Moves the checker's cursor forward, which clears every byte before `offset` for good. The
// bytes that it passes have to be in one document, since a checker that passes a document's end
// has often missed it, and so hasn't judged all that it's clearing.
pub fn Buffer.advance(edit self, checker: Checker, offset: Int) fails Refusal {
  spec from = (old self).cursor(checker)

  claim (old self).has_checker(checker) and @has_checker(checker)
  claim succeeds == (from <= offset <= @written() and @documents.is_in_one(from, offset))
  claim if succeeds { @cursor(checker) == offset } else { identical(self, old self) }
  claim @cursors.size == old @cursors.size
  claim every index, cursor in @cursors {
    index == checker.index or cursor == (old @cursors)[index]
  }

  @check_uncleared(checker, offset, offset)
  if @has_documents() and @documents.divides(@cursor(checker), offset) { fail :in_two_documents }
  @cursors[checker.index].offset = offset
}

// Does what `advance` does, but may pass any number of documents. It's for a caller that has judged
// each of those to its end, or means to let them out unread.
pub fn Buffer.advance_across_documents(edit self, checker: Checker, offset: Int) fails Refusal {
  claim (old self).has_checker(checker) and @has_checker(checker)
  claim succeeds == ((old self).cursor(checker) <= offset <= @written())
  claim if succeeds { @cursor(checker) == offset } else { identical(self, old self) }
  claim @cursors.size == old @cursors.size
  claim every index, cursor in @cursors {
    index == checker.index or cursor == (old @cursors)[index]
  }

  @check_uncleared(checker, offset, offset)
  @cursors[checker.index].offset = offset
}

// Passes everything that all the checkers have cleared to `emit`, in order. If `emit` fails, the
// piece that it was given stays in the buffer, and the next call begins with it.
//
// It panics if a document has begun, since it would run the documents together and lose their
// records.
pub fn Buffer.release<E>(edit self, emit: fn(Piece) fails E) fails E {
  claim if succeeds { @released() == @cleared() }
  claim (old @outlet.sent).is_prefix_of(@outlet.sent)

  if @has_documents() { panic("once a document has begun, use release_documents") }
  if @cursors.get(@slowest) is some(cursor) and cursor.offset == @released() { return }
  cleared = @cleared()
  @slowest = @cursors.find_where(cursor => cursor.offset == cleared) else 0
  @release_up_to(cleared, emit)
}

// Does what `release` does, but gives each document's opening before its pieces, and its record
// after them. Whichever of those `emit` fails at comes first in the next call.
pub fn Buffer.release_documents<E>(edit self, emit: fn(Event) fails E) fails E {
  claim if succeeds { @released() == @cleared() }
  claim (old @outlet.sent).is_prefix_of(@outlet.sent)

  // No opening or record that's ready is left behind.
  claim if succeeds and @documents.closed() < @documents.count {
    @documents.is_open and not @ends_at(@documents.closed(), @released())
  }

  cleared = @cleared()
  loop {
    invariant @only_frees(old self) and @released() <= cleared
    decreases @documents.count - @documents.closed()

    if @documents.closed() < @documents.count and not @documents.is_open { @release_opening(emit) }
    end = @oldest_document_end()
    limit = min(end else cleared, cleared)
    if @documents.is_open { @release_first_line(limit, piece => emit(:piece(piece))) }
    @release_up_to(limit, piece => emit(:piece(piece)))
    if end != @released() { return }
    @release_record(emit)
  }
}

// Hands over the map, and starts a new one where it ends. The map grows with each replacement, so
// a long stream should call this now and then, and save or drop the result.
pub fn Buffer.take_map(edit self) -> OffsetMap {
  claim identical(result, old @map) and @map.replacements.is_empty()
  claim @map.old_span.start == result.old_span.end and @map.new_span.start == result.new_span.end

  @taken_label_count += @map.replacements.size
  next = OffsetMap.starting_at(@map.old_span.end, @map.new_span.end)
  replace(edit @map, next)
}

// How much of the input has come in.
pub fn Buffer.written(self) -> Size { @ring.end }

// How much of the input this checker has cleared.
pub fn Buffer.cursor(self, checker: Checker) -> Size {
  claim @has_checker(checker)

  @check_checker(checker)
  @cursors[checker.index].offset
}

// How much of the input every checker has cleared.
pub fn Buffer.cleared(self) -> Size {
  claim every cursor in @cursors { result <= cursor.offset }
  claim if @cursors.is_empty() {
    result == 0
  } else {
    any cursor in @cursors { result == cursor.offset }
  }

  var cleared = @written()
  for cursor in @cursors {
    invariant cleared == @written() or any each in @cursors { cleared == each.offset }

    cleared = min(cleared, cursor.offset)
  }

  cleared
}

// How much of the input has left the ring.
pub fn Buffer.released(self) -> Size { @ring.start }

// Whether the input has ended and all of it has been released, with every document's record.
pub fn Buffer.is_done(self) -> Bool {
  @has_input_ended and @released() == @written() and @documents.closed() == @documents.count
}

fn Buffer.has_documents(self) -> Bool { @documents.count > 0 }

data HasDocuments {}

// Marks and views catch this, rather than test `has_documents`, because the compiler takes a
// failure to be rare. What they then call is `simd` only so that it isn't inlined. Without both,
// the code for documents slows a caller's loop of marks by 5%, even if no document begins.
fn Buffer.check_undivided(self) fails HasDocuments {
  if @has_documents() { fail HasDocuments {} }
}

fn Buffer.check_input(self) fails Refusal {
  // With nobody to wait for, the input would go straight through unchecked.
  if @cursors.is_empty() { fail :no_checkers }
  if @has_input_ended { fail :input_has_ended }
}

fn Buffer.checker_at(self, index: Size) -> Checker {
  Checker { index, stamp: @cursors[index].stamp }
}

fn Buffer.has_checker(self, checker: Checker) -> Bool {
  @cursors.get(checker.index)?.stamp == checker.stamp
}

fn Buffer.check_checker(self, checker: Checker) {
  if not @has_checker(checker) { panic("the checker is from another buffer") }
}

// A checker may only touch what has been written and lies ahead of its own cursor. Anything behind
// that might have been released, depending on the others' pace.
fn Buffer.check_uncleared(self, checker: Checker, start: Int, end: Int) fails Refusal {
  if start < @cursor(checker) { fail :already_cleared }
  if end > @written() { fail :not_written }
}

fn Buffer.view_at(self, offset: Size) -> View {
  claim result.start == offset and @is_true_view(result)

  bytes = @ring.view(offset)
  view = View {
    bytes,
    start: offset,
    is_last: @has_input_ended and offset + bytes.size == @written(),
  }

  @check_undivided() catch _ { return @within_document(view) }

  view
}

// Numbers a view, and stops it where its document ends.
simd fn Buffer.within_document(self, view: View) -> View {
  proved require @documents.can_find(view.start)

  document = @documents.number_at(view.start)
  if @documents.next_start(document) is some(end) and end <= view.start + view.bytes.size {
    bytes = view.bytes[..end - view.start]
    ends_only_document = not @has_input_ended or end < @written()
    View { ..view, bytes, is_last: true, document, ends_only_document }
  } else {
    View { ..view, document }
  }
}

fn Buffer.oldest_holdup(self) -> Holdup {
  index = @cursors.find_where(cursor => cursor.offset == @released()) else return :output
  checker = @checker_at(index)
  document = if @has_documents() {
    some(@documents.get(@documents.number_at(@released())))
  } else {
    none
  }

  :checker(Laggard { checker, name: @cursors[index].name, cursor: @released(), document })
}

// The claims above are written in terms of these definitions, which are never compiled.

// Every byte that has come in.
internal spec fn Buffer.input(self) -> [u8] { @ring.input }

internal spec fn Buffer.takes_input(self) -> Bool { @cursors.size > 0 and not @has_input_ended }

// A checker that's named is the first of the slowest, and the oldest byte is waiting for it. The
// output is only named if no checker is at fault.
spec fn Buffer.is_held_up_by(self, holdup: Holdup) -> Bool {
  match holdup {
    :checker(laggard) => {
      @cursors.get(laggard.checker.index) is some(named)
        and @has_checker(laggard.checker)
        and named.name == laggard.name
        and named.offset == laggard.cursor == @ring.start
        and every earlier in @cursors[..laggard.checker.index] { earlier.offset > @ring.start }
        and if laggard.document is some(it) {
          @documents.owns(it.number, laggard.cursor) and it.name == @documents.names[it.number]
        } else {
          @documents.starts.is_empty()
        }
    }
    :output => every cursor in @cursors { cursor.offset > @ring.start }
  }
}

spec fn Buffer.is_true_view(self, view: View) -> Bool {
  end = view.start + view.bytes.size
  @ring.shows(view.start, view.bytes)
    and (view.is_last or view.bytes.size >= min(@ring.window(), @ring.end - view.start))
    and view.ends_input() == (@has_input_ended and end == @ring.end)
    and @documents.is_in_one(view.start, end)
    and if view.document is some(number) {
      @documents.owns(number, view.start) and view.is_last == @ends_at(number, end)
    } else {
      @documents.starts.is_empty() and view.is_last == view.ends_input()
    }
}

// Whether the document is known to end at this offset.
spec fn Buffer.ends_at(self, number: Int, offset: Int) -> Bool {
  if @documents.starts.get(number + 1) is some(next) { return offset == next }
  @has_input_ended and offset == @ring.end
}

// Nothing is freed before its document's opening is out, or while it may hold the first line's end.
spec fn Buffer.may_free_up_to(self, offset: Int) -> Bool {
  @is_open_up_to(offset)
    and (not @has_documents() or offset <= @first_line.end or @first_line.is_found(@ring.input))
}

// Whether the opening is out of each document that starts before this offset.
spec fn Buffer.is_open_up_to(self, offset: Int) -> Bool {
  if @documents.starts.get(@openings.size) is some(start) { offset <= start } else { true }
}
