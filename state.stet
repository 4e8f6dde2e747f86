// A buffer's fields, and the claims that every call has to keep true of them.

part of redaction

pub unique type Buffer {
  id: u32,
  ring: Ring,
  cursors: List<Cursor> = [],
  // The checker that was the slowest at the last release. It usually still is.
  slowest: Size = 0,
  labels: Labels = Labels.new(),
  marks: MarkQueue,
  outlet: Outlet = Outlet.new(),
  has_input_ended: Bool = false,
  // The map of what has been emitted since the last call of `take_map`.
  pub readonly map: OffsetMap = OffsetMap.starting_at(0, 0),
  // How many labels were in the maps that have been taken.
  taken_label_count: Size = 0,
  documents: Documents = Documents.new(),
  // How much had come out at the last record.
  recorded: Totals = Totals {},
  // That of the oldest document that's waiting.
  first_line: FirstLine = FirstLine.starting_at(0),
  // For proofs: each opening that has come out.
  openings: ProofOnly<List<Opened>> = proof_only([]),
}
  // Each piece that has come out is right, even in view of all that has been marked since.
  claim are_right(@outlet.sent, @ring.input, @marks.pushed, @labels)
  // Each byte that has left the ring is in a piece, or in a range whose label has yet to come.
  claim @marks.has_reached(@outlet.old_end(), @ring.start)
  claim every mark in @marks.pushed { mark.end <= @ring.end }
  // The map is that of the pieces.
  claim @map.follows(@outlet) and @map.old_span.end == @outlet.old_end()
  // Nothing leaves the ring until every checker has cleared it, and there's always one to wait for.
  claim every cursor in @cursors { @ring.start <= cursor.offset <= @ring.end }
  claim @ring.end == 0 or @cursors.size > 0
  // The queue would take any mark that a checker may still make.
  claim every cursor in @cursors { @marks.settled() <= cursor.offset }
  claim @marks.settled() <= @ring.end
  claim @ring.capacity <= @marks.capacity() and @marks.is_ranked_by(@labels)
  // Every checker and label has the stamp that this buffer's id gives it.
  claim every cursor in @cursors { cursor.stamp == stamp_of(@id, cursor.name) }
  claim @labels.are_stamped_by(@id)
  // No mark is in two documents, or in one that begins after it's made.
  claim every mark in @documents.noted { mark.offset < @ring.end }
  claim every start in @documents.starts { start <= @ring.end }
  claim every mark in @marks.pushed { @documents.is_in_one(mark.start, mark.end) }
  // The output is in the oldest document that's waiting, and only moves while that one is open.
  claim @may_free_up_to(@ring.start)
  claim @documents.starts.get(@documents.closed()) is none
    or @documents.starts[@documents.closed()] <= @outlet.old_end()
  claim if 0 < @documents.count == @documents.closed() {
    @has_input_ended and @ring.start == @ring.end
  }
  // Each opening came out once, just where its document starts.
  claim @openings.size == @documents.closed() + Int(@documents.is_open)
  claim every number, it in @openings { @outlet.was_at(it.pieces, @documents.starts[number]) }
  // The first line is the oldest waiting document's, and is made of pieces that have come out.
  claim @first_line.start
    == (@documents.starts.get(@documents.closed())
      else if @has_documents() { @ring.end } else { 0 })
  claim every cursor in @cursors { @first_line.end <= cursor.offset }
  claim @is_open_up_to(@first_line.end) and @first_line.is_from(@outlet)
  claim if @has_documents() { @first_line.has_no_break(@ring.input) } else { @first_line.end == 0 }
  // Only `begin_document` adds a document, and only `release_documents` opens or closes one.
  claim every pub method except [begin_document] {
    @documents.starts == old @documents.starts and @documents.names == old @documents.names
  }
  claim every pub method except [release_documents] {
    @openings == old @openings and @documents.closed() == (old @documents).closed()
  }
  // Only `mark` adds a mark, and none is ever forgotten.
  claim every pub method except [mark] { @marks.pushed == old @marks.pushed }
  claim every pub method except [mark] { @documents.noted == old @documents.noted }
  claim every pub method except [mark, release, release_documents] { identical(@marks, old @marks) }
  // Nothing changes the id, or a label once it's added, and only a release emits.
  claim every pub method { @id == old @id and @labels.extends(old @labels) }
  claim every pub method except [release, release_documents] { @outlet.sent == old @outlet.sent }
  // Only a release frees a byte, and nothing changes one that's being held.
  claim every pub method {
    @ring.continues((old self).ring) and @ring.end >= old @ring.end
  }
  claim every pub method { (old @ring.input).is_prefix_of(@ring.input) }
  claim every pub method except [release, release_documents] { @ring.start == old @ring.start }
  // The input only grows by what the caller writes, and only ends when the caller says so.
  claim every pub method except [write, fill] { @ring.end == old @ring.end }
  claim every pub method except [end_input] { @has_input_ended == old @has_input_ended }
  // No part of the map is dropped, since only `take_map` begins a new one.
  claim every pub method except [take_map] { @map.old_span.start == old @map.old_span.start }
  // Only an advance clears a byte, and no checker is ever dropped.
  claim every pub method except [advance, advance_across_documents] {
    @cursors.starts_with(old @cursors)
  }
  // No call clears bytes of two documents, unless its caller asked for just that.
  claim every pub method except [advance_across_documents] {
    every index, before in old @cursors {
      @documents.is_in_one(before.offset, @cursors[index].offset)
    }
  }

// The checker has cleared every byte before `offset`.
type Cursor { name: Text, stamp: u32, offset: Size }

fn Buffer.has_documents(self) -> Bool { @documents.count > 0 }

fn Buffer.checker_at(self, index: Size) -> Checker {
  Checker { index, stamp: @cursors[index].stamp }
}

// Claims are written in terms of these definitions, which are never compiled.

// Every byte that has come in.
internal spec fn Buffer.input(self) -> [u8] { @ring.input }

// Whether the document is known to end at this offset.
spec fn Buffer.ends_at(self, number: Int, offset: Int) -> Bool {
  if @documents.starts.get(number + 1) is some(next) { return offset == next }
  @has_input_ended and offset == @ring.end
}

// Nothing is freed before its document's opening is out, or while it may hold the first line's end.
spec fn Buffer.may_free_up_to(self, offset: Int) -> Bool {
  @is_open_up_to(offset)
    and (not @has_documents() or offset <= @first_line.end or @first_line.is_found(@ring.input))
}

// Whether the opening is out of each document that starts before this offset.
spec fn Buffer.is_open_up_to(self, offset: Int) -> Bool {
  if @documents.starts.get(@openings.size) is some(start) { offset <= start } else { true }
}
