// What a firm relies on, a byte at a time, and without the definitions in rules.stet. Each of these
// holds of every buffer, and so after any calls. They are never compiled.

part of redaction

internal proof fn Buffer.never_releases_an_uncleared_byte(self) {
  claim every piece in @outlet.sent {
    every cursor in @cursors { piece.end <= cursor.offset }
  }
}

internal proof fn Buffer.never_releases_a_marked_byte(self, offset: Size) {
  require any mark in @marks.pushed { mark.start <= offset < mark.end }
  claim every piece in @outlet.sent {
    if piece.label is none { not piece.start <= offset < piece.start + piece.bytes.size }
  }
}

internal proof fn Buffer.never_loses_an_unmarked_byte(self, offset: Size) {
  require offset < @released(), every mark in @marks.pushed { not mark.start <= offset < mark.end }
  claim any piece in @outlet.sent {
    piece.label is none and piece.bytes.get(offset - piece.start) == @ring.input[offset]
  }

  prove not merging.is_crossed(offset, @marks.pushed)
  prove not merging.is_crossed(offset + 1, @marks.pushed)

  @outlet.leaves_no_gap(@outlet.sent.size, offset)
}

internal proof fn Buffer.never_repeats_or_reorders(self, earlier: Size, later: Size) {
  require earlier < later < @outlet.sent.size
  claim @outlet.sent[earlier].end <= @outlet.sent[later].start

  @outlet.keeps_order(earlier, later)
}

// A mark is never split between two labels, or hidden behind one of a lower priority than its own.
internal proof fn Buffer.never_understates_a_mark(self, piece: Sent, mark: Mark) {
  require @outlet.sent.has(piece), @marks.pushed.has(mark)
  require piece.start < mark.end, mark.start < piece.end
  claim piece.start <= mark.start and mark.end <= piece.end
  claim piece.label is some(label) and @labels.priority(label.index) >= @labels.priority(mark.label)
}

// Only a mark that goes on past the bytes that have left the ring can hold a piece back.
internal proof fn Buffer.never_holds_a_piece_back(self) {
  require @is_done() or every mark in @marks.pushed { not mark.start < @released() < mark.end }
  claim @outlet.old_end() == @released()
}

// A caller that stops at `is_done` has had all of the output, and every record.
internal proof fn Buffer.is_never_done_early(self) {
  claim @is_done()
    == (@has_input_ended
      and @outlet.old_end() == @ring.input.size
      and @documents.closed() == @documents.starts.size)
}

// A piece comes after a document's opening if it's from there on, and is otherwise wholly before
// that document. So no piece spans two documents, or comes out as part of the wrong one.
internal proof fn Buffer.never_mixes_documents(self, number: Size, at: Size) {
  require number < @documents.starts.size, at < @outlet.sent.size
  claim if @openings.get(number) is some(Opened { pieces }) and pieces <= at {
    @documents.starts[number] <= @outlet.sent[at].start
  } else {
    @outlet.sent[at].end <= @documents.starts[number]
  }

  if @openings.get(number) is some(Opened { pieces }) {
    if 0 < pieces <= at { @outlet.keeps_order(pieces - 1, at) }
    if at < pieces - 1 { @outlet.keeps_order(at, pieces - 1) }
  }
}

// A record's first line has only these shares (see `oldest_record`). Each is the text of a label,
// or bytes of that record's own document that everyone has cleared and nobody has marked.
internal proof fn Buffer.never_leaks_in_a_first_line(self, share: Share) {
  require @first_line.shares.has(share)

  spec piece = @outlet.sent[share.piece]
  spec end = piece.start + share.bytes.size

  claim @documents.owns(@documents.closed(), piece.start)
  claim if piece.label is some(label) {
    share.bytes.is_prefix_of(@labels.text(label.index))
  } else {
    share.bytes == @ring.input[piece.start..end]
      and @documents.is_in_one(piece.start, end)
      and (every cursor in @cursors { end <= cursor.offset })
      and every mark in @marks.pushed { mark.end <= piece.start or end <= mark.start }
  }
}

// `from` is an offset in the input, and `to` is one in the output.
internal proof fn Buffer.never_maps_wrongly(self, piece: Sent, from: Size, to: Size) {
  require @outlet.sent.has(piece), @map.old_span.start <= from, piece.start <= from < piece.end
  claim if piece.label is none {
    if to - piece.new_start == from - piece.start {
      @map.to_new(from) == :kept(to) and @map.to_old(to) == :kept(from)
    }
  } else {
    @map.to_new(from) is some(:replaced(found))
      and offsets.describes(found, piece)
      and if 0 <= to - piece.new_start < piece.bytes.size { @map.to_old(to) == :replaced(found) }
  }

  @map.finds(@outlet, piece, from, to)
}

// Every call that takes a checker claims `has_checker` of it, and `mark` claims that of its label.
// So a buffer with another id takes neither of mine, even if it has their match in the same place.
internal proof fn Buffer.never_takes_anothers_checker(self, other: Buffer, checker: Checker) {
  require @id != other.id, other.has_checker(checker)
  require @cursors.get(checker.index)?.name == other.cursors[checker.index].name
  claim not @has_checker(checker)
}

internal proof fn Buffer.never_takes_anothers_label(self, other: Buffer, label: Label) {
  require @id != other.id, other.labels.has(label)
  require @labels.text(label.index) == other.labels.text(label.index)
  require @labels.priority(label.index) == other.labels.priority(label.index)
  claim not @labels.has(label)
}
