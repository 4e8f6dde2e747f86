// The steps of `Buffer.release`.

part of redaction

// Whether the ranges that are ready, apart from the last, lie in one slice of cleared bytes.
fn Buffer.has_batch(self, cleared: Size) -> Bool {
  ready = @marks.ready()
  ready.size > 2
    and ready[0].start >= @released()
    and ready[ready.size - 2].end <= @released() + @ring.oldest(cleared).size
}

// Does the work of many calls of `release_piece`, but frees the ring's bytes once, at the end.
fn Buffer.release_batch<E>(edit self, cleared: Size, emit: fn(Piece) fails E) fails E {
  proved require every cursor in @cursors { cleared <= cursor.offset }
  proved require @has_batch(cleared)
  claim @only_frees(old self)

  (bytes, start, ready) = (@ring.oldest(cleared), @released(), @marks.ready())
  var at = start, count: Size = 0
  {
    for done, range in ready[..ready.size - 1] {
      invariant count == done and at == if count == 0 { start } else { ready[count - 1].end }

      if range.start > at {
        proof @marks.gap_is_unmarked(count, at, range.start)
        emit_kept(@ring, @cursors, @marks, at, bytes[at - start..range.start - start], emit)
        at = range.start
      }

      (label, text) = (@labels.at(range.label), @labels.text(range.label))
      emit(Piece { bytes: text, label })
      @map.add_replaced(Span { start: range.start, end: range.end }, text.size, label)
      (at, count) = (range.end, done + 1)
    }
  } catch failure {
    @free_batch(at, count, cleared)
    fail failure
  }

  @free_batch(at, count, cleared)
}

// Frees the bytes before `end`, among which are the first `count` ranges that are ready.
fn Buffer.free_batch(edit self, end: Size, count: Size, cleared: Size) {
  require end <= cleared
  proved require end <= @marks.settled() and count <= @marks.ready().size
  proved require count == 0 or @marks.ready()[count - 1].end <= end
  proved require every cursor in @cursors { cleared <= cursor.offset }
  claim @only_frees(old self)

  @map.add_kept(end - @map.old_span.end)
  @ring.erase_ranges_before(end, @marks.ready()[..count])
  if count > 0 { @marks.drop_ready(count) }
}

// Releases the oldest bytes, as far as the next start or end of a range.
fn Buffer.release_piece<E>(edit self, cleared: Size, emit: fn(Piece) fails E) fails E {
  proved require every cursor in @cursors { cleared <= cursor.offset }
  proved require @marks.settled() >= cleared or @marks.ready().size >= 2
  claim @only_frees(old self)

  if @marks.ready().first() is some(range) and range.start <= @released() {
    // A later mark starts at `cleared` or beyond, so it can only join a range that ends past there.
    // Until none can, the range's bytes leave the ring, but its label waits.
    if range.end <= cleared {
      (label, text) = (@labels.at(range.label), @labels.text(range.label))
      emit(Piece { bytes: text, label })
      @map.add_replaced(Span { start: range.start, end: range.end }, text.size, label)
      @marks.drop_ready(1)
    }

    @ring.erase_before(min(range.end, cleared))
  } else {
    bytes = @ring.oldest(@marks.next_start(cleared))
    proof @marks.gap_is_unmarked(0, @released(), @released() + bytes.size)
    emit_kept(@ring, @cursors, @marks, @released(), bytes, emit)
    @map.add_kept(bytes.size)
    @ring.drop_before(@released() + bytes.size)
  }
}

// This is the only way out for the document's own bytes.
inline fn emit_kept<E>(
  ring: Ring,
  cursors: [Cursor],
  marks: MarkQueue,
  start: Size,
  bytes: [u8],
  emit: fn(Piece) fails E,
) fails E {
  proved require ring.shows(start, bytes)
  proved require every cursor in cursors { start + bytes.size <= cursor.offset }
  proved require is_unmarked(start, start + bytes.size, marks.pushed)

  emit(Piece { bytes, label: none })
}

// The claims above are written in terms of these definitions, which are never compiled.

// Whether the cursors, the marks and the bytes that are still held are as they were.
spec fn Buffer.only_frees(self, before: Buffer) -> Bool {
  identical(@cursors, before.cursors)
    and @marks.pushed == before.marks.pushed
    and @ring.continues(before.ring)
    and @ring.document == before.ring.document
    and @ring.start >= before.ring.start
    and @ring.end == before.ring.end
}
