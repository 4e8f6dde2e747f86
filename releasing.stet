// The steps by which pieces are released.

part of redaction

// Releases the bytes before `cleared`. The checkers may all be further on than that.
inline fn Buffer.release_up_to<E>(edit self, cleared: Size, emit: fn(Piece) fails E) fails E {
  proved require cleared <= @written() and every cursor in @cursors { cleared <= cursor.offset }
  proved require @released() <= cleared and @may_free_up_to(cleared)
  claim @only_frees(old self) and if succeeds { @released() == cleared }

  while @released() < cleared {
    decreases cleared - @released()

    @marks.settle(cleared, @labels)
    if @has_batch(cleared) { @release_batch(cleared, emit) } else { @release_piece(cleared, emit) }
  }
}

// Whether the ranges that are ready, apart from the last, lie in one slice of cleared bytes.
fn Buffer.has_batch(self, cleared: Size) -> Bool {
  ready = @marks.ready()
  ready.size > 2
    and ready[0].start >= @released()
    and ready[ready.size - 2].end <= @released() + @ring.oldest(cleared).size
}

// Does the work of many calls of `release_piece`, but frees the ring's bytes once, at the end.
fn Buffer.release_batch<E>(edit self, cleared: Size, emit: fn(Piece) fails E) fails E {
  proved require every cursor in @cursors { cleared <= cursor.offset }
  proved require @has_batch(cleared) and @may_free_up_to(cleared)
  claim @only_frees(old self) and if succeeds { (old self).released() < @released() <= cleared }

  (bytes, start, ready) = (@ring.oldest(cleared), @released(), @marks.ready())
  proof @marks.output_is_at_next(@outlet.old_end(), start)
  var at = start, count: Size = 0
  {
    for done, range in ready[..ready.size - 1] {
      // The ring and the queue lag behind the output, by the first `count` ranges.
      invariant count == done and at == if count == 0 { start } else { ready[count - 1].end }
      invariant @outlet.old_end() == at and @map.follows(@outlet)
      invariant (old @outlet.sent).is_prefix_of(@outlet.sent)

      if range.start > at {
        proof @marks.gap_is_unmarked(count, at, range.start)
        kept = bytes[at - start..range.start - start]
        emit_kept(edit @outlet, @map, @ring, @cursors, @marks, @labels, kept, emit)
        at = range.start
      }

      proof @marks.range_is_merged(count, @labels)
      emit_label(edit @outlet, edit @map, @ring, @cursors, @marks, @labels, range, emit)
      (at, count) = (range.end, done + 1)
    }
  } catch failure {
    free_batch(edit @ring, edit @marks, edit @map, at, count)
    fail failure
  }

  free_batch(edit @ring, edit @marks, edit @map, at, count)
}

// Frees the bytes before `end`, among which are the first `count` ranges that are ready.
fn free_batch(edit ring: Ring, edit marks: MarkQueue, edit map: OffsetMap, end: Size, count: Size) {
  proved require count < marks.ready().size and end <= marks.ready()[count].start
  proved require end >= if count == 0 { marks.dropped() } else { marks.ready()[count - 1].end }
  claim marks.has_reached(end, end) and ring.start == end

  map.add_kept(end - map.old_span.end)
  ring.erase_ranges_before(end, marks.ready()[..count])
  if count > 0 { marks.drop_ready(count) }
  proof marks.gap_is_unmarked(0, marks.dropped(), end)
}

// Releases the oldest bytes, as far as the next start or end of a range.
fn Buffer.release_piece<E>(edit self, cleared: Size, emit: fn(Piece) fails E) fails E {
  proved require @released() < cleared <= @written()
    and every cursor in @cursors { cleared <= cursor.offset }
  proved require @marks.settled() >= cleared or @marks.ready().size >= 2
  proved require @may_free_up_to(cleared)
  claim @only_frees(old self) and if succeeds { (old self).released() < @released() <= cleared }

  proof @marks.output_is_at_next(@outlet.old_end(), @released())
  if @marks.ready().first() is some(range) and range.start <= @released() {
    // A later mark starts at `cleared` or beyond, so it can only join a range that ends past there.
    // Until none can, the range's bytes leave the ring, but its label waits.
    if range.end <= cleared {
      proof @marks.range_is_merged(0, @labels)
      emit_label(edit @outlet, edit @map, @ring, @cursors, @marks, @labels, range, emit)
      @marks.drop_ready(1)
    }

    proof if range.end > cleared { @marks.first_goes_on(cleared) }
    @ring.erase_before(min(range.end, cleared))
  } else {
    bytes = @ring.oldest(@marks.next_start(cleared))
    end = @released() + bytes.size
    proof @marks.gap_is_unmarked(0, @marks.dropped(), end)
    emit_kept(edit @outlet, @map, @ring, @cursors, @marks, @labels, bytes, emit)
    @map.add_kept(bytes.size)
    @ring.drop_before(end)
  }
}

// This is the only way out for the input's own bytes.
inline fn emit_kept<E>(
  edit outlet: Outlet,
  map: OffsetMap,
  ring: Ring,
  cursors: [Cursor],
  marks: MarkQueue,
  labels: Labels,
  bytes: [u8],
  emit: fn(Piece) fails E,
) fails E {
  spec start = (old outlet).old_end()
  spec end = start + bytes.size

  proved require start < end and ring.shows(start, bytes)
  proved require every cursor in cursors { end <= cursor.offset }
  proved require is_unmarked(start, end, marks.pushed)
  proved require are_right(outlet.sent, ring.input, marks.pushed, labels) and map.follows(outlet)
  claim are_right(outlet.sent, ring.input, marks.pushed, labels) and map.follows(outlet)
  claim (old outlet.sent).is_prefix_of(outlet.sent)
  claim outlet.old_end() == if succeeds { end } else { start }

  outlet.send(Piece { bytes, label: none }, proof_only(end), emit)
}

// This is the only way out for a label.
inline fn emit_label<E>(
  edit outlet: Outlet,
  edit map: OffsetMap,
  ring: Ring,
  cursors: [Cursor],
  marks: MarkQueue,
  labels: Labels,
  range: Mark,
  emit: fn(Piece) fails E,
) fails E {
  proved require outlet.old_end() == range.start < range.end <= ring.end
  proved require every cursor in cursors { range.end <= cursor.offset }
  proved require is_merged(range, marks.pushed, labels)
  proved require are_right(outlet.sent, ring.input, marks.pushed, labels) and map.follows(outlet)
  claim are_right(outlet.sent, ring.input, marks.pushed, labels) and map.follows(outlet)
  claim (old outlet.sent).is_prefix_of(outlet.sent)
  claim outlet.old_end() == if succeeds { range.end } else { range.start }
  claim if succeeds { map.old_span.end == range.end } else { identical(map, old map) }

  (label, text) = (labels.at(range.label), labels.text(range.label))
  outlet.send(Piece { bytes: text, label }, proof_only(range.end), emit)
  map.add_replaced(Span { start: range.start, end: range.end }, text.size, label)
  proof map.follows_label(old map, old outlet, outlet)
}

// The claims above are written in terms of these definitions, which are never compiled.

// Whether the cursors, the marks, the earlier pieces and the bytes that are still held are as they
// were.
spec fn Buffer.only_frees(self, before: Buffer) -> Bool {
  identical(@cursors, before.cursors)
    and @marks.pushed == before.marks.pushed
    and @ring.continues(before.ring)
    and @ring.input == before.ring.input
    and before.outlet.sent.is_prefix_of(@outlet.sent)
    and @ring.start >= before.ring.start
    and @ring.end == before.ring.end
}
