// The steps by which pieces are released. Each stops at a `limit`, which every checker has reached.

part of redaction

// Releases the bytes before `limit`. `gathers_line` is a constant at each call, so that `release`
// is built with no code for first lines.
inline fn Buffer.release_up_to<E>(
  edit self,
  limit: Size,
  gathers_line: Bool,
  emit: fn(Piece) fails E,
) fails E {
  proved require gathers_line or not @has_documents()
  proved require limit <= @written() and every cursor in @cursors { limit <= cursor.offset }
  proved require @released() <= limit and @may_free_up_to(limit) and @first_line.end <= limit
  claim @only_frees(old self) and if succeeds { @released() == limit }
  claim @released() <= limit and @may_free_up_to(limit) and @first_line.end <= limit

  while @released() < limit {
    decreases limit - @released()

    @marks.settle(limit, @labels)
    if gathers_line and @is_in_first_line() {
      @release_piece_of_first_line(limit, emit)
    } else if @has_batch(limit) {
      @release_batch(limit, emit)
    } else {
      @release_piece(limit, emit)
    }
  }
}

// Whether the next piece begins in a document's first line.
fn Buffer.is_in_first_line(self) -> Bool { @map.old_span.end < @first_line.end }

// Calls `release_piece`, and gives the first line its share of what came out. The piece isn't cut,
// so it may go on after the line.
fn Buffer.release_piece_of_first_line<E>(edit self, limit: Size, emit: fn(Piece) fails E) fails E {
  proved require @released() < limit <= @written()
    and every cursor in @cursors { limit <= cursor.offset }
  proved require @marks.settled() >= limit or @marks.ready().size >= 2
  proved require @may_free_up_to(limit) and @is_in_first_line() and @first_line.end <= limit
  claim @only_frees(old self) and @released() <= limit
  claim if succeeds { (old self).released() < @released() }
  claim @may_free_up_to(limit) and @first_line.end <= limit

  left = @first_line.end - @map.old_span.end
  var share = List<u8>()
  spec count = @outlet.sent.size
  prove every earlier in @first_line.shares { earlier.piece < count }
  @release_piece(limit, piece => {
    emit(piece)
    share.extend(share_of(piece, left))
  })

  if not share.is_empty() {
    prove @outlet.sent.size == count + 1
    spec sent = @outlet.sent[count]
    prove @first_line.start <= sent.start and sent.start + left == @first_line.end
    prove share == sent.bytes.first_items(if sent.label is none { left } else { 60 })
    prove every earlier in @first_line.shares { earlier.piece < count }
    @first_line.add(share, proof_only(Share { piece: count, bytes: share }))
  }
}

// Whether the ranges that are ready, apart from the last, lie in one slice of cleared bytes.
fn Buffer.has_batch(self, limit: Size) -> Bool {
  ready = @marks.ready()
  ready.size > 2
    and ready[0].start >= @released()
    and ready[ready.size - 2].end <= @released() + @ring.oldest(limit).size
}

// Does the work of many calls of `release_piece`, but frees the ring's bytes once, at the end.
fn Buffer.release_batch<E>(edit self, limit: Size, emit: fn(Piece) fails E) fails E {
  proved require every cursor in @cursors { limit <= cursor.offset }
  proved require @has_batch(limit) and @may_free_up_to(limit)
  claim @only_frees(old self) and @released() <= limit
  claim if succeeds { (old self).released() < @released() }

  (bytes, start, ready) = (@ring.oldest(limit), @released(), @marks.ready())
  proof @marks.output_is_at_next(@outlet.old_end(), start)
  var at = start, count: Size = 0
  {
    for done, range in ready[..ready.size - 1] {
      // The ring and the queue lag behind the output, by the first `count` ranges.
      invariant count == done and at == if count == 0 { start } else { ready[count - 1].end }
      invariant @outlet.old_end() == at and @map.follows(@outlet)
      invariant (old @outlet.sent).is_prefix_of(@outlet.sent)

      if range.start > at {
        proof @marks.gap_is_unmarked(count, at, range.start)
        kept = bytes[at - start..range.start - start]
        emit_kept(edit @outlet, @map, @ring, @cursors, @marks, @labels, kept, emit)
        at = range.start
      }

      proof @marks.range_is_merged(count, @labels)
      emit_label(edit @outlet, edit @map, @ring, @cursors, @marks, @labels, range, emit)
      (at, count) = (range.end, done + 1)
    }
  } catch failure {
    free_batch(edit @ring, edit @marks, edit @map, at, count)
    fail failure
  }

  free_batch(edit @ring, edit @marks, edit @map, at, count)
}

// Frees the bytes before `end`, among which are the first `count` ranges that are ready.
fn free_batch(edit ring: Ring, edit marks: MarkQueue, edit map: OffsetMap, end: Size, count: Size) {
  proved require count < marks.ready().size and end <= marks.ready()[count].start
  proved require end >= if count == 0 { marks.dropped() } else { marks.ready()[count - 1].end }
  claim marks.has_reached(end, end) and ring.start == end

  map.add_kept(end - map.old_span.end)
  ring.erase_ranges_before(end, marks.ready()[..count])
  if count > 0 { marks.drop_ready(count) }
  proof marks.gap_is_unmarked(0, marks.dropped(), end)
}

// Releases the oldest bytes, as far as the next start or end of a range.
fn Buffer.release_piece<E>(edit self, limit: Size, emit: fn(Piece) fails E) fails E {
  proved require @released() < limit <= @written()
    and every cursor in @cursors { limit <= cursor.offset }
  proved require @marks.settled() >= limit or @marks.ready().size >= 2
  proved require @may_free_up_to(limit)
  claim @only_frees(old self) and @released() <= limit
  claim if succeeds { (old self).released() < @released() }

  proof @marks.output_is_at_next(@outlet.old_end(), @released())
  if @marks.ready().first() is some(range) and range.start <= @released() {
    // A later mark starts at `limit` or beyond, so it can only join a range that ends past there.
    // Until none can, the range's bytes leave the ring, but its label waits.
    if range.end <= limit {
      proof @marks.range_is_merged(0, @labels)
      emit_label(edit @outlet, edit @map, @ring, @cursors, @marks, @labels, range, emit)
      @marks.drop_ready(1)
    }

    proof if range.end > limit { @marks.first_goes_on(limit) }
    @ring.erase_before(min(range.end, limit))
  } else {
    bytes = @ring.oldest(@marks.next_start(limit))
    end = @released() + bytes.size
    proof @marks.gap_is_unmarked(0, @marks.dropped(), end)
    emit_kept(edit @outlet, @map, @ring, @cursors, @marks, @labels, bytes, emit)
    @map.add_kept(bytes.size)
    @ring.drop_before(end)
  }
}

// This is the only way out for the input's own bytes.
inline fn emit_kept<E>(
  edit outlet: Outlet,
  map: OffsetMap,
  ring: Ring,
  cursors: [Cursor],
  marks: MarkQueue,
  labels: Labels,
  bytes: [u8],
  emit: fn(Piece) fails E,
) fails E {
  spec start = (old outlet).old_end()
  spec end = start + bytes.size

  proved require start < end and ring.shows(start, bytes)
  proved require every cursor in cursors { end <= cursor.offset }
  proved require is_unmarked(start, end, marks.pushed)
  proved require are_right(outlet.sent, ring.input, marks.pushed, labels) and map.follows(outlet)
  claim are_right(outlet.sent, ring.input, marks.pushed, labels) and map.follows(outlet)
  claim (old outlet.sent).is_prefix_of(outlet.sent)
  claim outlet.old_end() == if succeeds { end } else { start }

  outlet.send(Piece { bytes, label: none }, proof_only(end), emit)
}

// This is the only way out for a label.
inline fn emit_label<E>(
  edit outlet: Outlet,
  edit map: OffsetMap,
  ring: Ring,
  cursors: [Cursor],
  marks: MarkQueue,
  labels: Labels,
  range: Mark,
  emit: fn(Piece) fails E,
) fails E {
  proved require outlet.old_end() == range.start < range.end <= ring.end
  proved require every cursor in cursors { range.end <= cursor.offset }
  proved require is_merged(range, marks.pushed, labels)
  proved require are_right(outlet.sent, ring.input, marks.pushed, labels) and map.follows(outlet)
  claim are_right(outlet.sent, ring.input, marks.pushed, labels) and map.follows(outlet)
  claim (old outlet.sent).is_prefix_of(outlet.sent)
  claim outlet.old_end() == if succeeds { range.end } else { range.start }
  claim if succeeds { map.old_span.end == range.end } else { identical(map, old map) }

  (label, text) = (labels.at(range.label), labels.text(range.label))
  outlet.send(Piece { bytes: text, label }, proof_only(range.end), emit)
  map.add_replaced(Span { start: range.start, end: range.end }, text.size, label)
  proof map.follows_label(old map, old outlet, outlet)
}

// The claims above are written in terms of these definitions, which are never compiled.

// Whether the cursors, the marks, the earlier pieces and the bytes that are still held are as they
// were.
spec fn Buffer.only_frees(self, before: Buffer) -> Bool {
  identical(@cursors, before.cursors)
    and @marks.pushed == before.marks.pushed
    and @ring.continues(before.ring)
    and @ring.input == before.ring.input
    and before.outlet.sent.is_prefix_of(@outlet.sent)
    and @ring.start >= before.ring.start
    and @ring.end == before.ring.end
}
