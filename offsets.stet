// The map between offsets in the input (old) and in the output (new).

import ./labels { Label }
import ./outlet { Outlet, Sent }
import ./search { first_above }

pub data Span { start: Size, end: Size }

// The bytes at `old_span` were hidden, and the label's text is at `new_span`.
pub data Replacement { old_span: Span, new_span: Span, label: Label }

// What a byte corresponds to on the other side.
pub type Position = kept(Size) | replaced(Replacement)

// Maps one stretch of the input to its output. Only the replacements are stored, in order, since
// the bytes between two of them all move by the same distance.
pub type OffsetMap {
  pub readonly old_span: Span,
  pub readonly new_span: Span,
  pub readonly replacements: List<Replacement>,
}
  claim @old_span.start <= @old_span.end and @new_span.start <= @new_span.end
  claim every each in @replacements {
    is_within(each.old_span, @old_span) and is_within(each.new_span, @new_span)
  }

  claim every i, later in @replacements {
    every earlier in @replacements[..i] {
      earlier.old_span.end <= later.old_span.start and earlier.new_span.end <= later.new_span.start
    }
  }

  // Each stretch of kept bytes has the same size on both sides.
  claim every i in 0..=@replacements.size {
    shift_after(@replacements[..i].last(), @new_span.start - @old_span.start)
      == shift_before(@replacements.get(i), @new_span.end - @old_span.end)
  }

// Finds where a byte of the input went, or returns none if it's outside this map.
pub fn OffsetMap.to_new(self, offset: Int) -> Position? {
  claim (result is not none) == covers(@old_span, offset)
  claim every each in @replacements { covers(each.old_span, offset) == (result == :replaced(each)) }

  if not @old_span.start <= offset < @old_span.end { return none }
  at = first_above(@replacements, offset, each => each.old_span.end)
  next = @replacements.get(at) else return :kept(@new_span.end - (@old_span.end - offset))
  if offset >= next.old_span.start { return :replaced(next) }
  :kept(next.new_span.start - (next.old_span.start - offset))
}

// Finds where a byte of the output came from, or returns none if it's outside this map.
pub fn OffsetMap.to_old(self, offset: Int) -> Position? {
  claim (result is not none) == covers(@new_span, offset)
  claim every each in @replacements { covers(each.new_span, offset) == (result == :replaced(each)) }

  if not @new_span.start <= offset < @new_span.end { return none }
  at = first_above(@replacements, offset, each => each.new_span.end)
  next = @replacements.get(at) else return :kept(@old_span.end - (@new_span.end - offset))
  if offset >= next.new_span.start { return :replaced(next) }
  :kept(next.old_span.start - (next.new_span.start - offset))
}

// Makes an empty map that begins at these offsets.
internal fn OffsetMap.starting_at(old_start: Size, new_start: Size) -> OffsetMap {
  OffsetMap {
    old_span: Span { start: old_start, end: old_start },
    new_span: Span { start: new_start, end: new_start },
    replacements: [],
  }
}

internal fn OffsetMap.add_kept(edit self, size: Size) {
  @old_span.end += size
  @new_span.end += size
}

// The bytes between the map's end and `old_span` were kept.
internal inline fn OffsetMap.add_replaced(edit self, old_span: Span, new_size: Size, label: Label) {
  require @old_span.end <= old_span.start <= old_span.end

  new_start = @new_span.end + (old_span.start - @old_span.end)
  new_span = Span { start: new_start, end: new_start + new_size }
  @replacements.push(Replacement { old_span, new_span, label })
  @replacements.prefetch(@replacements.size + 32)  // A large map's spare room isn't in the cache.
  (@old_span.end, @new_span.end) = (old_span.end, new_span.end)
}

// The claims above are written in terms of these definitions, which are never compiled.

// Whether the map has each piece that came out since it began. Its end may lag behind the last few
// kept bytes.
internal spec fn OffsetMap.follows(self, outlet: Outlet) -> Bool {
  @old_span.end <= outlet.old_end()
    and @new_span.end - @old_span.end == outlet.new_end() - outlet.old_end()
    and has_pieces(@replacements, @old_span.start, @new_span.start, outlet.sent)
}

spec fn has_pieces(all: [Replacement], old_start: Int, new_start: Int, sent: [Sent]) -> Bool {
  opaque

  every piece in sent {
    piece.end <= old_start
      or (piece.start >= old_start and has_piece(all, new_start - old_start, piece))
  }
}

spec fn has_piece(all: [Replacement], first_shift: Int, piece: Sent) -> Bool {
  if piece.label is none {
    any next in 0..=all.size { is_kept_before(all, next, first_shift, piece) }
  } else {
    any each in all { describes(each, piece) }
  }
}

// Whether the piece is among the kept bytes just before `all[next]`, and has moved as far as they.
spec fn is_kept_before(all: [Replacement], next: Int, first_shift: Int, piece: Sent) -> Bool {
  0 <= next <= all.size
    and (next == 0 or all[next - 1].old_span.end <= piece.start)
    and (next == all.size or piece.end <= all[next].old_span.start)
    and piece.new_start - piece.start == shift_after(all[..next].last(), first_shift)
}

internal spec fn describes(replacement: Replacement, piece: Sent) -> Bool {
  piece.label == replacement.label
    and replacement.old_span.start == piece.start
    and replacement.old_span.end == piece.end
    and replacement.new_span.start == piece.new_start
    and replacement.new_span.end == piece.new_start + piece.bytes.size
}

spec fn covers(span: Span, offset: Int) -> Bool { span.start <= offset < span.end }

spec fn is_within(inner: Span, outer: Span) -> Bool {
  outer.start <= inner.start <= inner.end <= outer.end
}

// How far the bytes just after a replacement have moved.
spec fn shift_after(replacement: Replacement?, otherwise: Int) -> Int {
  if replacement is some(it) { it.new_span.end - it.old_span.end } else { otherwise }
}

spec fn shift_before(replacement: Replacement?, otherwise: Int) -> Int {
  if replacement is some(it) { it.new_span.start - it.old_span.start } else { otherwise }
}

// A map that gains the replacement for a label that has just come out still has every piece.
internal proof fn OffsetMap.follows_label(
  self,
  old_map: OffsetMap,
  before: Outlet,
  outlet: Outlet,
) {
  require old_map.follows(before),
    outlet.sent.size == before.sent.size + 1,
    before.sent.is_prefix_of(outlet.sent)
  require @replacements.size == old_map.replacements.size + 1,
    old_map.replacements.is_prefix_of(@replacements)
  require describes(@replacements[old_map.replacements.size], outlet.sent[before.sent.size])
  require @old_span.start == old_map.old_span.start, @new_span.start == old_map.new_span.start
  require @old_span.end == outlet.old_end(), @new_span.end == outlet.new_end()
  claim @follows(outlet)

  shift = @new_span.start - @old_span.start
  prove every piece in before.sent {
    every next in 0..=old_map.replacements.size {
      if is_kept_before(old_map.replacements, next, shift, piece) {
        is_kept_before(@replacements, next, shift, piece)
      }
    }
  }
}

// Looking up a byte of a piece, on either side, leads to that piece on the other.
internal proof fn OffsetMap.finds(self, outlet: Outlet, piece: Sent, from: Size, to: Size) {
  require @follows(outlet), @old_span.end == outlet.old_end(), outlet.sent.has(piece)
  require @old_span.start <= from, piece.start <= from < piece.end
  claim if piece.label is none {
    if to - piece.new_start == from - piece.start {
      @to_new(from) == :kept(to) and @to_old(to) == :kept(from)
    }
  } else {
    @to_new(from) is some(:replaced(found))
      and describes(found, piece)
      and if 0 <= to - piece.new_start < piece.bytes.size { @to_old(to) == :replaced(found) }
  }
}
