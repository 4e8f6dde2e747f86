// The map between offsets in the document (old) and in the output (new).

import ./labels { Label }
import ./search { first_above }

pub data Span { start: Size, end: Size }

// The bytes at `old_span` were hidden, and the label's text is at `new_span`.
pub data Replacement { old_span: Span, new_span: Span, label: Label }

// What a byte corresponds to on the other side.
pub type Position = kept(Size) | replaced(Replacement)

// Maps one stretch of the document to its output. Only the replacements are stored, in order, since
// the bytes between two of them all move by the same distance.
pub type OffsetMap {
  pub readonly old_span: Span,
  pub readonly new_span: Span,
  pub readonly replacements: List<Replacement>,
}
  claim @old_span.start <= @old_span.end and @new_span.start <= @new_span.end
  claim every each in @replacements {
    is_within(each.old_span, @old_span) and is_within(each.new_span, @new_span)
  }

  claim every i, later in @replacements {
    every earlier in @replacements[..i] {
      earlier.old_span.end <= later.old_span.start and earlier.new_span.end <= later.new_span.start
    }
  }

  // Each stretch of kept bytes has the same size on both sides.
  claim every i in 0..=@replacements.size {
    shift_after(@replacements[..i].last(), @new_span.start - @old_span.start)
      == shift_before(@replacements.get(i), @new_span.end - @old_span.end)
  }

// Finds where a byte of the document went, or returns none if it's outside this map.
pub fn OffsetMap.to_new(self, offset: Int) -> Position? {
  claim (result is not none) == covers(@old_span, offset)
  claim every each in @replacements { covers(each.old_span, offset) == (result == :replaced(each)) }

  if not @old_span.start <= offset < @old_span.end { return none }
  at = first_above(@replacements, offset, each => each.old_span.end)
  next = @replacements.get(at) else return :kept(@new_span.end - (@old_span.end - offset))
  if offset >= next.old_span.start { return :replaced(next) }
  :kept(next.new_span.start - (next.old_span.start - offset))
}

// Finds where a byte of the output came from, or returns none if it's outside this map.
pub fn OffsetMap.to_old(self, offset: Int) -> Position? {
  claim (result is not none) == covers(@new_span, offset)
  claim every each in @replacements { covers(each.new_span, offset) == (result == :replaced(each)) }

  if not @new_span.start <= offset < @new_span.end { return none }
  at = first_above(@replacements, offset, each => each.new_span.end)
  next = @replacements.get(at) else return :kept(@old_span.end - (@new_span.end - offset))
  if offset >= next.new_span.start { return :replaced(next) }
  :kept(next.old_span.start - (next.new_span.start - offset))
}

// Makes an empty map that begins at these offsets.
internal fn OffsetMap.starting_at(old_start: Size, new_start: Size) -> OffsetMap {
  OffsetMap {
    old_span: Span { start: old_start, end: old_start },
    new_span: Span { start: new_start, end: new_start },
    replacements: [],
  }
}

internal fn OffsetMap.add_kept(edit self, size: Size) {
  @old_span.end += size
  @new_span.end += size
}

// The bytes between the map's end and `old_span` were kept.
internal inline fn OffsetMap.add_replaced(edit self, old_span: Span, new_size: Size, label: Label) {
  require @old_span.end <= old_span.start <= old_span.end

  new_start = @new_span.end + (old_span.start - @old_span.end)
  new_span = Span { start: new_start, end: new_start + new_size }
  @replacements.push(Replacement { old_span, new_span, label })
  @replacements.prefetch(@replacements.size + 32)  // A large map's spare room isn't in the cache.
  (@old_span.end, @new_span.end) = (old_span.end, new_span.end)
}

// The claims above are written in terms of these definitions, which are never compiled.

spec fn covers(span: Span, offset: Int) -> Bool { span.start <= offset < span.end }

spec fn is_within(inner: Span, outer: Span) -> Bool {
  outer.start <= inner.start <= inner.end <= outer.end
}

// How far the bytes just after a replacement have moved.
spec fn shift_after(replacement: Replacement?, otherwise: Int) -> Int {
  if replacement is some(it) { it.new_span.end - it.old_span.end } else { otherwise }
}

spec fn shift_before(replacement: Replacement?, otherwise: Int) -> Int {
  if replacement is some(it) { it.new_span.start - it.old_span.start } else { otherwise }
}
