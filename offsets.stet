// The map between offsets in the document (old) and in the output (new).

import ./labels { Label }

pub data Span { start: Size, end: Size }

// The bytes at `old_span` were hidden, and the label's text is at `new_span`.
pub data Replacement { old_span: Span, new_span: Span, label: Label }

// What a byte corresponds to on the other side.
pub type Position = kept(Size) | replaced(Replacement)

// Maps one stretch of the document to its output. Only the replacements are stored, in order, since
// the bytes between two of them all move by the same distance.
pub type OffsetMap {
  pub readonly old_span: Span,
  pub readonly new_span: Span,
  pub readonly replacements: List<Replacement>,
}

// Finds where a byte of the document went, or returns none if it's outside this map.
pub fn OffsetMap.to_new(self, offset: Int) -> Position? {
  if not @old_span.start <= offset < @old_span.end { return none }
  at = @replacements.partition_point(each => each.old_span.end <= offset)
  next = @replacements.get(at) else return :kept(@new_span.end - (@old_span.end - offset))
  if offset >= next.old_span.start { return :replaced(next) }
  :kept(next.new_span.start - (next.old_span.start - offset))
}

// Finds where a byte of the output came from, or returns none if it's outside this map.
pub fn OffsetMap.to_old(self, offset: Int) -> Position? {
  if not @new_span.start <= offset < @new_span.end { return none }
  at = @replacements.partition_point(each => each.new_span.end <= offset)
  next = @replacements.get(at) else return :kept(@old_span.end - (@new_span.end - offset))
  if offset >= next.new_span.start { return :replaced(next) }
  :kept(next.old_span.start - (next.new_span.start - offset))
}

// Makes an empty map that begins at these offsets.
internal fn OffsetMap.starting_at(old_start: Size, new_start: Size) -> OffsetMap {
  OffsetMap {
    old_span: Span { start: old_start, end: old_start },
    new_span: Span { start: new_start, end: new_start },
    replacements: [],
  }
}

internal fn OffsetMap.add_kept(edit self, size: Size) {
  @old_span.end += size
  @new_span.end += size
}

internal fn OffsetMap.add_replaced(edit self, old_size: Size, new_size: Size, label: Label) {
  old_span = Span { start: @old_span.end, end: @old_span.end + old_size }
  new_span = Span { start: @new_span.end, end: @new_span.end + new_size }
  @replacements.push(Replacement { old_span, new_span, label })
  (@old_span.end, @new_span.end) = (old_span.end, new_span.end)
}
