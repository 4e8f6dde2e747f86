// What may come out of a buffer. These definitions are for claims, and are never compiled.

import ./labels { Labels }
import ./merging { is_merged, is_unmarked }
import ./outlet { Sent }
import ./packing { Mark }

// A slice is the document's own bytes, and none of them is marked. Any other piece is the text of
// the label that won in one whole merged range.
pub spec fn is_right(piece: Sent, document: [u8], marks: [Mark], labels: Labels) -> Bool {
  if not 0 <= piece.start < piece.end <= min(document.size, Size.largest()) { return false }
  if piece.label is some(label) {
    labels.has_text(label, piece.bytes)
      and is_merged(Mark { start: piece.start, end: piece.end, label: label.index }, marks, labels)
  } else {
    piece.bytes == document[piece.start..piece.end] and is_unmarked(piece.start, piece.end, marks)
  }
}

pub spec fn are_right(sent: [Sent], document: [u8], marks: [Mark], labels: Labels) -> Bool {
  opaque

  every piece in sent { is_right(piece, document, marks, labels) }
}

// Nothing that comes later makes a piece wrong after all.

pub proof fn after_input(
  sent: [Sent],
  document: [u8],
  marks: [Mark],
  labels: Labels,
  longer: [u8],
) {
  require are_right(sent, document, marks, labels), document.is_prefix_of(longer)
  claim are_right(sent, longer, marks, labels)
}

pub proof fn after_mark(sent: [Sent], document: [u8], marks: [Mark], labels: Labels, mark: Mark) {
  require are_right(sent, document, marks, labels), every piece in sent { piece.end <= mark.start }
  claim are_right(sent, document, marks + [mark], labels)
}
