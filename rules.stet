// What may come out of a buffer. These definitions are for claims, and are never compiled.

import ./labels { Labels }
import ./merging { is_merged, is_unmarked }
import ./outlet { Sent }
import ./packing { Mark }

// A slice is the input's own bytes, and none of them is marked. Any other piece is the text of
// the label that won in one whole merged range.
pub spec fn is_right(piece: Sent, input: [u8], marks: [Mark], labels: Labels) -> Bool {
  if not 0 <= piece.start < piece.end <= min(input.size, Size.largest()) { return false }
  if piece.label is some(label) {
    labels.has_text(label, piece.bytes)
      and is_merged(Mark { start: piece.start, end: piece.end, label: label.index }, marks, labels)
  } else {
    piece.bytes == input[piece.start..piece.end] and is_unmarked(piece.start, piece.end, marks)
  }
}

pub spec fn are_right(sent: [Sent], input: [u8], marks: [Mark], labels: Labels) -> Bool {
  opaque

  every piece in sent { is_right(piece, input, marks, labels) }
}

// Nothing that comes later makes a piece wrong after all.

pub proof fn after_input(sent: [Sent], input: [u8], marks: [Mark], labels: Labels, longer: [u8]) {
  require are_right(sent, input, marks, labels), input.is_prefix_of(longer)
  claim are_right(sent, longer, marks, labels)
}

pub proof fn after_mark(sent: [Sent], input: [u8], marks: [Mark], labels: Labels, mark: Mark) {
  require are_right(sent, input, marks, labels), every piece in sent { piece.end <= mark.start }
  claim are_right(sent, input, marks + [mark], labels)
}
