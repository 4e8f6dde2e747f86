// What it means for marks to merge into a range. These definitions are for claims, and are never
// compiled.

import ./labels { Labels }
import ./packing { Mark }

// Whether no mark has any of the bytes from `start` up to `end`.
pub spec fn is_unmarked(start: Int, end: Int, marks: [Mark]) -> Bool {
  every mark in marks { mark.end <= start or end <= mark.start }
}

// Whether the range is all of one group of marks that overlap, and has their highest label.
pub spec fn is_merged(range: Mark, marks: [Mark], labels: Labels) -> Bool {
  is_made_of(range, marks) and every mark in marks {
    covers(range, mark, labels) or mark.end <= range.start or range.end <= mark.start
  }
}

// Whether the range hides all of the mark, behind a label that's at least as high.
pub spec fn covers(range: Mark, mark: Mark, labels: Labels) -> Bool {
  is_inside(mark, range) and labels.outranks(range.label, mark.label)
}

pub spec fn is_inside(mark: Mark, range: Mark) -> Bool {
  range.start <= mark.start < mark.end <= range.end
}

// Whether the range is no wider than marks that overlap make it, and has the label of one of them.
pub spec fn is_made_of(range: Mark, marks: [Mark]) -> Bool {
  is_unbroken(range.start, range.end, marks) and has_label_from(range, marks)
}

// Whether each two neighboring bytes from `start` up to `end` have a mark in common.
pub spec fn is_unbroken(start: Int, end: Int, marks: [Mark]) -> Bool {
  opaque

  every offset in start + 1..end { is_crossed(offset, marks) }
}

pub spec fn is_crossed(offset: Int, marks: [Mark]) -> Bool {
  any mark in marks { mark.start < offset < mark.end }
}

pub spec fn has_label_from(range: Mark, marks: [Mark]) -> Bool {
  opaque

  any mark in marks { is_inside(mark, range) and mark.label == range.label }
}
