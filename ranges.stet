// Merges marks that come in order of their starts into ranges that don't overlap, and queues those.

import ./labels { Labels }
import ./packing { Mark, Packed, unpack }

// No mark overlaps this one.
const blank = Mark { start: 0, end: 0, label: 0 }

// The queue is `slots[first..=last]`. Slot 0 is blank, so that there is always a last range to
// compare a mark with, and the slots after `last` are scratch space.
pub type Ranges {
  slots: List<Mark> = [blank],
  first: Size = 1,
  last: Size = 0,
  // Scratch space for `merge`.
  joins: List<Size> = [],
} where 1 <= first <= last + 1 <= slots.size

pub fn Ranges.new() -> Ranges { Ranges {} }

pub fn Ranges.all(self) -> [Mark] { @slots[@first..@last + 1] }

pub fn Ranges.drop_first(edit self, count: Size) {
  require count <= @all().size

  @first += count
}

// Reuses the slots of the ranges that were dropped.
pub fn Ranges.compact(edit self) {
  count = @all().size
  for at in 0..count { @slots[1 + at] = @slots[@first + at] }
  (@first, @last) = (1, count)
}

pub fn Ranges.add(edit self, mark: Mark, labels: Labels) {
  range = @slots[@last]
  if mark.start < range.end {
    label = labels.winner(range.label, mark.label)
    @slots[@last] = Mark { start: range.start, end: max(range.end, mark.end), label }
  } else {
    @slots.grow_to(@last + 2, blank)
    @last += 1
    @slots[@last] = mark
  }
}

// Does what `add` would for each of the marks, whose block starts at `base`.
pub fn Ranges.add_packed(edit self, marks: [Packed], base: Size, labels: Labels) {
  @slots.grow_to(@last + 1 + marks.size, blank)
  @joins.grow_to(marks.size, 0)
  @last += merge(marks, base, labels, edit @slots[@last..], edit @joins)
}

// Continues from the range in `slots[0]`, and returns how many it has added after that.
//
// Whether a mark overlaps the range before it can't be predicted, so there is no branch on that.
// Each mark is written down both as a new range and as a join, and only one of those is counted.
simd fn merge(
  marks: [Packed],
  base: Size,
  labels: Labels,
  edit slots: [Mark],
  edit joins: [Size],
) -> Size {
  require marks.size < slots.size, marks.size <= joins.size

  var last: Size = 0, end = slots[0].end
  for at, packed in marks {
    invariant last <= at  // This is why the indexes below need no guards.

    mark = unpack(packed, base)
    slots[last + 1].start = mark.start
    slots[last + 1].label = mark.label
    joins[at - last] = last
    last += Int(mark.start >= end)
    end = max(end, mark.end)
    slots[last].end = end
  }

  // Each mark before the one that joined either began a range, or was an earlier join.
  for earlier, range in joins[..marks.size - last] {
    label = unpack(marks[range + earlier], base).label
    slots[range].label = labels.winner(slots[range].label, label)
  }

  last
}
