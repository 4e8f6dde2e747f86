// Merges marks that come in order of their starts into ranges that don't overlap, and queues those.

import ./labels { Labels }
import ./merging { covers, has_label_from, is_inside, is_made_of }
import ./packing { Mark, Packed, mark_of, marks_of, unpack }

// No mark overlaps this one.
const blank = Mark { start: 0, end: 0, label: 0 }

// The queue is `slots[first..=last]`. Slot 0 is blank, so that there is always a last range to
// compare a mark with, and the slots after `last` are scratch space.
pub type Ranges {
  slots: List<Mark> = [blank],
  first: Size = 1,
  last: Size = 0,
  // Scratch space for `merge`.
  joins: List<Size> = [],
  // For proofs: every mark that was ever added, and the labels as they were at the latest.
  pub readonly added: ProofOnly<List<Mark>> = proof_only([]),
  pub readonly labels: ProofOnly<Labels> = proof_only(Labels.new()),
  // Where the ranges that were dropped end, and the earliest that the next mark may start.
  pub readonly dropped: ProofOnly<Size> = proof_only(0),
  pub readonly floor: ProofOnly<Size> = proof_only(0),
} where 1 <= first <= last + 1 <= slots.size
  // The ranges are in order, and no mark can join one that was dropped.
  claim are_apart(@slots, @first, @last)
  claim @dropped <= @floor and every at in @first..=@last { @dropped <= @slots[at].start <= @floor }
  claim @slots[0].start == 0 and @slots[0].end == 0
  claim @first <= @last or @slots[@last].start <= @slots[@last].end <= @dropped
  // No mark is lost, and no range hides more than the marks do.
  claim every mark in @added {
    mark.end <= @dropped or is_covered(mark, @slots, @first, @last, @labels)
  }
  claim every at in @first..=@last { is_made_of(@slots[at], @added) }

pub fn Ranges.new() -> Ranges { Ranges {} }

pub fn Ranges.all(self) -> [Mark] { @slots[@first..@last + 1] }

pub fn Ranges.drop_first(edit self, count: Size) {
  require 1 <= count <= @all().size
  claim @all() == (old self).all()[count..] and @dropped == (old self).all()[count - 1].end
  claim @floor == max(old @floor, @dropped)

  @dropped = proof_only(@slots[@first + count - 1].end)
  @floor = proof_only(max(@floor, @dropped))
  @first += count
}

// Reuses the slots of the ranges that were dropped.
pub fn Ranges.compact(edit self) {
  claim @all() == (old self).all()

  count = @all().size
  move_down(edit @slots, @first, count)
  (@first, @last) = (1, count)
}

// Moves `count` slots, beginning at `first`, to just after the blank one.
inline fn move_down(edit slots: [Mark], first: Size, count: Size) {
  require 1 <= first, first + count <= slots.size
  claim slots[0] == (old slots)[0]
  claim every at in 1..=count { slots[at] == (old slots)[first + at - 1] }

  for at in 0..count { slots[1 + at] = slots[first + at] }
}

pub fn Ranges.add(edit self, mark: Mark, labels: Labels) {
  proved require @floor <= mark.start < mark.end and labels.extends(@labels)
  claim @added == old @added + [mark] and @floor == mark.start and @labels == labels

  @rank_by(labels)
  @added = proof_only(@added + [mark])
  @floor = proof_only(mark.start)

  range = @slots[@last]
  if mark.start < range.end {
    label = labels.winner(range.label, mark.label)
    @slots[@last] = Mark { start: range.start, end: max(range.end, mark.end), label }
  } else {
    @slots.grow_to(@last + 2, blank)
    @last += 1
    @slots[@last] = mark
  }
}

// Does what `add` would for each of the marks, whose block starts at `base`.
pub fn Ranges.add_packed(edit self, marks: [Packed], base: Size, labels: Labels) {
  spec batch = marks_of(marks, base)

  proved require marks.size > 0 and are_in_order(batch, @floor) and labels.extends(@labels)
  claim @added == old @added + batch and @floor == batch[batch.size - 1].start and @labels == labels

  @rank_by(labels)
  @added = proof_only(@added + batch)
  @floor = proof_only(batch[batch.size - 1].start)
  prove every at in @first..=@last { is_made_of(@slots[at], @added) }

  @slots.grow_to(@last + 1 + marks.size, blank)
  @joins.grow_to(marks.size, 0)
  @last += merge(marks, base, labels, edit @slots[@last..], edit @joins, @added)

  prove every mark in batch { is_covered(mark, @slots, @first, @last, labels) } by {
    is_covered_in_whole(mark, @slots, old @last, @last, labels)
  }

  prove every at in @first..=old @last { covers(@slots[at], (old @slots)[at], labels) }
}

// Notes for the proofs that there may be more labels than there were.
inline fn Ranges.rank_by(edit self, labels: Labels) {
  proved require labels.extends(@labels)
  claim @labels == labels

  @labels = proof_only(labels)
}

// Continues from the range in `slots[0]`, and returns how many it has added after that.
//
// Whether a mark overlaps the range before it can't be predicted, so there is no branch on that.
// Each mark is written down both as a new range and as a join, and only one of those is counted.
simd fn merge(
  marks: [Packed],
  base: Size,
  labels: Labels,
  edit slots: [Mark],
  edit joins: [Size],
  added: ProofOnly<List<Mark>>,
) -> Size {
  spec batch = marks_of(marks, base)
  spec seed = (old slots)[0]

  require marks.size < slots.size, marks.size <= joins.size
  proved require are_in_order(batch, seed.start) and every mark in batch { added.has(mark) }
  proved require seed.start <= seed.end
  claim result <= marks.size and are_apart(slots, 0, result)
  claim slots[0].start == seed.start
    and slots[0].end >= seed.end
    and labels.outranks(slots[0].label, seed.label)
  claim if marks.size > 0 and seed.end <= batch[0].start { slots[0].end == seed.end }
  claim every at in 1..=result {
    batch[0].start <= slots[at].start <= batch[batch.size - 1].start
  }

  claim every mark in batch { is_covered(mark, slots, 0, result, labels) }
  claim every at in 0..=result {
    if at > 0 or is_made_of(seed, added) { is_made_of(slots[at], added) }
  }

  var last: Size = 0, end = slots[0].end
  spec var homes = List<Int>()  // The slot that each mark went to.
  for at, packed in marks {
    invariant last <= at  // This is why the indexes below need no guards.
    invariant end == slots[last].end and slots[last].start <= end and are_apart(slots, 0, last)
    invariant at == marks.size or slots[last].start <= batch[at].start

    // A range only grows by a mark that overlaps it.
    invariant every k in 0..=last {
      if k > 0 or is_made_of(seed, added) { is_made_of(slots[k], added) }
    }

    // Each mark either gave its range its label, or is among the joins for the next loop.
    invariant homes.size == at
    invariant every i, home in homes {
      0 <= home <= last
        and is_inside(batch[i], slots[home])
        and (slots[home].label == batch[i].label
          or (0 <= i - home < at - last and joins[i - home] == home))
    }

    invariant every k in 0..at - last { joins[k] + k < at and homes[joins[k] + k] == joins[k] }

    mark = unpack(packed, base)
    slots[last + 1].start = mark.start
    slots[last + 1].label = mark.label
    joins[at - last] = last
    last += Int(mark.start >= end)
    end = max(end, mark.end)
    slots[last].end = end
    spec homes = homes + [last]
  }

  spec unranked = slots

  // Each mark before the one that joined either began a range, or was an earlier join.
  for earlier, range in joins[..marks.size - last] {
    invariant every k in 0..=last {
      slots[k].start == unranked[k].start
        and slots[k].end == unranked[k].end
        and labels.outranks(slots[k].label, unranked[k].label)
        and if has_label_from(unranked[k], added) { has_label_from(slots[k], added) }
    }

    invariant every k in 0..earlier {
      labels.outranks(slots[joins[k]].label, batch[joins[k] + k].label)
    }

    label = unpack(marks[range + earlier], base).label
    slots[range].label = labels.winner(slots[range].label, label)
  }

  last
}

// The claims above are written in terms of these definitions, which are never compiled.

// Whether the marks aren't empty, and are in order of their starts from `floor` on.
pub spec fn are_in_order(marks: [Mark], floor: Int) -> Bool {
  (every mark in marks { floor <= mark.start < mark.end }) and every j in 0..marks.size {
    every i in 0..j { marks[i].start <= marks[j].start }
  }
}

spec fn are_apart(slots: [Mark], first: Int, last: Int) -> Bool {
  0 <= first and last < slots.size and every j in first..=last {
    every i in first..j { slots[i].end <= slots[j].start }
  }
}

spec fn is_covered(mark: Mark, slots: [Mark], first: Int, last: Int, labels: Labels) -> Bool {
  0 <= first and last < slots.size and any at in first..=last { covers(slots[at], mark, labels) }
}

proof fn is_covered_in_whole(mark: Mark, slots: [Mark], first: Int, last: Int, labels: Labels) {
  require 0 <= first <= last < slots.size, is_covered(mark, slots[first..], 0, last - first, labels)
  claim is_covered(mark, slots, first, last, labels)
}
