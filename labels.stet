// The texts that stand in for hidden ranges, and the choice between two of them.

import ./stamps { stamp_of }

// Stands for one label. Use it only with the buffer that it came from, whose stamp it has.
pub type Label { internal index: u32, internal stamp: u32 }

pub Label is Equal

// Inside the package, a label is known by its position among those that were added.
pub type LabelIndex = Size

// Each mark reads a stamp, so those are kept apart, where many fit in the cache.
pub type Labels { entries: List<Entry>, stamps: List<u32> }
  claim @stamps.size == @entries.size

type Entry { text: List<u8>, priority: Int }

pub fn Labels.new() -> Labels { Labels { entries: [], stamps: [] } }

pub fn Labels.add(edit self, text: [u8], priority: Int, stamp: u32) -> Label {
  @entries.push(Entry { text, priority })
  @stamps.push(stamp)
  @at(@entries.size - 1)
}

pub fn Labels.has(self, label: Label) -> Bool { @stamps.get(label.index) == label.stamp }

pub fn Labels.at(self, index: LabelIndex) -> Label {
  Label { index: u32(index), stamp: @stamps[index] }
}

pub fn Labels.text(self, index: LabelIndex) -> [u8] { @entries[index].text }

// Returns the label with the higher priority. A tie goes to the one that was added first, and not
// to the one that was marked first, so that the output doesn't depend on the checkers' pace.
pub fn Labels.winner(self, a: LabelIndex, b: LabelIndex) -> LabelIndex {
  claim result == a or result == b
  claim @outranks(result, a) and @outranks(result, b)
  claim every other in [a, b] {
    @entries[result].priority >= @entries[other].priority
      and if @entries[result].priority == @entries[other].priority { result <= other }
  }

  (of_a, of_b) = (@entries[a].priority, @entries[b].priority)

  // `or` and `and` would be branches that can't be predicted.
  if (of_a > of_b) | ((of_a == of_b) & (a < b)) { a } else { b }
}

// Claims are written in terms of these definitions, which are never compiled.

// Whether `a` is `b`, has a higher priority, or ties and was added first.
pub spec fn Labels.outranks(self, a: LabelIndex, b: LabelIndex) -> Bool {
  if a == b { return true }
  if max(a, b) >= @entries.size { return false }
  (of_a, of_b) = (@entries[a].priority, @entries[b].priority)
  of_a > of_b or (of_a == of_b and a < b)
}

// Whether each label that there was is as it was.
pub spec fn Labels.extends(self, before: Labels) -> Bool {
  before.entries.is_prefix_of(@entries) and before.stamps.is_prefix_of(@stamps)
}

pub spec fn Labels.has_text(self, label: Label, text: [u8]) -> Bool {
  @has(label) and @entries[label.index].text == text
}

pub spec fn Labels.priority(self, index: LabelIndex) -> Int { @entries.get(index)?.priority else 0 }

pub spec fn Labels.are_stamped_by(self, buffer_id: u32) -> Bool {
  every index, entry in @entries {
    @stamps[index] == stamp_of(buffer_id, entry.text, entry.priority)
  }
}
