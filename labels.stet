// The texts that stand in for hidden ranges, and the choice between two of them.

// Stands for one label. Use it only with the buffer that it came from.
pub type Label { internal index: Size }

pub Label is Equal

pub type Labels { entries: List<Entry> }

type Entry { text: List<u8>, priority: Int }

pub fn Labels.new() -> Labels { Labels { entries: [] } }

pub fn Labels.add(edit self, text: [u8], priority: Int) -> Label {
  @entries.push(Entry { text, priority })
  Label { index: @entries.size - 1 }
}

pub fn Labels.has(self, label: Label) -> Bool { label.index < @entries.size }

pub fn Labels.text(self, label: Label) -> [u8] { @entries[label.index].text }

// Returns the label with the higher priority. A tie goes to the one that was added first, and not
// to the one that was marked first, so that the output doesn't depend on the checkers' pace.
pub fn Labels.winner(self, a: Label, b: Label) -> Label {
  claim result == a or result == b
  claim every other in [a, b] {
    @entries[result.index].priority >= @entries[other.index].priority
      and if @entries[result.index].priority == @entries[other.index].priority {
        result.index <= other.index
      }
  }

  (of_a, of_b) = (@entries[a.index].priority, @entries[b.index].priority)

  // `or` and `and` would be branches that can't be predicted.
  if (of_a > of_b) | ((of_a == of_b) & (a.index < b.index)) { a } else { b }
}
