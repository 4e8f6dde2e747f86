// The marks that are waiting to be released, which come in any order and leave by their starts.

import ./labels { Label }

pub data Mark { start: Size, end: Size, label: Label }

pub type MarkQueue { heap: Heap<Mark> }

pub fn MarkQueue.new() -> MarkQueue { MarkQueue { heap: Heap() } }

pub fn MarkQueue.push(edit self, mark: Mark) { @heap.push(mark, starts_earlier) }

// Returns where the earliest mark starts, or `limit` if that's sooner.
pub fn MarkQueue.next_start(self, limit: Size) -> Size {
  if @heap.peek() is some(first) { min(first.start, limit) } else { limit }
}

// Removes the earliest mark, if it starts before `limit`.
pub fn MarkQueue.pop_before(edit self, limit: Size) -> Mark? {
  if @next_start(limit) < limit { @heap.pop(starts_earlier) } else { none }
}

fn starts_earlier(a: Mark, b: Mark) -> Bool { a.start < b.start }
