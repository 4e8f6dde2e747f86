// The marks that are waiting to be released, which come in any order and leave as merged ranges.

import ./labels { Labels }
import ./packing { Mark }
import ./ranges { Ranges }
import ./waiting { Waiting }

// `settle` stops at about this many ranges, so that they stay in the processor's first cache.
const batch_size = 128

pub type MarkQueue { waiting: Waiting, ranges: Ranges = Ranges.new() }

// Makes a queue that takes marks that start in the `capacity` bytes from `settled` on.
pub fn MarkQueue.new(capacity: Size) -> MarkQueue { MarkQueue { waiting: Waiting.new(capacity) } }

pub inline fn MarkQueue.push(edit self, mark: Mark) {
  tested claim if (old self).is_valid()
      and @settled() <= mark.start < min(mark.end, @settled() + @capacity()) {
    @is_valid() and @covers_all(old self, 0) and @covers(mark.start, mark.end)
  }

  @waiting.push(mark)
}

// The merged ranges that are next to leave, in order. More marks may yet join the last one.
pub fn MarkQueue.ready(self) -> [Mark] { @ranges.all() }

// Returns where the first range that's ready starts, or `limit` if that's sooner.
pub fn MarkQueue.next_start(self, limit: Size) -> Size {
  claim result <= limit

  if @ready().first() is some(range) { min(range.start, limit) } else { limit }
}

pub fn MarkQueue.drop_ready(edit self, count: Size) {
  require 1 <= count <= @ready().size
  tested claim if (old self).is_valid() { @covers_all(old self, (old self).ready()[count - 1].end) }

  @ranges.drop_first(count)
}

// Merges marks that start before `limit`, at least until no more of those can join the first range
// that's ready. From now on, no mark may be pushed that starts before `limit`.
pub fn MarkQueue.settle(edit self, limit: Size, labels: Labels) {
  tested claim if (old self).is_valid() { @is_valid() and @covers_all(old self, 0) }
  tested claim if (old self).is_valid() {
    every mark in @marks() { mark.start >= @next_start(limit) }
  }

  if @ready().size >= 2 or @settled() >= limit { return }
  @ranges.compact()
  while @settled() < limit and @ready().size < batch_size {
    @waiting.settle_open_block(limit, edit @ranges, labels)
  }
}

// Every mark that starts before this offset has been merged.
pub fn MarkQueue.settled(self) -> Size { @waiting.settled }

// The claims above are written in terms of these definitions, which are never compiled.

// How far after `settled` a mark can start, wherever that is in its block.
pub spec fn MarkQueue.capacity(self) -> Int { @waiting.capacity() }

// Whether one waiting mark hides everything from `start` up to `end`.
pub spec fn MarkQueue.covers(self, start: Int, end: Int) -> Bool {
  any mark in @marks() { mark.start <= start and end <= mark.end }
}

// Whether each mark that was waiting before, and ends after `offset`, is still covered.
pub spec fn MarkQueue.covers_all(self, before: MarkQueue, offset: Int) -> Bool {
  every mark in before.marks() { mark.end <= offset or @covers(mark.start, mark.end) }
}

pub spec fn MarkQueue.is_valid(self) -> Bool {
  @waiting.is_valid()
    and @ready().all(range => range.start < min(range.end, @settled()))
    and every at in 1..@ready().size { @ready()[at - 1].end <= @ready()[at].start }
}

spec fn MarkQueue.marks(self) -> [Mark] { @ready() + @waiting.marks() }
