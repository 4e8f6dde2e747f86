// The marks that are waiting to be released, which come in any order and leave as merged ranges.

import ./labels { Labels }
import ./merging { is_merged, is_unbroken, is_unmarked }
import ./packing { Mark }
import ./ranges { Ranges }
import ./waiting { Waiting }

// `settle` stops at about this many ranges, so that they stay in the processor's first cache.
const batch_size = 128

pub type MarkQueue {
  waiting: Waiting,
  ranges: Ranges = Ranges.new(),
  // For proofs: every mark that was ever pushed.
  pub readonly pushed: ProofOnly<List<Mark>> = proof_only([]),
}
  // No mark is lost or made up, and one that's still waiting comes after all that were merged.
  claim every mark: Mark {
    @pushed.has(mark) == (@waiting.has(mark) or @ranges.added.has(mark))
  }
  claim every mark in @pushed { mark.start < mark.end }
  claim @ranges.floor <= @waiting.settled
  claim every method { @capacity() == (old self).capacity() }
  claim every method except [push] { @pushed == old @pushed }

// Makes a queue that takes marks that start in the `capacity` bytes from `settled` on.
pub fn MarkQueue.new(capacity: Size) -> MarkQueue {
  claim result.capacity() >= capacity and result.settled() == 0 and result.pushed.is_empty()

  MarkQueue { waiting: Waiting.new(capacity) }
}

pub inline fn MarkQueue.push(edit self, mark: Mark) {
  proved require @settled() <= mark.start < min(mark.end, @settled() + @capacity())
  claim @pushed == old @pushed + [mark] and @settled() == (old self).settled()

  @waiting.push(mark)
  @pushed = proof_only(@pushed + [mark])
}

// Every mark that starts before this offset has been merged.
pub fn MarkQueue.settled(self) -> Size { @waiting.settled }

// The merged ranges that are next to leave, in order. More marks may yet join the last one.
pub fn MarkQueue.ready(self) -> [Mark] {
  claim every range in result {
    @dropped() <= range.start < range.end and range.start <= @settled()
  }

  claim every at in 1..result.size { result[at - 1].end <= result[at].start }

  @ranges.all()
}

// Returns where the first range that's ready starts, or `limit` if that's sooner.
pub fn MarkQueue.next_start(self, limit: Size) -> Size {
  claim result <= limit

  if @ready().first() is some(range) { min(range.start, limit) } else { limit }
}

pub fn MarkQueue.drop_ready(edit self, count: Size) {
  require 1 <= count <= @ready().size
  proved require @ready()[count - 1].end <= @settled()
  claim @dropped() == (old self).ready()[count - 1].end and @ready() == (old self).ready()[count..]
  claim is_unmarked(@dropped(), @dropped(), @pushed)

  @ranges.drop_first(count)
}

// Merges marks that start before `limit`, at least until no more of those can join the first range
// that's ready. From now on, no mark may be pushed that starts before `limit`.
pub fn MarkQueue.settle(edit self, limit: Size, labels: Labels) {
  proved require @is_ranked_by(labels)
  claim @is_ranked_by(labels) and @dropped() == (old self).dropped()
  claim (old self).settled() <= @settled() <= max(limit, (old self).settled())
  claim @settled() >= limit or @ready().size >= 2

  if @ready().size >= 2 or @settled() >= limit { return }
  @ranges.compact()
  while @settled() < limit and @ready().size < batch_size {
    decreases limit - @settled()

    @waiting.settle_open_block(limit, edit @ranges, labels)
  }
}

// The claims above are written in terms of these definitions, which are never compiled.

// How far after `settled` a mark can start.
pub spec fn MarkQueue.capacity(self) -> Int { @waiting.capacity() }

// Where the last range that was dropped ends.
pub spec fn MarkQueue.dropped(self) -> Int { @ranges.dropped }

// Whether the ranges' labels were chosen by these labels' priorities.
pub spec fn MarkQueue.is_ranked_by(self, labels: Labels) -> Bool { labels.extends(@ranges.labels) }

// Whether the output can have stopped at `emitted` while the ring is free up to `freed`. The marks
// before it have been dropped, and any bytes between the two are in a range that goes on.
pub spec fn MarkQueue.has_reached(self, emitted: Int, freed: Int) -> Bool {
  @dropped() <= emitted <= freed <= @settled()
    and is_unmarked(@dropped(), emitted, @pushed)
    and (emitted == freed or is_unbroken(emitted, freed + 1, @pushed))
}

// No byte is marked between the range at `next` and the one before it.
pub proof fn MarkQueue.gap_is_unmarked(self, next: Int, start: Int, end: Int) {
  require 0 <= next <= @ready().size
  require start >= if next == 0 { @dropped() } else { @ready()[next - 1].end }
  require end <= if next < @ready().size { @ready()[next].start } else { @settled() }
  claim is_unmarked(start, end, @pushed)
}

// A range is complete once every mark that starts before its end has been merged.
pub proof fn MarkQueue.range_is_merged(self, at: Int, labels: Labels) {
  require 0 <= at < @ready().size, @ready()[at].end <= @settled(), @is_ranked_by(labels)
  claim is_merged(@ready()[at], @pushed, labels)
}

// The output is either at the start of the range that the oldest byte is in, or at that byte.
pub proof fn MarkQueue.output_is_at_next(self, emitted: Int, freed: Int) {
  require @has_reached(emitted, freed), freed < @settled() or @ready().size >= 2
  claim if @ready().first() is some(range) and range.start <= freed {
    emitted == range.start and freed < range.end
  } else {
    emitted == freed
  }

  if @ready().size > 0 {
    range = @ready()[0]
    @gap_is_unmarked(0, @dropped(), range.start)
    prove merging.is_made_of(range, @pushed)
    prove range.end == range.start + 1 or merging.is_crossed(range.start + 1, @pushed)
    prove emitted <= range.start
    prove not merging.is_crossed(min(range.start, freed), @pushed)
    if range.end <= freed {
      @range_is_merged(0, @ranges.labels)
      prove not merging.is_crossed(range.end, @pushed)
    }
  } else {
    @gap_is_unmarked(0, @dropped(), @settled())
    prove not merging.is_crossed(freed, @pushed)
  }
}

// The first range's bytes may be freed before its label is out.
pub proof fn MarkQueue.first_goes_on(self, freed: Int) {
  require @ready().size > 0, @ready()[0].start <= freed < @ready()[0].end, freed <= @settled()
  claim @has_reached(@ready()[0].start, freed)

  @gap_is_unmarked(0, @dropped(), @ready()[0].start)
  prove merging.is_made_of(@ready()[0], @pushed)
}
