// The marks that are waiting to be released, which come in any order and leave as merged ranges.
//
// A mark is filed under the block of the document that it starts in, whichever checker made it.
// When releasing reaches a block, its marks are sorted all at once, by vector instructions.

import sorted/numbers
import ./labels { Labels }
import ./packing { Mark, Packed, block_size, block_start, pack, unpack }
import ./ranges { Ranges }

// `settle` stops at about this many ranges, so that they stay in the processor's first cache.
const batch_size = 128

// A block that's partly settled is sorted again if it has at most this many marks for each new one.
const marks_per_newcomer = 16

pub type MarkQueue {
  // These are reused in a circle. `blocks[0]` is now the document's block number `first_block`.
  blocks: List<Block>,
  first_block: Size = 0,
  // Every mark that starts before this offset has gone to `ranges`. Its block is the open one.
  pub readonly settled: Size = 0,
  ranges: Ranges = Ranges.new(),
  // How many of the open block's packed marks have gone to `ranges`, and how many are in order.
  taken: Size = 0,
  sorted: Size = 0,
  // The open block's marks that didn't pack, or came too late to be sorted with the rest.
  strays: Heap<Mark> = Heap(),
}

type Block { packed: List<Packed> = [], unpacked: List<Mark> = [] }

// Makes a queue that takes marks that start in the `capacity` bytes from `settled` on.
pub fn MarkQueue.new(capacity: Size) -> MarkQueue {
  MarkQueue { blocks: List.filled(capacity.ceil_div(block_size) + 1, Block {}) }
}

pub inline fn MarkQueue.push(edit self, mark: Mark) {
  tested claim if (old self).is_valid()
      and @settled <= mark.start < min(mark.end, @settled + @capacity()) {
    @is_valid() and @covers_all(old self, 0) and @covers(mark.start, mark.end)
  }

  edit block = @blocks[@index_of(mark.start)]
  if pack(mark) is some(packed) { block.packed.push(packed) } else { block.unpacked.push(mark) }
}

// The merged ranges that are next to leave, in order. More marks may yet join the last one.
pub fn MarkQueue.ready(self) -> [Mark] { @ranges.all() }

// Returns where the first range that's ready starts, or `limit` if that's sooner.
pub fn MarkQueue.next_start(self, limit: Size) -> Size {
  claim result <= limit

  if @ready().first() is some(range) { min(range.start, limit) } else { limit }
}

pub fn MarkQueue.drop_ready(edit self, count: Size) {
  require 1 <= count <= @ready().size
  tested claim if (old self).is_valid() { @covers_all(old self, (old self).ready()[count - 1].end) }

  @ranges.drop_first(count)
}

// Merges marks that start before `limit`, at least until no more of those can join the first range
// that's ready. From now on, no mark may be pushed that starts before `limit`.
pub fn MarkQueue.settle(edit self, limit: Size, labels: Labels) {
  tested claim if (old self).is_valid() { @is_valid() and @covers_all(old self, 0) }
  tested claim if (old self).is_valid() {
    every mark in @waiting() { mark.start >= @next_start(limit) }
  }

  if @ready().size >= 2 or @settled >= limit { return }
  @ranges.compact()
  while @settled < limit and @ready().size < batch_size { @settle_open_block(limit, labels) }
}

fn MarkQueue.settle_open_block(edit self, limit: Size, labels: Labels) {
  (open, base) = (@index_of(@settled), block_start(@settled))
  end = min(limit, base + block_size)
  @sort_newcomers(open, base)
  if not @blocks[open].unpacked.is_empty() { @take_unpacked(open, end, labels) }

  while @strays.peek() is some(stray) and stray.start < end {
    @take_packed(open, stray.start, labels)
    @ranges.add(stray, labels)
    @strays.pop(is_earlier)
  }

  @take_packed(open, end, labels)
  @settled = end
  if end == base + block_size { @close_block(open) }
}

// Puts the packed marks that have come to the open block since it was last settled in order.
fn MarkQueue.sort_newcomers(edit self, open: Size, base: Size) {
  edit block = @blocks[open]
  newcomers = block.packed.size - @sorted
  if newcomers == 0 { return }
  if @sorted - @taken <= newcomers * marks_per_newcomer {
    if block.packed.size - @taken > 1 { numbers.sort_u32s(edit block.packed[@taken..]) }
    @sorted = block.packed.size
  } else {
    for packed in block.packed[@sorted..] { @strays.push(unpack(packed, base), is_earlier) }
    block.packed.truncate(@sorted)
  }
}

// Makes strays of the open block's unpacked marks. But if all of them are about to leave, sorting
// is faster than the heap, and they go straight to the ranges, with the packed marks between them.
fn MarkQueue.take_unpacked(edit self, open: Size, limit: Size, labels: Labels) {
  var marks = @blocks[open].unpacked.take()
  if limit == block_start(@settled) + block_size and @strays.is_empty() {
    marks.sort_by_int(mark => mark.start)
    for mark in marks {
      @take_packed(open, mark.start, labels)
      @ranges.add(mark, labels)
    }
  } else {
    for mark in marks { @strays.push(mark, is_earlier) }
  }
}

// Moves the open block's packed marks that start before `limit` to the ranges.
inline fn MarkQueue.take_packed(edit self, open: Size, limit: Size, labels: Labels) {
  base = block_start(@settled)
  rest = @blocks[open].packed[@taken..]
  count = if limit == base + block_size {
    rest.size
  } else {
    rest.find_where(packed => unpack(packed, base).start >= limit) else rest.size
  }

  if count > 0 { @ranges.add_packed(rest[..count], base, labels) }
  @taken += count
}

fn MarkQueue.close_block(edit self, open: Size) {
  // A block keeps its memory for the next lap, unless a burst of marks has made that large.
  edit packed = @blocks[open].packed
  if packed.size <= block_size / 4 { packed.clear() } else { packed = [] }

  (@taken, @sorted) = (0, 0)
  if open == @blocks.size - 1 { @first_block += @blocks.size }
  if @blocks.get(open + 3) is some(ahead) { ahead.packed.prefetch(0) }
}

fn MarkQueue.index_of(self, offset: Size) -> Int {
  at = offset / block_size - @first_block
  if at < @blocks.size { at } else { at - @blocks.size }
}

fn is_earlier(a: Mark, b: Mark) -> Bool { a.start < b.start }

// The claims above are written in terms of these definitions, which are never compiled.

// How far after `settled` a mark can start, wherever that is in its block.
pub spec fn MarkQueue.capacity(self) -> Int { (@blocks.size - 1) * block_size }

// Whether one waiting mark hides everything from `start` up to `end`.
pub spec fn MarkQueue.covers(self, start: Int, end: Int) -> Bool {
  any mark in @waiting() { mark.start <= start and end <= mark.end }
}

// Whether each mark that was waiting before, and ends after `offset`, is still covered.
pub spec fn MarkQueue.covers_all(self, before: MarkQueue, offset: Int) -> Bool {
  every mark in before.waiting() { mark.end <= offset or @covers(mark.start, mark.end) }
}

pub spec fn MarkQueue.is_valid(self) -> Bool {
  0 <= @settled / block_size - @first_block < @blocks.size
    and @taken <= @sorted <= @blocks[@index_of(@settled)].packed.size
    and @blocks[@index_of(@settled)].packed[@taken..@sorted].is_sorted()
    and is_heap(@strays.items(), is_earlier)
    and @ready().all(range => range.start < min(range.end, @settled))
    and @waiting()[@ready().size..].all(mark => @settled <= mark.start < mark.end)
    and (every at in 1..@ready().size { @ready()[at - 1].end <= @ready()[at].start })
    and every ahead in 0..@blocks.size {
      @filed(ahead).all(mark => mark.start / block_size == @settled / block_size + ahead)
    }
}

spec fn MarkQueue.waiting(self) -> [Mark] {
  @ready() + @strays.items() + range_list(0, @blocks.size).flat_map(ahead => @filed(ahead))
}

// The marks in the block that's `ahead` places after the open one.
spec fn MarkQueue.filed(self, ahead: Int) -> [Mark] {
  base = block_start(@settled) + ahead * block_size
  block = @blocks[@index_of(base)]
  block.packed[if ahead == 0 { @taken } else { 0 }..].map(each => unpack(each, base))
    + block.unpacked
}
