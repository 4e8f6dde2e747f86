// The marks that have yet to be merged, which come in any order and leave in order of their starts.
//
// A mark is filed under the block of the input that it starts in, whichever checker made it.
// When releasing reaches a block, its marks are sorted all at once, by vector instructions.

import sorted/numbers
import ./labels { Labels }
import ./packing { Mark, Packed, block_size, block_start, mark_of, marks_of, pack, unpack }
import ./ranges { Ranges }

// A block that's partly settled is sorted again if it has at most this many marks for each new one.
const marks_per_newcomer = 16

pub type Waiting {
  // These are reused in a circle. `blocks[0]` is now the input's block number `first_block`.
  blocks: List<Block>,
  first_block: Size = 0,
  // Every mark that starts before this offset has left. Its block is the open one.
  pub readonly settled: Size = 0,
  // How many of the open block's packed marks have left, and how many are in order.
  taken: Size = 0,
  sorted: Size = 0,
  // The open block's marks that didn't pack, or came too late to be sorted with the rest.
  strays: Heap<Mark> = Heap(),
}
  claim 0 <= @settled / block_size - @first_block < @blocks.size
  // Each mark is in its own block, and none has been passed over.
  claim every at, block in @blocks { block.is_at(@base_of(at)) }
  claim @taken <= @sorted <= @open_block().packed.size
  claim every mark: Mark {
    if @is_open(mark) { @settled <= mark.start and is_in_block(mark, @base()) }
  }
  claim is_ascending(@open_block().packed, @taken, @sorted)
  claim is_heap(@strays.items(), is_earlier)

type Block { packed: List<Packed> = [], unpacked: List<Mark> = [] }

// Makes room for marks that start in the `capacity` bytes from `settled` on.
pub fn Waiting.new(capacity: Size) -> Waiting {
  claim result.settled == 0 and result.capacity() >= capacity
  claim every mark: Mark { not result.has(mark) }

  Waiting { blocks: List.filled(capacity.ceil_div(block_size) + 1, Block {}) }
}

pub inline fn Waiting.push(edit self, mark: Mark) {
  proved require @settled <= mark.start < min(mark.end, @settled + @capacity())
  claim every other: Mark { @has(other) == (other == mark or (old self).has(other)) }
  claim @settled == old @settled and @capacity() == (old self).capacity()

  edit block = @blocks[@index_of(mark.start)]
  if pack(mark) is some(packed) { block.packed.push(packed) } else { block.unpacked.push(mark) }
}

// Moves the open block's marks that start before `limit` to the ranges.
pub fn Waiting.settle_open_block(edit self, limit: Size, edit ranges: Ranges, labels: Labels) {
  proved require ranges.floor <= @settled < limit and labels.extends(ranges.labels)
  claim old @settled < @settled <= limit and @capacity() == (old self).capacity()
  claim ranges.floor <= @settled
    and labels.extends(ranges.labels)
    and ranges.dropped == old ranges.dropped
  claim every mark: Mark {
    (@has(mark) or ranges.added.has(mark)) == ((old self).has(mark) or (old ranges).added.has(mark))
  }

  (open, base) = (@index_of(@settled), block_start(@settled))
  end = min(limit, base + block_size)
  @sort_newcomers(open, base)
  if not @blocks[open].unpacked.is_empty() { @take_unpacked(open, end, edit ranges, labels) }
  @take_strays(open, end, edit ranges, labels)
  @take_packed(open, end, edit ranges, labels)
  if end == base + block_size { @close_block(open) } else { @settled = end }
}

// Puts the packed marks that have come to the open block since it was last settled in order.
fn Waiting.sort_newcomers(edit self, open: Size, base: Size) {
  proved require open == @open() and base == @base()
  claim @has_same_later_blocks(old self) and @sorted == @open_block().packed.size
  claim every mark: Mark { @is_open(mark) == (old self).is_open(mark) }

  edit block = @blocks[open]
  newcomers = block.packed.size - @sorted
  if newcomers == 0 { return }
  if @sorted - @taken <= newcomers * marks_per_newcomer {
    if block.packed.size - @taken > 1 { numbers.sort_u32s(edit block.packed[@taken..]) }
    @sorted = block.packed.size
  } else {
    push_packed(edit @strays, block.packed[@sorted..], base)
    block.packed.truncate(@sorted)
  }
}

// Makes strays of the open block's unpacked marks. But if all of them are about to leave, sorting
// is faster than the heap, and they go straight to the ranges, with the packed marks between them.
fn Waiting.take_unpacked(edit self, open: Size, limit: Size, edit ranges: Ranges, labels: Labels) {
  proved require open == @open() and @can_feed(ranges, labels) and ranges.floor <= limit
  claim @can_feed(ranges, labels) and ranges.floor <= limit and @open_block().unpacked.is_empty()
  claim @has_same_later_blocks(old self) and @has_only_moved(old self, ranges, old ranges)

  var marks = @blocks[open].unpacked.take()
  if limit == block_start(@settled) + block_size and @strays.is_empty() {
    marks.sort_by_int(mark => mark.start)
    spec before = self
    for at, mark in marks {
      invariant @can_feed(ranges, labels) and ranges.floor <= limit
      invariant at == marks.size or ranges.floor <= marks[at].start
      invariant every each: Mark {
        (@is_packed(each) or ranges.added.has(each))
          == (before.is_packed(each) or (old ranges).added.has(each) or marks[..at].has(each))
      }

      @take_packed(open, mark.start, edit ranges, labels)
      ranges.add(mark, labels)
    }
  } else {
    push_marks(edit @strays, marks)
  }
}

// Moves the strays that start before `limit` to the ranges, with the packed marks between them.
inline fn Waiting.take_strays(
  edit self,
  open: Size,
  limit: Size,
  edit ranges: Ranges,
  labels: Labels,
) {
  proved require open == @open() and @can_feed(ranges, labels) and ranges.floor <= limit
  proved require @open_block().unpacked.is_empty()
  claim @can_feed(ranges, labels) and ranges.floor <= limit and @open_block().unpacked.is_empty()
  claim @has_same_later_blocks(old self) and @has_only_moved(old self, ranges, old ranges)
  claim every stray in @strays.items() { stray.start >= limit }

  while @strays.peek() is some(stray) and stray.start < limit {
    invariant @can_feed(ranges, labels)
      and ranges.floor <= limit
      and @open_block().unpacked.is_empty()
    invariant @has_same_later_blocks(old self) and @has_only_moved(old self, ranges, old ranges)
    decreases @strays.size

    proof heap_root_is_minimum(@strays.items(), is_earlier)
    @take_packed(open, stray.start, edit ranges, labels)
    ranges.add(stray, labels)
    @strays.pop(is_earlier)
  }

  proof heap_root_is_minimum(@strays.items(), is_earlier)
}

// Moves the open block's packed marks that start before `limit` to the ranges.
inline fn Waiting.take_packed(
  edit self,
  open: Size,
  limit: Size,
  edit ranges: Ranges,
  labels: Labels,
) {
  proved require open == @open() and @sorted == @open_block().packed.size
  proved require ranges.floor <= limit and labels.extends(ranges.labels)
  proved require every mark: Mark {
    if @is_packed(mark) { ranges.floor <= mark.start }
  }

  claim @has_only_taken(old self) and ranges.floor <= limit and labels.extends(ranges.labels)
  claim every mark: Mark {
    if @is_packed(mark) { limit <= mark.start }
  }

  claim every mark: Mark {
    if @is_packed(mark) { (old self).is_packed(mark) }
  }

  claim every mark: Mark {
    (@is_packed(mark) or ranges.added.has(mark))
      == ((old self).is_packed(mark) or (old ranges).added.has(mark))
  }

  base = block_start(@settled)
  rest = @blocks[open].packed[@taken..]
  count = if limit == base + block_size {
    rest.size
  } else {
    rest.find_where(packed => unpack(packed, base).start >= limit) else rest.size
  }

  prove every j in 0..rest.size {
    every i in 0..j { mark_of(rest[i], base).start <= mark_of(rest[j], base).start }
  } by {
    packing.packing_keeps_order(rest[i], rest[j], base)
  }

  prove every packed in rest { @is_packed(mark_of(packed, base)) }
  if count > 0 { ranges.add_packed(rest[..count], base, labels) }
  @taken += count
}

fn Waiting.close_block(edit self, open: Size) {
  proved require open == @open() and every mark: Mark { not @is_open(mark) }
  claim @settled == (old self).base() + block_size and @capacity() == (old self).capacity()
  claim every mark: Mark { @has(mark) == (old self).has(mark) }

  // A block keeps its memory for the next lap, unless a burst of marks has made that large.
  edit packed = @blocks[open].packed
  if packed.size <= block_size / 4 { packed.clear() } else { packed = [] }

  (@settled, @taken, @sorted) = (block_start(@settled) + block_size, 0, 0)
  if open == @blocks.size - 1 { @first_block += @blocks.size }
  if @blocks.get(open + 3) is some(ahead) { ahead.packed.prefetch(0) }
}

fn Waiting.index_of(self, offset: Size) -> Int {
  at = offset / block_size - @first_block
  if at < @blocks.size { at } else { at - @blocks.size }
}

inline fn push_marks(edit strays: Heap<Mark>, marks: [Mark]) {
  proved require is_heap(strays.items(), is_earlier)
  claim has_gained(strays, old strays, marks)

  for mark in marks { strays.push(mark, is_earlier) }
}

inline fn push_packed(edit strays: Heap<Mark>, marks: [Packed], base: Size) {
  proved require is_heap(strays.items(), is_earlier)
  claim has_gained(strays, old strays, marks_of(marks, base))

  for at, packed in marks {
    invariant has_gained(strays, old strays, marks_of(marks, base)[..at])

    strays.push(unpack(packed, base), is_earlier)
  }
}

fn is_earlier(a: Mark, b: Mark) -> Bool { a.start < b.start }

// The claims above are written in terms of these definitions, which are never compiled.

// How far after `settled` a mark can start, wherever that is in its block.
pub spec fn Waiting.capacity(self) -> Int { (@blocks.size - 1) * block_size }

// Whether the mark is waiting, in any block.
pub spec fn Waiting.has(self, mark: Mark) -> Bool {
  @is_open(mark) or any at, block in @blocks { at != @open() and block.has(mark, @base_of(at)) }
}

// Whether it's waiting in the open block, in any form.
spec fn Waiting.is_open(self, mark: Mark) -> Bool {
  @is_packed(mark) or @open_block().unpacked.has(mark) or @strays.items().has(mark)
}

spec fn Waiting.is_packed(self, mark: Mark) -> Bool {
  is_among(mark, @open_block().packed, @taken, @base())
}

// The open block's place in the circle.
spec fn Waiting.open(self) -> Int { @settled / block_size - @first_block }

spec fn Waiting.open_block(self) -> Block { @blocks.get(@open()) else Block {} }

spec fn Waiting.base(self) -> Int { @settled / block_size * block_size }

// Where in the input the block at this place in the circle starts.
spec fn Waiting.base_of(self, at: Int) -> Int {
  (@first_block + at + if at < @open() { @blocks.size } else { 0 }) * block_size
}

// Whether the open block is sorted, and the ranges would take any mark from it.
spec fn Waiting.can_feed(self, ranges: Ranges, labels: Labels) -> Bool {
  @sorted == @open_block().packed.size and labels.extends(ranges.labels) and every mark: Mark {
    if @is_open(mark) { ranges.floor <= mark.start }
  }
}

// Whether the open block and the ranges have the same marks between them as they had.
spec fn Waiting.has_only_moved(self, before: Waiting, ranges: Ranges, old_ranges: Ranges) -> Bool {
  every mark: Mark {
    (@is_open(mark) or ranges.added.has(mark))
      == (before.is_open(mark) or old_ranges.added.has(mark))
  }
}

spec fn Waiting.has_same_later_blocks(self, before: Waiting) -> Bool {
  @settled == before.settled
    and @first_block == before.first_block
    and @blocks.size == before.blocks.size
    and every at, block in @blocks { at == @open() or identical(block, before.blocks[at]) }
}

// Whether nothing but `taken` has changed.
spec fn Waiting.has_only_taken(self, before: Waiting) -> Bool {
  @settled == before.settled
    and @first_block == before.first_block
    and @sorted == before.sorted
    and identical(@blocks, before.blocks)
    and identical(@strays, before.strays)
}

spec fn Block.has(self, mark: Mark, base: Int) -> Bool {
  is_among(mark, @packed, 0, base) or @unpacked.has(mark)
}

spec fn Block.is_at(self, base: Int) -> Bool {
  every mark: Mark {
    if @has(mark, base) { is_in_block(mark, base) }
  }
}

spec fn is_in_block(mark: Mark, base: Int) -> Bool {
  base <= mark.start < min(mark.end, base + block_size)
}

spec fn is_among(mark: Mark, packed: [Packed], from: Size, base: Int) -> Bool {
  any at in from..packed.size { mark_of(packed[at], base) == mark }
}

spec fn is_ascending(packed: [Packed], from: Size, to: Size) -> Bool {
  to <= packed.size and every j in from..to {
    every i in from..j { packed[i] <= packed[j] }
  }
}

spec fn has_gained(strays: Heap<Mark>, before: Heap<Mark>, marks: [Mark]) -> Bool {
  is_heap(strays.items(), is_earlier) and every mark: Mark {
    strays.items().has(mark) == (before.items().has(mark) or marks.has(mark))
  }
}
