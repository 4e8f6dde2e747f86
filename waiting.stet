// The marks that have yet to be merged, which come in any order and leave in order of their starts.
//
// A mark is filed under the block of the document that it starts in, whichever checker made it.
// When releasing reaches a block, its marks are sorted all at once, by vector instructions.

import sorted/numbers
import ./labels { Labels }
import ./packing { Mark, Packed, block_size, block_start, pack, unpack }
import ./ranges { Ranges }

// A block that's partly settled is sorted again if it has at most this many marks for each new one.
const marks_per_newcomer = 16

pub type Waiting {
  // These are reused in a circle. `blocks[0]` is now the document's block number `first_block`.
  blocks: List<Block>,
  first_block: Size = 0,
  // Every mark that starts before this offset has left. Its block is the open one.
  pub readonly settled: Size = 0,
  // How many of the open block's packed marks have left, and how many are in order.
  taken: Size = 0,
  sorted: Size = 0,
  // The open block's marks that didn't pack, or came too late to be sorted with the rest.
  strays: Heap<Mark> = Heap(),
}

type Block { packed: List<Packed> = [], unpacked: List<Mark> = [] }

// Makes room for marks that start in the `capacity` bytes from `settled` on.
pub fn Waiting.new(capacity: Size) -> Waiting {
  Waiting { blocks: List.filled(capacity.ceil_div(block_size) + 1, Block {}) }
}

pub inline fn Waiting.push(edit self, mark: Mark) {
  edit block = @blocks[@index_of(mark.start)]
  if pack(mark) is some(packed) { block.packed.push(packed) } else { block.unpacked.push(mark) }
}

// Moves the open block's marks that start before `limit` to the ranges.
pub fn Waiting.settle_open_block(edit self, limit: Size, edit ranges: Ranges, labels: Labels) {
  (open, base) = (@index_of(@settled), block_start(@settled))
  end = min(limit, base + block_size)
  @sort_newcomers(open, base)
  if not @blocks[open].unpacked.is_empty() { @take_unpacked(open, end, edit ranges, labels) }

  while @strays.peek() is some(stray) and stray.start < end {
    @take_packed(open, stray.start, edit ranges, labels)
    ranges.add(stray, labels)
    @strays.pop(is_earlier)
  }

  @take_packed(open, end, edit ranges, labels)
  @settled = end
  if end == base + block_size { @close_block(open) }
}

// Puts the packed marks that have come to the open block since it was last settled in order.
fn Waiting.sort_newcomers(edit self, open: Size, base: Size) {
  edit block = @blocks[open]
  newcomers = block.packed.size - @sorted
  if newcomers == 0 { return }
  if @sorted - @taken <= newcomers * marks_per_newcomer {
    if block.packed.size - @taken > 1 { numbers.sort_u32s(edit block.packed[@taken..]) }
    @sorted = block.packed.size
  } else {
    for packed in block.packed[@sorted..] { @strays.push(unpack(packed, base), is_earlier) }
    block.packed.truncate(@sorted)
  }
}

// Makes strays of the open block's unpacked marks. But if all of them are about to leave, sorting
// is faster than the heap, and they go straight to the ranges, with the packed marks between them.
fn Waiting.take_unpacked(edit self, open: Size, limit: Size, edit ranges: Ranges, labels: Labels) {
  var marks = @blocks[open].unpacked.take()
  if limit == block_start(@settled) + block_size and @strays.is_empty() {
    marks.sort_by_int(mark => mark.start)
    for mark in marks {
      @take_packed(open, mark.start, edit ranges, labels)
      ranges.add(mark, labels)
    }
  } else {
    for mark in marks { @strays.push(mark, is_earlier) }
  }
}

// Moves the open block's packed marks that start before `limit` to the ranges.
inline fn Waiting.take_packed(
  edit self,
  open: Size,
  limit: Size,
  edit ranges: Ranges,
  labels: Labels,
) {
  base = block_start(@settled)
  rest = @blocks[open].packed[@taken..]
  count = if limit == base + block_size {
    rest.size
  } else {
    rest.find_where(packed => unpack(packed, base).start >= limit) else rest.size
  }

  if count > 0 { ranges.add_packed(rest[..count], base, labels) }
  @taken += count
}

fn Waiting.close_block(edit self, open: Size) {
  // A block keeps its memory for the next lap, unless a burst of marks has made that large.
  edit packed = @blocks[open].packed
  if packed.size <= block_size / 4 { packed.clear() } else { packed = [] }

  (@taken, @sorted) = (0, 0)
  if open == @blocks.size - 1 { @first_block += @blocks.size }
  if @blocks.get(open + 3) is some(ahead) { ahead.packed.prefetch(0) }
}

fn Waiting.index_of(self, offset: Size) -> Int {
  at = offset / block_size - @first_block
  if at < @blocks.size { at } else { at - @blocks.size }
}

fn is_earlier(a: Mark, b: Mark) -> Bool { a.start < b.start }

// The claims above are written in terms of these definitions, which are never compiled.

// How far after `settled` a mark can start, wherever that is in its block.
pub spec fn Waiting.capacity(self) -> Int { (@blocks.size - 1) * block_size }

pub spec fn Waiting.is_valid(self) -> Bool {
  0 <= @settled / block_size - @first_block < @blocks.size
    and @taken <= @sorted <= @blocks[@index_of(@settled)].packed.size
    and @blocks[@index_of(@settled)].packed[@taken..@sorted].is_sorted()
    and is_heap(@strays.items(), is_earlier)
    and @marks().all(mark => @settled <= mark.start < mark.end)
    and every ahead in 0..@blocks.size {
      @filed(ahead).all(mark => mark.start / block_size == @settled / block_size + ahead)
    }
}

pub spec fn Waiting.marks(self) -> [Mark] {
  @strays.items() + range_list(0, @blocks.size).flat_map(ahead => @filed(ahead))
}

// The marks in the block that's `ahead` places after the open one.
spec fn Waiting.filed(self, ahead: Int) -> [Mark] {
  base = block_start(@settled) + ahead * block_size
  block = @blocks[@index_of(base)]
  block.packed[if ahead == 0 { @taken } else { 0 }..].map(each => unpack(each, base))
    + block.unpacked
}
