// Nearly every mark is short and has one of the first labels, and so fits in 32 bits, given the
// block of the input that it starts in.

import ./labels { LabelIndex }

pub const block_size = 16_384

const size_limit = 512
const label_limit = 512

pub data Mark { start: Size, end: Size, label: LabelIndex }

// From the top: the mark's start within its block, its size and its label. So sorting these as
// numbers sorts a block's marks by their starts.
pub type Packed = u32

// Returns none if the mark doesn't fit.
pub inline fn pack(mark: Mark) -> Packed? {
  claim if result is some(packed) { unpack(packed, block_start(mark.start)) == mark }
  claim if result is some(packed) { mark_of(packed, block_start(mark.start)) == mark }

  size = mark.end - mark.start
  if not (0 <= size < size_limit and mark.label < label_limit) { return none }
  u32((mark.start % block_size * size_limit + size) * label_limit + mark.label)
}

// `base` is where the mark's block starts.
pub inline fn unpack(packed: Packed, base: Size) -> Mark {
  claim result == mark_of(packed, base)

  start = base + packed / (size_limit * label_limit)
  size = packed / label_limit % size_limit
  Mark { start, end: start + size, label: packed % label_limit }
}

pub fn block_start(offset: Size) -> Size { offset - offset % block_size }

// What `unpack` returns, for claims. Unlike that, it has a value even past the largest offset.
pub spec fn mark_of(packed: Packed, base: Int) -> Mark {
  opaque

  start = max(base, 0) + packed / (size_limit * label_limit)
  end = start + packed / label_limit % size_limit
  Mark {
    start: min(start, Size.largest()),
    end: min(end, Size.largest()),
    label: packed % label_limit,
  }
}

pub spec fn marks_of(packed: [Packed], base: Int) -> [Mark] {
  packed.map(each => mark_of(each, base))
}

pub proof fn packing_keeps_order(a: Packed, b: Packed, base: Int) {
  claim if a <= b { mark_of(a, base).start <= mark_of(b, base).start }
}
