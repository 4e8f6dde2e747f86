// A fixed block of memory that holds a stretch of the input, addressed by the input's own offsets.

import ./packing { Mark }

// The ring holds the input from `start` up to `end`, beginning at the index `head`.
//
// The first few bytes of the ring are repeated after its last one. That mirror lets a reader see
// text that crosses the seam as one slice.
pub type Ring {
  bytes: List<u8>,
  head: Size,
  pub readonly capacity: Size,
  pub readonly start: Size,
  pub readonly end: Size,
  // For proofs: every byte that ever came in.
  pub readonly input: ProofOnly<List<u8>> = proof_only([]),
} where head < capacity <= bytes.size < 2 * capacity and start <= end <= start + capacity
  claim @input.size == @end
  claim every offset in @start..@end { @byte_at(offset) == @input[offset] }
  claim every at in @capacity..@bytes.size {
    if is_in_use(at - @capacity, @head, @end - @start, @capacity) {
      @bytes[at] == @bytes[at - @capacity]
    }
  }

// `window` is the fewest bytes that `view` shows, if it has that many.
pub fn Ring.new(capacity: Size, window: Size) -> Ring {
  require 1 <= window <= capacity
  claim result.capacity == capacity and result.window() == window
  claim result.start == 0 and result.end == 0

  Ring { bytes: List.filled(capacity + window - 1, u8(0)), head: 0, capacity, start: 0, end: 0 }
}

// How many more bytes fit.
pub fn Ring.room(self) -> Size { @capacity - (@end - @start) }

// Adds as many of the bytes as fit, and returns how many that was.
pub fn Ring.write(edit self, bytes: [u8]) -> Size {
  claim result == min(bytes.size, (old self).room())
  claim @start == old @start and @end == old @end + result and @continues(old self)
  claim @shows(old @end, bytes[..result]) and @input == old @input + bytes[..result]

  count = min(bytes.size, @room())
  at = @index_of(@end)
  before_seam = min(count, @capacity - at)
  @append(bytes[..before_seam])
  if before_seam < count { @append(bytes[before_seam..count]) }
  count
}

// Returns the free space after the newest byte, up to the seam. `commit` takes in what's put there.
pub fn Ring.space(self) -> edit [u8] {
  at = @index_of(@end)
  @bytes[at..min(at + @room(), @capacity)]
}

// Returns the bytes from `offset` on, as far as one slice reaches.
pub fn Ring.view(self, offset: Size) -> [u8] {
  require @start <= offset <= @end
  claim @shows(offset, result)
  claim result.size >= min(@window(), @end - offset)

  at = @index_of(offset)
  @bytes[at..min(at + (@end - offset), @bytes.size)]
}

// Returns the oldest bytes, up to `limit` or the seam. They never come from the mirror.
pub fn Ring.oldest(self, limit: Size) -> [u8] {
  require @start <= limit <= @end
  claim @shows(@start, result) and @start + result.size <= limit
  claim result.is_empty() == (limit == @start)

  @bytes[@head..min(@head + (limit - @start), @capacity)]
}

// Frees the bytes before `offset`.
pub fn Ring.drop_before(edit self, offset: Size) {
  require @start <= offset <= @end
  claim @start == offset and @end == old @end and @continues(old self)

  (@head, @start) = (@index_of(offset), offset)
}

// Frees the bytes before `offset`, and zeroes them, in the mirror too.
pub fn Ring.erase_before(edit self, offset: Size) {
  require @start <= offset <= @end
  claim @start == offset and @end == old @end and @continues(old self)

  (at, count) = (@head, offset - @start)
  @drop_before(offset)
  before_seam = min(count, @capacity - at)
  @bytes[at..at + before_seam].fill(0)
  zero_mirror(edit @bytes[@capacity..], at, before_seam)
  if before_seam < count {
    @bytes[..count - before_seam].fill(0)
    zero_mirror(edit @bytes[@capacity..], 0, count - before_seam)
  }
}

// Frees the bytes before `offset`, which isn't past the seam, and zeroes those in `hidden`.
pub fn Ring.erase_ranges_before(edit self, offset: Size, hidden: [Mark]) {
  require @start <= offset <= @end
  claim @start == offset and @end == old @end and @continues(old self)

  (at, start) = (@head, @start)
  if at + (offset - start) > @capacity { panic("the ranges cross the seam") }
  @drop_before(offset)
  zero_ranges(edit @bytes[at..at + (offset - start)], start, hidden)
  zero_mirror(edit @bytes[@capacity..], at, offset - start)
}

// Zeroes whatever the mirror has of the `count` bytes from the ring's index `at` on.
inline fn zero_mirror(edit mirror: [u8], at: Size, count: Size) {
  if at < mirror.size { mirror[at..min(at + count, mirror.size)].fill(0) }
}

// `bytes` is the input from the offset `start` on.
simd fn zero_ranges(edit bytes: [u8], start: Size, ranges: [Mark]) {
  // A short range is masked out of a row of 64 bytes, with no branch on its size. Loading a row
  // that overlaps one just stored would stall, so neighbors are left to different passes.
  for pass in 0..3 {
    for index in pass..ranges.size by 3 {
      (at, size) = (ranges[index].start - start, ranges[index].end - ranges[index].start)
      if 0 <= size <= 64 and at + 64 <= bytes.size {
        edit row = bytes[at..at + 64]
        count = u8(size)
        for k in 0..64 {
          row[k] = if u8(k) < count { 0 } else { row[k] }
        }
      } else {
        bytes[at..at + size].fill(0)
      }
    }
  }
}

fn Ring.append(edit self, bytes: [u8]) {
  claim @start == old @start and @end == old @end + bytes.size and @continues(old self)
  claim @shows(old @end, bytes) and @input == old @input + bytes and @head == old @head
  require bytes.size <= @room(), @index_of(@end) + bytes.size <= @capacity

  at = @index_of(@end)
  @bytes[at..at + bytes.size].copy_from(bytes)
  @commit(bytes.size)
}

// Takes in the first `count` bytes of the free space, and mirrors them.
pub fn Ring.commit(edit self, count: Size) {
  require count <= @room(), @index_of(@end) + count <= @capacity
  claim @input == old @input + (old self).space()[..count]

  at = @index_of(@end)
  @input = proof_only(@input + @bytes[at..at + count])
  mirror_size = @bytes.size - @capacity
  if at < mirror_size {
    @bytes.copy_items(at, @capacity + at, min(count, mirror_size - at))
  }

  @end += count
}

fn Ring.index_of(self, offset: Size) -> Size {
  require @start <= offset <= @end

  at = @head + (offset - @start)
  if at < @capacity { at } else { at - @capacity }
}

// The claims above are written in terms of these definitions, which are never compiled.

pub spec fn Ring.window(self) -> Int { @bytes.size - @capacity + 1 }

// The input's byte at `offset`, if the ring holds it.
pub spec fn Ring.byte_at(self, offset: Int) -> u8? {
  if not @start <= offset < @end { return none }
  at = @head + (offset - @start)
  @bytes[if at < @capacity { at } else { at - @capacity }]
}

// Whether the ring holds these bytes, beginning at `offset`.
pub spec fn Ring.shows(self, offset: Int, bytes: [u8]) -> Bool {
  offset + bytes.size <= @end and every i in 0..bytes.size { @byte_at(offset + i) == bytes[i] }
}

// Whether the ring has the shape that it had, and each byte that it still holds is unchanged.
pub spec fn Ring.continues(self, before: Ring) -> Bool {
  @capacity == before.capacity
    and @window() == before.window()
    and every offset in @start..before.end { @byte_at(offset) == before.byte_at(offset) }
}

spec fn is_in_use(at: Int, head: Int, size: Int, capacity: Int) -> Bool {
  head <= at < head + size or at + capacity < head + size
}
