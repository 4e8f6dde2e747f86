// A fixed block of memory that holds one stretch of a longer document, addressed by the document's
// own offsets.

// The ring holds the document from `start` up to `end`, beginning at the index `head`.
//
// The first few bytes of the ring are repeated after its last one. That mirror lets a reader see
// text that crosses the seam as one slice.
pub type Ring {
  bytes: List<u8>,
  head: Size,
  pub readonly capacity: Size,
  pub readonly start: Size,
  pub readonly end: Size,
} where head < capacity <= bytes.size < 2 * capacity and start <= end <= start + capacity

// `window` is the fewest bytes that `view` shows, if it has that many.
pub fn Ring.new(capacity: Size, window: Size) -> Ring {
  require 1 <= window <= capacity

  Ring { bytes: List.filled(capacity + window - 1, u8(0)), head: 0, capacity, start: 0, end: 0 }
}

// How many more bytes fit.
pub fn Ring.room(self) -> Size { @capacity - (@end - @start) }

// Adds as many of the bytes as fit, and returns how many that was.
pub fn Ring.write(edit self, bytes: [u8]) -> Size {
  count = min(bytes.size, @room())
  at = @index_of(@end)
  before_seam = min(count, @capacity - at)
  @append(bytes[..before_seam])
  @append(bytes[before_seam..count])
  count
}

// Returns the free space after the newest byte, up to the seam. `commit` takes in what's put there.
pub fn Ring.space(self) -> edit [u8] {
  at = @index_of(@end)
  @bytes[at..min(at + @room(), @capacity)]
}

// Returns the bytes from `offset` on, as far as one slice reaches.
pub fn Ring.view(self, offset: Size) -> [u8] {
  require @start <= offset <= @end

  at = @index_of(offset)
  @bytes[at..min(at + (@end - offset), @bytes.size)]
}

// Returns the oldest bytes, up to `limit` or the seam. They never come from the mirror.
pub fn Ring.oldest(self, limit: Size) -> [u8] {
  require @start <= limit <= @end

  @bytes[@head..min(@head + (limit - @start), @capacity)]
}

// Frees the bytes before `offset`.
pub fn Ring.drop_before(edit self, offset: Size) {
  require @start <= offset <= @end

  (@head, @start) = (@index_of(offset), offset)
}

// Frees the bytes before `offset`, and zeroes them so that `space` never shows them.
pub fn Ring.erase_before(edit self, offset: Size) {
  require @start <= offset <= @end

  before_seam = min(offset - @start, @capacity - @head)
  @bytes[@head..@head + before_seam].fill(0)
  @bytes[..offset - @start - before_seam].fill(0)
  @drop_before(offset)
}

fn Ring.append(edit self, bytes: [u8]) {
  at = @index_of(@end)
  @bytes[at..at + bytes.size].copy_from(bytes)
  @commit(bytes.size)
}

// Takes in the first `count` bytes of the free space, and mirrors them.
pub fn Ring.commit(edit self, count: Size) {
  require count <= @room(), @index_of(@end) + count <= @capacity

  at = @index_of(@end)
  mirror_size = @bytes.size - @capacity
  if at < mirror_size {
    @bytes.copy_items(at, @capacity + at, min(count, mirror_size - at))
  }

  @end += count
}

fn Ring.index_of(self, offset: Size) -> Size {
  require @start <= offset <= @end

  at = @head + (offset - @start)
  if at < @capacity { at } else { at - @capacity }
}
