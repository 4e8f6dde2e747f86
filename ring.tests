test "a full ring takes no more, and keeps what it has" {
  var ring = Ring.new(4, 1)
  expect ring.write("abcdef") == 4 and ring.write("g") == 0
  expect ring.view(0) == "abcd"
}

test "a view crosses the seam, but the oldest bytes stop at it" {
  var ring = Ring.new(6, 3)
  _ = ring.write("abcdef")
  ring.drop_before(5)
  expect ring.write("ghijk") == 5
  expect ring.view(5) == "fgh" and ring.view(6) == "ghijk" and ring.oldest(11) == "f"
}

test "only the hidden bytes are zeroed, whatever their size and however near the end" {
  (size, tail) = (each(1, 31, 32, 63, 64, 65), each(0, 1, 70))
  end = 4 + size + tail
  var ring = Ring.new(end + 1, 1)
  _ = ring.write("x".repeat(end + 1))

  ring.erase_ranges_before(end, [
    Mark { start: 1, end: 3, label: 0 },
    Mark { start: 4, end: 4 + size, label: 0 },
  ])
  expect ring.space() == "x\0\0x{"\0".repeat(size)}{"x".repeat(tail)}" and ring.view(end) == "x"
}

type Capacity = Int where 1 <= it <= 9
type Step = write(List<u8>) | drop(u8)

test "it holds what a plain list would" (capacity: Capacity, pick: u8, steps: List<Step>) {
  window = 1 + Int(pick) % capacity
  var ring = Ring.new(capacity, window), input = List<u8>(), start = 0
  for step in steps {
    match step {
      :write(bytes) => {
        count = min(bytes.size, capacity - (input.size - start))
        expect ring.write(bytes) == count
        input.extend(bytes[..count])
      }
      :drop(count) => {
        start += Int(count) % (input.size - start + 1)
        ring.drop_before(start)
      }
    }

    expect ring.start == start and ring.end == input.size
    for offset in start..=input.size {
      view = ring.view(offset)
      expect input[offset..].starts_with(view)
      expect view.size >= min(window, input.size - offset)

      oldest = ring.oldest(offset)
      expect input[start..offset].starts_with(oldest) and oldest.is_empty() == (offset == start)
    }
  }
}

test "a hidden name isn't left in the mirror" {
  var ring = Ring.new(8, window: 8)
  _ = ring.write("Ann Lee")
  ring.erase_before(7)
  expect ring.bytes.all(byte => byte == 0)
}

type Move = write(u8) | keep(u8) | hide(u8) | hide_every_other(u8)

// No two bytes of the input are alike, so a copy of one would be found wherever it was.
test "no hidden byte is left anywhere in memory" (capacity: Capacity, pick: u8, moves: List<Move>) {
  input = List.filled_by(255, offset => u8(offset + 1))
  var ring = Ring.new(capacity, window: 1 + Int(pick) % capacity), hidden = List<u8>()
  for move in moves {
    (start, held) = (ring.start, ring.end - ring.start)
    match move {
      :write(count) => { _ = ring.write(input[ring.end..].first_items(count % 10)) }
      :keep(count) => ring.drop_before(start + Int(count) % (held + 1))
      :hide(count) => {
        ring.erase_before(start + Int(count) % (held + 1))
        hidden.extend(input[start..ring.start])
      }
      :hide_every_other(count) => {
        size = Int(count) % (ring.oldest(ring.end).size + 1)
        marks = List.filled_by(size / 2, i => {
          Mark { start: start + 2 * i + 1, end: start + 2 * i + 2, label: 0 }
        })

        ring.erase_ranges_before(start + size, marks)
        for mark in marks { hidden.push(input[mark.start]) }
      }
    }

    expect ring.bytes.filter(byte => hidden.has(byte)) == []
    for offset in ring.start..ring.end { expect input[offset..].starts_with(ring.view(offset)) }
  }
}
