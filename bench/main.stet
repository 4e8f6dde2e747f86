// Times the buffer alone. Four checkers mark random ranges without reading them, each at its own
// pace, and the output is only counted.

import random
import redaction { Buffer }

const input_size = 1 << 30
const chunk_size = 1 << 16
const checker_count = 4

// `spacing` is the mean distance between two marks, counting those of all the checkers.
data Load { name: Text, capacity: Int, spacing: Int, is_backward: Bool = false }

const loads: List<Load> = [
  Load { name: "a mark every 100 KB", capacity: 1 << 20, spacing: 100_000 },
  Load { name: "a mark every 1 KB", capacity: 1 << 20, spacing: 1000 },
  Load { name: "a mark every 50 bytes", capacity: 1 << 20, spacing: 50 },
  Load { name: "the same, in a 64 MiB ring", capacity: 1 << 26, spacing: 50 },
  Load { name: "the same, marked backward", capacity: 1 << 26, spacing: 50, is_backward: true },
]

fn main() {
  for index, load in loads {
    start = Clock.monotonic()
    output_size = run(load, id: u32(index))
    speed = F64(input_size) / 1e9 / (Clock.monotonic() - start).float_seconds()
    Console.print("{load.name.pad_end(28)} {speed.to_fixed(2)} GB/s, {output_size} bytes out")
  }
}

fn run(load: Load, id: u32) -> Int {
  var buffer = Buffer.new(load.capacity, window: 256, id)
  checkers = List.filled_by(checker_count, i => buffer.add_checker("checker {i}"))
  labels = List.filled_by(checker_count, i => buffer.add_label("[LABEL {i}]", priority: i))
  chunk = List.filled(chunk_size, u8('x'))

  var rng = random.new(1), starts = List<Int>(), round = 0, output_size = 0
  while not buffer.is_done() {
    if buffer.written() == input_size {
      buffer.end_input()
    } else {
      _ = buffer.write(chunk.first_items(input_size - buffer.written()))
    }

    // The first checker keeps up with the input, and the last falls three quarters of a ring
    // behind.
    for index, checker in checkers {
      if round % (1 + index * load.capacity / chunk_size / checker_count) != 0 { continue }
      starts.clear()
      var at = buffer.cursor(checker)
      loop {
        at += 1 + rng.below(2 * checker_count * load.spacing)
        if at + 12 > buffer.written() { break }
        starts.push(at)
      }

      if load.is_backward { starts.reverse() }
      for start in starts { buffer.mark(checker, start, start + 12, labels[index]) }
      buffer.advance(checker, buffer.written())
    }

    buffer.release(piece => { output_size += piece.bytes.size })
    _ = buffer.take_map()
    round += 1
  }

  output_size
}
