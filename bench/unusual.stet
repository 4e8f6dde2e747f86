// Times loads that miss the buffer's fast paths, so that tuning for one doesn't hurt the others.

import random
import redaction { Buffer }

// Each round writes `step` bytes. Then every checker marks those, and clears all but `lookahead`.
data Load {
  name: Text,
  input_size: Int = 256 << 20,
  capacity: Int = 1 << 20,
  step: Int = 1 << 16,
  lookahead: Int = 0,
  checker_count: Int = 4,
  label_count: Int = 4,
  spacing: Int = 50,
  mark_size: Int = 12,
}

const loads: List<Load> = [
  Load { name: "tiny inputs", input_size: 256, capacity: 256 },
  Load { name: "small inputs, large ring", input_size: 20_000, capacity: 4 << 20 },
  Load { name: "no marks", spacing: 1 << 40 },
  Load { name: "one checker", checker_count: 1 },
  Load { name: "a hundred checkers", checker_count: 100 },
  Load { name: "released line by line", step: 100 },
  Load { name: "the same, with few marks", step: 100, spacing: 500 },
  Load { name: "the same, marking 4 KB ahead", step: 100, lookahead: 4000 },
  Load { name: "a ring of 128 bytes", capacity: 128, step: 100 },
  Load { name: "50,000 labels", label_count: 50_000 },
  Load { name: "marks of 200 bytes", spacing: 400, mark_size: 200 },
  Load { name: "marks of 2 KB", spacing: 3000, mark_size: 2000 },
  Load { name: "a mark every 4 bytes", spacing: 4, mark_size: 2 },
]

fn main() {
  text = List.filled(1 << 16, u8('x'))
  var buffer_count: u32 = 0
  for load in loads {
    var rng = random.new(1), output_size = 0
    start = Clock.monotonic()
    for _ in 0..(256 << 20) / load.input_size {
      buffer_count += 1
      output_size += run(load, text, edit rng, id: buffer_count)
    }

    time = Clock.monotonic() - start
    Console.print("{load.name.pad_end(30)} {time.ms()} ms, {output_size} bytes out")
  }
}

fn run(load: Load, text: [u8], edit rng: random.Rng, id: u32) -> Int {
  var buffer = Buffer.new(load.capacity, window: 16, id)
  checkers = List.filled_by(load.checker_count, _ => buffer.add_checker("checker"))
  labels = List.filled_by(load.label_count, i => buffer.add_label("[LABEL]", priority: i % 7))
  max_gap = 2 * load.checker_count * load.spacing

  var starts = checkers.map(_ => rng.below(max_gap)), output_size = 0
  while not buffer.is_done() {
    _ = buffer.write(text[..min(load.step, load.input_size - buffer.written())])
    written = buffer.written()
    if written == load.input_size { buffer.end_input() }
    cursor = if written == load.input_size { written } else { max(written - load.lookahead, 0) }
    for index, checker in checkers {
      edit start = starts[index]
      while start < written {
        label = labels[rng.below(labels.size)]
        buffer.mark(checker, start, min(start + load.mark_size, written), label)
        start += 1 + rng.below(max_gap)
      }

      buffer.advance(checker, cursor)
    }

    buffer.release(piece => { output_size += piece.bytes.size })
    if buffer.map.replacements.size > 10_000 { _ = buffer.take_map() }
  }

  output_size
}
