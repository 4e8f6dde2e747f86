// Times a 16 GiB input of mail and account tables, which eight checkers mark at their own pace.
// What they find is drawn beforehand, for a sample that repeats, so the time is mostly the
// buffer's. Pass a number of MiB for a shorter run.

import random
import redaction { Buffer, Checker, Label, OffsetMap, Position, Span }

const sample_size = 20 << 20
const read_size = 64 << 10
const map_size = 64 << 20

// The last tenth of each stretch of this size arrives a line at a time.
const arrival_period = 11 << 20

// How far each checker falls behind before it takes a turn. The last one waits for a full ring.
const lags = [1, 1, 3000, 40_000, 200_000, 1_000_000, 2_500_000, 1 << 30]

// A range to hide, by its offset in the sample.
data Finding { start: u32, size: u16, label: u8 }

// `next` is the first finding that isn't marked yet, in the copy of the sample at `sample_start`.
type Reviewer {
  checker: Checker,
  lag: Int,
  findings: List<Finding>,
  next: Int = 0,
  sample_start: Int = 0,
}

fn main() {
  input_size = (Env.args().first()?.to_int() else 16_384) << 20
  var rng = random.new(1), buffer = Buffer.new(4 << 20, window: 4096, id: 1)
  labels = List.filled_by(12, i => buffer.add_label("[LABEL{"S".repeat(i)}]", priority: i % 5))
  var reviewers = List<Reviewer>()
  for index, findings in take draw_findings(edit rng) {
    checker = buffer.add_checker("checker {index}")
    reviewers.push(Reviewer { checker, lag: lags[index], findings })
  }

  input = List.filled_by(read_size, _ => u8(32 + rng.below(95)))
  began = Clock.monotonic()
  var pieces = 0, output_size = 0, replaced = 0, checksum = 0
  while not buffer.is_done() {
    written = buffer.written()
    is_line = written % arrival_period >= arrival_period / 10 * 9
    size = min(if is_line { 80 + rng.below(41) } else { read_size }, input_size - written)
    is_full = buffer.write(input[..size]) is :stopped(_)
    if size == 0 { buffer.end_input() }

    for edit reviewer in reviewers {
      cursor = buffer.cursor(reviewer.checker)
      is_awaited = size == 0 or (is_full and cursor == buffer.released())
      if is_awaited or buffer.written() - cursor >= reviewer.lag {
        reviewer.catch_up(edit buffer, labels)
        if size == 0 { buffer.advance(reviewer.checker, written) }
      }
    }

    buffer.release(piece => {
      pieces += 1
      output_size += piece.bytes.size
      checksum += piece.bytes[0]
    })

    if buffer.released() - buffer.map.old_span.start >= map_size or buffer.is_done() {
      map = buffer.take_map()
      replaced += map.replacements.size
      checksum += look_up(map, edit rng)
    }
  }

  Log.line("{Clock.monotonic() - began}")
  Console.print("{output_size} bytes in {pieces} pieces, {replaced} replaced, checksum {checksum}")
}

// Views, marks and clears all that has come in, up to any finding that's cut off.
fn Reviewer.catch_up(edit self, edit buffer: Buffer, labels: [Label]) {
  var seen = buffer.cursor(@checker)
  while seen < buffer.written() { seen += buffer.view_from(@checker, seen).bytes.size }

  loop {
    finding = @findings[@next]
    start = @sample_start + finding.start
    if start + finding.size > seen {
      // The finding after this one may be the earlier of the two.
      after = @findings.get(@next + 1) else finding
      buffer.advance(@checker, min(seen, min(start, @sample_start + after.start)))
      return
    }

    buffer.mark(@checker, start, start + finding.size, labels[finding.label])
    @next += 1
    if @next == @findings.size { (@next, @sample_start) = (0, @sample_start + sample_size) }
  }
}

// Looks up 3,000 offsets each way, and returns the sum of where they lead.
fn look_up(map: OffsetMap, edit rng: random.Rng) -> Int {
  if map.new_span.start == map.new_span.end { return 0 }
  var sum = 0
  for _ in 0..3000 {
    sum += offset_of(map.to_new(pick(map.old_span, edit rng)))
    sum += offset_of(map.to_old(pick(map.new_span, edit rng)))
  }

  sum
}

fn pick(span: Span, edit rng: random.Rng) -> Int { span.start + rng.below(span.end - span.start) }

fn offset_of(position: Position?) -> Int {
  match position else panic("the offset is in the map") {
    :kept(offset) => offset
    :replaced(replacement) => replacement.new_span.start
  }
}

// Returns each checker's findings. The last fifth of each half of the sample is a table.
fn draw_findings(edit rng: random.Rng) -> List<List<Finding>> {
  var all = List.filled(lags.size, List<Finding>())
  var checker = 0, start = 0, size = 1, end = 0
  loop {
    is_table = end % (sample_size / 2) >= sample_size / 10 * 4
    if rng.below(5) == 0 {
      // It overlaps the last one, and is another checker's.
      checker = (checker + 1 + rng.below(lags.size - 1)) % lags.size
      start += rng.below(size)
    } else {
      // With these gaps, there is a finding in every 40 bytes of a table and 500 of mail.
      checker = rng.below(lags.size)
      start = end + rng.below(if is_table { 26 } else { 1176 })
    }

    is_passage = not is_table and rng.below(2000) == 0
    size = if is_passage { 4000 + rng.below(60_000) } else { 5 + rng.below(56) }
    end = max(end, start + size)
    if end > sample_size { break }
    all[checker].push(Finding { start: u32(start), size: u16(size), label: u8(rng.below(12)) })
  }

  for edit findings in all {
    for at in 1..findings.size by 2 {
      if rng.below(10) == 0 { findings.swap(at - 1, at) }
    }

    findings.shrink_to_fit()
  }

  all
}
