import ./packing { block_size }

type Step = push(u16, u16, u8) | take_before(u16)

// The sizes and labels on either side of what can be packed, and a few ordinary ones.
const sizes = [1, 2, 7, 60, 511, 512, 5000]
const label_numbers = [0, 1, 2, 511, 512]

fn many_labels() -> Labels {
  var labels = Labels.new()
  for index in 0..=512 { _ = labels.add("", index % 2, stamp: 0) }
  labels
}

// Takes every range that no mark from `limit` on could join.
fn MarkQueue.take_before(edit self, limit: Size, labels: Labels) -> List<Mark> {
  var taken = List<Mark>()
  loop {
    @settle(limit, labels)
    range = @ready().first() else return taken
    if range.end > limit { return taken }
    taken.push(range)
    @drop_ready(1)
  }
}

fn plain_ranges(marks: [Mark], labels: Labels) -> List<Mark> {
  var merged = List<Mark>()
  for mark in marks.sorted_by(each => each.start) {
    if edit merged.last() is some(range) and mark.start < range.end {
      range.end = max(range.end, mark.end)
      range.label = labels.winner(range.label, mark.label)
    } else {
      merged.push(mark)
    }
  }

  merged
}

test "marks leave merged and in order, as from a list that's sorted" (steps: List<Step>) {
  capacity = each(16, block_size, 40_000)
  labels = many_labels()
  var queue = MarkQueue.new(capacity), cleared = 0, pushed = List<Mark>(), taken = List<Mark>()
  for step in steps {
    match step {
      :push(distance, size, label) => {
        start = cleared + Int(distance) % capacity
        index = label_numbers[label % 5]
        mark = Mark { start, end: start + sizes[size % 7], label: index }
        queue.push(mark)
        pushed.push(mark)
      }
      :take_before(distance) => {
        cleared += Int(distance) % (capacity + 1)
        taken.append(queue.take_before(cleared, labels))
        expect taken == plain_ranges(pushed, labels).filter(range => range.end <= cleared)
      }
    }
  }

  taken.append(queue.take_before(cleared + capacity + 5000, labels))
  expect taken == plain_ranges(pushed, labels) and queue.ready().is_empty()
}

test "marks that come after their block was sorted still leave in order" {
  labels = many_labels()
  var queue = MarkQueue.new(block_size)
  early = List.filled_by(40, i => Mark { start: 400 - 10 * i, end: 402 - 10 * i, label: 0 })

  for mark in early { queue.push(mark) }
  first = queue.take_before(15, labels)

  late = List.filled_by(each(1, 2, 9), i => Mark { start: 99 - 9 * i, end: 101 - 9 * i, label: 1 })

  for mark in late { queue.push(mark) }
  expect first + queue.take_before(500, labels) == plain_ranges(early + late, labels)
}

test "a block that has had a burst of marks can be used again" {
  labels = many_labels()
  var queue = MarkQueue.new(block_size)
  for base in 0..4 * block_size by block_size {
    burst = List.filled_by(block_size / 3, i => {
      start = base + i * 7919 % (block_size - 2)
      Mark { start, end: start + 2, label: i % 3 }
    })

    for mark in burst { queue.push(mark) }
    expect queue.take_before(base + block_size, labels) == plain_ranges(burst, labels)
  }
}
