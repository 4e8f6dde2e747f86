import ./labels { Labels }

type LaneNumber = Int where 0 <= it <= 4
type Step = push(LaneNumber, u8) | settle(LaneNumber, u8) | pop_before(u8)

test "settled marks leave by their starts, as from a list that's searched" (steps: List<Step>) {
  var labels = Labels.new(), queue = MarkQueue.new()
  var cursors = [0; 5], waiting = List<(Int, Mark)>()
  label = labels.add("X", 0)
  for _ in cursors { queue.add_lane() }

  for index, step in steps {
    match step {
      :push(lane, distance) => {
        start = cursors[lane] + distance % 16
        mark = Mark { start, end: start + 1 + index, label }
        queue.push(lane, mark)
        waiting.push((lane, mark))
      }
      :settle(lane, distance) => {
        cursors[lane] += distance % 16
        queue.settle(lane, cursors[lane])
      }
      :pop_before(limit) => {
        ready = waiting.filter(((lane, mark)) => mark.start < min(cursors[lane], Int(limit)))
        earliest = ready.map(((_, mark)) => mark.start).min()
        expect queue.next_start(limit) == (earliest else Size(limit))
        popped = queue.pop_before(limit)
        expect popped?.start == earliest
        if popped is some(mark) {
          waiting.remove(try waiting.find_where(each => each.1 == mark))
        }
      }
    }
  }

  for lane in 0..cursors.size { queue.settle(lane, cursors[lane] + 16) }
  for start in waiting.map(((_, mark)) => mark.start).sorted() {
    expect queue.pop_before(Size.largest())?.start == start
  }

  expect queue.pop_before(Size.largest()) is none
}
