// The marks that are waiting to be released, which come in any order and leave by their starts.
//
// Once a checker's cursor has passed a mark's start, none of its later marks can come before that
// one. So each checker has a lane that's sorted a batch at a time, and only the lanes' first marks
// have to be compared. One heap of all the marks is slower, and more so as the ring grows.

import ./labels { Label }

pub data Mark { start: Size, end: Size, label: Label }

pub type MarkQueue {
  lanes: List<Lane>,
  // One for each lane that has a settled mark.
  heads: Heap<Head>,
}
  claim is_heap(@heads.items(), is_earlier_head)
  claim every head in @heads.items() {
    head.lane < @lanes.size and @lanes[head.lane].first_start() == head.start
  }

  claim every index, lane in @lanes {
    @heads.items().count(head => head.lane == index) == if lane.settled.size > 0 { 1 } else { 0 }
  }

type Lane {
  // The marks that have come since the cursor last moved.
  fresh: List<Mark> = [],
  // The marks that the cursor has stopped short of. A heap saves sorting them again at each move.
  ahead: Heap<Mark> = Heap(),
  // The marks that start before the cursor, in order.
  settled: Deque<Mark> = Deque(),
  cursor: ProofOnly<Size> = proof_only(0),
}
  claim every mark in @fresh { mark.start >= @cursor }
  claim every mark in @ahead.items() { mark.start >= @cursor }
  claim every mark in @settled.items() { mark.start < @cursor }
  claim is_heap(@ahead.items(), is_earlier_mark) and is_in_order(@settled.items())

// Where a lane's first settled mark starts.
type Head { start: Size, lane: Size }

pub fn MarkQueue.new() -> MarkQueue {
  claim result.cursors().size == 0

  MarkQueue { lanes: [], heads: Heap() }
}

// Lanes are numbered from 0.
pub fn MarkQueue.add_lane(edit self) {
  claim @cursors() == (old self).cursors() + [0] and @covers_all(old self, 0)

  @lanes.push(Lane {})
}

// The mark can't start before the lane's last cursor, and can't leave until it's settled.
pub fn MarkQueue.push(edit self, lane: Size, mark: Mark) {
  proved require lane < @cursors().size and mark.start >= @cursors()[lane]
  claim @cursors() == (old self).cursors() and @covers_all(old self, 0)
  claim every offset in mark.start..mark.end { @covers(offset) }

  @lanes[lane].fresh.push(mark)
}

// Lets the lane's marks that start before `cursor` leave.
pub fn MarkQueue.settle(edit self, lane: Size, cursor: Size) {
  proved require lane < @cursors().size and cursor >= @cursors()[lane]
  claim @cursors() == (old self).cursors().with_item_at(lane, cursor) and @covers_all(old self, 0)

  had_head = not @lanes[lane].settled.is_empty()
  @lanes[lane].settle(cursor)
  if not had_head and @lanes[lane].settled.first() is some(first) {
    @heads.push(Head { start: first.start, lane }, is_earlier_head)
  }
}

// Returns where the earliest settled mark starts, or `limit` if that's sooner.
pub fn MarkQueue.next_start(self, limit: Size) -> Size {
  claim result <= limit
  claim if @cursors().all(cursor => limit <= cursor) {
    every offset in 0..result { not @covers(offset) }
  }

  proof heap_root_is_minimum(@heads.items(), is_earlier_head)
  if @heads.peek() is some(head) { min(head.start, limit) } else { limit }
}

// Removes the earliest settled mark, if it starts before `limit`.
pub inline fn MarkQueue.pop_before(edit self, limit: Size) -> Mark? {
  claim @cursors() == (old self).cursors()
  claim @covers_all(old self, if result is some(mark) { mark.end } else { 0 })

  head = try @heads.peek()
  if head.start >= limit { return none }

  edit settled = @lanes[head.lane].settled
  mark = settled.pop_front() else panic("a lane that has a head isn't empty")
  if settled.first() is some(next) {
    @heads.replace_first(Head { start: next.start, lane: head.lane }, is_earlier_head)
  } else {
    @heads.pop(is_earlier_head)
  }

  mark
}

fn Lane.settle(edit self, cursor: Size) {
  proved require cursor >= @cursor
  claim @cursor == cursor and @settled.items().starts_with(old @settled.items())
  claim every mark: Mark {
    if (old self).has(mark) { @has(mark) }
  }

  while @ahead.peek() is some(mark) and mark.start < cursor {
    @fresh.push(mark)
    @ahead.pop(is_earlier_mark)
  }

  if not @fresh.is_sorted_by(mark => mark.start) { @fresh.sort_by_int(mark => mark.start) }
  for at, mark in @fresh {
    invariant every each: Mark {
      if (old self).has(each) {
        @fresh[at..].has(each) or @ahead.items().has(each) or @settled.items().has(each)
      }
    }

    invariant every each in @settled.items() {
      each.start < cursor and if at < @fresh.size { each.start <= @fresh[at].start }
    }

    if mark.start < cursor { @settled.push_back(mark) } else { @ahead.push(mark, is_earlier_mark) }
  }

  @fresh.clear()
  @cursor = proof_only(cursor)
}

fn is_earlier_head(a: Head, b: Head) -> Bool { a.start < b.start }

fn is_earlier_mark(a: Mark, b: Mark) -> Bool { a.start < b.start }

// The claims above are written in terms of these definitions, which are never compiled.

// How far each lane has been settled.
pub spec fn MarkQueue.cursors(self) -> [Int] { @lanes.map(lane => Int(lane.cursor)) }

// Whether a waiting mark hides the byte at `offset`.
pub spec fn MarkQueue.covers(self, offset: Int) -> Bool {
  any lane in @lanes {
    any mark: Mark { lane.has(mark) and mark.start <= offset < mark.end }
  }
}

// Whether each byte from `start` on that was covered before is still covered.
pub spec fn MarkQueue.covers_all(self, before: MarkQueue, start: Int) -> Bool {
  every offset: Size {
    if offset >= start and before.covers(offset) { @covers(offset) }
  }
}

spec fn Lane.has(self, mark: Mark) -> Bool {
  @fresh.has(mark) or @ahead.items().has(mark) or @settled.items().has(mark)
}

spec fn Lane.first_start(self) -> Size? { @settled.items().first()?.start }

spec fn is_in_order(marks: [Mark]) -> Bool {
  every i in 0..marks.size {
    every j in 0..i { marks[j].start <= marks[i].start }
  }
}
