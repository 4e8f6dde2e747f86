// The marks that are waiting to be released, which come in any order and leave by their starts.
//
// Once a checker's cursor has passed a mark's start, none of its later marks can come before that
// one. So each checker has a lane that's sorted a batch at a time, and only the lanes' first marks
// have to be compared. One heap of all the marks is slower, and more so as the ring grows.

import ./labels { Label }

pub data Mark { start: Size, end: Size, label: Label }

pub type MarkQueue {
  lanes: List<Lane>,
  // One for each lane that has a settled mark.
  heads: Heap<Head>,
}

type Lane {
  // The marks that have come since the cursor last moved.
  fresh: List<Mark> = [],
  // The marks that the cursor has stopped short of. A heap saves sorting them again at each move.
  ahead: Heap<Mark> = Heap(),
  // The marks that start before the cursor, in order.
  settled: Deque<Mark> = Deque(),
}

// Where a lane's first settled mark starts.
type Head { start: Size, lane: Size }

pub fn MarkQueue.new() -> MarkQueue { MarkQueue { lanes: [], heads: Heap() } }

// Lanes are numbered from 0.
pub fn MarkQueue.add_lane(edit self) { @lanes.push(Lane {}) }

// The mark can't start before the lane's last cursor, and can't leave until it's settled.
pub fn MarkQueue.push(edit self, lane: Size, mark: Mark) { @lanes[lane].fresh.push(mark) }

// Lets the lane's marks that start before `cursor` leave.
pub fn MarkQueue.settle(edit self, lane: Size, cursor: Size) {
  had_head = not @lanes[lane].settled.is_empty()
  @lanes[lane].settle(cursor)
  if not had_head and @lanes[lane].settled.first() is some(first) {
    @heads.push(Head { start: first.start, lane }, is_earlier_head)
  }
}

// Returns where the earliest settled mark starts, or `limit` if that's sooner.
pub fn MarkQueue.next_start(self, limit: Size) -> Size {
  if @heads.peek() is some(head) { min(head.start, limit) } else { limit }
}

// Removes the earliest settled mark, if it starts before `limit`.
pub inline fn MarkQueue.pop_before(edit self, limit: Size) -> Mark? {
  head = try @heads.peek()
  if head.start >= limit { return none }

  edit settled = @lanes[head.lane].settled
  mark = settled.pop_front() else panic("a lane that has a head isn't empty")
  if settled.first() is some(next) {
    @heads.replace_first(Head { start: next.start, lane: head.lane }, is_earlier_head)
  } else {
    @heads.pop(is_earlier_head)
  }

  mark
}

fn Lane.settle(edit self, cursor: Size) {
  while @ahead.peek() is some(mark) and mark.start < cursor {
    @fresh.push(mark)
    @ahead.pop(is_earlier_mark)
  }

  if not @fresh.is_sorted_by(mark => mark.start) { @fresh.sort_by_int(mark => mark.start) }
  for mark in @fresh {
    if mark.start < cursor { @settled.push_back(mark) } else { @ahead.push(mark, is_earlier_mark) }
  }

  @fresh.clear()
}

fn is_earlier_head(a: Head, b: Head) -> Bool { a.start < b.start }

fn is_earlier_mark(a: Mark, b: Mark) -> Bool { a.start < b.start }
