// The documents of an export whose records aren't out yet.

import hint
import ./labels { LabelIndex }
import ./packing { Mark }

pub data Document { number: Size, name: Text }

// A checker and a label, by their positions among those that were added.
pub type GroundIndex = (Size, LabelIndex)

pub type Documents {
  // How many have begun. The last few of those are waiting, oldest first.
  pub readonly count: Size = 0,
  waiting: Deque<Entry> = Deque(),
  // Whether the opening of the oldest one is out.
  pub readonly is_open: Bool = false,
}

type Entry { name: Text, start: Size, grounds: Set<GroundIndex> = Set() }

pub fn Documents.new() -> Documents { Documents {} }

pub fn Documents.begin(edit self, name: Str, start: Size) {
  @waiting.push_back(Entry { name, start })
  @count += 1
}

// Notes a mark's ground, or returns false if the mark has bytes in two documents. This can't wait
// for the release, since merging forgets the checkers and the labels that lose.
pub fn Documents.add_ground(edit self, checker: Size, mark: Mark) -> Bool {
  hint.no_inline()
  number = @number_at(mark.start)
  if @next_start(number) is some(next) and next < mark.end { return false }
  @waiting[number - @closed()].grounds.add((checker, mark.label))
  true
}

// How many records are out, which is also the number of the oldest document that's waiting.
pub fn Documents.closed(self) -> Size { @count - @waiting.size }

pub fn Documents.open_oldest(edit self) { @is_open = true }

pub fn Documents.close_oldest(edit self) {
  @waiting.pop_front()
  @is_open = false
}

// Returns the number of the last document that began at or before `offset`.
pub fn Documents.number_at(self, offset: Size) -> Size {
  var low = @closed(), high = @count
  while low < high {
    middle = low + (high - low) / 2
    if @start(middle) <= offset { low = middle + 1 } else { high = middle }
  }

  low - 1
}

pub fn Documents.get(self, number: Size) -> Document {
  Document { number, name: @waiting[number - @closed()].name }
}

pub fn Documents.start(self, number: Size) -> Size { @waiting[number - @closed()].start }

pub fn Documents.grounds(self, number: Size) -> List<GroundIndex> {
  var grounds = @waiting[number - @closed()].grounds.keys()
  grounds.sort()
  grounds
}

// Returns where the document after this one starts, if that has begun.
pub fn Documents.next_start(self, number: Size) -> Size? {
  if number + 1 < @count { @start(number + 1) } else { none }
}

// Claims are written in terms of these definitions, which are never compiled.

// Whether no document begins inside this range.
pub spec fn Documents.is_in_one(self, start: Int, end: Int) -> Bool {
  every at in 0..@waiting.size { not start < @waiting[at].start < end }
}
