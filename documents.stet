// The documents whose records aren't out yet.

import ./labels { LabelIndex }
import ./packing { Mark }

pub data Document { number: Size, name: Text }

// A checker and a label, by their positions among those that were added.
pub type GroundIndex = (Size, LabelIndex)

// A mark that starts at `offset` was accepted on this ground.
pub data Noted { offset: Size, ground: GroundIndex }

pub type Documents {
  // How many have begun. The last few of those are waiting, oldest first.
  pub readonly count: Size = 0,
  waiting: Deque<Entry> = Deque(),
  // Whether the opening of the oldest one is out.
  pub readonly is_open: Bool = false,
  // For proofs: the start and the name of every document that has ever begun.
  pub readonly starts: ProofOnly<List<Size>> = proof_only([]),
  pub readonly names: ProofOnly<List<Text>> = proof_only([]),
  // For proofs: every mark that was ever accepted in a document.
  pub readonly noted: ProofOnly<List<Noted>> = proof_only([]),
}
  claim @waiting.size <= @count and @count == @starts.size == @names.size
  claim @waiting.size > 0 or not @is_open
  claim @count == 0 or @starts[0] == 0
  claim every later in 0..@count {
    every earlier in 0..later { @starts[earlier] <= @starts[later] }
  }
  claim every number in @closed()..@count {
    @entry(number).start == @starts[number] and @entry(number).name == @names[number]
  }
  claim every number in @closed()..@count {
    every ground: GroundIndex {
      @entry(number).grounds.has(ground) == @has_ground(number, ground)
    }
  }

type Entry { name: Text, start: Size, grounds: Set<GroundIndex> = Set() }

pub fn Documents.new() -> Documents { Documents {} }

pub fn Documents.begin(edit self, name: Str, start: Size) {
  proved require (@count > 0 or start == 0) and every earlier in @starts { earlier <= start }
  proved require every mark in @noted { mark.offset < start }
  claim @starts == old @starts + [start] and @closed() == (old self).closed()
  claim (old @names).is_prefix_of(@names) and @names[old @count] == name

  entry = Entry { name, start }
  (@starts, @names) = (proof_only(@starts + [start]), proof_only(@names + [entry.name]))
  @waiting.push_back(entry)
  @count += 1
}

// Returns false if the mark has bytes in two documents. unlikely.stet says why it's `simd`.
pub simd fn Documents.admit_mark(edit self, checker: Size, mark: Mark) -> Bool {
  proved require @can_find(mark.start)
  claim result == @is_in_one(mark.start, mark.end) and @closed() == (old self).closed()
  claim if result {
    @noted == old @noted + [Noted { offset: mark.start, ground: (checker, mark.label) }]
  } else {
    identical(self, old self)
  }

  number = @number_at(mark.start)
  if @ends_before(number, mark.end) { return false }
  @add_ground(number, checker, mark)
  true
}

// Returns false if the advance has bytes in two documents. unlikely.stet says why it's `simd`.
pub simd fn Documents.admit_advance(self, start: Size, end: Size) -> Bool {
  proved require @can_find(start)
  claim result == @is_in_one(start, end)

  not @ends_before(@number_at(start), end)
}

fn Documents.ends_before(self, number: Size, offset: Size) -> Bool {
  @next_start(number) is some(next) and next < offset
}

// This can't wait for the release, since merging forgets the checkers and the labels that lose.
fn Documents.add_ground(edit self, number: Size, checker: Size, mark: Mark) {
  proved require @owns(number, mark.start)
  claim @noted == old @noted + [Noted { offset: mark.start, ground: (checker, mark.label) }]
  claim @closed() == (old self).closed()

  ground = (checker, mark.label)
  @entry(number).grounds.add(ground)
  @noted = proof_only(@noted + [Noted { offset: mark.start, ground }])
}

// How many records are out, which is also the number of the oldest document that's waiting.
pub fn Documents.closed(self) -> Size { @count - @waiting.size }

pub fn Documents.open_oldest(edit self) {
  proved require @closed() < @count

  @is_open = true
}

pub fn Documents.close_oldest(edit self) {
  proved require @is_open
  claim @closed() == (old self).closed() + 1

  @waiting.pop_front()
  @is_open = false
}

// Returns the number of the last document that began at or before `offset`.
pub fn Documents.number_at(self, offset: Size) -> Size {
  proved require @can_find(offset)
  claim @owns(result, offset)

  var low = @closed(), high = @count
  while low < high {
    invariant (low == 0 or @starts[low - 1] <= offset)
      and (high == @count or offset < @starts[high])

    middle = low + (high - low) / 2
    if @start(middle) <= offset { low = middle + 1 } else { high = middle }
  }

  low - 1
}

pub fn Documents.get(self, number: Size) -> Document {
  Document { number, name: @entry(number).name }
}

pub fn Documents.start(self, number: Size) -> Size { @entry(number).start }

pub fn Documents.grounds(self, number: Size) -> List<GroundIndex> {
  claim every ground: GroundIndex { result.has(ground) == @has_ground(number, ground) }
  claim every at in 1..result.size { result[at - 1] < result[at] }

  var grounds = @entry(number).grounds.keys()
  grounds.sort()
  grounds
}

// Returns where the document after this one starts, if that has begun.
pub fn Documents.next_start(self, number: Size) -> Size? {
  if number + 1 < @count { @start(number + 1) } else { none }
}

fn Documents.entry(self, number: Size) -> edit Entry { @waiting[number - @closed()] }

// Claims are written in terms of these definitions, which are never compiled.

// Whether no document begins inside this range.
pub spec fn Documents.is_in_one(self, start: Int, end: Int) -> Bool {
  every each in @starts { not start < each < end }
}

// Whether this is the last document that began at or before the offset.
pub spec fn Documents.owns(self, number: Int, offset: Int) -> Bool {
  0 <= number < @starts.size
    and @starts[number] <= offset
    and (number + 1 == @starts.size or offset < @starts[number + 1])
}

pub spec fn Documents.has_ground(self, number: Int, ground: GroundIndex) -> Bool {
  any mark in @noted { @owns(number, mark.offset) and mark.ground == ground }
}

// Whether a search among the waiting documents is enough to tell which one owns the offset.
pub spec fn Documents.can_find(self, offset: Int) -> Bool {
  @closed() == 0 or @starts[@closed() - 1] <= offset
}
