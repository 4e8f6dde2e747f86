// The one way out of a buffer. It remembers, for proofs only, each piece that has gone through it.

import ./labels { Label }

// A part of the output: either a slice of the ring, or the text of a label.
pub data Piece { bytes: [u8], label: Label? }

// A piece that was emitted, the range of the input that it stands for, and its place in the output.
pub spec data Sent { bytes: List<u8>, label: Label?, start: Int, end: Int, new_start: Int }

pub type Outlet { pub readonly sent: ProofOnly<List<Sent>> }
  // The pieces stand for each byte of the input once, in order.
  claim every at, piece in @sent {
    piece.start == old_end_of(@sent[..at]) < piece.end
      and piece.new_start == new_end_of(@sent[..at])
  }
  claim every piece in @sent { 0 <= piece.start < piece.end <= old_end_of(@sent) }

pub fn Outlet.new() -> Outlet { Outlet { sent: proof_only([]) } }

// Emits a piece that stands for the input's next bytes, up to `end`.
pub inline fn Outlet.send<E>(edit self, piece: Piece, end: ProofOnly<Size>, emit: fn(Piece) fails E)
    fails E {
  proved require @old_end() < end
  claim @sent == if succeeds { old @sent + [(old self).next(piece, end)] } else { old @sent }

  emit(piece)
  @sent = proof_only(@sent + [@next(piece, end)])
}

// The claims above are written in terms of these definitions, which are never compiled.

// How much of the input the pieces stand for.
pub spec fn Outlet.old_end(self) -> Int { old_end_of(@sent) }

// How long the output is.
pub spec fn Outlet.new_end(self) -> Int { new_end_of(@sent) }

// Whether the first `count` pieces stand for just the bytes before `offset`.
pub spec fn Outlet.was_at(self, count: Int, offset: Int) -> Bool {
  0 <= count <= @sent.size and old_end_of(@sent[..count]) == offset
}

pub spec fn Outlet.next(self, piece: Piece, end: Int) -> Sent {
  Sent { bytes: piece.bytes, label: piece.label, start: @old_end(), end, new_start: @new_end() }
}

spec fn old_end_of(sent: [Sent]) -> Int {
  if sent.last() is some(piece) { piece.end } else { 0 }
}

spec fn new_end_of(sent: [Sent]) -> Int {
  if sent.last() is some(piece) { piece.new_start + piece.bytes.size } else { 0 }
}

pub proof fn Outlet.leaves_no_gap(self, count: Int, offset: Int) {
  require 0 <= count <= @sent.size, 0 <= offset < old_end_of(@sent[..count])
  claim any piece in @sent { piece.start <= offset < piece.end }

  if offset < @sent[count - 1].start { @leaves_no_gap(count - 1, offset) }
}

pub proof fn Outlet.keeps_order(self, earlier: Int, later: Int) {
  require 0 <= earlier < later < @sent.size
  claim @sent[earlier].end <= @sent[later].start

  if earlier + 1 < later { @keeps_order(earlier, later - 1) }
}
