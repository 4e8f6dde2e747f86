// This file is only here for its proofs, and the package's users can't import it.

import ./outlet { Outlet, Piece }
import ./redaction { Buffer, Filled, Label, OffsetMap }
import ./stamps { stamp_of }

// A function that takes a closure is proved for the closures that it's given. These ports let
// those below answer anything, or fail, at any call.
pub port Source {
  next_byte() -> u8
  count() -> Int?
}

pub port Sink {
  accepts(bytes: [u8]) -> Bool
  accepts_event() -> Bool
}

pub data Broken {}

pub fn fill_from_any_source(edit buffer: Buffer) -> Filled {
  buffer.fill((edit space) => {
    for edit byte in space { byte = Source.next_byte() }
    Source.count() else fail Broken {}
  })
}

// The input gains just what a reader says that it put there, whatever it did with the rest.
pub fn fill_with(edit buffer: Buffer, bytes: [u8]) -> Filled {
  claim succeeds == (old buffer).takes_input()

  // Callers take a count of 0 for the end of their input, so the reader has to be given some space.
  claim if succeeds and result is :added(0) { bytes.is_empty() }
  claim if succeeds and result is :added(count) {
    count <= bytes.size and buffer.input() == (old buffer).input() + bytes[..count]
  } else {
    buffer.input() == (old buffer).input()
  }

  buffer.fill((edit space) => {
    for edit byte in space { byte = Source.next_byte() }
    count = min(space.size, bytes.size)
    space[..count].copy_from(bytes[..count])
    count
  })
}

// No piece gets out except through the outlet, where the proofs see it. This kind of rule is only
// about exports, which is why the function below is one.
claim before Sink.accepts(_) inside Outlet.send { not Sink.accepts called }

export fn release_to_any_sink(edit buffer: Buffer) fails Broken {
  claim terminates

  buffer.release(piece => if not Sink.accepts(piece.bytes) { fail Broken {} })
}

// With documents, the only other ways out are an opening and a record, which are each offered once.
claim before Sink.accepts_event() inside Outlet.send,
  Buffer.release_opening,
  Buffer.release_record { not Sink.accepts_event called }

export fn release_documents_to_any_sink(edit buffer: Buffer) fails Broken {
  claim terminates

  buffer.release_documents(_ => if not Sink.accepts_event() { fail Broken {} })
}

// The outlet passes a piece on once, as it is, and passes back any failure.
pub fn send_and_record(
  edit outlet: Outlet,
  piece: Piece,
  end: Size,
  is_broken: Bool,
) -> List<(List<u8>, Label?)> {
  proved require outlet.old_end() < end
  claim fails == is_broken
  claim if succeeds {
    result.size == 1 and result[0].0 == piece.bytes and result[0].1 == piece.label
  }

  var received = List<(List<u8>, Label?)>()
  outlet.send(piece, proof_only(end), given => {
    if is_broken { fail Broken {} }
    received.push((copy given.bytes, given.label))
  })

  received
}

// A byte that was kept leads back to itself, in either direction.
pub proof fn offsets_lead_back(map: OffsetMap, offset: Size) {
  claim if map.to_new(offset) is some(:kept(moved)) { map.to_old(moved) == :kept(offset) }
  claim if map.to_old(offset) is some(:kept(source)) { map.to_new(source) == :kept(offset) }
}

// Buffers that differ only in their ids never give a checker or a label the same stamp.
pub proof fn ids_tell_buffers_apart(id: u32, other_id: u32, text: [u8], priority: Int) {
  require id != other_id
  claim stamp_of(id, text, priority) != stamp_of(other_id, text, priority)
}
