// The first line of the document that's coming out. It's gathered from the pieces, and never from
// the input, so it has labels where they do, and no byte that's marked or hasn't been cleared.

import ./outlet { Outlet, Piece }
import ./ring { Ring }

const max_size = 60
const line_breaks = ascii_set("\r\n")

pub type FirstLine {
  // Where the line is in the input. Its end moves on as more is searched, until it's found.
  pub readonly start: Size,
  pub readonly end: Size,
  // What has come out for those bytes. Labels can make that longer than they are, so it's cut too.
  output: List<u8> = [],
  // For proofs: what each piece gave.
  pub readonly shares: ProofOnly<List<Share>> = proof_only([]),
}
  claim @start <= @end <= @start + 60
  claim @output == joined(@shares).first_items(60)

pub fn FirstLine.starting_at(start: Size) -> FirstLine { FirstLine { start, end: start } }

// Looks for the line's end before `limit`. This has to come before those bytes are released, since
// a line break that's hidden ends the line too.
pub fn FirstLine.search(edit self, ring: Ring, limit: Size) {
  proved require @end <= limit <= ring.end and @has_no_break(ring.input)
  proved require ring.start <= @end or @is_found(ring.input)
  claim @has_no_break(ring.input)
    and old @end <= @end <= limit
    and (@end == limit or @is_found(ring.input))
  claim if old @end < ring.start { @end == old @end }

  if @end < ring.start { return }
  while @end < min(limit, @start + max_size) and not line_breaks.has(ring.view(@end)[0]) {
    decreases limit - @end

    @end += 1
  }
}

// Returns what the line gets of a piece that begins `left` bytes before the line's end.
pub fn share_of(piece: Piece, left: Size) -> [u8] {
  piece.bytes.first_items(if piece.label is none { left } else { max_size })
}

pub fn FirstLine.add(edit self, bytes: [u8], share: ProofOnly<Share>) {
  proved require share.bytes == bytes
  claim @shares == old @shares + [share]

  @output.extend(bytes.first_items(max_size - @output.size))
  @shares = proof_only(@shares + [share])
}

// A label's text may have a line break of its own.
pub fn FirstLine.bytes(self) -> [u8] {
  claim is_line_of(result, joined(@shares))

  @output[..@output.find_in(line_breaks) else @output.size]
}

// The claims above are written in terms of these definitions, which are never compiled.

// The line got these bytes from the piece at this position among all that have come out.
pub spec data Share { piece: Int, bytes: List<u8> }

pub spec fn joined(shares: [Share]) -> [u8] { shares.flat_map(share => share.bytes) }

// Whether this is all of the text before its first CR or LF, or else the first 60 bytes of that.
pub spec fn is_line_of(line: [u8], text: [u8]) -> Bool {
  line.is_prefix_of(text)
    and line.size <= 60
    and (every byte in line { not is_break(byte) })
    and (line.size == min(60, text.size) or is_break(text[line.size]))
}

spec fn is_break(byte: u8) -> Bool { byte == '\r' or byte == '\n' }

pub spec fn FirstLine.has_no_break(self, input: [u8]) -> Bool {
  opaque

  @end <= input.size and every offset in @start..@end { not is_break(input[offset]) }
}

// Whether no later input or search can move the line's end.
pub spec fn FirstLine.is_found(self, input: [u8]) -> Bool {
  @end == @start + 60 or (@end < input.size and is_break(input[@end]))
}

// Whether each share is of a piece that has come out and begins in the line, once and in order.
// It's the text of a label, or the bytes of a slice that are in the line.
pub spec fn FirstLine.is_from(self, outlet: Outlet) -> Bool {
  opaque

  (every at in 1..@shares.size { @shares[at - 1].piece < @shares[at].piece })
    and every share in @shares {
      outlet.sent.get(share.piece) is some(piece)
        and @start <= piece.start < @end
        and share.bytes
          == piece.bytes.first_items(if piece.label is none { @end - piece.start } else { 60 })
    }
}
