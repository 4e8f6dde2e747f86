// The first line of the document that's coming out. It's gathered from the pieces, and never from
// the input, so it has labels where they do, and no byte that's marked or hasn't been cleared.

import ./outlet { Piece }
import ./ring { Ring }

const max_size = 60
const line_breaks = ascii_set("\r\n")

pub type FirstLine {
  // Where the line is in the input. Its end moves on as more is searched, until it's found.
  pub readonly start: Size,
  pub readonly end: Size,
  // What has come out for those bytes. Labels can make that longer than they are, so it's cut too.
  output: List<u8> = [],
}

pub fn FirstLine.starting_at(start: Size) -> FirstLine { FirstLine { start, end: start } }

// Looks for the line's end before `limit`. This has to come before those bytes are released, since
// a line break that's hidden ends the line too.
pub fn FirstLine.search(edit self, ring: Ring, limit: Size) {
  if @end < ring.start { return }
  while @end < min(limit, @start + max_size) and not line_breaks.has(ring.view(@end)[0]) {
    @end += 1
  }
}

// Returns what the line gets of a piece that begins `left` bytes before the line's end.
pub fn share_of(piece: Piece, left: Size) -> [u8] {
  piece.bytes.first_items(if piece.label is none { left } else { max_size })
}

pub fn FirstLine.add(edit self, share: [u8]) {
  @output.extend(share.first_items(max_size - @output.size))
}

// A label's text may have a line break of its own.
pub fn FirstLine.bytes(self) -> [u8] { @output[..@output.find_in(line_breaks) else @output.size] }
