// Copies standard input to standard output, hiding e-mail addresses, account numbers, and the
// clients who are named on the command line.

import io
import redaction { Buffer }
import system { Stdin, Stdout }
import ./checkers { BadName, Checkers, Clients, window }

const capacity = 1 << 20

fn main() -> u8 {
  clients = Clients.new(Env.args().map(name => name.exact_bytes())) catch BadName(error) {
    Log.line("{error}")
    return 2
  }

  // This program makes just one buffer. If yours makes more, even to try an input again, count
  // them and give each a new id, so that none takes another's checkers or labels.
  var buffer = Buffer.new(capacity, window, id: 1)
  checkers = Checkers.add_to(edit buffer, clients)

  var is_reading = true, hidden = 0
  while not buffer.is_done() {
    if is_reading and buffer.fill(read_input) is :added(0) {
      is_reading = false
      buffer.end_input()
    }

    // Each checker views the bytes at its cursor, marks what it finds there, and advances.
    checkers.take_turns(edit buffer)

    buffer.release(piece => Stdout.write(piece.bytes))
    hidden += buffer.take_map().replacements.size
  }

  Log.line("bytes read: {buffer.written()}, ranges hidden: {hidden}")
  0
}

// Returns 0 at the end of the input.
fn read_input(edit space: [u8]) -> Int {
  match Stdin.read_into(edit space) {
    :ok(count) => count
    :closed => 0
    :failed(reason) => fail io.error("standard input", reason)
    :timed_out | :canceled | :malformed => fail NoAnswer {}
  }
}
