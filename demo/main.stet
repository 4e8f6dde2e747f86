// Copies standard input to standard output, hiding e-mail addresses, account numbers, and the
// clients who are named on the command line.

import io
import redaction { Buffer }
import system { Stdin, Stdout }
import ./checkers {
  Clients, apply, find_names, find_words, is_account, is_address, is_address_byte, window,
}

const capacity = 1 << 20

fn main() -> u8 {
  names = Env.args().map(name => name.exact_bytes())
  if names.any(name => not 1 <= name.size <= window) {
    Log.line("a client's name has to be from 1 to {window} bytes long")
    return 2
  }

  clients = Clients.new(names)

  // This program makes just one buffer. If yours makes more, even to try an input again, count
  // them and give each a new id, so that none takes another's checkers or labels.
  var buffer = Buffer.new(capacity, window, id: 1)
  client_checker = buffer.add_checker("clients")
  email_checker = buffer.add_checker("emails")
  account_checker = buffer.add_checker("accounts")
  client = buffer.add_label("[CLIENT]", priority: 1)
  account = buffer.add_label("[ACCOUNT]", priority: 2)
  email = buffer.add_label("[EMAIL]", priority: 3)

  var is_reading = true, hidden = 0
  while not buffer.is_done() {
    if is_reading and buffer.fill(read_input) is :added(0) {
      is_reading = false
      buffer.end_input()
    }

    apply(edit buffer, client_checker, client, view => find_names(view, clients))
    apply(edit buffer, email_checker, email, view => find_words(view, is_address_byte, is_address))
    apply(edit buffer, account_checker, account, view => find_words(view, u8.is_digit, is_account))

    buffer.release(piece => Stdout.write(piece.bytes))
    hidden += buffer.take_map().replacements.size
  }

  Log.line("bytes read: {buffer.written()}, ranges hidden: {hidden}")
  0
}

// Returns 0 at the end of the input.
fn read_input(edit space: [u8]) -> Int {
  match Stdin.read_into(edit space) {
    :ok(count) => count
    :closed => 0
    :failed(reason) => fail io.error("standard input", reason)
    :timed_out | :canceled | :malformed => fail NoAnswer {}
  }
}
