// The checks that a call makes before it changes anything.

part of redaction

fn Buffer.check_input(self) fails Refusal {
  // With nobody to wait for, the input would go straight through unchecked.
  if @cursors.is_empty() { fail :no_checkers }
  if @has_input_ended { fail :input_has_ended }
}

fn Buffer.has_checker(self, checker: Checker) -> Bool {
  @cursors.get(checker.index)?.stamp == checker.stamp
}

fn Buffer.check_checker(self, checker: Checker) {
  if not @has_checker(checker) { panic("the checker is from another buffer") }
}

// A checker may only touch what has been written and lies ahead of its own cursor. Anything behind
// that might have been released, depending on the others' pace.
fn Buffer.check_uncleared(self, checker: Checker, start: Int, end: Int) fails Refusal {
  if start < @cursor(checker) { fail :already_cleared }
  if end > @written() { fail :not_written }
}

// Claims are written in terms of this definition, which is never compiled.

internal spec fn Buffer.takes_input(self) -> Bool { @cursors.size > 0 and not @has_input_ended }
