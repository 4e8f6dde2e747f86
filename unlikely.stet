// Keeps the code for documents out of a caller's hot loop.
//
// A view, a mark and an advance each ask `has_documents`, and then make one call. That call is
// `simd` only so that it isn't inlined, and a view and a mark also ask through `unlikely`. Each
// trick was measured by leaving it out, which cost a caller with no documents this much:
//
// - either one in a mark: 5% more time on "one checker" in bench/unusual.stet
// - the `simd` in an advance: 8% more time on "the same, with few marks" there
// - either one in a view: 2% more instructions in bench/mail.stet, and up to 2% more time
//
// An advance doesn't ask through `unlikely`, which made that second load 6% slower.

// Returns the condition, and has the compiler expect it to be false, as it does of a failure.
pub inline fn unlikely(condition: Bool) -> Bool {
  fail_if(condition) catch _ { return true }
  false
}

data Unlikely {}

fn fail_if(condition: Bool) fails Unlikely {
  if condition { fail Unlikely {} }
}
