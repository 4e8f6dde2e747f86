// Keeps the code for documents out of a caller's hot loop.
//
// A view, a mark and an advance each ask `has_documents`, and then make one call. That call is
// `simd` only so that it isn't inlined, and a mark also asks through `unlikely`. Each of those four
// tricks was timed by leaving it out, which cost a caller with no documents this much:
//
// - either one in a mark: 5% on "one checker" in bench/unusual.stet
// - the `simd` in an advance: 8% on "the same, with few marks" in bench/unusual.stet
// - the `simd` in a view: 2% on bench/mail.stet, and 8% on a loop of 20-byte views
//
// `unlikely` gains a view nothing, and makes an advance slower.

// Returns the condition, and has the compiler expect it to be false, as it does of a failure.
pub inline fn unlikely(condition: Bool) -> Bool {
  fail_if(condition) catch _ { return true }
  false
}

data Unlikely {}

fn fail_if(condition: Bool) fails Unlikely {
  if condition { fail Unlikely {} }
}
