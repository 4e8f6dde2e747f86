// Keeps the code for documents out of a caller's hot loop.
//
// A view, a mark and an advance each ask `has_documents`, and then make one call. That call is
// `simd` only so that it isn't inlined, and views and marks also ask through `unlikely`. Each of
// those five tricks was timed by leaving it out, which cost this much:
//
// - either one in a mark: 5% on "one checker" in bench/unusual.stet
// - either one in a view: 4% on mail in the splitting demo
// - the `simd` in an advance: 8% on "the same, with few marks" in bench/unusual.stet
//
// An advance doesn't use `unlikely`, which made that last load 6% slower.

// Returns the condition, and has the compiler expect it to be false, as it does of a failure.
pub inline fn unlikely(condition: Bool) -> Bool {
  fail_if(condition) catch _ { return true }
  false
}

data Unlikely {}

fn fail_if(condition: Bool) fails Unlikely {
  if condition { fail Unlikely {} }
}
