// A checker or a label has a stamp, by which a buffer tells its own from another buffer's.

import fnv

// The package uses no ports, so all that a stamp can go by is what the buffer was given: its id,
// and a checker's name or a label's text and priority.
pub fn stamp_of(buffer_id: u32, text: [u8], priority: Int = 0) -> u32 {
  buffer_id +% fnv.hash_32(u64.wrap(priority).le_bytes(), fnv.hash_32(text))
}
