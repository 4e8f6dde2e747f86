// Searches a sorted list that's too large for the cache, where most probes wait for memory.

// Until this many items are left, a search's probes are shared with others, and so are cached.
const coarse_size = 1024

// How far an estimate may be off, and still save the rest of the waits.
const margin = 16

// Returns the position of the first item whose key is more than `target`, or the list's size.
pub inline fn first_above<T>(items: [T], target: Size, key: pure fn(T) -> Size) -> Size {
  proved require every i, later in items {
    every earlier in items[..i] { key(earlier) <= key(later) }
  }

  claim result <= items.size
  claim every at, item in items { (key(item) > target) == (at >= result) }

  var low: Size = 0, high: Size = items.size
  while high - low > coarse_size {
    invariant every at in 0..low { key(items[at]) <= target }
    invariant every at in high..items.size { key(items[at]) > target }

    middle = low + (high - low) / 2
    is_above = key(items[middle]) > target
    low = if is_above { low } else { middle + 1 }
    high = if is_above { middle } else { high }
  }

  // If the keys that are left are evenly spread, the answer is near this estimate, and the items
  // around it can all be fetched at once. If not, the halving just goes on.
  if items.size > coarse_size {
    (first, last) = (max(low - 1, 0), min(high, items.size - 1))
    share = F64(target - key(items[first])) / F64(1 + key(items[last]) - key(items[first]))
    estimate = (F64(first) + share * F64(last - first)).to_int_clamped(low, high - 1)
    (before, after) = (max(low, estimate - margin), min(high - 1, estimate + margin))
    for at in before..after { items.prefetch(at) }
    if key(items[before]) <= target { low = before + 1 }
    if key(items[after]) > target { high = after }
  }

  low + items[low..high].partition_point(item => key(item) <= target)
}
