// Only the first of these suits the estimate.
type Spread = even | squares | equal | steps | one_huge_gap

fn key_at(spread: Spread, at: Size) -> Size {
  match spread {
    :even => 5 + 3 * at
    :squares => at * at
    :equal => 7
    :steps => at / 100 * 1000
    :one_huge_gap => if at < 700 { at } else { Size.largest() - 5001 + at }
  }
}

test "it agrees with a binary search, however the keys are spread" {
  spread = each(Spread.all)
  keys: List<Size> =
    List.filled_by(each(0, 1, coarse_size, coarse_size + 1, 5000), at => key_at(spread, at))
  for key in keys + [0] {
    for target in max(key - 1, 0)..=key + 1 {
      expect first_above(keys, target, it => it) == keys.partition_point(it => it <= target)
    }
  }
}
