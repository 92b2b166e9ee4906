// Ids count upward. A hand-edited draft may leave no room above them, and then they fill the gaps.

pub fn lowest_unused(taken: [Int]) -> Int {
  claim never panics
  claim not taken.has(result) and 1 <= result <= taken.size + 1

  for id in 1..=taken.size + 1 {
    if not taken.has(id) { return id }
  }

  proof pigeonhole(range_list(1, taken.size + 2), id => id, taken)
  panic("more ids were tried than are taken")
}
