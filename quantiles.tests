fn picks(items: [Int], count: Size) -> List<Int> { quantiles(items, count, item => item) }

test picks {
  [3, 1, 2], 4          => [3, 1, 2]
  [3, 1, 2], 1          => [2]
  [3, 1, 2], 0          => []
  [6, 5, 4, 3, 2, 1], 2 => [2, 5]
}

test "the items under any limit get their share of the picks, to within a half" (
  items: List<Int>,
  count: u8,
  limit: Int,
) {
  picked = picks(items, count)
  share = items.count(item => item < limit) * picked.size
  expect 2 * (picked.count(item => item < limit) * items.size - share).abs() <= items.size
}
