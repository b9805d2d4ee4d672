// Picks a few items that stand for the whole of a list, whatever its order. Taking every nth
// wouldn't do, since a disturbance that repeats at the same step could be in all of those.

// Ranks the items by `key`, and returns the middle one of each of `count` equal shares. If there
// are no more than that, it returns them all, as they are.
pub fn quantiles<T: Plain>(take items: List<T>, count: Size, key: pure fn(T) -> Int) -> List<T> {
  claim result.size == min(count, old items.size)

  if items.size <= count { return items }
  items.sort_by_int(key)
  List.filled_by(
    count,
    share => items[items.size.mul_div(2 * share + 1, 2 * count, :floor) else never],
  )
}
