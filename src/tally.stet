// Adding up rows for every key in one pass.

// Adds up the rows' amounts for each key below `size`.
pub inline fn by_key<T>(
  rows: [T],
  size: Size,
  key: fn(T) -> Int,
  amount: fn(T) -> Int,
) -> List<i128> {
  var totals = List.filled(size, i128(0))
  for at, row in rows {
    invariant every slot in 0..size {
      totals[slot] == rows[..at].sum(each => if key(each) == slot { amount(each) } else { 0 })
    }

    totals[key(row)] += amount(row)
  }

  totals
}
