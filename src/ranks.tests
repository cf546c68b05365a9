test "every rank is what sorting gives" (keys: List<u32>) {
  for rank, key in keys.sorted() { expect nth(keys, rank) == key }
}

test "ties and absent keys don't upset a rank" (small: List<u8>) {
  base = each(0, 1000, absent - 7)
  keys = small.map(n => if n % 8 == 7 { absent } else { base + u32(n % 8) })
  for rank, key in keys.sorted() { expect nth(keys, rank) == key }
}
