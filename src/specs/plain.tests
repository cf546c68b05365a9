test "an F32 holds every side exactly, and its half and its double" {
  for side in 1..=screen.max_side {
    expect F64(F32(side)) == F64(side) and F64(2.0 * F32(side)) == F64(2 * side)
    expect F64(F32(side) / 2.0) == F64(side) / 2.0
  }
}
