// Whole numbers add up exactly, so a weight that's skipped or counted twice would show.
test "each weight is counted once, however they fall into lanes" {
  n = each(0..=100)
  expect energy_of(List.filled_by(n, i => F64(-1 - i))) == F64(n * (n + 1) * (2 * n + 1) / 6)
}
