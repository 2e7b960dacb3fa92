// The one fact that the proofs suppose. It would go wrong beside a float or halfway between two,
// which are the numbers with 54 significant bits.
test "rounding keeps large integers in order" (digits: u64) {
  least: i128 = 1 << 53
  leading = each(least, least + (digits >> 11), 2 * least - 2)
  for shift in 2..=72 {
    step: i128 = i128(1) << shift
    n = leading * step
    rounded = [n - 1, n, n + 1, n + step - 1, n + step, n + step + 1].map(near => F64(near))
    expect rounded[0] > 0.0 and rounded.is_sorted()
  }
}
