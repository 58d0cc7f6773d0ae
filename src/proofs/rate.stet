// Why a rate is refused only if its exact value is too large.
part of rate

proof fn large_rates_round_from_large(millionths: Int, full_cost: Int, whole: Int, quantity: Int) {
  require whole > 0, quantity > 0
  require is_nearest(millionths, full_cost * 10_000_000_000, whole * quantity)
  claim magnitude(millionths) <= Int.max_value() or is_rate_too_large(full_cost, whole, quantity)
}
