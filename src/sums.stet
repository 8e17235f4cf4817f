// A constraint with weights, and the arithmetic that draws new ones from it. Whatever meets the
// sums that go into a step meets the sum that comes out.
import ./solver { Condition }

// The weights of the conditions that hold add up to at least `needed`.
pub data Sum { needed: Int, weights: Map<Condition, Int> }

// A condition and its opposite cancel, since just one of them holds.
pub fn Sum.add(edit self, other: Sum, times: Int) {
  @needed += other.needed * times
  for condition, weight in other.weights {
    opposite = @weights.swap_remove(condition.negated()) else 0
    @needed -= min(opposite, weight * times)
    left = weight * times - opposite
    if left > 0 { @weights.get_or_insert(condition, 0) += left }
    if left < 0 { @weights[condition.negated()] = -left }
  }

  @cap_weights()
}

// Divides, and rounds up. A condition that hasn't failed is first cut down to a multiple of the
// divisor, so that rounding doesn't give back any slack.
pub fn Sum.divide(edit self, divisor: Int, has_failed: fn(Condition) -> Bool) {
  for condition, edit weight in @weights {
    odd = if has_failed(condition) { 0 } else { weight % divisor }
    @needed -= odd
    weight = (weight - odd).ceil_div(divisor)
  }

  @needed = @needed.ceil_div(divisor)
  @weights.retain((_, weight) => weight > 0)
}

// Leaves out some conditions, by supposing that they hold.
pub fn Sum.grant(edit self, is_granted: fn(Condition, Int) -> Bool) {
  for condition, weight in @weights {
    if is_granted(condition, weight) { @needed -= weight }
  }

  @weights.retain((condition, weight) => not is_granted(condition, weight))
  @cap_weights()
}

// Returns how much more weight may fail. It's negative if too much has.
pub fn Sum.slack(self, has_failed: fn(Condition) -> Bool) -> Int {
  var slack = -@needed
  for condition, weight in @weights {
    if not has_failed(condition) { slack += weight }
  }

  slack
}

// No condition can do more than meet the whole need.
fn Sum.cap_weights(edit self) {
  for _, edit weight in @weights { weight = min(weight, max(@needed, 0)) }
}
