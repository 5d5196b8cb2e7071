import random
import ../samples { any_allowances, narrow_region, plain_coverage, scattered_in }

test "no size in the gap fits more people" (seed: u32) {
  var rng = random.new(seed)
  region = narrow_region(edit rng, 6)
  bodies = scattered_in(edit rng, rng.below(25), region)
  allowances = any_allowances(edit rng, 3)
  corners = scattered_in(edit rng, 2, region)
  gap = if rng.below(2) == 0 {
    region
  } else {
    Region { low: corners[0], high: corners[0] }.including(corners[1])
  }

  var most = 0
  for number in 0..7.pow(4) {
    size = Figure.filled_by(measure => region.low.at(measure) + number / 7.pow(Int(measure)) % 7)
    if gap.holds(size) { most = max(most, plain_coverage([size], bodies, allowances)) }
  }

  best = best_within_effort(gap, Customers { bodies, allowances })
  expect (best.map(size => plain_coverage([size], bodies, allowances)) else 0) == most
  expect gap.holds(best else gap.low)
}
