import random
import ./fit { longest }
import ./samples { allowing, any_allowances, figure, plain_coverage, plain_fits, scattered }

// Each size is scored against everybody, and against those whom the sizes before it left out.
fn expect_plain_scores(bodies: [Figure], sizes: [Figure], allowances: Allowances) {
  crowd = Crowd.of(bodies, allowances)
  var left = copy crowd.everybody, plain_left = copy bodies
  for size in sizes {
    expect crowd.score(size, crowd.everybody) == plain_coverage([size], bodies, allowances)
    expect crowd.score(size, left) == plain_coverage([size], plain_left, allowances)

    left.remove_all(crowd.fitted_by(size))
    plain_left.retain(body => not plain_fits(size, body, allowances))
    expect left.count() == plain_left.size and crowd.bodies_of(left) == plain_left
  }
}

test "scores match the plain version for any figures" (
  bodies: List<Figure>,
  sizes: List<Figure>,
  allowances: Allowances,
) {
  expect_plain_scores(bodies, sizes + bodies, allowances)
}

// The ranges are at each end of a lane, and around its sign bit.
test "scores match the plain version where many bodies are on the edge" (seed: u32, count: u8) {
  var rng = random.new(seed)
  for low in [1, 32_763, longest - 9] {
    bodies = scattered(edit rng, count, low, low + 9)
    sizes = scattered(edit rng, 8, low, low + 9)
    expect_plain_scores(bodies, sizes, any_allowances(edit rng, 6))
  }
}

test "scores match the plain version across several strips" {
  var rng = random.new(1)
  bodies = scattered(edit rng, 2_001, 700, 900)
  sizes = scattered(edit rng, 400, 700, 900)
  expect_plain_scores(bodies, sizes, allowing(30, 60))
}

test "spare lanes are never counted, however wide the allowance" {
  count = each(0, 1, lanes - 1, lanes, lanes + 1, strip_bits - 1, strip_bits, strip_bits + 1)
  bodies = List.filled(count, figure(5, 5, 5, 5))
  crowd = Crowd.of(bodies, allowing(longest, longest))
  expect crowd.score(each(fit.smallest, figure(5, 5, 5, 5), fit.largest), crowd.everybody) == count
}

test "a count doesn't wrap among two million bodies" {
  bodies = List.filled(65_537 * 32, figure(900, 700, 1000, 400))
  crowd = Crowd.of(bodies, allowing(0, 0))
  expect crowd.score(bodies[0], crowd.everybody) == bodies.size
}

test "scores match the plain version where most lengths are too rare to index" {
  var rng = random.new(2)
  bodies = scattered(edit rng, 6 * strip_bits, 1, 9_000)
  expect_plain_scores(bodies, bodies[..40], allowing(3_000, 4_000))
}
