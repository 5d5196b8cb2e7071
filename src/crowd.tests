import random
import ./samples { allowing, any_allowances, figure, plain_coverage, scattered }

fn expect_plain_scores(bodies: [Figure], sizes: [Figure], allowances: Allowances) {
  expect Crowd.of(bodies).score(sizes, allowances)
    == sizes.map(size => plain_coverage([size], bodies, allowances))
}

test "scores match the plain version for any figures" (
  bodies: List<Figure>,
  sizes: List<Figure>,
  allowances: Allowances,
) {
  expect_plain_scores(bodies, sizes + bodies, allowances)
}

// The ranges are at each end of a lane, and around its sign bit.
test "scores match the plain version where many bodies are on the edge" (seed: u32, count: u8) {
  var rng = random.new(seed)
  for low in [1, 32_763, longest - 9] {
    bodies = scattered(edit rng, count, low, low + 9)
    sizes = scattered(edit rng, 8, low, low + 9)
    expect_plain_scores(bodies, sizes, any_allowances(edit rng, 6))
  }
}

test "scores match the plain version on several cores" {
  var rng = random.new(1)
  bodies = scattered(edit rng, 2_001, 700, 900)
  sizes = scattered(edit rng, min_parallel_work / 50, 700, 900)
  expect_plain_scores(bodies, sizes, allowing(30, 60))
}

test "spare lanes are never counted, however wide the allowance" {
  count = each(0, 1, lanes - 1, lanes, lanes + 1)
  crowd = Crowd.of(List.filled(count, figure(5, 5, 5, 5)))
  size = each(figure(1, 1, 1, 1), figure(longest, longest, longest, longest))
  expect crowd.score([size], allowing(longest, longest)) == [count]
}

test "a lane's count doesn't wrap after 65,535 blocks" {
  body = figure(900, 700, 1000, 400)
  one = Crowd.of(List.filled(lanes, body))
  crowd = Crowd { blocks: one.blocks.repeat(65_537), least_busts: one.least_busts.repeat(65_537) }
  expect crowd.score([body], allowing(0, 0)) == [65_537 * lanes]
}
