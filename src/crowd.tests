import random
import ./fit { longest }
import ./samples { allowing, any_allowances, figure, plain_coverage, plain_fits, scattered }

// Each size is scored against everybody, and against those whom the sizes before it left out.
fn expect_plain_scores(bodies: [Figure], sizes: [Figure], allowances: Allowances) {
  crowd = Crowd.of(Customers { bodies, allowances })
  var left = copy crowd.everybody, plain_left = copy bodies
  for size in sizes {
    expect crowd.score(size, crowd.everybody) == plain_coverage([size], bodies, allowances)
    expect crowd.score(size, left) == plain_coverage([size], plain_left, allowances)

    left.remove_all(crowd.fitted_by(size))
    plain_left.retain(body => not plain_fits(size, body, allowances))
    expect left.count() == plain_left.size and crowd.bodies_of(left) == plain_left
  }
}

test "scores match the plain version for any figures" (
  bodies: List<Figure>,
  sizes: List<Figure>,
  allowances: Allowances,
) {
  expect_plain_scores(bodies, sizes + bodies, allowances)
}

// The ranges are at each end of a lane, and around its sign bit.
test "scores match the plain version where many bodies are on the edge" (seed: u32, count: u8) {
  var rng = random.new(seed)
  for low in [1, 32_763, longest - 9] {
    bodies = scattered(edit rng, count, low, low + 9)
    sizes = scattered(edit rng, 8, low, low + 9)
    expect_plain_scores(bodies, sizes, any_allowances(edit rng, 6))
  }
}

test "scores match the plain version across several strips" {
  var rng = random.new(1)
  bodies = scattered(edit rng, 2_001, 700, 900)
  sizes = scattered(edit rng, 400, 700, 900)
  expect_plain_scores(bodies, sizes, allowing(30, 60))
}

test "spare lanes are never counted, however wide the allowance" {
  count = each(0, 1, lanes - 1, lanes, lanes + 1, strip_bits - 1, strip_bits, strip_bits + 1)
  bodies = List.filled(count, figure(5, 5, 5, 5))
  crowd = Crowd.of(Customers { bodies, allowances: allowing(longest, longest) })
  expect crowd.score(each(fit.smallest, figure(5, 5, 5, 5), fit.largest), crowd.everybody) == count
}

test "a count doesn't wrap among two million bodies" {
  bodies = List.filled(65_537 * 32, figure(900, 700, 1000, 400))
  crowd = Crowd.of(Customers { bodies, allowances: allowing(0, 0) })
  expect crowd.score(bodies[0], crowd.everybody) == bodies.size
}

test "scores match the plain version where most lengths are too rare to index" {
  var rng = random.new(2)
  bodies = scattered(edit rng, 6 * strip_bits, 1, 9_000)
  expect_plain_scores(bodies, bodies[..40], allowing(3_000, 4_000))
}

fn Crowd.is_indexed(self, size: Figure) -> Bool {
  (start, end) = @bust_range(Region.fitted_by(size, @allowances))
  span = Span.over(start, end)
  start < end
    and @waists.at(size.waist).covers(span)
    and @hips.at(size.hip).covers(span)
    and @backs.at(size.back).covers(span)
}

test "scores through the index match the plain version where many are on the edge" (seed: u32) {
  var rng = random.new(seed)
  region = samples.narrow_region(edit rng, 9)
  bodies = samples.scattered_in(edit rng, min_large_crowd + rng.below(2 * strip_bits), region)
  allowances = any_allowances(edit rng, 6)
  expect Crowd.of(Customers { bodies, allowances }).is_indexed(bodies[0])

  // Some of these have a length that no body has, which isn't in the index.
  outliers = samples.scattered_in(edit rng, 3, region.reach(allowing(2, 2)))
  expect_plain_scores(bodies, bodies[..5] + outliers, allowances)
}

// Each body has a bust of its own, so the range starts and ends at every bit of a strip in turn.
test "the index counts a range of busts wherever it starts and ends" {
  count = each(2 * strip_bits - 1, 2 * strip_bits, 2 * strip_bits + 1)
  (tight, loose) = each((0, 0), (1, 62), (511, 0), (300, 700))
  bodies = List.filled_by(count, at => figure(count - at, 700, 1000, 400))
  allowances = Allowances { ..allowing(0, 0), bust: fit.Allowance { tight, loose } }
  crowd = Crowd.of(Customers { bodies, allowances })
  for size in bodies {
    bust = Int(size.bust)
    expect crowd.is_indexed(size)
    expect crowd.score(size, crowd.everybody) == min(bust + tight, count) - max(bust - loose, 1) + 1
  }
}

// As in real bodies, a length is found with only some busts, so its entry has only some strips.
test "scores match the plain version where the other lengths grow with the bust" (seed: u32) {
  var rng = random.new(seed)
  bodies = List.filled_by(4 * strip_bits, _ => {
    build = rng.between(700, 730)
    Figure.filled_by(_ => build + rng.below(4))
  })

  strays = bodies[..6].map(body => Figure.filled_by(at => body.at(at) + rng.between(-4, 4)))
  expect_plain_scores(bodies, strays + bodies[..2], any_allowances(edit rng, 8))
}
