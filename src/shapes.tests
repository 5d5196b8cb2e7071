import random
import ./samples { allowing, any_allowances, figure, plain_fits, scattered }

const two_sizes = [figure(900, 700, 1000, 400), figure(1000, 800, 1100, 400)]

fn described(body: Figure) -> Text { shape_of(body, two_sizes, allowing(10, 30)).description() }

test "a shape says where the closest size misses" {
  expect described(figure(900, 700, 1011, 400)) == "fuller hip"
  expect described(figure(1011, 769, 1100, 400)) == "fuller bust, narrower waist"
  expect described(figure(869, 711, 969, 369))
    == "smaller bust, fuller waist, narrower hip, shorter back"
}

test "a body is off the chart only if all of its girths are, and one doesn't fit" {
  expect described(figure(1011, 801, 1101, 400)) == "larger than the largest size"
  expect described(figure(899, 699, 969, 400)) == "smaller than the smallest size"
  expect described(figure(1001, 801, 1101, 411)) == "longer back"
}

test "a size that's 40 mm too loose is closer than one that's 20 mm too tight" {
  expect described(figure(930, 730, 1030, 400)) == "smaller bust, narrower waist, narrower hip"
}

test "the largest group comes first, with its medians" {
  bodies = [
    figure(900, 700, 1000, 450),
    figure(905, 690, 1020, 401),
    figure(895, 700, 1030, 403),
    figure(890, 695, 1025, 402),
  ]

  groups = group(bodies, two_sizes, allowing(10, 30))
  expect groups.map(found => found.count) == [3, 1]
  expect groups[0].typical == figure(895, 695, 1025, 402)
}

test "everybody who's unfitted is in one group, which has a name" (seed: u32) {
  var rng = random.new(seed)
  allowances = any_allowances(edit rng, 60)
  unfitted = scattered(edit rng, 50, 300, 1200)
    .filter(body => not two_sizes.any(size => plain_fits(size, body, allowances)))

  groups = group(unfitted, two_sizes, allowances)
  expect groups.sum(found => found.count) == unfitted.size
  expect groups.all(found => found.shape.description() != "")
}
