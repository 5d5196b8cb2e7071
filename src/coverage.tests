import random
import ./samples { allowing, any_allowances, figure, plain_coverage, plain_fits, scattered }

test "someone halfway between two sizes wears the larger" {
  sizes = [figure(900, 700, 1000, 400), figure(920, 720, 1020, 400)]
  expect best_fit(sizes, figure(910, 710, 1010, 400), allowing(30, 30)) == 1
  expect best_fit(sizes, figure(902, 702, 1002, 400), allowing(30, 30)) == 0
}

test "each body is counted once, as the plain version counts it" (seed: u32, count: u8) {
  var rng = random.new(seed)
  bodies = scattered(edit rng, count, 700, 709)
  sizes = scattered(edit rng, rng.below(6), 700, 709)
  allowances = any_allowances(edit rng, 6)
  customers = Customers { bodies, allowances }

  fitted = plain_coverage(sizes, bodies, allowances)
  expect unfitted(sizes, customers).size == bodies.size - fitted

  groups = wearers(sizes, customers)
  expect groups.sum(group => group.size) == fitted
  for at, group in groups {
    expect group.all(body => plain_fits(sizes[at], body, allowances))
  }
}
