import random
import ../samples { any_allowances, figure, narrow_region, plain_coverage, plain_fits }
import ./drawn

const falling_back = Steps { bust: 40, waist: 45, hip: 0, back: -2 }

test "each size is the one before plus the steps" {
  expect Run.of(figure(900, 700, 1000, 5), falling_back, 3)?.sizes()
    == [figure(900, 700, 1000, 5), figure(940, 745, 1000, 3), figure(980, 790, 1000, 1)].list()
}

test "no size is repeated, and no length is out of range" {
  expect Run.of(figure(900, 700, 1000, 400), no_steps, 2) is none
  expect Run.of(figure(900, 700, 1000, 4), falling_back, 3) is none
  expect Run.of(figure(65_495, 700, 1000, 400), falling_back, 2) is not none
  expect Run.of(figure(65_496, 700, 1000, 400), falling_back, 2) is none
}

test "a body's places are those of the sizes that fit it" (seed: u32) {
  var rng = random.new(seed)
  run = drawn.run_from(edit rng, narrow_region(edit rng, 9))
  bodies = drawn.bodies_along(edit rng, run, 20)
  allowances = any_allowances(edit rng, 5)
  expect run.fitted_count(Customers { bodies, allowances })
    == plain_coverage(run.sizes(), bodies, allowances)

  for body in bodies {
    expect run.has(body) == run.sizes().has(body)
    for place in -15..15 {
      expect run.places_fitting(body, allowances).holds(place)
        == (stepped(run.first, run.steps, place) is some(size)
          and plain_fits(size, body, allowances))
    }
  }
}
