import random
import ./chart { Chart }
import ./fit { Allowances }
import ./samples { allowing, any_allowances, figure, plain_coverage, scattered }
import ./sampling { max_candidates }

fn addition_for(chart: Chart, unfitted: [Figure], allowances: Allowances) -> Addition? {
  crowd = Crowd.of(Customers { bodies: unfitted, allowances })
  var findings = Findings()
  findings.good_addition(chart.gaps(), chart.sizes(), none, crowd.everybody, crowd)
}

test "two people share a size that's drafted for neither" {
  bodies = [figure(900, 740, 1000, 400), figure(940, 700, 1000, 400)]
  expect addition_for(Chart.of_locks([]), bodies, allowing(10, 30))
    == Addition { at: 0, size: figure(930, 730, 1000, 400), gain: 2 }
}

test "a body whose own girths are out of order gets the closest size that isn't" {
  chart = Chart.of_locks([figure(900, 700, 1000, 400)])
  expect addition_for(chart, [figure(1000, 670, 1100, 400)], allowing(10, 30))
    == Addition { at: 1, size: figure(1000, 700, 1100, 400), gain: 1 }
  expect addition_for(chart, [figure(1000, 669, 1100, 400)], allowing(10, 30)) is none
}

test "a tie goes to the roomier size" {
  (small, large) = (figure(800, 600, 900, 400), figure(1000, 800, 1100, 400))
  bodies = each([small, large], [large, small])
  expect addition_for(Chart.of_locks([]), bodies, allowing(10, 30))?.size == large
}

test "a tie between equally roomy sizes goes to the body that's first in the file" {
  by = each(100..104)  // These put the two in the same heat, and in different ones.
  (busty, hippy) = (figure(900 + by, 700, 1000, 400), figure(900, 700, 1000 + by, 400))
  bodies = each([busty, hippy], [hippy, busty])
  expect addition_for(Chart.of_locks([]), bodies, allowing(10, 30))?.size == bodies[0]
}

test "when candidates are sampled, the gain still counts every body" {
  var rng = random.new(1)
  cluster = scattered(edit rng, 300, 2000, 2005)
  bodies = scattered(edit rng, 2 * max_candidates, 500, 1500) + cluster
  found = addition_for(Chart.of_locks([]), bodies, allowing(10, 30)) else panic("no size")
  expect found.gain == 300 and plain_coverage([found.size], cluster, allowing(10, 30)) == 300
}

// Every size with lengths from 1 to 6.
fn small_world() -> List<Figure> {
  List.filled_by(6.pow(4), n => figure(1 + n % 6, 1 + n / 6 % 6, 1 + n / 36 % 6, 1 + n / 216))
}

test "a size is found whenever one could help, and its gain is exact" (seed: u32) {
  var rng = random.new(seed)
  lock = scattered(edit rng, 1, 1, 6)[0]
  bodies = scattered(edit rng, rng.below(5), 1, 6)
  allowances = any_allowances(edit rng, 1)
  chart = Chart.of_locks([lock])

  if addition_for(chart, bodies, allowances) is some(found) {
    expect chart.gap(found.at).holds(found.size)
    expect found.gain > 0 and found.gain == plain_coverage([found.size], bodies, allowances)
    return
  }

  in_order = small_world().filter(size => {
    steps = [Int(size.bust) - lock.bust, Int(size.waist) - lock.waist, Int(size.hip) - lock.hip]
    steps.all(step => step >= 0) or steps.all(step => step <= 0)
  })

  expect plain_coverage(in_order, bodies, allowances) == 0
}

test "a gap is never ruled out while it has a size that would win" (seed: u32) {
  var rng = random.new(seed)
  gap = Chart.of_locks(scattered(edit rng, 1, 1, 6)).gap(rng.below(2))
  bodies = scattered(edit rng, rng.below(20), 2, 5)
  allowances = any_allowances(edit rng, 2)
  crowd = Crowd.of(Customers { bodies, allowances })
  for wanted in scattered(edit rng, 10, 1, 6) {
    fitted = plain_coverage([gap.closest_to(wanted)], bodies, allowances)
    expect fitted == 0 or may_beat(gap, fitted - 1, crowd.everybody, crowd)
  }
}
