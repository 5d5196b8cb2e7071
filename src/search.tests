import random
import ./samples { allowing, any_allowances, figure, plain_coverage, scattered }

const small = figure(800, 600, 900, 400)
const medium = figure(900, 700, 1000, 400)
const large = figure(1000, 800, 1100, 400)

test "the commonest bodies get sizes first" {
  bodies = [large, small, medium, large, small, large]
  customers = Customers { bodies, allowances: allowing(10, 30) }
  expect choose(Chart.of_locks([]), 1, customers).sizes() == [large]
  expect choose(Chart.of_locks([]), 2, customers).sizes() == [small, large]
}

test "no size is drafted that would fit nobody new" {
  customers = Customers { bodies: [large, small], allowances: allowing(10, 30) }
  expect choose(Chart.of_locks([]), 8, customers).sizes() == [small, large]
}

test "a locked size stays, even if it fits nobody" {
  customers = Customers { bodies: [large, small, small], allowances: allowing(10, 30) }
  expect choose(Chart.of_locks([medium]), 2, customers).sizes() == [small, medium]
}

test "every chart keeps the rules, and one more size gains what was promised" (seed: u32) {
  var rng = random.new(seed)
  bodies = scattered(edit rng, rng.below(60), 700, 711)
  allowances = any_allowances(edit rng, 6)
  locks = scattered(edit rng, rng.below(2), 700, 705) + scattered(edit rng, rng.below(2), 706, 711)
  budget = locks.size + rng.below(5)
  customers = Customers { bodies, allowances }

  chart = choose(Chart.of_locks(locks), budget, customers)
  sizes = chart.sizes()
  expect sizes.size <= budget
  expect chart.entries.filter(entry => entry.is_locked).map(entry => entry.size) == locks
  expect sizes.is_sorted_by(size => size.bust)
  expect sizes.is_sorted_by(size => size.waist)
  expect sizes.is_sorted_by(size => size.hip)

  next = one_more(chart, customers) else return
  expect sizes.size == budget
  promised = plain_coverage(sizes, bodies, allowances) + next.gain
  expect plain_coverage(sizes + [next.size], bodies, allowances) == promised
  larger = choose(Chart.of_locks(locks), budget + 1, customers)
  expect plain_coverage(larger.sizes(), bodies, allowances) >= promised
}
