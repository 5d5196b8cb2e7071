import random
import ../fit { Allowance, Allowances, Length, Measure }
import ../samples { allowing, any_allowances, figure, plain_coverage, scattered }
import ../sampling
import ./plain

const small = figure(800, 600, 900, 400)
const medium = figure(900, 700, 1000, 400)
const large = figure(1000, 800, 1100, 400)

test "the commonest bodies get sizes first" {
  bodies = [large, small, medium, large, small, large]
  customers = Customers { bodies, allowances: allowing(10, 30) }
  expect choose(Chart.of_locks([]), 1, customers).chart.sizes() == [large]
  expect choose(Chart.of_locks([]), 2, customers).chart.sizes() == [small, large]
}

test "no size is drafted that would fit nobody new" {
  customers = Customers { bodies: [large, small], allowances: allowing(10, 30) }
  expect choose(Chart.of_locks([]), 8, customers).chart.sizes() == [small, large]
}

test "a locked size stays, even if it fits nobody" {
  customers = Customers { bodies: [large, small, small], allowances: allowing(10, 30) }
  expect choose(Chart.of_locks([medium]), 2, customers).chart.sizes() == [small, medium]
}

// Neither shape goes before the medium size as it stands. The rarer would win any tie.
test "room is made for the size that fits the most people" {
  (rare, common) = (figure(850, 730, 950, 400), figure(800, 730, 900, 400))
  bodies = [rare, common, common, medium, medium, medium]
  chart = choose(Chart.of_locks([]), 2, Customers { bodies, allowances: allowing(10, 30) }).chart
  expect chart.sizes() == [figure(800, 730, 900, 400), figure(900, 730, 1000, 400)]
}

fn with_bust(bust: Length) -> Figure { Figure { ..medium, bust: u16(bust) } }

// The best single size takes the middle four, which leaves one person at each end.
test "a swap undoes a first choice that blocks a better pair" {
  bodies = [880, 900, 900, 920, 920, 940].map(bust => with_bust(bust))
  customers = Customers { bodies, allowances: allowing(10, 10) }
  expect choose(Chart.of_locks([]), 1, customers).chart.sizes() == [with_bust(910)]
  expect choose(Chart.of_locks([]), 2, customers).chart.sizes() == [with_bust(890), with_bust(930)]
}

test "a size is dropped once the others fit all of its wearers" {
  customers = Customers { bodies: [with_bust(900), with_bust(920)], allowances: allowing(10, 10) }
  var chart = Chart.of_locks([with_bust(910)])
  chart.insert(1, with_bust(920))
  var search = Search(customers)
  expect search.find_needless_size(chart) == 1
  _ = search.improve(edit chart)
  expect chart.sizes() == [with_bust(910)]
}

test "the search ends where settling leaves a size needless, and a swap could undo that" {
  bodies = [
    figure(845, 705, 970, 385),
    figure(845, 685, 925, 405),
    figure(885, 660, 955, 430),
    figure(875, 750, 980, 425),
    figure(765, 585, 935, 440),
    figure(790, 660, 930, 425),
    figure(855, 685, 930, 425),
    figure(880, 715, 970, 405),
    figure(840, 640, 870, 395),
    figure(850, 630, 935, 380),
    figure(870, 705, 940, 425),
  ]

  allowances = Allowances {
    ..allowing(25, 50),
    bust: Allowance { tight: 20, loose: 40 },
    back: Allowance { tight: 15, loose: 25 },
  }

  expect_plain_choices(Chart.of_locks([]), 8, Customers { bodies, allowances })
}

test "between charts that fit the same people, the looser one wins" {
  customers = Customers {
    bodies: [with_bust(900), with_bust(910), with_bust(920)],
    allowances: allowing(30, 15),
  }

  expect choose(Chart.of_locks([]), 1, customers).chart.sizes() == [with_bust(915)]
}

test "every chart keeps the rules, and one more size gains what was promised" (seed: u32) {
  var rng = random.new(seed)
  bodies = scattered(edit rng, rng.below(60), 700, 711)
  allowances = any_allowances(edit rng, 6)
  locks = scattered(edit rng, rng.below(2), 700, 705) + scattered(edit rng, rng.below(2), 706, 711)
  budget = locks.size + rng.below(5)
  customers = Customers { bodies, allowances }

  Choice { chart, one_more } = choose(Chart.of_locks(locks), budget, customers)
  sizes = chart.sizes()
  expect sizes.size <= budget
  expect chart.entries.filter(entry => entry.is_locked).map(entry => entry.size) == locks
  expect sizes.is_sorted_by(size => size.bust)
  expect sizes.is_sorted_by(size => size.waist)
  expect sizes.is_sorted_by(size => size.hip)

  fitted = plain_coverage(sizes, bodies, allowances)
  for at, entry in chart.entries {
    others = sizes[..at] + sizes[at + 1..]
    expect entry.is_locked or plain_coverage(others, bodies, allowances) < fitted
  }

  :helps(next) = one_more else return
  expect sizes.size == budget
  promised = fitted + next.gain
  expect plain_coverage(sizes + [next.size], bodies, allowances) == promised
  larger = choose(Chart.of_locks(locks), budget + 1, customers)
  expect plain_coverage(larger.chart.sizes(), bodies, allowances) >= promised
}

test "where 200 or fewer are poorly served, no size would beat the offer" (seed: u32) {
  var rng = random.new(seed)
  region = samples.narrow_region(edit rng, 4)
  figures = samples.scattered_in(edit rng, 1 + rng.below(40), region)
  locks = samples.scattered_in(edit rng, rng.below(2), region)
  allowances = any_allowances(edit rng, 2)
  count = if rng.below(4) == 0 { 200 } else { figures.size }
  bodies = List.filled_by(count, at => figures[at % figures.size]) + locks

  Choice { chart, one_more } =
    choose(Chart.of_locks(locks), locks.size + rng.below(2), Customers { bodies, allowances })
  waiting = bodies.filter(body => plain_coverage(chart.sizes(), [body], allowances) == 0)
  offered = if one_more is :helps(next) { next.gain } else { 0 }
  for number in 0..5.pow(4) {
    size = Figure.filled_by(measure => region.low.at(measure) + number / 5.pow(Int(measure)) % 5)
    if chart.gaps().any(gap => gap.holds(size)) {
      expect waiting.count(body => allowances.fits(size, body)) <= offered
    }
  }
}

// Each odd figure shuts out the other, and is roomier than any usual one, so it's tried first.
test "a size gives way even if another odd figure would be the first to take its place" {
  bodies = [small, medium, large, figure(9000, 500, 800, 400), figure(700, 500, 8000, 400)]
  chart = choose(Chart.of_locks([]), 8, Customers { bodies, allowances: allowing(10, 30) }).chart
  expect chart.sizes() == [small, medium, large]
}

// The usual figures are in order, so there's a chart within the budget that fits them all.
test "with sizes to spare, an odd figure never costs more people than it brings" (seed: u32) {
  var rng = random.new(seed), usual = List<Figure>(), latest = small
  for _ in 0..2 + rng.below(5) {
    latest = Figure.filled_by(measure => latest.at(measure) + rng.below(80))
    usual.grow_by(1 + rng.below(2), latest)
  }

  (mistaken, wrong) = (Measure.all[rng.below(3)], [90, 1400, 9999][rng.below(3)])
  odd = Figure.filled_by(measure => {
    if measure == mistaken { wrong } else { small.at(measure) + rng.below(300) }
  })

  var bodies = usual + List.filled(1 + rng.below(3), odd)
  rng.shuffle(edit bodies)
  allowances = any_allowances(edit rng, [0, 10, 50][rng.below(3)])
  chart = choose(Chart.of_locks([]), 8, Customers { bodies, allowances }).chart
  expect plain_coverage(chart.sizes(), bodies, allowances) >= usual.size
  expect_plain_choices(Chart.of_locks([]), 8, Customers { bodies, allowances })
}

// Small surveys of unrelated girths run out of gaps long before they run out of sizes.
test "any room is used by a spare size, or else by one more" (seed: u32) {
  var rng = random.new(seed)
  region = samples.narrow_region(edit rng, 15)
  bodies = samples.scattered_in(edit rng, 1 + rng.below(15), region)
  allowances = any_allowances(edit rng, 4)
  start = Chart.of_locks(samples.scattered_in(edit rng, rng.below(2), region))
  customers = Customers { bodies, allowances }
  expect_plain_choices(start, 8, customers)

  var promised = 0
  for budget in 1..=8 {
    Choice { chart, one_more } = choose(start, budget, customers)
    has_room = plain.has_room(chart, customers)
    expect chart.entries.size == budget or not has_room
    expect has_room == (one_more is not :fits_nobody)

    fitted = plain_coverage(chart.sizes(), bodies, allowances)
    expect fitted >= promised
    promised = fitted + if one_more is :helps(next) { next.gain } else { Int(has_room) }
  }
}

// The ranges are at each end of a lane, and around its sign bit.
test "the chart and the next size are those of the plain search" (seed: u32) {
  var rng = random.new(seed)
  low = rng.choice([1, 700, 32_762, fit.longest - 11]) else never
  bodies = scattered(edit rng, rng.below(90), low, low + 11)
  allowances = any_allowances(edit rng, rng.choice([2, 6, 6, 12, fit.longest]) else never)
  locks = scattered(edit rng, rng.below(2), low, low + 5)
    + scattered(edit rng, rng.below(2), low + 6, low + 11)
  expect_plain_choices(Chart.of_locks(locks), locks.size + rng.below(6), Customers {
    bodies,
    allowances,
  })
}

test "the plain search agrees on a crowd that's large enough for several cores" {
  var rng = random.new(1)
  bodies = scattered(edit rng, 1_100, 700, 704)
  expect_plain_choices(Chart.of_locks([]), 3, Customers { bodies, allowances: allowing(1, 1) })
}

test "the plain search agrees where room is made in a large crowd" {
  var rng = random.new(each(1..=4))
  figures = scattered(edit rng, 12, 700, 715)
  bodies = List.filled_by(1_100, _ => rng.choice(figures) else never)
  expect_plain_choices(Chart.of_locks([]), 8, Customers { bodies, allowances: allowing(2, 4) })
}

test "the plain search agrees with the index and the cores on edge cases" (seed: u32) {
  set_time_limit(120s)
  var rng = random.new(seed)
  region = samples.narrow_region(edit rng, 7)

  // The plain search scores equal candidates once, so repeating a few figures keeps it quick.
  figures = samples.scattered_in(edit rng, 25, region)
  bodies = List.filled_by(1_000 + rng.below(100), _ => rng.choice(figures) else never)
  allowances = any_allowances(edit rng, 4)
  expect not Crowd.of(Customers { bodies, allowances }).is_small()

  locks = samples.scattered_in(edit rng, rng.below(2), region)
  expect_plain_choices(Chart.of_locks(locks), 2 + rng.below(2), Customers { bodies, allowances })
}

test "the plain search agrees where a step has so many candidates that they're sampled" {
  var rng = random.new(each(1, 2))
  figures = scattered(edit rng, 60, 700, 707)

  // The last figures have just one body each, so the sample leaves some of them out.
  bodies = List.filled_by(2 * sampling.max_candidates, _ => figures[rng.below(12)]) + figures
  expect_plain_choices(Chart.of_locks([]), 2, Customers {
    bodies,
    allowances: any_allowances(edit rng, 4),
  })
}

fn expect_plain_choices(start: Chart, budget: Int, customers: Customers) {
  Choice { chart, one_more } = choose(start, budget, customers)
  expect chart == plain.choose(start, budget, customers)

  offered = plain.one_more(chart, customers)
  match one_more {
    :helps(addition) => expect offered == addition
    :needs_room => expect offered is none and plain.has_room(chart, customers)
    :fits_nobody => expect offered is none and not plain.has_room(chart, customers)
  }
}
