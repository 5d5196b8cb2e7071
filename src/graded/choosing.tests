import random
import ../fit { Figure, Measure }
import ../samples { any_allowances, narrow_region, plain_coverage }
import ./drawn

fn chosen(terms: Terms, customers: Customers) -> Graded {
  choose(locking.runs_through_locks(terms), terms, customers)
}

// Checks README.md's rules for a graded chart, and returns how many people it fits.
fn expect_rules(graded: Graded, terms: Terms, customers: Customers) -> Int {
  Customers { bodies, allowances } = customers
  entries = graded.choice.chart.entries
  sizes = graded.choice.chart.sizes()
  expect 1 <= sizes.size <= terms.budget and Set.of(sizes).size == sizes.size
  expect Set.of(entries.filter(entry => entry.is_locked).map(entry => entry.size))
    == Set.of(terms.locks)

  expect sizes.size > 1 or graded.grade == terms.grade
  for measure in Measure.all {
    expect terms.grade.at(measure) is none or graded.grade.at(measure) == terms.grade.at(measure)
    for at in 1..sizes.size {
      expect graded.grade.at(measure) == sizes[at].at(measure) - sizes[at - 1].at(measure)
    }
  }

  fitted = plain_coverage(sizes, bodies, allowances)
  expect entries[0].is_locked or plain_coverage(sizes[1..], bodies, allowances) < fitted
  expect entries[sizes.size - 1].is_locked
    or plain_coverage(sizes[..sizes.size - 1], bodies, allowances) < fitted

  expect drawn.plain_room(sizes, graded.grade, terms.budget - sizes.size, customers) is none
  expect (graded.choice.one_more is :helps(_))
    == (drawn.plain_room(sizes, graded.grade, 1, customers) == 1)
  fitted
}

test "each graded chart keeps the rules, and one more size gains as promised" (seed: u32) {
  set_time_limit(120s)
  var rng = random.new(seed)
  run = drawn.run_from(edit rng, narrow_region(edit rng, 9))
  bodies = drawn.bodies_along(edit rng, run, 1 + rng.below(12))
  allowances = any_allowances(edit rng, 3)
  customers = Customers { bodies, allowances }
  grade = drawn.grade_for(edit rng, run.steps)
  locks: List<Figure> = rng.sample(run.sizes(), min(run.count, rng.choice([0, 0, 1, 2]) else never))

  var promised = 0
  for budget in (if locks.size == 2 { run.count } else { 1 })..=7 {
    terms = Terms { grade, locks, budget }
    graded = chosen(terms, customers)
    fitted = expect_rules(graded, terms, customers)
    expect fitted >= promised

    promised = fitted
    if graded.choice.one_more is :helps(next) {
      promised += next.gain
      sizes = graded.choice.chart.sizes() + [next.size]
      expect plain_coverage(sizes, bodies, allowances) == promised
    }
  }
}
