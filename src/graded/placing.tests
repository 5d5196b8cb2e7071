import random
import ../coverage
import ../samples { allowing, any_allowances, figure, narrow_region, plain_fits }
import ./drawn

fn with_bust(bust: Length) -> Figure { figure(bust, 700, 1000, 400) }

test "a run leans toward its larger wearers, and only an open step changes" {
  run = Run.of(with_bust(900), Steps { bust: 100, waist: 0, hip: 0, back: 0 }, 2) else never
  bodies = [with_bust(890), with_bust(896), with_bust(1004), with_bust(1010)]
  customers = Customers { bodies, allowances: allowing(20, 40) }
  (grade, locks, expected): (Str, List<Figure>, List<Int>) = each(
    ("100,0,0,0", [], [910, 1010]),
    ("any,0,0,0", [], [896, 1010]),
    ("any,0,0,0", [with_bust(1000)], [896, 1000]),
  )

  terms = Terms { grade: Grade.read(grade) else never, locks, budget: 2 }
  expect comfiest(run, terms, customers).sizes().map(size => Int(size.bust)) == expected
}

test "no other placing that keeps the wearers is more comfortable" (seed: u32) {
  var rng = random.new(seed)
  run = drawn.run_from(edit rng, narrow_region(edit rng, 9))
  bodies = drawn.bodies_along(edit rng, run, 1 + rng.below(20))
  allowances = any_allowances(edit rng, 4)
  locks: List<Figure> = rng.sample(run.sizes(), rng.below(2))
  terms = Terms { grade: drawn.grade_for(edit rng, run.steps), locks, budget: run.count }
  customers = Customers { bodies, allowances }
  wearers = coverage.wearers(run.sizes(), customers)

  placed = comfiest(run, terms, customers)
  expect terms.allow(placed) and placed.count == run.count
  least = total_discomfort(placed, wearers, allowances) else panic("a wearer was lost")

  measure = rng.choice(Measure.all) else never
  for shift in -9..=9 {
    for change in -9..=9 {
      length = Length.of(placed.first.at(measure) + shift) else continue
      first = Figure.filled_by(at => if at == measure { length } else { placed.first.at(at) })
      step = Steps.filled_by(at => placed.steps.at(at) + Int(at == measure) * change) else continue
      other = Run.of(first, step, run.count) else continue
      if terms.allow(other) and locks.all(lock => other.place_of(lock) == run.place_of(lock)) {
        expect (total_discomfort(other, wearers, allowances) else least) >= least
      }
    }
  }
}

// This is none if somebody doesn't fit her size.
fn total_discomfort(run: Run, wearers: [List<Figure>], allowances: Allowances) -> Int? {
  var total = 0
  for at, size in run.sizes() {
    if not wearers[at].all(body => plain_fits(size, body, allowances)) { return none }
    total += wearers[at].sum(body => discomfort(size, body))
  }

  total
}
