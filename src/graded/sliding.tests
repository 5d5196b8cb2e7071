import random
import ../samples { allowing, any_allowances, figure, narrow_region, plain_coverage }
import ./drawn
import ./steps { Steps, any_grade }

fn at(place: Int) -> Figure { figure(900 + 10 * place, 700, 1000, 400) }

fn best_sizes(locks: [Figure], budget: Int, bodies: [Figure]) -> List<Figure> {
  run = Run.of(at(0), Steps { bust: 10, waist: 0, hip: 0, back: 0 }, 1) else never
  customers = Customers { bodies, allowances: allowing(0, 0) }
  best_run(run, Terms { grade: any_grade, locks, budget }, customers).sizes()
}

test "a run goes past sizes that fit nobody, and stops at the last that fits somebody" {
  expect best_sizes([at(0)], 5, [at(-2), at(-2), at(3)]) == [at(-2), at(-1), at(0)]
}

test "a run may leave its own sizes behind, but not a lock" {
  bodies = [at(0), at(2), at(2)]
  expect best_sizes([], 2, bodies) == [at(2)]
  expect best_sizes([at(0)], 2, bodies) == [at(0)]
}

test "the budget may be as large as any number" {
  expect best_sizes([at(0)], Int.max_value(), [at(-89), at(6_000)]).size == 6_090
}

test "no window nearby fits more people, or as many with fewer sizes" (seed: u32) {
  var rng = random.new(seed)
  run = drawn.run_from(edit rng, narrow_region(edit rng, 9))
  bodies = drawn.bodies_along(edit rng, run, rng.below(12))
  allowances = any_allowances(edit rng, 3)
  locks = run.sizes().filter(_ => rng.below(4) == 0)
  terms = Terms { grade: any_grade, locks, budget: run.count + rng.below(4) }

  best = best_run(run, terms, Customers { bodies, allowances })
  expect terms.allow(best) and best.steps == run.steps

  merit = (plain_coverage(best.sizes(), bodies, allowances), -best.count)
  for low in -terms.budget..=run.count {
    first = runs.stepped(run.first, run.steps, low) else continue
    for count in 1..=terms.budget {
      sizes = Run.of(first, run.steps, count)?.sizes() else continue
      if locks.all(lock => sizes.has(lock)) {
        expect (plain_coverage(sizes, bodies, allowances), -count) <= merit
      }
    }
  }
}
