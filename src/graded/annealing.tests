import ../fit { Customers, longest }
import ../samples { allowing, any_allowances, figure, narrow_region, plain_coverage }
import ./drawn
import ./steps { any_grade }

test "a run's score is the count from checking each body by hand" (seed: u32) {
  var rng = random.new(seed)
  run = drawn.run_from(edit rng, narrow_region(edit rng, 9))
  bodies = drawn.bodies_along(edit rng, run, rng.below(600))
  allowances = any_allowances(edit rng, rng.choice([1, 6, longest]) else never)
  expect score(run, Crowd.of(Customers { bodies, allowances }))
    == plain_coverage(run.sizes(), bodies, allowances)
}

test "steps are found that fit people exactly, past sizes that fit nobody" {
  wanted = Run.of(figure(800, 600, 900, 420), Steps { bust: 37, waist: 41, hip: 0, back: -3 }, 8)
    else never
  stranger = figure(811, 655, 870, 401)
  bodies = [stranger, wanted.size_at(0), wanted.size_at(2), wanted.size_at(5), wanted.size_at(7)]
  crowd = Crowd.of(Customers { bodies, allowances: allowing(0, 0) })
  (start, locks): (Figure, List<Figure>) =
    each((stranger, []), (wanted.size_at(3), [wanted.size_at(3)]))
  terms = Terms { grade: any_grade, locks, budget: 8 }
  expect improved(Run.single(start, any_grade), terms, crowd) == wanted
}
