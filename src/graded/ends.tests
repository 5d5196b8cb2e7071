import random
import ../samples { allowing, any_allowances, figure, narrow_region, plain_coverage }
import ./drawn
import ./runs { Terms }

fn at(place: Int) -> Figure {
  figure(900 + 10 * place, 700 + 20 * place, 1000, 400 - place)
}

fn exactly(bodies: [Figure]) -> Customers { Customers { bodies, allowances: allowing(0, 0) } }

test "the offer is at the end that gains more, or after the last if they tie" {
  grade = Grade.read(each("10,20,0,-1", "10,any,any,any", "any")) else never
  run = Run.single(at(0), grade)
  expect offer(run, grade, exactly([at(-1), at(1)])) == Addition { at: 1, size: at(1), gain: 1 }
  expect offer(run, grade, exactly([at(-1), at(1), at(-1)]))
    == Addition { at: 0, size: at(-1), gain: 2 }
}

test "a single size is continued past sizes that fit nobody, by steps that come out even" {
  grade = Grade.read("10,any,any,any") else never
  run = Run.single(at(0), grade)
  uneven = Figure { ..at(2), back: 399 }
  expect offer(run, grade, exactly([uneven, at(-3)])) is none
  expect continued(run, grade, exactly([uneven])) is none
  expect continued(run, grade, exactly([uneven, at(4), at(-3)]))?.sizes()
    == [at(-3), at(-2), at(-1), at(0)].list()
}

test "the shortest continuation that fits somebody new is found" (seed: u32) {
  var rng = random.new(seed)
  for _ in 0..10 {
    long = drawn.run_from(edit rng, narrow_region(edit rng, 9))
    bodies = drawn.bodies_along(edit rng, long, 1 + rng.below(4))
    allowances = any_allowances(edit rng, 2)
    customers = Customers { bodies, allowances }
    given = drawn.grade_for(edit rng, long.steps)
    run = if rng.below(2) == 0 { long } else { Run.single(long.first, given) }
    fitted = plain_coverage(run.sizes(), bodies, allowances)

    expected = drawn.plain_room(run.sizes(), run.printed_grade(given), 60, customers)
    offered = offer(run, given, customers)
    expect (offered is not none) == (expected == 1)

    longer = continued(run, given, customers)
    expect longer.map(found => found.count - run.count) == expected
    if longer is some(found) {
      expect Terms { grade: given, locks: run.sizes(), budget: found.count }.allow(found)
      gain = plain_coverage(found.sizes(), bodies, allowances) - fitted
      expect gain > 0 and gain == (offered?.gain else gain)
    }
  }
}
