// Small surveys, grades and runs that the tests of graded charts share.
import random
import ../fit { Allowances, Customers, Figure, Measure, longest }
import ../region { Region }
import ../samples
import ./runs { Run }
import ./steps { Grade, Steps, no_steps }

// A third of them change only the back, so that sizes often have equal girths.
pub fn small_steps(edit rng: random.Rng) -> Steps {
  most = rng.choice([0, 2, 4]) else never
  drawn = Steps {
    bust: rng.between(0, most),
    waist: rng.between(0, most),
    hip: rng.between(0, most),
    back: rng.between(-3, 3),
  }

  if drawn == no_steps { Steps { ..drawn, back: -1 } } else { drawn }
}

// A run of up to six sizes that begins in the region.
pub fn run_from(edit rng: random.Rng, region: Region) -> Run {
  first = samples.scattered_in(edit rng, 1, region)[0]
  steps = small_steps(edit rng)
  var count = rng.between(1, 6)
  loop {
    if Run.of(first, steps, count) is some(run) { return run }
    count -= 1
  }
}

// Bodies near the run's sizes, and near those that would continue it.
pub fn bodies_along(edit rng: random.Rng, run: Run, count: Size) -> List<Figure> {
  List.filled_by(count, _ => {
    place = rng.between(-5, run.count + 4)
    Figure.filled_by(measure => {
      length = run.first.at(measure) + place * run.steps.at(measure) + rng.between(-1, 1)
      length.clamp(1, longest)
    })
  })
}

// A grade that allows these steps. It leaves none, some or all of them open.
pub fn grade_for(edit rng: random.Rng, steps: Steps) -> Grade {
  openness = rng.below(3)
  Grade {
    bust: if rng.below(2) < openness { none } else { steps.bust },
    waist: if rng.below(2) < openness { none } else { steps.waist },
    hip: if rng.below(2) < openness { none } else { steps.hip },
    back: if rng.below(2) < openness { none } else { steps.back },
  }
}

// The plain version of room in a graded chart: the fewest further sizes at either end, up to
// `most`, that would fit somebody new. `printed` is the report's line of steps.
pub fn plain_room(sizes: [Figure], printed: Grade, most: Int, customers: Customers) -> Int? {
  Customers { bodies, allowances } = customers
  unfitted = bodies.filter(body => samples.plain_coverage(sizes, [body], allowances) == 0)
  for extra in 1..most + 1 {
    for (start, place) in [(sizes[0], -extra), (sizes[sizes.size - 1], extra)] {
      if unfitted.any(body => can_reach(body, start, place, printed, allowances)) { return extra }
    }
  }

  none
}

// At every measure, some length that suits the body is `place` allowed steps from `start`.
fn can_reach(
  body: Figure,
  start: Figure,
  place: Int,
  grade: Grade,
  allowances: Allowances,
) -> Bool {
  for measure in Measure.all {
    allowed = allowances.at(measure)
    var is_reached = false
    for length in body.at(measure) - allowed.tight..=body.at(measure) + allowed.loose {
      change = length - start.at(measure)
      if length < 1 or length > 65_535 or change % place != 0 { continue }
      step = change / place
      if step == (grade.at(measure) else step) and (measure == :back or step >= 0) {
        is_reached = true
      }
    }

    if not is_reached { return false }
  }

  true
}
