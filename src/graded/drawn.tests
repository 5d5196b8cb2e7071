// Small surveys, grades and runs that the tests of graded charts share.
import random
import ../fit { Figure, longest }
import ../region { Region }
import ../samples
import ./runs { Run }
import ./steps { Grade, Steps, no_steps }

// A third of them change only the back, so that sizes often have equal girths.
pub fn small_steps(edit rng: random.Rng) -> Steps {
  most = rng.choice([0, 2, 4]) else never
  drawn = Steps {
    bust: rng.between(0, most),
    waist: rng.between(0, most),
    hip: rng.between(0, most),
    back: rng.between(-3, 3),
  }

  if drawn == no_steps { Steps { ..drawn, back: -1 } } else { drawn }
}

// A run of up to six sizes that begins in the region.
pub fn run_from(edit rng: random.Rng, region: Region) -> Run {
  first = samples.scattered_in(edit rng, 1, region)[0]
  steps = small_steps(edit rng)
  var count = rng.between(1, 6)
  loop {
    if Run.of(first, steps, count) is some(run) { return run }
    count -= 1
  }
}

// Bodies near the run's sizes, and near those that would continue it.
pub fn bodies_along(edit rng: random.Rng, run: Run, count: Size) -> List<Figure> {
  List.filled_by(count, _ => {
    place = rng.between(-5, run.count + 4)
    Figure.filled_by(measure => {
      length = run.first.at(measure) + place * run.steps.at(measure) + rng.between(-1, 1)
      length.clamp(1, longest)
    })
  })
}

// A grade that allows these steps. It leaves none, some or all of them open.
pub fn grade_for(edit rng: random.Rng, steps: Steps) -> Grade {
  openness = rng.below(3)
  Grade {
    bust: if rng.below(2) < openness { none } else { steps.bust },
    waist: if rng.below(2) < openness { none } else { steps.waist },
    hip: if rng.below(2) < openness { none } else { steps.hip },
    back: if rng.below(2) < openness { none } else { steps.back },
  }
}
