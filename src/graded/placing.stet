// Places a run where it's most comfortable for the people who wear its sizes.
import ../comfort
import ../fit { Allowance, Figure, Length, Measure, discomfort, discomfort_at, longest }
import ../search { Customers }
import ./intervals { Interval }
import ./runs { Place, Run, Terms }
import ./steps { Steps }

// A figure, and the place of the size that goes with it.
type Seated { place: Place, figure: Figure }

// What decides a run's lengths at one measure, which doesn't depend on the other measures.
type Fitting {
  measure: Measure,
  allowance: Allowance,
  wearers: [Seated],
  locks: [Seated],
  last_place: Place,
}

type Placement { first: Length, step: Int, discomfort: Int }

// Moves the sizes and the open steps to the least total discomfort at which the locks stay, and
// everybody still fits the size that she's counted under.
pub fn comfiest(run: Run, terms: Terms, customers: Customers) -> Run {
  wearers = customers.bodies.filter_map(body => seated(body, run, customers))
  if wearers.is_empty() { return run }

  locks = terms.locks.map(lock => {
    Seated { place: run.place_of(lock) else panic("the run has every lock"), figure: lock }
  })

  best = Measure.all.map(measure => {
    allowance = customers.allowances.at(measure)
    fitting = Fitting { measure, allowance, wearers, locks, last_place: run.count - 1 }
    fitting.best(run.steps.at(measure), terms.grade.range(measure))
  })

  first = Figure.filled_by(measure => best[Int(measure)].first)
  step =
    Steps.filled_by(measure => best[Int(measure)].step) else panic("the grade allows each step")

  // The steps may all have come out as 0, which would repeat a size.
  Run.of(first, step, run.count) else run
}

// She's counted under the most comfortable size that fits, or the later if they tie.
fn seated(body: Figure, run: Run, customers: Customers) -> Seated? {
  places = run.places_fitting(body, customers.allowances).narrowed_to(run.places())
  var best: Seated? = none, least = 0
  for place in places.low..places.high + 1 {
    found = discomfort(run.size_at(place), body)
    if best is none or found <= least {
      best = Seated { place, figure: body }
      least = found
    }
  }

  best
}

// The least discomfort is a convex function of the step, so the best is closed in on by halves.
fn Fitting.best(self, step: Int, allowed: Interval) -> Placement {
  var best = @with_step(step) else panic("the run fits its wearers as it stands")
  for power in reverse 0..17 {
    // A larger change would lose a wearer, or else make no difference to any.
    change = 2.pow(power)
    if change > 2 * (@allowance.tight + @allowance.loose) { continue }

    for other in [best.step + change, best.step - change] {
      if not allowed.holds(other) { continue }
      if @with_step(other) is some(found) and found.discomfort < best.discomfort { best = found }
    }
  }

  best
}

// The most comfortable first length for this step, if any keeps the locks and the wearers.
fn Fitting.with_step(self, step: Int) -> Placement? {
  rise = @last_place * step
  var firsts = Interval { low: max(1, 1 - rise), high: min(longest, longest - rise) }
  for lock in @locks {
    exact = @first_for(lock, step)
    firsts = firsts.narrowed_to(Interval { low: exact, high: exact })
  }

  var wanted = @wearers.map(wearer => @first_for(wearer, step))
  for ideal in wanted {
    firsts =
      firsts.narrowed_to(Interval { low: ideal - @allowance.tight, high: ideal + @allowance.loose })
  }

  if firsts.is_empty() { return none }

  wanted.sort_by_int(ideal => ideal)
  first = wanted[comfort.ideal_rank(wanted.size)].clamp(firsts.low, firsts.high)
  total = @wearers.sum(wearer => {
    discomfort_at(first + wearer.place * step, wearer.figure.at(@measure))
  })

  Placement { first, step, discomfort: total }
}

// The first length at which the size in this place would be exactly the figure's.
fn Fitting.first_for(self, wanted: Seated, step: Int) -> Int {
  wanted.figure.at(@measure) - wanted.place * step
}
