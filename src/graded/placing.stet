// Places a run where it's most comfortable for the people who wear its sizes.
import ../comfort
import ../fit {
  Allowance, Allowances, Customers, Figure, Length, Measure, discomfort, discomfort_at, longest,
}
import ./intervals { Interval }
import ./runs { Place, Run, Terms, is_stepped }
import ./steps { Grade, Steps }

// A figure, and the place of the size that goes with it.
type Seated { place: Place, figure: Figure }

// What decides a run's lengths at one measure, which doesn't depend on the other measures.
type Constraints {
  measure: Measure,
  allowance: Allowance,
  wearers: [Seated],
  locks: [Seated],
  last_place: Place,
}

type Placement { first: Length, step: Int, discomfort: Int }

// Each lock stays, and each wearer is within the allowance of her size.
spec fn Constraints.is_kept_by(self, placed: Placement) -> Bool {
  (every lock in @locks {
    placed.first + lock.place * placed.step == lock.figure.at(@measure)
  })
    and every wearer in @wearers {
      excess = wearer.figure.at(@measure) - (placed.first + wearer.place * placed.step)
      -@allowance.loose <= excess <= @allowance.tight
    }
}

// Moves the sizes and the open steps to the least total discomfort at which the locks stay, and
// everybody still fits the size that she's counted under.
pub fn comfiest(run: Run, terms: Terms, customers: Customers) -> Run {
  proved require terms.allow(run)
  claim terms.allow(result) and runs.fitted(result, customers) >= runs.fitted(run, customers)

  wearers = customers.bodies.filter_map(body => seated(body, run, customers))
  if wearers.is_empty() { return run }

  locks = terms.locks.map(lock => {
    Seated { place: run.place_of(lock) else panic("the run has every lock"), figure: lock }
  })

  placed = rearranged(run, wearers, locks, terms.grade, customers.allowances) else return run

  placed
}

// This is none if the steps all come out as 0, which would repeat a size.
fn rearranged(
  run: Run,
  wearers: [Seated],
  locks: [Seated],
  grade: Grade,
  allowances: Allowances,
) -> Run? {
  proved require grade.allows(run.steps)
  claim if result is some(placed) { placed.count == run.count and grade.allows(placed.steps) }

  claim if result is some(placed) {
    every lock in locks {
      is_stepped(lock.figure, placed.first, placed.steps, lock.place)
    }
  }

  claim if result is some(placed) {
    every wearer in wearers {
      if 0 <= wearer.place < run.count { placed.fits_at(wearer.place, wearer.figure, allowances) }
    }
  }

  [bust, waist, hip, back] = Measure.all.map(measure => {
    allowance = allowances.at(measure)
    constraints = Constraints { measure, allowance, wearers, locks, last_place: run.count - 1 }
    constraints.best(run.steps.at(measure), grade.range(measure))
  }) else never

  first = Figure(bust.first, waist.first, hip.first, back.first)
  step = Steps { bust: bust.step, waist: waist.step, hip: hip.step, back: back.step }
  Run.of(first, step, run.count)
}

// She's counted under the most comfortable size that fits, or the later if they tie.
fn seated(body: Figure, run: Run, customers: Customers) -> Seated? {
  claim (result is not none) == run.fits(body, customers.allowances)
  claim if result is some(wearer) { wearer.figure == body and 0 <= wearer.place < run.count }

  places = run.places_fitting(body, customers.allowances).narrowed_to(run.places())
  var best: Seated? = none, least = 0
  for place in places.low..places.high + 1 {
    found = discomfort(run.size_at(place), body)
    if best is none or found <= least {
      best = Seated { place, figure: body }
      least = found
    }
  }

  best
}

// The least discomfort is a convex function of the step, so the best is closed in on by halves.
fn Constraints.best(self, step: Int, allowed: Interval) -> Placement {
  claim @is_kept_by(result) and (result.step == step or allowed.holds(result.step))

  var best = @with_step(step) else panic("the run fits its wearers as it stands")
  for power in reverse 0..17 {
    // A larger change would lose a wearer, or else make no difference to any.
    change = 2.pow(power)
    if change > 2 * (@allowance.tight + @allowance.loose) { continue }

    for other in [best.step + change, best.step - change] {
      if not allowed.holds(other) { continue }
      if @with_step(other) is some(found) and found.discomfort < best.discomfort { best = found }
    }
  }

  best
}

// The most comfortable first length for this step, if any keeps the locks and the wearers.
fn Constraints.with_step(self, step: Int) -> Placement? {
  claim if result is some(found) { found.step == step and @is_kept_by(found) }

  rise = @last_place * step
  var firsts = Interval { low: max(1, 1 - rise), high: min(longest, longest - rise) }
  for done, lock in @locks {
    invariant every kept in @locks[..done] { firsts.low >= @first_for(kept, step) >= firsts.high }

    exact = @first_for(lock, step)
    firsts = firsts.narrowed_to(Interval { low: exact, high: exact })
  }

  var wanted = @wearers.map(wearer => @first_for(wearer, step))
  spec locked = firsts
  for done, ideal in wanted {
    invariant locked.low <= firsts.low and firsts.high <= locked.high
    invariant every seen in wanted[..done] {
      seen - @allowance.tight <= firsts.low and firsts.high <= seen + @allowance.loose
    }

    firsts =
      firsts.narrowed_to(Interval { low: ideal - @allowance.tight, high: ideal + @allowance.loose })
  }

  if firsts.is_empty() { return none }

  wanted.sort_by_int(ideal => ideal)
  first = wanted[comfort.ideal_rank(wanted.size)].clamp(firsts.low, firsts.high)
  total = @wearers.sum(wearer => {
    discomfort_at(first + wearer.place * step, wearer.figure.at(@measure))
  })

  Placement { first, step, discomfort: total }
}

// The first length at which the size in this place would be exactly the figure's.
fn Constraints.first_for(self, wanted: Seated, step: Int) -> Int {
  wanted.figure.at(@measure) - wanted.place * step
}
