// Looks for a run that fits more people, by trying random changes and scoring each with the vector
// code. It accepts small losses at first, to get away from runs that only beat their neighbors.
import parallel
import random { Rng }
import ../crowd { Crowd }
import ../fit { Figure, Length, Measure, discomfort }
import ../region { Region }
import ./intervals { Interval }
import ./runs { Place, Run, Terms, steps_into }
import ./steps { Steps }

// The chains are independent, so each core can take one. Their seeds are fixed, so that the same
// input always gives the same chart.
const chain_count = 4

// A chain makes this many trials, or fewer if there are few bodies to arrange or many sizes to
// score.
const max_trials = 4_000
const max_trials_per_body = 400
const max_sizes_scored = 48_000

table Move | moves_all: Bool | changes_steps: Bool {
  slide    | false           | false  // drops sizes from one end, and adds them at the other
  shift    | true            | false  // moves every size a little
  glide    | true            | false  // moves every size by part of a step
  fetch    | true            | false  // moves every size just enough for one to fit somebody
  tilt     | false           | true   // changes the steps a little
  stretch  | false           | true   // changes the steps in proportion
  aim      | false           | true   // changes the steps just enough for a size to fit somebody
}

// A run as seen from the size that stays put when its steps change. That's the lock, if there is
// one.
type Pivot { size: Figure, place: Place, steps: Steps }

type Scored { run: Run, fitted: Int }

// The best run that was seen. There may be one lock at most.
pub fn improved(start: Run, terms: Terms, crowd: Crowd) -> Run {
  proved require terms.allow(start)
  spec customers = crowd.customers()
  claim terms.allow(result) and runs.fitted(result, customers) >= runs.fitted(start, customers)

  bests = parallel.filled_by(chain_count, chain => {
    var rng = random.new(u64(terms.budget * chain_count + chain))
    annealed(start, terms, crowd, edit rng)
  })

  // The scores only steer the search. A plain count has the last word, so nobody can be lost.
  best = (bests.max_by(found => found.fitted) else never).run
  gain = best.fitted_count(crowd.customers()) - start.fitted_count(crowd.customers())
  if gain > 0 { best } else { start }
}

fn annealed(start: Run, terms: Terms, crowd: Crowd, edit rng: Rng) -> Scored {
  claim if terms.allow(start) { terms.allow(result.run) }

  moves = Move.all.filter(move => {
    (terms.locks.is_empty() or not move.moves_all)
      and (terms.grade.has_open_step() or not move.changes_steps)
  })

  trials =
    min(min(max_trials, max_trials_per_body * crowd.bodies.size), max_sizes_scored / terms.budget)
  var current = Scored { run: start, fitted: score(start, crowd) }, best = current

  // Counts vary by about their square root between runs that are equally well placed.
  first_slack = F64(best.fitted + 1).sqrt() * 0.3
  for trial in 0..trials {
    move = rng.choice(moves) else never
    pivot = moved(pivot_of(current.run, terms, edit rng), move, current.run, terms, crowd, edit rng)
      else continue
    run = filled_out(pivot, terms.budget) else continue
    if not terms.allow(run) { continue }

    fitted = score(run, crowd)
    slack = first_slack * F64(trials - trial) / F64(trials)
    if F64(current.fitted - fitted) > -slack * (1.0 - rng.float()).ln() { continue }

    current = Scored { run, fitted }
    if fitted > best.fitted { best = current }
  }

  best
}

// The sizes that fit somebody are next to each other. So she's counted once if each size's count
// leaves out those whom the size before it fits too.
fn score(run: Run, crowd: Crowd) -> Int {
  var total = 0, before: Region? = none
  for place in 0..run.count {
    fitted = Region.fitted_by(run.size_at(place), crowd.allowances)
    total += crowd.count_inside(fitted, crowd.everybody)
    if before is some(earlier) and fitted.overlap(earlier) is some(both) {
      total -= crowd.count_inside(both, crowd.everybody)
    }

    before = fitted
  }

  total
}

fn pivot_of(run: Run, terms: Terms, edit rng: Rng) -> Pivot {
  place = if terms.locks.first() is some(lock) {
    run.place_of(lock) else panic("the run has every lock")
  } else {
    rng.below(run.count)
  }

  Pivot { size: run.size_at(place), place, steps: run.steps }
}

// The run around the pivot that uses the whole budget, apart from sizes that are out of range.
fn filled_out(pivot: Pivot, budget: Int) -> Run? {
  single = try Run.of(pivot.size, pivot.steps, 1)
  wanted = Interval { low: -pivot.place, high: budget - 1 - pivot.place }
  single.over(wanted.narrowed_to(single.possible_places()))
}

fn moved(pivot: Pivot, move: Move, run: Run, terms: Terms, crowd: Crowd, edit rng: Rng) -> Pivot? {
  Pivot { size, place, steps: step } = pivot
  match move {
    :slide => Pivot { ..pivot, place: rng.below(terms.budget) }
    :shift => {
      change = jitter(crowd, 1, edit rng)
      Pivot { ..pivot, size: try shifted(size, measure => change[Int(measure)]) }
    }
    :glide => {
      part = fraction(edit rng)
      Pivot { ..pivot, size: try shifted(size, measure => part_of(step.at(measure), part)) }
    }
    :fetch => {
      (fitting, target) = somebody(run, terms, crowd, edit rng)
      nearest = fitting.closest_to(try runs.stepped(run.first, step, target))
      Pivot { ..pivot, size: nearest, place: target }
    }
    :tilt => {
      change = jitter(crowd, terms.budget, edit rng)
      tilted = try Steps.filled_by(measure => step.at(measure) + change[Int(measure)])
      Pivot { ..pivot, steps: terms.grade.filled_from(tilted) }
    }
    :stretch => {
      part = fraction(edit rng)
      scaled = try Steps.filled_by(measure => step.at(measure) + part_of(step.at(measure), part))
      Pivot { ..pivot, steps: terms.grade.filled_from(scaled) }
    }
    :aim => {
      (fitting, _) = somebody(run, terms, crowd, edit rng)
      apart = rng.between(1 - terms.budget, terms.budget - 1)
      aimed = try steps_into(fitting, size, apart, terms.grade, near: step)
      Pivot { size, place: place.clamp(-apart, terms.budget - 1 - apart), steps: aimed }
    }
  }
}

// The sizes that would fit a random person, and a place for one: the closest, or else any.
fn somebody(run: Run, terms: Terms, crowd: Crowd, edit rng: Rng) -> (Region, Place) {
  body = rng.choice(crowd.bodies) else panic("a survey has a body")
  place = if rng.below(2) == 0 {
    run.sizes().find_min_by(size => discomfort(size, body)) else never
  } else {
    rng.below(terms.budget)
  }

  (Region.fitted_by(body, crowd.allowances.mirrored()), place)
}

fn shifted(size: Figure, change_at: fn(Measure) -> Int) -> Figure? {
  Figure(
    try Length.of(size.bust + change_at(:bust)),
    try Length.of(size.waist + change_at(:waist)),
    try Length.of(size.hip + change_at(:hip)),
    try Length.of(size.back + change_at(:back)),
  )
}

// A change to some of the measures, which stays within their allowances if it's made `times` over.
fn jitter(crowd: Crowd, times: Int, edit rng: Rng) -> List<Int> {
  divisor = times * 2.pow(rng.between(1, 5))
  Measure.all.map(measure => {
    allowance = crowd.allowances.at(measure)
    most = 1 + (allowance.tight + allowance.loose) / divisor
    if rng.below(2) == 0 { 0 } else { rng.between(-most, most) }
  })
}

// Up to a half either way, and usually much less.
fn fraction(edit rng: Rng) -> F64 { (rng.float() - 0.5) / F64(2.pow(rng.below(4))) }

fn part_of(step: Int, part: F64) -> Int { (F64(step) * part).round().to_int() else never }
