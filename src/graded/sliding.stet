// Slides a run along its own steps, and lengthens or trims it, to where it fits the most people.
import ../fit { Figure, longest }
import ../search { Customers }
import ./intervals { Interval }
import ./runs { Count, Place, Run, Terms, fitted }

// Of the runs on these steps that stay within a budget's length of this one, the one that fits the
// most people, then has the fewest sizes, and then starts closest to the `preferred` place.
pub fn best_run(run: Run, terms: Terms, customers: Customers, preferred: Place = 0) -> Run {
  proved require terms.allow(run)
  claim terms.allow(result)
  claim fitted(result, customers) >= fitted(run, customers)
  claim if not terms.locks.is_empty() or fitted(run, customers) > 0 {
    result.needs_ends(terms.locks, customers)
  }

  claim if not terms.locks.is_empty() { result.is_full(terms.budget, customers) }

  most = min(terms.budget, longest)
  within = run.possible_places().narrowed_to(Interval { low: -most, high: run.count + most })
  fitting = customers.bodies
    .map(body => run.places_fitting(body, customers.allowances))
    .filter(places => not places.is_empty())
  kept = locked_places(run, terms.locks)
  window = best_window(fitting, within, kept, most, preferred)
  best = run.over(window)
  proof runs.places_shift(best.first, run.first, run.steps, window.low)
  proof met_are_fitted(run, run, 0, fitting, customers)
  prove within.holds(0) and within.holds(run.count - 1)
  proof if not terms.locks.is_empty() or fitted(run, customers) > 0 {
    ends_are_met_alone(window, fitting, within, kept, most)
    met_alone_is_needed(run, best, window, window.low, fitting, terms.locks, customers)
    met_alone_is_needed(run, best, window, window.high, fitting, terms.locks, customers)
  }

  proof if not terms.locks.is_empty() {
    best_is_full(run, best, window, fitting, within, kept, terms.budget, customers)
  }

  best
}

// The places from the first lock to the last.
fn locked_places(run: Run, locks: [Figure]) -> Interval {
  claim every lock in locks { run.place_of(lock) is some(place) and result.holds(place) }
  claim if locks.is_empty() {
    result == intervals.nothing
  } else {
    0 <= result.low <= result.high < run.count
      and locks.any(lock => run.place_of(lock) == result.low)
      and locks.any(lock => run.place_of(lock) == result.high)
  }

  var found = intervals.nothing
  for lock in locks {
    place = run.place_of(lock) else panic("the run has every lock")
    found = Interval { low: min(found.low, place), high: max(found.high, place) }
  }

  found
}

spec fn is_window(window: Interval, within: Interval, kept: Interval, most: Int) -> Bool {
  within.low <= window.low <= window.high <= within.high
    and window.high - window.low < most
    and window.low <= kept.low
    and kept.high <= window.high
}

spec fn met_count(fitting: [Interval], low: Int, high: Int) -> Int {
  fitting.count(places => places.low <= high and low <= places.high)
}

// The window meets more of the intervals than the other, or as many and is no wider.
spec fn is_as_good(window: Interval, other: Interval, fitting: [Interval]) -> Bool {
  (met, rival) =
    (met_count(fitting, window.low, window.high), met_count(fitting, other.low, other.high))
  met > rival or (met == rival and window.high - window.low <= other.high - other.low)
}

spec fn is_best(
  window: Interval,
  fitting: [Interval],
  within: Interval,
  kept: Interval,
  most: Int,
) -> Bool {
  is_window(window, within, kept, most) and every other: Interval {
    if is_window(other, within, kept, most) { is_as_good(window, other, fitting) }
  }
}

// The window of at most `most` places that includes `kept`, and meets the most of the intervals. A
// window meets those that begin by its end, apart from those that end before its start.
fn best_window(
  fitting: [Interval],
  within: Interval,
  kept: Interval,
  most: Count,
  preferred: Place,
) -> Interval {
  proved require every places in fitting { not places.is_empty() }
  claim is_best(result, fitting, within, kept, most)

  var lows = fitting.map(places => places.low), highs = fitting.map(places => places.high)
  lows.sort_by_int(place => place)
  highs.sort_by_int(place => place)

  var best: Interval? = none, lead = (0, 0, 0)
  for low in within.low..min(within.high, kept.low) + 1 {
    invariant if best is some(leader) {
      is_window(leader, within, kept, most)
        and lead.0 == met_count(fitting, leader.low, leader.high)
        and lead.1 == leader.low - leader.high
    }

    invariant every other: Interval {
      if is_window(other, within, kept, most) and other.low < low {
        best is some(leader) and is_as_good(leader, other, fitting)
      }
    }

    (nearest, farthest) = (max(low, kept.high), min(low + most - 1, within.high))
    if farthest < nearest { continue }

    begun = count_up_to(lows, farthest)
    high = if begun > 0 { max(nearest, lows[begun - 1]) } else { nearest }
    merit = (begun - count_up_to(highs, low - 1), low - high, -(low - preferred).abs())
    prove every end in nearest..farthest + 1 {
      if end < high {
        met_count(fitting, low, end) < merit.0
      } else {
        met_count(fitting, low, end) == merit.0
      }
    } by {
      met_is_difference(fitting, lows, highs, low, end)
      last_begun_decides(lows, begun, end, farthest)
    }

    if best is none or merit > lead {
      best = Interval { low, high }
      lead = merit
    }
  }

  best else panic("the run's own places are a window")
}

fn count_up_to(sorted: [Int], limit: Int) -> Size {
  proved require sorted.is_sorted()
  claim result <= sorted.size and every at, place in sorted { (at < result) == (place <= limit) }
  claim result == sorted.count(place => place <= limit)

  sorted.partition_point(place => place <= limit)
}

proof fn met_is_difference(fitting: [Interval], lows: [Int], highs: [Int], low: Int, high: Int) {
  require low <= high, every places in fitting { not places.is_empty() }
  require is_permutation(lows, fitting.map(places => places.low))
  require is_permutation(highs, fitting.map(places => places.high))
  claim met_count(fitting, low, high)
    == lows.count(place => place <= high) - highs.count(place => place <= low - 1)
}

// A window that ends before `farthest` loses somebody just if it leaves out the last to begin.
proof fn last_begun_decides(lows: [Int], begun: Int, end: Int, farthest: Int) {
  require end <= farthest, 0 <= begun <= lows.size
  require every at, place in lows { (at < begun) == (place <= farthest) }
  require every at in 0..begun { lows[at] <= lows[begun - 1] }
  claim if begun > 0 and end < lows[begun - 1] {
    lows.count(place => place <= end) < lows.count(place => place <= farthest)
  } else {
    lows.count(place => place <= end) == lows.count(place => place <= farthest)
  }
}

spec fn are_places_of(fitting: [Interval], run: Run, customers: Customers) -> Bool {
  fitting == customers.bodies
    .map(body => run.places_fitting(body, customers.allowances))
    .filter(places => not places.is_empty())
}

// A window meets the intervals of just those whom its run fits.
proof fn met_are_fitted(
  run: Run,
  other: Run,
  offset: Int,
  fitting: [Interval],
  customers: Customers,
) {
  require other.steps == run.steps, runs.is_stepped(other.first, run.first, run.steps, offset)
  require are_places_of(fitting, run, customers)
  claim fitted(other, customers) == met_count(fitting, offset, offset + other.count - 1)

  prove every body in customers.bodies {
    places = run.places_fitting(body, customers.allowances)
    other.fits(body, customers.allowances)
      == (not places.is_empty()
        and places.low <= offset + other.count - 1
        and offset <= places.high)
  } by {
    runs.fits_over(run, other, offset, body, customers.allowances)
  }
}

spec fn is_met_alone(place: Int, window: Interval, fitting: [Interval]) -> Bool {
  fitting.any(places => max(places.low, window.low) == place == min(places.high, window.high))
}

// Otherwise a window without that end would meet as many, and be narrower.
proof fn ends_are_met_alone(
  window: Interval,
  fitting: [Interval],
  within: Interval,
  kept: Interval,
  most: Int,
) {
  require is_best(window, fitting, within, kept, most)
  require -longest <= within.low,
    within.high <= longest,
    every places in fitting { not places.is_empty() }
  require not kept.is_empty()
    or (kept == intervals.nothing and met_count(fitting, window.low, window.high) > 0)
  claim (not kept.is_empty() and window.low == kept.low)
    or is_met_alone(window.low, window, fitting)
  claim (not kept.is_empty() and window.high == kept.high)
    or is_met_alone(window.high, window, fitting)

  if window.low < window.high and window.low < kept.low {
    prove is_as_good(window, Interval { low: window.low + 1, high: window.high }, fitting)
  }

  if window.low < window.high and window.high > kept.high {
    prove is_as_good(window, Interval { low: window.low, high: window.high - 1 }, fitting)
  }
}

proof fn met_alone_is_needed(
  run: Run,
  best: Run,
  window: Interval,
  place: Int,
  fitting: [Interval],
  locks: [Figure],
  customers: Customers,
) {
  require is_over(best, run, window), are_places_of(fitting, run, customers)
  require locks.any(lock => run.place_of(lock) == place) or is_met_alone(place, window, fitting)
  claim best.needs(place - window.low, locks, customers)

  prove every body in customers.bodies {
    places = run.places_fitting(body, customers.allowances)
    if max(places.low, window.low) == place == min(places.high, window.high) {
      best.fits_only_at(place - window.low, body, customers.allowances)
    }
  } by {
    runs.fits_over(run, best, window.low, body, customers.allowances)
  }
}

spec fn is_over(other: Run, run: Run, window: Interval) -> Bool {
  other.steps == run.steps
    and other.count == window.high - window.low + 1
    and runs.is_stepped(other.first, run.first, run.steps, window.low)
}

// A window that holds a lock can't be continued out of `within`, so a longer one would have won.
proof fn best_is_full(
  run: Run,
  best: Run,
  window: Interval,
  fitting: [Interval],
  within: Interval,
  kept: Interval,
  budget: Int,
  customers: Customers,
) {
  spec most = min(budget, longest)

  require is_over(best, run, window), are_places_of(fitting, run, customers)
  require is_best(window, fitting, within, kept, most), 0 <= kept.low <= kept.high < run.count
  require within
    == run.possible_places().narrowed_to(Interval { low: -most, high: run.count + most })

  claim best.is_full(budget, customers)

  prove every body in customers.bodies {
    every place in best.count - budget..budget {
      if best.fits_at(place, body, customers.allowances) { best.fits(body, customers.allowances) }
    }
  } by {
    if best.fits_at(place, body, customers.allowances)
        and not best.fits(body, customers.allowances) {
      runs.fits_over(run, best, window.low, body, customers.allowances)
      spec reached = place + window.low
      spec places = run.places_fitting(body, customers.allowances)
      prove places.holds(reached) and fitting.has(places)
      prove run.possible_places().holds(reached)
      spec wider = Interval { low: min(window.low, reached), high: max(window.high, reached) }
      runs.possible_places_are_few(run, wider.low, wider.high)
      prove is_window(wider, within, kept, most)
      prove is_as_good(window, wider, fitting)
    }
  }
}
