part of sliding

proof fn met_is_difference(fitting: [Interval], lows: [Int], highs: [Int], low: Int, high: Int) {
  require low <= high, every places in fitting { not places.is_empty() }
  require is_permutation(lows, fitting.map(places => places.low))
  require is_permutation(highs, fitting.map(places => places.high))
  claim met_count(fitting, low, high)
    == lows.count(place => place <= high) - highs.count(place => place <= low - 1)
}

// A window that ends before `farthest` loses somebody just if it leaves out the last to begin.
proof fn last_begun_decides(lows: [Int], begun: Int, end: Int, farthest: Int) {
  require end <= farthest, 0 <= begun <= lows.size
  require every at, place in lows { (at < begun) == (place <= farthest) }
  require every at in 0..begun { lows[at] <= lows[begun - 1] }
  claim if begun > 0 and end < lows[begun - 1] {
    lows.count(place => place <= end) < lows.count(place => place <= farthest)
  } else {
    lows.count(place => place <= end) == lows.count(place => place <= farthest)
  }
}

spec fn are_places_of(fitting: [Interval], run: Run, customers: Customers) -> Bool {
  fitting == customers.bodies
    .map(body => run.places_fitting(body, customers.allowances))
    .filter(places => not places.is_empty())
}

// A window meets the intervals of just those whom its run fits.
proof fn met_are_fitted(
  run: Run,
  other: Run,
  offset: Int,
  fitting: [Interval],
  customers: Customers,
) {
  require other.steps == run.steps, runs.is_stepped(other.first, run.first, run.steps, offset)
  require are_places_of(fitting, run, customers)
  claim fitted(other, customers) == met_count(fitting, offset, offset + other.count - 1)

  prove every body in customers.bodies {
    places = run.places_fitting(body, customers.allowances)
    other.fits(body, customers.allowances)
      == (not places.is_empty()
        and places.low <= offset + other.count - 1
        and offset <= places.high)
  } by {
    runs.fits_over(run, other, offset, body, customers.allowances)
  }
}

spec fn is_met_alone(place: Int, window: Interval, fitting: [Interval]) -> Bool {
  fitting.any(places => max(places.low, window.low) == place == min(places.high, window.high))
}

// Otherwise a window without that end would meet as many, and be narrower.
proof fn ends_are_met_alone(
  window: Interval,
  fitting: [Interval],
  within: Interval,
  kept: Interval,
  most: Int,
) {
  require is_best(window, fitting, within, kept, most)
  require -longest <= within.low,
    within.high <= longest,
    every places in fitting { not places.is_empty() }
  require not kept.is_empty()
    or (kept == intervals.nothing and met_count(fitting, window.low, window.high) > 0)
  claim (not kept.is_empty() and window.low == kept.low)
    or is_met_alone(window.low, window, fitting)
  claim (not kept.is_empty() and window.high == kept.high)
    or is_met_alone(window.high, window, fitting)

  if window.low < window.high and window.low < kept.low {
    prove is_as_good(window, Interval { low: window.low + 1, high: window.high }, fitting)
  }

  if window.low < window.high and window.high > kept.high {
    prove is_as_good(window, Interval { low: window.low, high: window.high - 1 }, fitting)
  }
}

proof fn met_alone_is_needed(
  run: Run,
  best: Run,
  window: Interval,
  place: Int,
  fitting: [Interval],
  locks: [Figure],
  customers: Customers,
) {
  require is_over(best, run, window), are_places_of(fitting, run, customers)
  require locks.any(lock => run.place_of(lock) == place) or is_met_alone(place, window, fitting)
  claim best.needs(place - window.low, locks, customers)

  prove every body in customers.bodies {
    places = run.places_fitting(body, customers.allowances)
    if max(places.low, window.low) == place == min(places.high, window.high) {
      best.fits_only_at(place - window.low, body, customers.allowances)
    }
  } by {
    runs.fits_over(run, best, window.low, body, customers.allowances)
  }
}

spec fn is_over(other: Run, run: Run, window: Interval) -> Bool {
  other.steps == run.steps
    and other.count == window.high - window.low + 1
    and runs.is_stepped(other.first, run.first, run.steps, window.low)
}

// A window that holds a lock can't be continued out of `within`, so a longer one would have won.
proof fn best_is_full(
  run: Run,
  best: Run,
  window: Interval,
  fitting: [Interval],
  within: Interval,
  kept: Interval,
  budget: Int,
  customers: Customers,
) {
  spec most = min(budget, longest)

  require is_over(best, run, window), are_places_of(fitting, run, customers)
  require is_best(window, fitting, within, kept, most), 0 <= kept.low <= kept.high < run.count
  require within
    == run.possible_places().narrowed_to(Interval { low: -most, high: run.count + most })

  claim best.is_full(budget, customers)

  prove every body in customers.bodies {
    every place in best.count - budget..budget {
      if best.fits_at(place, body, customers.allowances) { best.fits(body, customers.allowances) }
    }
  } by {
    if best.fits_at(place, body, customers.allowances)
        and not best.fits(body, customers.allowances) {
      runs.fits_over(run, best, window.low, body, customers.allowances)
      spec reached = place + window.low
      spec places = run.places_fitting(body, customers.allowances)
      prove places.holds(reached) and fitting.has(places)
      prove run.possible_places().holds(reached)
      spec wider = Interval { low: min(window.low, reached), high: max(window.high, reached) }
      runs.possible_places_are_few(run, wider.low, wider.high)
      prove is_window(wider, within, kept, most)
      prove is_as_good(window, wider, fitting)
    }
  }
}
