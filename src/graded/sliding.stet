// Slides a run along its own steps, and lengthens or trims it, to where it fits the most people.
import ../fit { Customers, Figure, longest }
import ./intervals { Interval }
import ./runs { Count, Place, Run, Terms, fitted }

part proofs/sliding

// Of the runs on these steps that stay within a budget's length of this one, the one that fits the
// most people, then has the fewest sizes, and then starts closest to the `preferred` place.
pub fn best_run(run: Run, terms: Terms, customers: Customers, preferred: Place = 0) -> Run {
  proved require terms.allow(run)
  claim terms.allow(result)
  claim fitted(result, customers) >= fitted(run, customers)
  claim if not terms.locks.is_empty() or fitted(run, customers) > 0 {
    result.needs_ends(terms.locks, customers)
  }

  claim if not terms.locks.is_empty() { result.is_full(terms.budget, customers) }

  most = min(terms.budget, longest)
  within = run.possible_places().narrowed_to(Interval { low: -most, high: run.count + most })
  fitting = customers.bodies
    .map(body => run.places_fitting(body, customers.allowances))
    .filter(places => not places.is_empty())
  kept = locked_places(run, terms.locks)
  window = best_window(fitting, within, kept, most, preferred)
  best = run.over(window)
  proof runs.places_shift(best.first, run.first, run.steps, window.low)
  proof met_are_fitted(run, run, 0, fitting, customers)
  prove within.holds(0) and within.holds(run.count - 1)
  proof if not terms.locks.is_empty() or fitted(run, customers) > 0 {
    ends_are_met_alone(window, fitting, within, kept, most)
    met_alone_is_needed(run, best, window, window.low, fitting, terms.locks, customers)
    met_alone_is_needed(run, best, window, window.high, fitting, terms.locks, customers)
  }

  proof if not terms.locks.is_empty() {
    best_is_full(run, best, window, fitting, within, kept, terms.budget, customers)
  }

  best
}

// The places from the first lock to the last.
fn locked_places(run: Run, locks: [Figure]) -> Interval {
  claim every lock in locks { run.place_of(lock) is some(place) and result.holds(place) }
  claim if locks.is_empty() {
    result == intervals.nothing
  } else {
    0 <= result.low <= result.high < run.count
      and locks.any(lock => run.place_of(lock) == result.low)
      and locks.any(lock => run.place_of(lock) == result.high)
  }

  var found = intervals.nothing
  for lock in locks {
    place = run.place_of(lock) else panic("the run has every lock")
    found = Interval { low: min(found.low, place), high: max(found.high, place) }
  }

  found
}

spec fn is_window(window: Interval, within: Interval, kept: Interval, most: Int) -> Bool {
  within.low <= window.low <= window.high <= within.high
    and window.high - window.low < most
    and window.low <= kept.low
    and kept.high <= window.high
}

spec fn met_count(fitting: [Interval], low: Int, high: Int) -> Int {
  fitting.count(places => places.low <= high and low <= places.high)
}

// The window meets more of the intervals than the other, or as many and is no wider.
spec fn is_as_good(window: Interval, other: Interval, fitting: [Interval]) -> Bool {
  (met, rival) =
    (met_count(fitting, window.low, window.high), met_count(fitting, other.low, other.high))
  met > rival or (met == rival and window.high - window.low <= other.high - other.low)
}

spec fn is_best(
  window: Interval,
  fitting: [Interval],
  within: Interval,
  kept: Interval,
  most: Int,
) -> Bool {
  is_window(window, within, kept, most) and every other: Interval {
    if is_window(other, within, kept, most) { is_as_good(window, other, fitting) }
  }
}

// The window of at most `most` places that includes `kept`, and meets the most of the intervals. A
// window meets those that begin by its end, apart from those that end before its start.
fn best_window(
  fitting: [Interval],
  within: Interval,
  kept: Interval,
  most: Count,
  preferred: Place,
) -> Interval {
  proved require every places in fitting { not places.is_empty() }
  claim is_best(result, fitting, within, kept, most)

  var lows = fitting.map(places => places.low), highs = fitting.map(places => places.high)
  lows.sort_by_int(place => place)
  highs.sort_by_int(place => place)

  var best: Interval? = none, lead = (0, 0, 0)
  for low in within.low..min(within.high, kept.low) + 1 {
    invariant if best is some(leader) {
      is_window(leader, within, kept, most)
        and lead.0 == met_count(fitting, leader.low, leader.high)
        and lead.1 == leader.low - leader.high
    }

    invariant every other: Interval {
      if is_window(other, within, kept, most) and other.low < low {
        best is some(leader) and is_as_good(leader, other, fitting)
      }
    }

    (nearest, farthest) = (max(low, kept.high), min(low + most - 1, within.high))
    if farthest < nearest { continue }

    begun = count_up_to(lows, farthest)
    high = if begun > 0 { max(nearest, lows[begun - 1]) } else { nearest }
    merit = (begun - count_up_to(highs, low - 1), low - high, -(low - preferred).abs())
    prove every end in nearest..farthest + 1 {
      if end < high {
        met_count(fitting, low, end) < merit.0
      } else {
        met_count(fitting, low, end) == merit.0
      }
    } by {
      met_is_difference(fitting, lows, highs, low, end)
      last_begun_decides(lows, begun, end, farthest)
    }

    if best is none or merit > lead {
      best = Interval { low, high }
      lead = merit
    }
  }

  best else panic("the run's own places are a window")
}

fn count_up_to(sorted: [Int], limit: Int) -> Size {
  proved require sorted.is_sorted()
  claim result <= sorted.size and every at, place in sorted { (at < result) == (place <= limit) }
  claim result == sorted.count(place => place <= limit)

  sorted.partition_point(place => place <= limit)
}
