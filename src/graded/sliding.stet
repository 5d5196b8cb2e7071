// Slides a run along its own steps, and lengthens or trims it, to where it fits the most people.
import ../fit { Figure, longest }
import ../search { Customers }
import ./intervals { Interval }
import ./runs { Count, Place, Run, Terms }

// Of the runs on these steps that stay within a budget's length of this one, the one that fits the
// most people, then has the fewest sizes, and then starts closest to the `preferred` place.
pub fn best_run(run: Run, terms: Terms, customers: Customers, preferred: Place = 0) -> Run {
  proved require terms.allow(run)
  claim terms.allow(result)

  most = min(terms.budget, longest)
  within = run.possible_places().narrowed_to(Interval { low: -most, high: run.count + most })
  fitting = customers.bodies
    .map(body => run.places_fitting(body, customers.allowances))
    .filter(places => not places.is_empty())
  window = best_window(fitting, within, locked_places(run, terms.locks), most, preferred)
  best = run.over(window)
  proof runs.places_shift(best.first, run.first, run.steps, window.low)
  prove every lock in terms.locks { best.has(lock) } by {
    if run.place_of(lock) is some(place) { runs.has_size_at(best, lock, place - window.low) }
  }

  best
}

// The places from the first lock to the last.
fn locked_places(run: Run, locks: [Figure]) -> Interval {
  claim every lock in locks { run.place_of(lock) is some(place) and result.holds(place) }

  var found = intervals.nothing
  for lock in locks {
    place = run.place_of(lock) else panic("the run has every lock")
    found = Interval { low: min(found.low, place), high: max(found.high, place) }
  }

  found
}

spec fn is_window(window: Interval, within: Interval, kept: Interval, most: Int) -> Bool {
  within.low <= window.low <= window.high <= within.high
    and window.high - window.low < most
    and window.low <= kept.low
    and kept.high <= window.high
}

// The window of at most `most` places that includes `kept`, and meets the most of the intervals. A
// window meets those that begin by its end, apart from those that end before its start.
fn best_window(
  fitting: [Interval],
  within: Interval,
  kept: Interval,
  most: Count,
  preferred: Place,
) -> Interval {
  claim is_window(result, within, kept, most)

  var lows = fitting.map(places => places.low), highs = fitting.map(places => places.high)
  lows.sort_by_int(place => place)
  highs.sort_by_int(place => place)

  var best: Interval? = none, lead = (0, 0, 0)
  for low in within.low..min(within.high, kept.low) + 1 {
    farthest = min(low + most - 1, within.high)
    if farthest < kept.high { continue }

    begun = lows.partition_point(place => place <= farthest)
    ended = highs.partition_point(place => place < low)
    shortest = max(low, kept.high)
    high = if begun > 0 { max(shortest, lows[begun - 1]) } else { shortest }
    merit = (begun - ended, low - high, -(low - preferred).abs())
    if best is none or merit > lead {
      best = Interval { low, high }
      lead = merit
    }
  }

  best else panic("the run's own places are a window")
}
