// Chooses the sizes.
import ./candidates { Addition }
import ./chart { Chart, Entry }
import ./comfort
import ./coverage
import ./fit { Allowances, Figure }

// The people to be fitted, and what counts as fitting them.
pub data Customers { bodies: [Figure], allowances: Allowances }

pub fn Customers.unfitted(self, chart: Chart) -> List<Figure> {
  coverage.unfitted(chart.sizes(), @bodies, @allowances)
}

// The best size found to add while the others stay as they are, if any would fit anybody new.
pub fn one_more(chart: Chart, customers: Customers) -> Addition? {
  candidates.best_addition(chart, customers.unfitted(chart), customers.allowances)
}

// Adds to `start` until it has `budget` sizes, or no further size would fit anybody new.
pub fn choose(start: Chart, budget: Int, customers: Customers) -> Chart {
  require start.entries.size <= budget
  claim result.entries.size <= budget
  claim result.locks() == start.locks()

  var chart = copy start
  while chart.entries.size < budget and one_more(chart, customers) is some(addition) {
    chart.insert(addition.at, addition.size)
    improve(edit chart, customers)
  }

  chart
}

fn improve(edit chart: Chart, customers: Customers) {
  claim chart.entries.size <= old chart.entries.size
  claim chart.locks() == (old chart).locks()

  // Settling can leave a size with nobody of its own, which the next swaps replace or drop.
  loop {
    swap_until_stuck(edit chart, customers)
    settle(edit chart, customers)
    if not has_needless_size(chart, customers) { return }
  }
}

// This ends, since no swap loses anybody, and each one fits more people, saves a size, or else
// makes the sizes overlap more.
fn swap_until_stuck(edit chart: Chart, customers: Customers) {
  claim chart.entries.size <= old chart.entries.size
  claim chart.locks() == (old chart).locks()

  var at = 0, misses = 0
  while misses < chart.entries.size {
    at = (at + 1) % chart.entries.size
    if swap_size(edit chart, at, customers) { misses = 0 } else { misses += 1 }
  }
}

// Replaces a size with a better one, or drops it if nobody needs it. Returns whether it did either.
fn swap_size(edit chart: Chart, at: Int, customers: Customers) -> Bool {
  require 0 <= at < chart.entries.size
  claim chart.entries.size <= old chart.entries.size
  claim chart.locks() == (old chart).locks()

  Entry { size, is_locked } = chart.entries[at]
  if is_locked { return false }

  chart.remove(at)
  unfitted = customers.unfitted(chart)
  own = unfitted.filter(body => customers.allowances.fits(size, body))
  if own.is_empty() { return true }

  rival = candidates.best_addition(chart, unfitted, customers.allowances)
  if rival is some(better) and better.gain > own.size {
    chart.insert(better.at, better.size)
    return true
  }

  wider = candidates.widened(size, chart.gap(at), own, customers.bodies, customers.allowances)
  chart.insert(at, wider else size)
  wider is not none
}

// Moves each unlocked size to where it's most comfortable, without losing any of its wearers.
fn settle(edit chart: Chart, customers: Customers) {
  claim chart.entries.size == old chart.entries.size
  claim chart.locks() == (old chart).locks()

  for at, wearers in coverage.wearers(chart.sizes(), customers.bodies, customers.allowances) {
    if chart.entries[at].is_locked or wearers.is_empty() { continue }

    // The old size and the best one both fit every wearer, and so does whatever lies between them.
    chart.remove(at)
    chart.insert(at, chart.gap(at).closest_to(comfort.best_size(wearers, customers.allowances)))
  }
}

fn has_needless_size(chart: Chart, customers: Customers) -> Bool {
  var is_needed = chart.entries.map(entry => entry.is_locked)
  sizes = chart.sizes()
  for body in customers.bodies {
    first = sizes.find_where(size => customers.allowances.fits(size, body)) else continue
    if not sizes[first + 1..].any(size => customers.allowances.fits(size, body)) {
      is_needed[first] = true
    }
  }

  is_needed.has(false)
}
