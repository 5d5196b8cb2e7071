// The best size when its lengths are free, as the first is, and the second if a step is open.
import ../candidates
import ../fit { Customers, Figure }
import ../grouping
import ../region { Region }

// The search for a better size gives up after looking at this many bodies, in about 0.1 s.
const max_effort = 10_000_000

// It's the very best in the gap unless the search gave up. It's none only if none fits anybody.
pub fn best_within_effort(gap: Region, customers: Customers) -> Figure? {
  proved require not gap.is_empty()
  claim if result is some(size) {
    gap.holds(size) and customers.bodies.any(body => customers.allowances.fits(size, body))
  }

  guess = try candidates.good_size_for(gap, customers)
  to_beat = customers.bodies.count(body => customers.allowances.fits(guess, body))
  grouping.better_within_effort(gap, customers, to_beat, max_effort)?.size else guess
}
