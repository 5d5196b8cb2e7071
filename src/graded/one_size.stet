// The best size when its lengths are free, as the first is, and the second if a step is open.
import ../candidates
import ../comfort
import ../crowd
import ../fit { Allowances, Figure, Measure }
import ../region { Region }

// The search for a better size gives up after looking at this many bodies, in about 0.1 s.
const max_effort = 10_000_000

// It's the very best in the gap unless the search gave up. It's none only if none fits anybody.
pub fn best_in(gap: Region, bodies: [Figure], allowances: Allowances) -> Figure? {
  proved require not gap.is_empty()
  claim if result is some(size) {
    gap.holds(size) and bodies.any(body => allowances.fits(size, body))
  }

  guess = try candidates.best_single(gap, bodies, allowances)
  to_beat = bodies.count(body => allowances.fits(guess, body))
  reach = gap.reach(allowances)
  group =
    largest_group(bodies.filter(body => reach.holds(body)), to_beat, allowances) else return guess

  // Each of them is in reach of the gap, so moving their size into it loses none of them.
  size = gap.closest_to(comfort.best_size(group, allowances))
  if not allowances.fits(size, group[0]) { panic("one size fits the whole group") }
  size
}

// The most bodies that one size fits, if that's more than `to_beat`. Where a group is too widely
// spread, its best size is either above the middle or not, and each side rules out some of it.
fn largest_group(take bodies: List<Figure>, to_beat: Int, allowances: Allowances) -> List<Figure>? {
  claim if result is some(found) { found.size > 0 and found.all(body => (old bodies).has(body)) }

  var best: List<Figure>? = none, groups = [bodies].list(), effort = 0
  while effort < max_effort and groups.pop() is some(group) {
    decreases max_effort - effort

    effort += 1
    if group.size <= (best?.size else to_beat) or group.is_empty() { continue }

    effort += group.size
    (measure, cut) = widest_conflict(group, allowances) else {
      best = group
      continue
    }

    allowed = allowances.at(measure)
    var smaller = group.filter(body => body.at(measure) - allowed.tight <= cut)
    var larger = group.filter(body => body.at(measure) + allowed.loose > cut)
    if smaller.size > larger.size { swap(edit smaller, edit larger) }
    groups.push(smaller)
    groups.push(larger)
  }

  best
}

// The measure at which the group is furthest from fitting one size, and a length in the middle.
fn widest_conflict(group: [Figure], allowances: Allowances) -> (Measure, Int)? {
  hull = crowd.extent_of(group)
  measure = Measure.all.max_by(measure => {
    allowed = allowances.at(measure)
    F64(hull.width(measure) + 1) / F64(allowed.tight + allowed.loose + 1)
  }) else never

  least = hull.high.at(measure) - allowances.at(measure).tight
  most = hull.low.at(measure) + allowances.at(measure).loose
  if least <= most { none } else { (measure, most + (least - 1 - most) / 2) }
}
