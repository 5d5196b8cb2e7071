// Proposes sizes for a place in the chart, and picks the one that fits the most people.
import parallel
import random
import ./chart { Chart }
import ./crowd { Crowd }
import ./fit { Allowance, Allowances, Figure, Length }
import ./people { People }
import ./region { Region }

// Among more candidates than this, most are near copies of others, so a sample does as well and
// keeps the time in proportion to the number of bodies. Bodies are never sampled.
const max_candidates = 4096

// A size that may be inserted before entry `at`, and how many more people it would fit.
pub data Addition { at: Int, size: Figure, gain: Int }

type Scored { size: Figure, fitted: Int }

// The best size found for any gap. It's none only if no size that keeps the girths in order fits
// any of the `unfitted`.
pub fn best_addition(chart: Chart, unfitted: People, crowd: Crowd) -> Addition? {
  var additions = List<Addition>()
  for at in 0..=chart.entries.size {
    best = best_in(chart.gap(at), unfitted, crowd) else continue
    additions.push(Addition { at, size: best.size, gain: best.fitted })
  }

  additions.max_by(addition => (addition.gain, addition.at))
}

// The first candidates are the bodies themselves, each moved into the gap. Then the winner is
// stretched toward its near misses, for as long as that fits more people.
fn best_in(gap: Region, unfitted: People, crowd: Crowd) -> Scored? {
  in_reach = in_reach_of(gap, crowd.bodies_of(unfitted), crowd.allowances)
  var best = try best_of(thinned(in_reach.map(body => gap.closest_to(body))), unfitted, crowd)
  while best_of(stretches(best.size, in_reach, crowd.allowances), unfitted, crowd) is some(next)
      and next.fitted > best.fitted {
    best = next
  }

  best
}

// A stretch of `size` within its gap that still fits all of `own`, and fits more people in all. It
// may only overlap a neighbor, but that frees the neighbor to move on.
pub fn widened(size: Figure, gap: Region, own: People, crowd: Crowd) -> Figure? {
  in_reach = in_reach_of(gap, crowd.bodies, crowd.allowances)
  own_count = own.count()
  keeping_own = stretches(size, in_reach, crowd.allowances)
    .filter(stretched => crowd.score(stretched, own) == own_count)
  best = try best_of(keeping_own, crowd.everybody, crowd)
  if best.fitted > crowd.score(size, crowd.everybody) { best.size } else { none }
}

// The bodies that some size in the gap would fit.
fn in_reach_of(gap: Region, bodies: [Figure], allowances: Allowances) -> List<Figure> {
  bodies.filter(body => allowances.fits(gap.closest_to(body), body))
}

// A tie goes to the roomier size, since looseness is the lesser fault.
fn best_of(sizes: [Figure], among: People, crowd: Crowd) -> Scored? {
  scores = parallel.map(sizes, size => crowd.score(size, among))
  var best: Scored? = none
  for i, size in sizes {
    if best is some(leader) and (scores[i], room(size)) <= (leader.fitted, room(leader.size)) {
      continue
    }

    best = Scored { size, fitted: scores[i] }
  }

  best
}

fn room(size: Figure) -> Int { Int(size.bust) + size.waist + size.hip + size.back }

// For each body that `size` misses, the least change that takes it in. If `size` is in a gap that
// the bodies are in reach of, so are the results. A change too large to keep anybody is left out.
fn stretches(size: Figure, bodies: [Figure], allowances: Allowances) -> List<Figure> {
  thinned(bodies.filter_map(body => {
    stretched = Figure(
      try stretch(size.bust, body.bust, allowances.bust),
      try stretch(size.waist, body.waist, allowances.waist),
      try stretch(size.hip, body.hip, allowances.hip),
      try stretch(size.back, body.back, allowances.back),
    )

    if stretched == size { none } else { stretched }
  }))
}

// The seed is fixed, so that the same input always gives the same chart.
fn thinned(take sizes: List<Figure>) -> List<Figure> {
  if sizes.size <= max_candidates { return sizes }
  var rng = random.new(0)
  rng.sample(sizes, max_candidates)
}

fn stretch(size: Length, body: Length, allowance: Allowance) -> Length? {
  stretched = size.clamp(body - allowance.tight, body + allowance.loose)
  if (stretched - size).abs() > allowance.tight + allowance.loose { none } else { stretched }
}
