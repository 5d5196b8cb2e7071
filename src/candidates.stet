// Proposes sizes for a place in the chart, and picks the one that fits the most people.
import ./chart { Chart }
import ./contest { Contest, Scored }
import ./crowd { Crowd }
import ./fit { Figure }
import ./people { People }
import ./region { Region }

// A size that may be inserted before entry `at`, and how many more people it would fit.
pub data Addition { at: Int, size: Figure, gain: Int }

// The best size found for any gap. It's none only if no size that keeps the girths in order fits
// any of the `unfitted`.
pub fn best_addition(chart: Chart, unfitted: People, crowd: Crowd) -> Addition? {
  var additions = List<Addition>()
  for at in 0..=chart.entries.size {
    best = best_in(chart.gap(at), unfitted, crowd) else continue
    additions.push(Addition { at, size: best.size, gain: best.fitted })
  }

  additions.max_by(addition => (addition.gain, addition.at))
}

// The first candidates are the bodies themselves, each moved into the gap. Then the winner is
// stretched toward its near misses, for as long as that fits more people.
fn best_in(gap: Region, unfitted: People, crowd: Crowd) -> Scored? {
  first = Contest { proposing: :own_figure, gap, allowed: gap }
  var best = try first.winner(unfitted, crowd)
  while best_stretch(best.size, gap, gap, unfitted, crowd) is some(next)
      and next.fitted > best.fitted {
    best = next
  }

  best
}

// A stretch of `size` within its gap that still fits all of `own`, and fits more people in all. It
// may only overlap a neighbor, but that frees the neighbor to move on.
pub fn widened(size: Figure, gap: Region, own: People, crowd: Crowd) -> Figure? {
  hull = crowd.hull(own)
  mirrored = crowd.allowances.mirrored()
  keeping_own =
    try Region.fitted_by(hull.low, mirrored).overlap(Region.fitted_by(hull.high, mirrored))
  if keeping_own.low == keeping_own.high { return none }

  best = try best_stretch(size, gap, keeping_own, crowd.everybody, crowd)
  if best.fitted > crowd.score(size, crowd.everybody) { best.size } else { none }
}

fn best_stretch(
  size: Figure,
  gap: Region,
  allowed: Region,
  among: People,
  crowd: Crowd,
) -> Scored? {
  Contest { proposing: :stretch_of(size), gap, allowed }.winner(among, crowd)
}
