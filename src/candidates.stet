// Proposes sizes for a place in the chart, and picks the one that fits the most people.
import ./chart { Chart }
import ./contest { Contest, Heats, Scored }
import ./crowd { Crowd }
import ./fit { Figure, Measure }
import ./people { People }
import ./region { Region }

// A size that may be inserted before entry `at`, and how many more people it would fit.
pub data Addition { at: Int, size: Figure, gain: Int }

// A gap's search depends only on the gap, and on the sizes that fit bodies within its reach.
type Situation { gap: Region, nearby: List<Figure> }

type Finding = best(Scored?) | fits_at_most(Int)

// What earlier searches found, since a swap leaves most gaps as they were. Use it with just one
// crowd.
pub type Findings { known: Map<Situation, Finding> }

// A search of a gap costs about as much as this many counts.
const max_counts_to_rule_out = 100

pub fn Findings.new() -> Findings { Findings { known: Map() } }

// The best size found for any gap, if it gains more than a size that was just `removed`. Without
// one, it's none only if no size that keeps the girths in order fits any of the chart's `unfitted`.
pub fn Findings.best_addition(
  edit self,
  chart: Chart,
  removed: Addition?,
  unfitted: People,
  crowd: Crowd,
) -> Addition? {
  sizes = chart.sizes()
  var leader: Addition? = none

  // A tie goes to the later gap.
  for at in reverse 0..=sizes.size {
    gap = chart.gap(at)
    rivals = gap.reach(crowd.allowances).reach(crowd.allowances.mirrored())
    situation = Situation { gap, nearby: sizes.filter(size => rivals.holds(size)) }
    lead = leader?.gain else removed?.gain else 0

    // The gap that a size was removed from is too close a contender to be ruled out cheaply.
    to_beat = if removed?.at == at { 0 } else { lead }
    if @contender(situation, to_beat, unfitted, crowd) is some(best) and best.fitted > lead {
      leader = Addition { at, size: best.size, gain: best.fitted }
    }
  }

  leader
}

// The gap's best size. It may be none if that wouldn't fit more than `to_beat`.
fn Findings.contender(
  edit self,
  situation: Situation,
  to_beat: Int,
  unfitted: People,
  crowd: Crowd,
) -> Scored? {
  match @known.get(situation) {
    some(:best(earlier)) => return earlier
    some(:fits_at_most(most)) if most <= to_beat => return none
    else => {}
  }

  if to_beat > 0 and not may_beat(situation.gap, to_beat, unfitted, crowd) {
    @known[situation] = :fits_at_most(to_beat)
    return none
  }

  best = best_in(situation.gap, unfitted, crowd)
  @known[situation] = :best(best)
  best
}

// If this is false, no size in the gap fits more than `to_beat`. No size fits more people than its
// part of the gap reaches, so parts are halved until each reaches too few.
fn may_beat(gap: Region, to_beat: Int, unfitted: People, crowd: Crowd) -> Bool {
  // A size that's beyond every body loses nobody by moving toward them.
  var parts: List<Region> = [
    Region { low: gap.closest_to(crowd.extent.low), high: gap.closest_to(crowd.extent.high) },
  ]
  for _ in 0..max_counts_to_rule_out {
    piece = parts.pop() else return false
    reach = piece.reach(crowd.allowances)
    if crowd.count_inside(reach, unfitted) <= to_beat { continue }
    if piece.low == piece.high { return true }

    widest = Measure.all.max_by(
      measure => F64(piece.width(measure)) / F64(reach.width(measure) + 1)
    ) else never
    parts.extend(piece.halves(widest))
  }

  true
}

// The first candidates are the bodies themselves, each moved into the gap. Then the winner is
// stretched toward its near misses, for as long as that fits more people.
fn best_in(gap: Region, unfitted: People, crowd: Crowd) -> Scored? {
  first = Contest { proposing: :own_figure, gap, allowed: gap }
  var heats = Heats(crowd)
  var best = try first.winner(edit heats, unfitted, crowd)
  while stretching(best.size, gap, gap).winner(edit heats, unfitted, crowd) is some(next)
      and next.fitted > best.fitted {
    best = next
  }

  best
}

// A stretch of `size` within its gap that still fits all of `own`, and fits more people in all. It
// may only overlap a neighbor, but that frees the neighbor to move on.
pub fn widened(size: Figure, gap: Region, own: People, crowd: Crowd) -> Figure? {
  hull = crowd.hull(own)
  mirrored = crowd.allowances.mirrored()
  keeping_own =
    try Region.fitted_by(hull.low, mirrored).overlap(Region.fitted_by(hull.high, mirrored))
  if keeping_own.low == keeping_own.high { return none }

  var heats = Heats(crowd)
  best = try stretching(size, gap, keeping_own).winner(edit heats, crowd.everybody, crowd)
  if best.fitted > crowd.score(size, crowd.everybody) { best.size } else { none }
}

fn stretching(size: Figure, gap: Region, allowed: Region) -> Contest {
  Contest { proposing: :stretch_of(size), gap, allowed }
}
