// Proposes sizes for a place in the chart, and picks the one that fits the most people. That's a
// good size, though one that wasn't proposed may be better. grouping.stet finds the very best.
import ./choice { Addition }
import ./contest { Contest, Heats, Scored }
import ./coverage
import ./crowd { Crowd, head_count_grows, head_count_is_plain, score_is_plain }
import ./fit { Allowances, Customers, Figure, Measure }
import ./people { People }
import ./region { Region }

part proofs/candidates

// A gap's search depends only on the gap, and on the sizes that fit bodies within its reach.
type Situation { gap: Region, nearby: List<Figure> }

type Finding = best(Scored?) | fits_at_most(Int)

// What earlier searches found, since a swap leaves most gaps as they were.
pub type Findings { known: Map<Situation, Finding> }

spec fn is_exact(best: Scored, gap: Region, sizes: [Figure], crowd: Crowd) -> Bool {
  gap.holds(best.size) and best.fitted == coverage.gain(sizes, best.size, crowd.customers())
}

pub spec fn Findings.are_true_of(self, crowd: Crowd) -> Bool {
  every situation, finding in @known {
    if finding is :best(some(best)) { is_exact(best, situation.gap, situation.nearby, crowd) }
  }
}

// For a size in the gap, a score among these people is its gain over the nearby sizes alone.
spec fn Situation.decides(self, unfitted: People, crowd: Crowd) -> Bool {
  every size: Figure {
    if @gap.holds(size) {
      crowd.is_score(size, unfitted, coverage.gain(@nearby, size, crowd.customers()))
    }
  }
}

fn Situation.of(gap: Region, sizes: [Figure], allowances: Allowances) -> Situation {
  rivals = gap.reach(allowances).reach(allowances.mirrored())
  Situation { gap, nearby: sizes.filter(size => rivals.holds(size)) }
}

// A search of a gap costs about as much as this many counts.
const max_counts_to_rule_out = 100

pub fn Findings.new() -> Findings { Findings { known: Map() } }

// The best size found for any of the gaps, if it gains more than a size that was just `removed`.
// Without one, it's none only if no size in them fits anybody who's left `unfitted` by `sizes`.
pub fn Findings.good_addition(
  edit self,
  gaps: [Region],
  sizes: [Figure],
  removed: Addition?,
  unfitted: People,
  crowd: Crowd,
) -> Addition? {
  proved require @are_true_of(crowd), crowd.is_left_by(unfitted, sizes)
  claim @are_true_of(crowd)
  claim if result is some(found) {
    0 <= found.at < gaps.size
      and gaps[found.at].holds(found.size)
      and found.gain == coverage.gain(sizes, found.size, crowd.customers())
      and found.gain > (removed?.gain else 0)
  }

  var leader: Addition? = none

  // A tie goes to the later gap.
  for at, gap in reverse gaps {
    situation = Situation.of(gap, sizes, crowd.allowances)
    prove every size: Figure {
      gain = coverage.gain(sizes, size, crowd.customers())
      if situation.gap.holds(size) {
        coverage.gain(situation.nearby, size, crowd.customers()) == gain
          and crowd.is_score(size, unfitted, gain)
      }
    } by {
      if situation.gap.holds(size) {
        only_nearby_sizes_matter(situation.gap, sizes, size, unfitted, crowd)
      }
    }

    lead = leader?.gain else removed?.gain else 0

    // The gap that a size was removed from is too close a contender to be ruled out cheaply.
    to_beat = if removed?.at == at { 0 } else { lead }
    if @contender(situation, to_beat, unfitted, crowd) is some(best) and best.fitted > lead {
      leader = Addition { at, size: best.size, gain: best.fitted }
    }
  }

  leader
}

// The gap's best candidate. It may be none if that wouldn't fit more than `to_beat`.
fn Findings.contender(
  edit self,
  situation: Situation,
  to_beat: Int,
  unfitted: People,
  crowd: Crowd,
) -> Scored? {
  proved require @are_true_of(crowd), situation.decides(unfitted, crowd)
  claim @are_true_of(crowd)
  claim if result is some(found) { is_exact(found, situation.gap, situation.nearby, crowd) }

  match @known.get(situation) {
    some(:best(earlier)) => return earlier
    some(:fits_at_most(most)) if most <= to_beat => return none
    else => {}
  }

  if to_beat > 0 and not may_beat(situation.gap, to_beat, unfitted, crowd) {
    @known[situation] = :fits_at_most(to_beat)
    return none
  }

  best = good_size_in(situation.gap, unfitted, crowd)
  @known[situation] = :best(best)
  best
}

spec fn beats(size: Figure, to_beat: Int, unfitted: People, crowd: Crowd) -> Bool {
  opaque
  crowd.head_count(Region.fitted_by(size, crowd.allowances), unfitted) > to_beat
}

// If this is false, no size in the gap fits more than `to_beat`. No size fits more people than its
// part of the gap reaches, so parts are halved until each reaches too few.
fn may_beat(gap: Region, to_beat: Int, unfitted: People, crowd: Crowd) -> Bool {
  claim if not result and crowd.bodies.size > 0 {
    every size: Figure {
      if gap.holds(size) { not beats(size, to_beat, unfitted, crowd) }
    }
  }

  // A size that's beyond every body loses nobody by moving toward them.
  var parts: List<Region> = [
    Region { low: gap.closest_to(crowd.extent.low), high: gap.closest_to(crowd.extent.high) },
  ]
  spec whole = parts[0]
  prove every size: Figure {
    if gap.holds(size) and crowd.bodies.size > 0 and beats(size, to_beat, unfitted, crowd) {
      any moved: Figure {
        whole.holds(moved) and beats(moved, to_beat, unfitted, crowd)
      }
    }
  } by {
    moving_inward_loses_nobody(size, gap, whole, to_beat, unfitted, crowd)
  }

  for _ in 0..max_counts_to_rule_out {
    invariant every size: Figure {
      if whole.holds(size) and beats(size, to_beat, unfitted, crowd) {
        parts.any(left => left.holds(size))
      }
    }

    piece = parts.pop() else return false
    reach = piece.reach(crowd.allowances)
    prove every size: Figure {
      if piece.holds(size) and beats(size, to_beat, unfitted, crowd) {
        not reach.is_empty() and crowd.head_count(reach, unfitted) > to_beat
      }
    }

    if crowd.count_inside(reach, unfitted) <= to_beat { continue }
    if piece.low == piece.high { return true }

    widest = Measure.all.max_by(
      measure => F64(piece.width(measure)) / F64(reach.width(measure) + 1)
    ) else never
    parts.extend(piece.halves(widest))
  }

  true
}

// The candidate that fits the most of these people. It's none only if no size in the gap fits any.
pub fn good_size_for(gap: Region, customers: Customers) -> Figure? {
  claim if result is some(size) {
    gap.holds(size) and customers.bodies.any(body => customers.allowances.fits(size, body))
  }

  crowd = Crowd.of(customers)
  best = try good_size_in(gap, crowd.everybody, crowd)
  proof score_is_plain(crowd, best.size, crowd.everybody, _ => true)
  if best.fitted > 0 { best.size } else { none }
}

// The first candidates are the bodies themselves, each moved into the gap. Then the winner is
// stretched toward its near misses, for as long as that fits more people.
fn good_size_in(gap: Region, unfitted: People, crowd: Crowd) -> Scored? {
  claim if result is some(found) {
    gap.holds(found.size) and crowd.is_score(found.size, unfitted, found.fitted)
  }

  first = Contest { proposing: :own_figure, gap, allowed: gap }
  var heats = Heats(crowd)
  var best = try first.winner(edit heats, unfitted, crowd)
  while stretching(best.size, gap, gap).winner(edit heats, unfitted, crowd) is some(next)
      and next.fitted > best.fitted {
    decreases crowd.bodies.size - best.fitted

    best = next
  }

  best
}

// A stretch of `size` within its gap that still fits all of `own`, and fits more people in all. It
// may only overlap a neighbor, but that frees the neighbor to move on.
pub fn widened(size: Figure, gap: Region, own: People, crowd: Crowd) -> Figure? {
  claim if result is some(wider) and not gap.is_empty() { gap.holds(wider) }
  claim if result is some(wider) {
    every body in crowd.members(own) { crowd.allowances.fits(wider, body) }
  }

  claim if result is some(wider) {
    coverage.misfit_count(wider, crowd.customers()) < coverage.misfit_count(size, crowd.customers())
  }

  hull = crowd.hull(own)
  mirrored = crowd.allowances.mirrored()
  keeping_own =
    try Region.fitted_by(hull.low, mirrored).overlap(Region.fitted_by(hull.high, mirrored))
  if keeping_own.low == keeping_own.high { return none }

  var heats = Heats(crowd)
  best = try stretching(size, gap, keeping_own).winner(edit heats, crowd.everybody, crowd)
  proof score_is_plain(crowd, size, crowd.everybody, _ => true)
  proof score_is_plain(crowd, best.size, crowd.everybody, _ => true)
  if best.fitted > crowd.score(size, crowd.everybody) { best.size } else { none }
}

fn stretching(size: Figure, gap: Region, allowed: Region) -> Contest {
  Contest { proposing: :stretch_of(size), gap, allowed }
}
