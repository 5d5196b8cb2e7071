// Room for one more size, which unlocked sizes can make by moving as far as their wearers allow.
import parallel
import ./chart { Chart, Entry, may_precede }
import ./coverage
import ./crowd { Crowd }
import ./fit { Allowances, Figure, largest, smallest }
import ./people { People }
import ./region { Region, every_figure }

// A new size could fit somebody who's poorly served, once the unlocked sizes have moved.
pub spec fn exists(chart: Chart, bodies: [Figure], allowances: Allowances) -> Bool {
  any body in bodies {
    not coverage.is_fitted(chart.sizes(), body, allowances) and any moved: List<Figure> {
      may_move_to(chart, moved, bodies, allowances) and any at in 0..moved.size + 1 {
        any size: Figure {
          allowances.fits(size, body) and is_in_order_at(moved, at, size)
        }
      }
    }
  }
}

// Each size keeps its place, and stays if it's locked, or else still fits all who wear it.
spec fn may_move_to(
  chart: Chart,
  moved: [Figure],
  bodies: [Figure],
  allowances: Allowances,
) -> Bool {
  moved.size == chart.entries.size
    and (every at in 1..moved.size { may_precede(moved[at - 1], moved[at]) })
    and every at, size in moved { may_become(chart, at, size, bodies, allowances) }
}

spec fn may_become(
  chart: Chart,
  at: Int,
  size: Figure,
  bodies: [Figure],
  allowances: Allowances,
) -> Bool {
  if chart.entries[at].is_locked {
    size == chart.entries[at].size
  } else {
    coverage.suits_wearers(size, chart.sizes(), at, bodies, allowances)
  }
}

spec fn is_in_order_at(sizes: [Figure], at: Int, size: Figure) -> Bool {
  every position, other in sizes {
    if position < at { may_precede(other, size) } else { may_precede(size, other) }
  }
}

// Whether there's room for any of the people whom the chart leaves `unfitted`.
pub fn is_there_for(unfitted: People, chart: Chart, crowd: Crowd) -> Bool {
  if unfitted.count() == 0 { return false }

  widest_gaps(chart, crowd)
    .any(gap => crowd.count_inside(gap.reach(crowd.allowances), unfitted) > 0)
}

// For each of the chart's gaps, the sizes that could go there if the others moved away from it.
pub fn widest_gaps(chart: Chart, crowd: Crowd) -> List<Region> {
  ranges = if crowd.is_small() {
    List.filled_by(chart.entries.size, at => range_of(chart, at, crowd))
  } else {
    parallel.filled_by(chart.entries.size, at => range_of(chart, at, crowd))
  }

  List.filled_by(ranges.size + 1, at => widest_gap(ranges, at))
}

// Where entry `at` may move, if the others aren't in its way.
fn range_of(chart: Chart, at: Int, crowd: Crowd) -> Region {
  Entry { size, is_locked } = chart.entries[at]
  if is_locked { return Region { low: size, high: size } }

  fitting_all(crowd.wearers_of(chart.sizes(), at), crowd.allowances)
}

// The sizes that fit every one of the wearers.
fn fitting_all(wearers: [Figure], allowances: Allowances) -> Region {
  var sizes = every_figure
  for body in wearers {
    sizes = sizes.narrowed_to(Region.fitted_by(body, allowances.mirrored()))
  }

  sizes
}

// Each size may move within its range. It pushes those beyond it, so every range limits the gap.
fn widest_gap(ranges: [Region], at: Int) -> Region {
  var gap = every_figure
  for position, range in ranges {
    gap = gap.narrowed_to(
      if position < at {
        Region.between(range.low, largest)
      } else {
        Region.between(smallest, range.high)
      }
    )
  }

  gap
}
