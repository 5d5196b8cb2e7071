// Room for one more size, which unlocked sizes can make by moving as far as their wearers allow.
import ./chart { Chart, may_precede }
import ./coverage
import ./fit { Allowances, Figure }

// A new size could fit somebody who's poorly served, once the unlocked sizes have moved.
pub spec fn exists(chart: Chart, bodies: [Figure], allowances: Allowances) -> Bool {
  any body in bodies {
    not coverage.is_fitted(chart.sizes(), body, allowances) and any moved: List<Figure> {
      may_move_to(chart, moved, bodies, allowances) and any at in 0..moved.size + 1 {
        any size: Figure {
          allowances.fits(size, body) and is_in_order_at(moved, at, size)
        }
      }
    }
  }
}

// Each size keeps its place, and stays if it's locked, or else still fits all who wear it.
spec fn may_move_to(
  chart: Chart,
  moved: [Figure],
  bodies: [Figure],
  allowances: Allowances,
) -> Bool {
  moved.size == chart.entries.size
    and (every at in 1..moved.size { may_precede(moved[at - 1], moved[at]) })
    and every at, size in moved { may_become(chart, at, size, bodies, allowances) }
}

spec fn may_become(
  chart: Chart,
  at: Int,
  size: Figure,
  bodies: [Figure],
  allowances: Allowances,
) -> Bool {
  if chart.entries[at].is_locked {
    size == chart.entries[at].size
  } else {
    coverage.suits_wearers(size, chart.sizes(), at, bodies, allowances)
  }
}

spec fn is_in_order_at(sizes: [Figure], at: Int, size: Figure) -> Bool {
  every position, other in sizes {
    if position < at { may_precede(other, size) } else { may_precede(size, other) }
  }
}
