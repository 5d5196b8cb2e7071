// Room for one more size, which unlocked sizes can make by moving as far as their wearers allow.
import parallel
import ../chart { Chart, Entry, gap_keeps_order, may_precede, pushed_aside }
import ../coverage
import ../crowd { Crowd, count_is_plain, head_count_is_plain }
import ../fit { Allowances, Customers, Figure, largest, smallest }
import ../people { People }
import ../region { Region, every_figure }
import ../wearing
import ./rules

part proofs/room

// Every size may move far enough to let `size` go before entry `at`.
pub spec fn can_push_aside(chart: Chart, at: Int, size: Figure, customers: Customers) -> Bool {
  every position, entry in chart.entries {
    rules.may_become(chart, position, pushed_aside(entry, position, at, size), customers)
  }
}

// Each range has just the sizes that its entry may move to, if the others aren't in its way.
pub spec fn are_ranges_of(ranges: [Region], chart: Chart, customers: Customers) -> Bool {
  ranges.size == chart.entries.size
    and every at, range in ranges { is_range_of(range, chart, at, customers) }
}

// Whether there's room for any of the people whom the chart leaves `unfitted`.
pub fn is_there_for(unfitted: People, chart: Chart, crowd: Crowd) -> Bool {
  proved require crowd.is_left_by(unfitted, chart.sizes())
  claim result == rules.has_room(chart, crowd.customers())

  proof count_is_plain(
    crowd,
    unfitted,
    body => not coverage.is_fitted(chart.sizes(), body, crowd.allowances),
  )
  if unfitted.count() == 0 { return false }

  ranges = ranges_of(chart, crowd)
  gaps = widest_gaps(ranges)
  proof gaps_are_widest(gaps, ranges, chart, crowd.customers())
  proof gaps_reach_all_room(gaps, chart, crowd.customers())
  prove every gap in gaps {
    (crowd.head_count(gap.reach(crowd.allowances), unfitted) > 0)
      == reaches_somebody(gap, chart, crowd.customers())
  } by {
    head_count_is_plain(
      crowd,
      gap.reach(crowd.allowances),
      unfitted,
      body => not coverage.is_fitted(chart.sizes(), body, crowd.allowances),
    )
  }

  gaps.any(gap => crowd.count_inside(gap.reach(crowd.allowances), unfitted) > 0)
}

// For each gap between sizes with these ranges, the sizes that could go there if the others moved
// away from it.
pub fn widest_gaps(ranges: [Region]) -> List<Region> {
  claim result.size == ranges.size + 1 and every at, gap in result {
    every size: Figure { gap.holds(size) == clears(size, ranges, at) }
  }

  List.filled_by(ranges.size + 1, at => widest_gap(ranges, at))
}

pub fn ranges_of(chart: Chart, crowd: Crowd) -> List<Region> {
  claim are_ranges_of(result, chart, crowd.customers())

  if crowd.is_small() {
    List.filled_by(chart.entries.size, at => range_of(chart, at, crowd))
  } else {
    parallel.filled_by(chart.entries.size, at => range_of(chart, at, crowd))
  }
}

// Where entry `at` may move, if the others aren't in its way.
fn range_of(chart: Chart, at: Int, crowd: Crowd) -> Region {
  require 0 <= at < chart.entries.size
  claim is_range_of(result, chart, at, crowd.customers())

  Entry { size, is_locked } = chart.entries[at]
  if is_locked { return Region { low: size, high: size } }

  fitting_all(wearing.wearers_of(chart.sizes(), at, crowd), crowd.allowances)
}

// The sizes that fit every one of the wearers.
pub fn fitting_all(wearers: [Figure], allowances: Allowances) -> Region {
  claim every size: Figure {
    result.holds(size) == wearers.all(body => allowances.fits(size, body))
  }

  var sizes = every_figure
  for body in wearers {
    sizes = sizes.narrowed_to(Region.fitted_by(body, allowances.mirrored()))
  }

  sizes
}

// Each size may move within its range. It pushes those beyond it, so every range limits the gap.
fn widest_gap(ranges: [Region], at: Int) -> Region {
  claim every size: Figure { result.holds(size) == clears(size, ranges, at) }

  var gap = every_figure
  for position, range in ranges {
    gap = gap.narrowed_to(
      if position < at {
        Region.between(range.low, largest)
      } else {
        Region.between(smallest, range.high)
      }
    )
  }

  gap
}
