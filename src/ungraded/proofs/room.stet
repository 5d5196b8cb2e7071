part of room

proof fn pushing_aside_is_room(
  chart: Chart,
  at: Int,
  size: Figure,
  body: Figure,
  customers: Customers,
) {
  require 0 <= at <= chart.entries.size, can_push_aside(chart, at, size, customers)
  require customers.bodies.has(body),
    not coverage.is_fitted(chart.sizes(), body, customers.allowances)
  require customers.allowances.fits(size, body)
  claim rules.has_room(chart, customers)

  spec moved = List.filled_by(chart.entries.size, position => {
    pushed_aside(chart.entries[position], position, at, size)
  })

  prove rules.is_in_order_at(moved, at, size)
}

spec fn are_widest(gaps: [Region], chart: Chart, customers: Customers) -> Bool {
  gaps.size == chart.entries.size + 1 and every at, gap in gaps {
    not gap.is_empty() and every size: Figure {
      gap.holds(size) == can_push_aside(chart, at, size, customers)
    }
  }
}

proof fn gaps_are_widest(gaps: [Region], ranges: [Region], chart: Chart, customers: Customers) {
  require are_ranges_of(ranges, chart, customers), gaps == widest_gaps(ranges)
  claim are_widest(gaps, chart, customers)

  prove every at, gap in gaps {
    not gap.is_empty() and every size: Figure {
      gap.holds(size) == can_push_aside(chart, at, size, customers)
    }
  } by {
    ranges_give_widest(gap, at, ranges, chart, customers)
  }
}

// A widest gap reaches somebody who's left out just if there's room for her.
proof fn gaps_reach_all_room(gaps: [Region], chart: Chart, customers: Customers) {
  require are_widest(gaps, chart, customers)
  claim rules.has_room(chart, customers) == gaps.any(gap => reaches_somebody(gap, chart, customers))

  prove every at, gap in gaps {
    every body in customers.bodies {
      if not coverage.is_fitted(chart.sizes(), body, customers.allowances)
          and gap.reach(customers.allowances).holds(body) {
        rules.has_room(chart, customers)
      }
    }
  } by {
    pushing_aside_is_room(chart, at, gap.closest_to(body), body, customers)
  }

  // Sizes that could move anywhere to let a new one in can also move just far enough.
  prove every moved: List<Figure> {
    every at in 0..moved.size + 1 {
      every size: Figure {
        if rules.may_move_to(chart, moved, customers) and rules.is_in_order_at(moved, at, size) {
          gaps[at].holds(size)
        }
      }
    }
  }
}

spec fn reaches_somebody(gap: Region, chart: Chart, customers: Customers) -> Bool {
  any body in customers.bodies {
    not coverage.is_fitted(chart.sizes(), body, customers.allowances)
      and gap.reach(customers.allowances).holds(body)
  }
}

spec fn is_range_of(range: Region, chart: Chart, at: Int, customers: Customers) -> Bool {
  every size: Figure {
    range.holds(size) == rules.may_become(chart, at, size, customers)
  }
}

// The size is in order with the far end of each range.
spec fn clears(size: Figure, ranges: [Region], at: Int) -> Bool {
  every position, range in ranges {
    if position < at { may_precede(range.low, size) } else { may_precede(size, range.high) }
  }
}

pub proof fn ranges_give_widest(
  gap: Region,
  at: Int,
  ranges: [Region],
  chart: Chart,
  customers: Customers,
) {
  require 0 <= at <= chart.entries.size, are_ranges_of(ranges, chart, customers)
  require every size: Figure { gap.holds(size) == clears(size, ranges, at) }
  claim not gap.is_empty()
  claim every size: Figure {
    gap.holds(size) == can_push_aside(chart, at, size, customers)
  }

  // Each size may stay where it is, so the gap is at least as wide as the chart's own.
  prove every position, entry in chart.entries { ranges[position].holds(entry.size) }

  gap_keeps_order(chart, at, chart.gap(at).low)
  prove clears(chart.gap(at).low, ranges, at)
}
