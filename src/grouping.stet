// Finds the very best size for some bodies, by looking for the largest group that one size fits.
import ./comfort
import ./contest { Scored }
import ./fit { Allowances, Customers, Figure, Measure }
import ./region { Region }

spec fn fitted_count(size: Figure, group: [Figure], allowances: Allowances) -> Int {
  group.count(body => allowances.fits(size, body))
}

// The size in the gap that fits the most of the people, if that's more than `to_beat`.
pub fn very_best_in(gap: Region, customers: Customers, to_beat: Size) -> Scored? {
  proved require not gap.is_empty()
  claim if result is some(best) { beats(best, to_beat, gap, customers) }
  claim every size: Figure {
    if gap.holds(size) {
      fitted_count(size, customers.bodies, customers.allowances) <= (result?.fitted else to_beat)
    }
  }

  size_for_largest_group(gap, customers, to_beat, max_effort: none)
}

// The same search, but it gives up after looking at about `max_effort` bodies. So a better size may
// exist, even if this is none.
pub fn better_within_effort(
  gap: Region,
  customers: Customers,
  to_beat: Size,
  max_effort: Int,
) -> Scored? {
  proved require not gap.is_empty()
  claim if result is some(found) { beats(found, to_beat, gap, customers) }

  size_for_largest_group(gap, customers, to_beat, max_effort)
}

// The size is in the gap, and its count is exact and more than `to_beat`.
spec fn beats(found: Scored, to_beat: Int, gap: Region, customers: Customers) -> Bool {
  gap.holds(found.size)
    and found.fitted == fitted_count(found.size, customers.bodies, customers.allowances)
    and found.fitted > to_beat
}

fn size_for_largest_group(
  gap: Region,
  customers: Customers,
  to_beat: Size,
  max_effort: Int?,
) -> Scored? {
  proved require not gap.is_empty()
  claim if result is some(found) { beats(found, to_beat, gap, customers) }
  claim every size: Figure {
    if max_effort is none and gap.holds(size) {
      fitted_count(size, customers.bodies, customers.allowances) <= (result?.fitted else to_beat)
    }
  }

  Customers { bodies, allowances } = customers
  reach = gap.reach(allowances)
  in_reach = bodies.filter(body => reach.holds(body))
  var effort_left = max_effort
  group = try largest_group(in_reach, to_beat, allowances, edit effort_left)

  // Each of them is in reach of the gap, so moving their size into it loses none of them.
  size = gap.closest_to(comfort.best_size(group, allowances))
  prove group.all(body => allowances.fits(size, body))
  prove fitted_count(size, group, allowances) == group.size
  Scored { size, fitted: bodies.count(body => allowances.fits(size, body)) }
}

// The most bodies that one size fits, if that's more than `to_beat`. Where a group is too widely
// spread, its best size is either above the middle or not, and each side rules out some of it.
fn largest_group(
  group: [Figure],
  to_beat: Size,
  allowances: Allowances,
  edit effort_left: Int?,
) -> List<Figure>? {
  decreases group.size
  claim (effort_left is none) == (old effort_left is none)
  claim if result is some(found) {
    found.size > to_beat
      and found.all(body => group.has(body))
      and can_share(found, allowances)
      and every size: Figure {
        fitted_count(size, found, allowances) <= fitted_count(size, group, allowances)
      }
  }

  claim every size: Figure {
    if effort_left is none {
      fitted_count(size, group, allowances) <= (result?.size else to_beat)
    }
  }

  if edit effort_left is some(left) {
    if left <= 0 { return none }
    left -= 1 + if group.size > to_beat { group.size } else { 0 }
  }

  if group.size <= to_beat { return none }

  (measure, cut) = widest_conflict(group, allowances) else return group
  allowed = allowances.at(measure)
  var smaller = group.filter(body => body.at(measure) - allowed.tight <= cut)
  var larger = group.filter(body => body.at(measure) + allowed.loose > cut)
  prove every size: Figure {
    fitted_count(size, smaller, allowances) <= fitted_count(size, group, allowances)
      and fitted_count(size, larger, allowances) <= fitted_count(size, group, allowances)
      and fitted_count(size, group, allowances)
        == fitted_count(size, if size.at(measure) <= cut { smaller } else { larger }, allowances)
  }

  if smaller.size > larger.size { swap(edit smaller, edit larger) }
  first = largest_group(larger, to_beat, allowances, edit effort_left)
  largest_group(smaller, first?.size else to_beat, allowances, edit effort_left) else first
}

spec fn can_share(group: [Figure], allowances: Allowances) -> Bool {
  any size: Figure { group.all(body => allowances.fits(size, body)) }
}

// The measure at which the group is furthest from fitting one size, and a length in the middle.
fn widest_conflict(group: [Figure], allowances: Allowances) -> (Measure, Int)? {
  require group.size > 0
  claim if result is some((measure, cut)) {
    group.any(body => body.at(measure) - allowances.at(measure).tight > cut)
      and group.any(body => body.at(measure) + allowances.at(measure).loose <= cut)
  } else {
    can_share(group, allowances)
  }

  hull = Region.around(group)
  conflicts = Measure.all.filter(measure => {
    hull.width(measure) > allowances.at(measure).tight + allowances.at(measure).loose
  })

  spec shared =
    Figure.filled_by(measure => max(hull.high.at(measure) - allowances.at(measure).tight, 1))
  prove if conflicts.is_empty() { group.all(body => allowances.fits(shared, body)) }

  measure = try conflicts.max_by(measure => {
    allowed = allowances.at(measure)
    F64(hull.width(measure) + 1) / F64(allowed.tight + allowed.loose + 1)
  })

  least = hull.high.at(measure) - allowances.at(measure).tight
  most = hull.low.at(measure) + allowances.at(measure).loose
  (measure, most + (least - 1 - most) / 2)
}
