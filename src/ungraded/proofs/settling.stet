part of settling

spec fn fitted_count(chart: Chart, crowd: Crowd) -> Int {
  coverage.fitted_count(chart.sizes(), crowd.customers())
}

// More than the discomfort of any size on any body.
const unfitted_burden = 1_000_000

spec fn burden_on(body: Figure, sizes: [Figure], allowances: Allowances) -> Int {
  at = coverage.best_fit(sizes, body, allowances) else return unfitted_burden
  discomfort(sizes[at], body)
}

// Settling ends because each move lowers this, or else leaves it and lowers the `slack`.
spec fn burden(chart: Chart, crowd: Crowd) -> Int {
  claim result >= 0

  crowd.bodies.sum(body => burden_on(body, chart.sizes(), crowd.allowances))
}

// How much roomier the sizes could get.
spec fn slack(chart: Chart) -> Int {
  claim result >= 0

  chart.sizes().sum(size => roominess(fit.largest) - roominess(size))
}

spec fn is_better(after: Chart, before: Chart, crowd: Crowd) -> Bool {
  fitted_count(after, crowd) >= fitted_count(before, crowd)
    and burden(after, crowd) <= burden(before, crowd)
    and (burden(after, crowd) < burden(before, crowd) or slack(after) < slack(before))
}

// It keeps the order among the others, and fits all of the wearers.
spec fn Move.is_open(self, others: [Figure], wearers: [Figure], allowances: Allowances) -> Bool {
  0 <= @place <= others.size
    and rules.is_in_order_at(others, @place, @size)
    and wearers.all(body => allowances.fits(@size, body))
}

spec fn Move.helps(self, chart: Chart, at: Int, crowd: Crowd) -> Bool {
  wearers =
    crowd.bodies.filter(body => coverage.best_fit(chart.sizes(), body, crowd.allowances) == at)
  0 <= at < chart.entries.size
    and not chart.entries[at].is_locked
    and @is_open(chart.sizes_without(at), wearers, crowd.allowances)
    and is_preferred(@size, chart.entries[at].size, wearers)
}

spec fn is_preferred(size: Figure, rival: Figure, wearers: [Figure]) -> Bool {
  (mine, theirs) =
    (wearers.sum(body => discomfort(size, body)), wearers.sum(body => discomfort(rival, body)))
  mine < theirs or (mine == theirs and roominess(size) > roominess(rival))
}

// No size that could go at this place, and fits all of the wearers, is more comfortable for them.
spec fn is_unbeaten(
  size: Figure,
  others: [Figure],
  place: Int,
  wearers: [Figure],
  allowances: Allowances,
) -> Bool {
  every moved: Figure {
    if rules.is_in_order_at(others, place, moved)
        and wearers.all(body => allowances.fits(moved, body)) {
      wearers.sum(body => discomfort(size, body)) <= wearers.sum(body => discomfort(moved, body))
    }
  }
}

proof fn closest_is_unbeaten(
  others: Chart,
  place: Int,
  ideal: Figure,
  wearers: [Figure],
  allowances: Allowances,
) {
  require 0 <= place <= others.entries.size, comfort.is_ideal(ideal, wearers, allowances)
  require wearers.all(body => allowances.fits(ideal, body))

  spec closest = others.gap(place).closest_to(ideal)
  claim rules.is_in_order_at(others.sizes(), place, closest)
  claim every moved: Figure {
    if rules.is_in_order_at(others.sizes(), place, moved)
        and wearers.all(body => allowances.fits(moved, body)) {
      wearers.all(body => allowances.fits(closest, body))
        and wearers.sum(body => discomfort(closest, body))
          <= wearers.sum(body => discomfort(moved, body))
    }
  } by {
    if rules.is_in_order_at(others.sizes(), place, moved)
        and wearers.all(body => allowances.fits(moved, body)) {
      comfort.nearer_is_comfier(ideal, closest, moved, wearers, allowances)
    }
  }

  gap_keeps_order(others, place, closest)
}

// The wearers can all follow the size, and everybody else can keep the size that she has.
proof fn move_is_better(move: Move, before: Chart, after: Chart, at: Int, crowd: Crowd) {
  require move.helps(before, at, crowd), after.entries.size == before.entries.size
  require after.entries[move.place].size == move.size
  require after.sizes_without(move.place) == before.sizes_without(at)
  claim is_better(after, before, crowd)

  spec was = before.sizes()
  spec now = after.sizes()
  spec allowances = crowd.allowances
  prove every body in crowd.bodies {
    worn = coverage.best_fit(was, body, allowances)
    (worn is none or coverage.is_fitted(now, body, allowances))
      and burden_on(body, now, allowances)
        <= if worn == at { discomfort(move.size, body) } else { burden_on(body, was, allowances) }
  } by {
    if coverage.best_fit(was, body, allowances) is some(worn) {
      if worn == at {
        prove allowances.fits(now[move.place], body)
      } else {
        spec among = if worn < at { worn } else { worn - 1 }
        prove now[if among < move.place { among } else { among + 1 }] == was[worn]
      }
    }
  }

  burdens_add_up(was, now, at, move.size, crowd.bodies, allowances)
  spec wearers = crowd.bodies.filter(body => coverage.best_fit(was, body, allowances) == at)
  prove is_preferred(move.size, was[at], wearers)
  prove burden(after, crowd) + wearers.sum(body => discomfort(was[at], body))
    <= burden(before, crowd) + wearers.sum(body => discomfort(move.size, body))
  sum_without(was, at, size => roominess(fit.largest) - roominess(size))
  sum_without(now, move.place, size => roominess(fit.largest) - roominess(size))
}

proof fn burdens_add_up(
  was: [Figure],
  now: [Figure],
  at: Int,
  size: Figure,
  bodies: [Figure],
  allowances: Allowances,
) {
  require 0 <= at < was.size,
    every body in bodies {
      burden_on(body, now, allowances)
        <= if coverage.best_fit(was, body, allowances) == at {
          discomfort(size, body)
        } else {
          burden_on(body, was, allowances)
        }
    }

  spec wearers = bodies.filter(body => coverage.best_fit(was, body, allowances) == at)
  claim bodies.sum(body => burden_on(body, now, allowances))
      + wearers.sum(body => discomfort(was[at], body))
    <= bodies.sum(body => burden_on(body, was, allowances))
      + wearers.sum(body => discomfort(size, body))

  if bodies.size > 0 {
    burdens_add_up(was, now, at, size, bodies[..bodies.size - 1], allowances)
  }
}

proof fn stays_in_order(chart: Chart, others: Chart, at: Int) {
  require 0 <= at < chart.entries.size, others.sizes() == chart.sizes_without(at)
  claim rules.is_in_order_at(others.sizes(), at, chart.entries[at].size)

  prove others.gap(at).holds(chart.entries[at].size)

  gap_keeps_order(others, at, chart.entries[at].size)
}
