part of search

// Removing a size loses just the people whom it alone fits.
proof fn own_are_lost_with_size(chart: Chart, at: Int, own: People, crowd: Crowd) {
  require 0 <= at < chart.entries.size

  spec size = chart.entries[at].size
  spec others = chart.sizes_without(at)

  require crowd.is_gained_by(own, size, others)

  claim fitted_count(chart, crowd) == coverage.fitted_count(others, crowd.customers()) + own.count()
  claim every body in crowd.members(own) { crowd.allowances.fits(size, body) }

  gained_are_plain(crowd, own, size, others)
  coverage.size_adds_its_gain(chart.sizes(), at, crowd.customers())
}

proof fn keeping_own_loses_nobody(before: Chart, after: Chart, at: Int, own: People, crowd: Crowd) {
  require 0 <= at < before.entries.size == after.entries.size

  spec size = before.entries[at].size
  spec others = before.sizes_without(at)

  require crowd.is_gained_by(own, size, others), after.sizes_without(at) == others
  require every body in crowd.members(own) { crowd.allowances.fits(after.entries[at].size, body) }

  claim fitted_count(after, crowd) >= fitted_count(before, crowd)

  gained_are_plain(crowd, own, size, others)
  coverage.size_adds_its_gain(before.sizes(), at, crowd.customers())
  coverage.size_adds_its_gain(after.sizes(), at, crowd.customers())
}

proof fn keeping_wearers_loses_nobody(before: [Figure], after: [Figure], crowd: Crowd) {
  require after.size == before.size,
    every at, size in after { coverage.suits_wearers(size, before, at, crowd.customers()) }
  claim every body in crowd.bodies {
    if coverage.is_fitted(before, body, crowd.allowances) {
      coverage.is_fitted(after, body, crowd.allowances)
    }
  } by {
    if coverage.best_fit(before, body, crowd.allowances) is some(at) {
      prove crowd.allowances.fits(after[at], body)
    }
  }

  claim coverage.fitted_count(after, crowd.customers())
    >= coverage.fitted_count(before, crowd.customers())
}

// Somebody whom a new size would have gained is fitted afterward, by it or by a size that moved.
proof fn keeping_wearers_keeps_gain(
  before: [Figure],
  after: [Figure],
  extra: Figure,
  crowd: Crowd,
) {
  require after.size == before.size,
    every at, size in after { coverage.suits_wearers(size, before, at, crowd.customers()) }

  spec customers = crowd.customers()
  claim coverage.fitted_count(after, customers) + coverage.gain(after, extra, customers)
    >= coverage.fitted_count(before, customers) + coverage.gain(before, extra, customers)

  keeping_wearers_loses_nobody(before, after, crowd)
}

proof fn unfitted_are_plain(chart: Chart, unfitted: People, crowd: Crowd) {
  require crowd.is_left_by(unfitted, chart.sizes())
  claim unfitted.count() == unfitted_count(chart, crowd)
  claim every size: Figure {
    crowd.members(unfitted).count(body => crowd.allowances.fits(size, body))
      == coverage.gain(chart.sizes(), size, crowd.customers())
  }

  count_is_plain(
    crowd,
    unfitted,
    body => not coverage.is_fitted(chart.sizes(), body, crowd.allowances),
  )
  members_are_plain(
    crowd,
    unfitted,
    body => not coverage.is_fitted(chart.sizes(), body, crowd.allowances),
  )
}

spec fn fits_at_most(most: Int, gap: Region, waiting: Customers) -> Bool {
  every size: Figure {
    if gap.holds(size) {
      waiting.bodies.count(body => waiting.allowances.fits(size, body)) <= most
    }
  }
}

// It's the one that was `found`, or else a true addition that fits more of those `waiting`.
spec fn is_no_worse(best: Addition?, found: Addition?, chart: Chart, waiting: Customers) -> Bool {
  best == found
    or (best is some(next)
      and 0 <= next.at <= chart.entries.size
      and chart.gap(next.at).holds(next.size)
      and next.gain == waiting.bodies.count(body => waiting.allowances.fits(next.size, body))
      and next.gain > (found?.gain else 0))
}

spec fn is_worth_exchanging(chart: Chart, at: Int, offered: Figure, crowd: Crowd) -> Bool {
  not chart.entries[at].is_locked
    and coverage.fitted_count(chart.sizes_without(at) + [offered], crowd.customers())
      > fitted_count(chart, crowd)
}

// An exchange loses those whom only the old size fits, unless the offered one fits them too.
proof fn exchange_loses_own(
  chart: Chart,
  at: Int,
  own: People,
  offer: Addition,
  lost: Int,
  crowd: Crowd,
) {
  require 0 <= at < chart.entries.size, offer.is_true_of(chart, crowd.customers())

  spec size = chart.entries[at].size
  spec others = chart.sizes_without(at)
  spec allowances = crowd.allowances

  require crowd.is_gained_by(own, size, others), crowd.is_score(offer.size, own, own.count() - lost)

  claim coverage.fitted_count(others + [offer.size], crowd.customers())
    == fitted_count(chart, crowd) + offer.gain - lost

  own_are_lost_with_size(chart, at, own, crowd)
  own_score_is_plain(crowd, own, size, others, offer.size)

  prove every body in crowd.bodies {
    coverage.is_fitted(chart.sizes(), body, allowances)
      == (coverage.is_fitted(others, body, allowances) or allowances.fits(size, body))
  }

  coverage.gain_is_delivered(others, offer.size, crowd.customers())
}

proof fn own_score_is_plain(
  crowd: Crowd,
  own: People,
  size: Figure,
  others: [Figure],
  offered: Figure,
) {
  require crowd.is_gained_by(own, size, others)
  claim every count: Int {
    if crowd.is_score(offered, own, count) {
      count == crowd.bodies.count(body => {
        not coverage.is_fitted(others, body, crowd.allowances)
          and crowd.allowances.fits(size, body)
          and crowd.allowances.fits(offered, body)
      })
    }
  }

  score_is_plain(crowd, offered, own, body => {
    not coverage.is_fitted(others, body, crowd.allowances) and crowd.allowances.fits(size, body)
  })
}
