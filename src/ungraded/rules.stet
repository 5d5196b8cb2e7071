// What the designer is promised of a chart without `--grade`, besides her locks and her budget.
import ../chart { Chart, Entry, may_precede }
import ../choice { OneMore }
import ../coverage
import ../fit { Customers, Figure, discomfort }

// `run` in main.stet proves this of the chart and the offer that it reports.
pub spec fn are_kept(chart: Chart, one_more: OneMore, budget: Int, customers: Customers) -> Bool {
  needs_every_size(chart, customers)
    and is_settled(chart, customers)
    and (chart.entries.size == budget or not has_room(chart, customers))
    and is_true_offer(one_more, chart, customers)
    and is_best_offer_for_few(one_more, chart, customers)
    and offer_beats_no_size(one_more, chart, customers)
}

// Each size that isn't locked fits somebody whom no other size does.
pub spec fn needs_every_size(chart: Chart, customers: Customers) -> Bool {
  every at in 0..chart.entries.size { is_needed(chart, at, customers) }
}

pub spec fn is_needed(chart: Chart, at: Int, customers: Customers) -> Bool {
  entry = chart.entries[at]
  entry.is_locked or coverage.gain(chart.sizes_without(at), entry.size, customers) > 0
}

// No unlocked size could move by itself to suit its wearers better, even to another place in the
// order.
pub spec fn is_settled(chart: Chart, customers: Customers) -> Bool {
  every at in 0..chart.entries.size { is_comfiest(chart, at, customers) }
}

pub spec fn is_comfiest(chart: Chart, at: Int, customers: Customers) -> Bool {
  Entry { size, is_locked } = chart.entries[at]
  wearers = customers.bodies.filter(
    body => coverage.best_fit(chart.sizes(), body, customers.allowances) == at
  )
  is_locked or every place in 0..chart.entries.size {
    every moved: Figure {
      if is_in_order_at(chart.sizes_without(at), place, moved)
          and wearers.all(body => customers.allowances.fits(moved, body)) {
        wearers.sum(body => discomfort(size, body)) <= wearers.sum(body => discomfort(moved, body))
      }
    }
  }
}

// A new size could fit somebody who's poorly served, once the unlocked sizes have moved.
pub spec fn has_room(chart: Chart, customers: Customers) -> Bool {
  any body in customers.bodies {
    not coverage.is_fitted(chart.sizes(), body, customers.allowances) and any moved: List<Figure> {
      may_move_to(chart, moved, customers) and any at in 0..moved.size + 1 {
        any size: Figure {
          customers.allowances.fits(size, body) and is_in_order_at(moved, at, size)
        }
      }
    }
  }
}

// Each size keeps its place, and stays if it's locked, or else still fits all who wear it.
pub spec fn may_move_to(chart: Chart, moved: [Figure], customers: Customers) -> Bool {
  moved.size == chart.entries.size
    and (every at in 1..moved.size { may_precede(moved[at - 1], moved[at]) })
    and every at, size in moved { may_become(chart, at, size, customers) }
}

pub spec fn may_become(chart: Chart, at: Int, size: Figure, customers: Customers) -> Bool {
  if chart.entries[at].is_locked {
    size == chart.entries[at].size
  } else {
    coverage.suits_wearers(size, chart.sizes(), at, customers)
  }
}

pub spec fn is_in_order_at(sizes: [Figure], at: Int, size: Figure) -> Bool {
  every position, other in sizes {
    if position < at { may_precede(other, size) } else { may_precede(size, other) }
  }
}

// The size that's offered keeps the girths in order, and newly fits as many people as is said. If
// none is offered, she's rightly told whether there's room for anybody.
pub spec fn is_true_offer(one_more: OneMore, chart: Chart, customers: Customers) -> Bool {
  match one_more {
    :helps(next) => next.is_true_of(chart, customers) and next.gain > 0
    :needs_room => has_room(chart, customers)
    :fits_nobody => not has_room(chart, customers)
  }
}

// If 200 or fewer people are poorly served, no size that could be added fits more of them.
pub spec fn is_best_offer_for_few(one_more: OneMore, chart: Chart, customers: Customers) -> Bool {
  offered = if one_more is :helps(next) { next.gain } else { 0 }
  customers.bodies.size - coverage.fitted_count(chart.sizes(), customers) > 200
    or every at in 0..chart.entries.size + 1 {
      every size: Figure {
        if chart.gap(at).holds(size) { coverage.gain(chart.sizes(), size, customers) <= offered }
      }
    }
}

// Exchanging an unlocked size for the one that's offered wouldn't fit more people.
pub spec fn offer_beats_no_size(one_more: OneMore, chart: Chart, customers: Customers) -> Bool {
  every at, entry in chart.entries {
    if one_more is :helps(next) and not entry.is_locked {
      coverage.fitted_count(chart.sizes_without(at) + [next.size], customers)
        <= coverage.fitted_count(chart.sizes(), customers)
    }
  }
}
