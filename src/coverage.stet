// Who a chart fits, worked out one body at a time. The chart's counts all come from here.
import ./fit { Allowances, Customers, Figure, discomfort }

pub spec fn is_fitted(sizes: [Figure], body: Figure, allowances: Allowances) -> Bool {
  sizes.any(size => allowances.fits(size, body))
}

pub spec fn fitted_count(sizes: [Figure], customers: Customers) -> Int {
  customers.bodies.count(body => is_fitted(sizes, body, customers.allowances))
}

// How many people this one size doesn't fit.
pub spec fn misfit_count(size: Figure, customers: Customers) -> Int {
  customers.bodies.size - customers.bodies.count(body => customers.allowances.fits(size, body))
}

// How many people `extra` fits whom none of the sizes does.
pub spec fn gain(sizes: [Figure], extra: Figure, customers: Customers) -> Int {
  customers.bodies.count(
    body => not is_fitted(sizes, body, customers.allowances)
      and customers.allowances.fits(extra, body)
  )
}

// Adding a size raises the number fitted by just its gain.
pub proof fn gain_is_delivered(sizes: [Figure], extra: Figure, customers: Customers) {
  claim fitted_count(sizes + [extra], customers)
    == fitted_count(sizes, customers) + gain(sizes, extra, customers)
}

// So does a size anywhere in the chart, over the others.
pub proof fn size_adds_its_gain(sizes: [Figure], at: Int, customers: Customers) {
  require 0 <= at < sizes.size

  spec others = sizes[..at] + sizes[at + 1..]
  claim fitted_count(sizes, customers)
    == fitted_count(others, customers) + gain(others, sizes[at], customers)
}

pub fn unfitted(sizes: [Figure], customers: Customers) -> List<Figure> {
  claim result.size + fitted_count(sizes, customers) == customers.bodies.size
  claim result == customers.bodies.filter(body => not is_fitted(sizes, body, customers.allowances))
  claim every body in result {
    every size in sizes { not customers.allowances.fits(size, body) }
  }

  customers.bodies.filter(body => not sizes.any(size => customers.allowances.fits(size, body)))
}

// The position of the most comfortable size that fits. A tie goes to the later one.
pub fn best_fit(sizes: [Figure], body: Figure, allowances: Allowances) -> Size? {
  claim (result is not none) == sizes.any(size => allowances.fits(size, body))
  claim if result is some(at) { at < sizes.size and allowances.fits(sizes[at], body) }
  claim if result is some(at) {
    every size in sizes {
      if allowances.fits(size, body) { discomfort(sizes[at], body) <= discomfort(size, body) }
    }
  }

  claim if result is some(at) {
    every later in at + 1..sizes.size {
      if allowances.fits(sizes[later], body) {
        discomfort(sizes[at], body) < discomfort(sizes[later], body)
      }
    }
  }

  var best: Size? = none
  for at, size in sizes {
    if not allowances.fits(size, body) { continue }
    if best is some(leader) and discomfort(sizes[leader], body) < discomfort(size, body) {
      continue
    }

    best = at
  }

  best
}

// The size fits everybody for whom `sizes[at]` is the best fit.
pub spec fn suits_wearers(size: Figure, sizes: [Figure], at: Int, customers: Customers) -> Bool {
  every body in customers.bodies {
    if best_fit(sizes, body, customers.allowances) == at { customers.allowances.fits(size, body) }
  }
}

// For each size, the bodies that it's the best fit for. Nobody is in two lists.
pub fn wearers(sizes: [Figure], customers: Customers) -> List<List<Figure>> {
  claim result.size == sizes.size
  claim result.sum(group => group.size) == fitted_count(sizes, customers)
  claim every at, group in result {
    every body in group { customers.allowances.fits(sizes[at], body) }
  }

  claim every at, group in result {
    group == customers.bodies.filter(body => best_fit(sizes, body, customers.allowances) == at)
  }

  var groups = List.filled(sizes.size, List<Figure>())
  for body in customers.bodies {
    if best_fit(sizes, body, customers.allowances) is some(at) { groups[at].push(body) }
  }

  groups
}
