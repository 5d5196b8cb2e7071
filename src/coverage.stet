// Who a chart fits, worked out one body at a time. The chart's counts all come from here.
import ./fit { Allowances, Figure, discomfort }

pub spec fn is_fitted(sizes: [Figure], body: Figure, allowances: Allowances) -> Bool {
  sizes.any(size => allowances.fits(size, body))
}

pub spec fn fitted_count(sizes: [Figure], bodies: [Figure], allowances: Allowances) -> Int {
  bodies.count(body => is_fitted(sizes, body, allowances))
}

// How many people this one size doesn't fit.
pub spec fn misfit_count(size: Figure, bodies: [Figure], allowances: Allowances) -> Int {
  bodies.size - bodies.count(body => allowances.fits(size, body))
}

// How many people `extra` fits whom none of the sizes does.
pub spec fn gain(sizes: [Figure], extra: Figure, bodies: [Figure], allowances: Allowances) -> Int {
  bodies.count(body => not is_fitted(sizes, body, allowances) and allowances.fits(extra, body))
}

// Adding a size raises the number fitted by just its gain.
pub proof fn gain_is_delivered(
  sizes: [Figure],
  extra: Figure,
  bodies: [Figure],
  allowances: Allowances,
) {
  claim fitted_count(sizes + [extra], bodies, allowances)
    == fitted_count(sizes, bodies, allowances) + gain(sizes, extra, bodies, allowances)
}

// So does a size anywhere in the chart, over the others.
pub proof fn size_adds_its_gain(
  sizes: [Figure],
  at: Int,
  bodies: [Figure],
  allowances: Allowances,
) {
  require 0 <= at < sizes.size

  spec others = sizes[..at] + sizes[at + 1..]
  claim fitted_count(sizes, bodies, allowances)
    == fitted_count(others, bodies, allowances) + gain(others, sizes[at], bodies, allowances)
}

pub fn unfitted(sizes: [Figure], bodies: [Figure], allowances: Allowances) -> List<Figure> {
  claim result.size + fitted_count(sizes, bodies, allowances) == bodies.size
  claim result == bodies.filter(body => not is_fitted(sizes, body, allowances))
  claim every body in result {
    every size in sizes { not allowances.fits(size, body) }
  }

  bodies.filter(body => not sizes.any(size => allowances.fits(size, body)))
}

// The position of the most comfortable size that fits. A tie goes to the later one.
pub fn best_fit(sizes: [Figure], body: Figure, allowances: Allowances) -> Size? {
  claim (result is not none) == sizes.any(size => allowances.fits(size, body))
  claim if result is some(at) { at < sizes.size and allowances.fits(sizes[at], body) }
  claim if result is some(at) {
    every size in sizes {
      if allowances.fits(size, body) { discomfort(sizes[at], body) <= discomfort(size, body) }
    }
  }

  claim if result is some(at) {
    every later in at + 1..sizes.size {
      if allowances.fits(sizes[later], body) {
        discomfort(sizes[at], body) < discomfort(sizes[later], body)
      }
    }
  }

  var best: Size? = none
  for at, size in sizes {
    if not allowances.fits(size, body) { continue }
    if best is some(leader) and discomfort(sizes[leader], body) < discomfort(size, body) {
      continue
    }

    best = at
  }

  best
}

// The size fits everybody for whom `sizes[at]` is the best fit.
pub spec fn suits_wearers(
  size: Figure,
  sizes: [Figure],
  at: Int,
  bodies: [Figure],
  allowances: Allowances,
) -> Bool {
  every body in bodies {
    if best_fit(sizes, body, allowances) == at { allowances.fits(size, body) }
  }
}

// For each size, the bodies that it's the best fit for. Nobody is in two lists.
pub fn wearers(sizes: [Figure], bodies: [Figure], allowances: Allowances) -> List<List<Figure>> {
  claim result.size == sizes.size
  claim result.sum(group => group.size) == fitted_count(sizes, bodies, allowances)
  claim every at, group in result {
    every body in group { allowances.fits(sizes[at], body) }
  }

  claim every at, group in result {
    group == bodies.filter(body => best_fit(sizes, body, allowances) == at)
  }

  var groups = List.filled(sizes.size, List<Figure>())
  for body in bodies {
    if best_fit(sizes, body, allowances) is some(at) { groups[at].push(body) }
  }

  groups
}
