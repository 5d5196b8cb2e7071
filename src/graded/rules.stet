// What the designer is promised of a graded chart, besides her locks and her budget. It's all in
// terms of the sizes and the steps that she reads.
import ../chart { Chart }
import ../choice { Addition, OneMore }
import ../coverage
import ../fit { Allowances, Customers, Figure, Measure }
import ./runs { Terms, is_stepped }
import ./steps { Grade, Steps }

// `run` in main.stet proves this of the chart, the steps and the offer that it reports.
pub spec fn are_kept(
  chart: Chart,
  printed: Grade,
  one_more: OneMore,
  terms: Terms,
  customers: Customers,
) -> Bool {
  sizes = chart.sizes()
  keeps_steps(sizes, printed, terms.grade)
    and repeats_no_size(sizes)
    and needs_ends(chart, customers)
    and not has_room(sizes, printed, terms.budget - chart.entries.size, customers)
    and is_true_offer(one_more, sizes, printed, customers)
    and if one_more is :helps(next) and not printed.has_open_step() {
      is_at_better_end(next, sizes, printed, customers)
    }
}

// Each size differs from the one before by exactly the printed steps, which include those that were
// given. A chart of one size prints the steps just as they were given.
pub spec fn keeps_steps(sizes: [Figure], printed: Grade, given: Grade) -> Bool {
  sizes.size > 0 and (sizes.size > 1 or printed == given) and every measure: Measure {
    (given.at(measure) is none or printed.at(measure) == given.at(measure))
      and every at in 1..sizes.size {
        printed.at(measure) is some(step)
          and sizes[at].at(measure) - sizes[at - 1].at(measure) == step
      }
  }
}

pub spec fn repeats_no_size(sizes: [Figure]) -> Bool {
  every later in 0..sizes.size {
    every earlier in 0..later { sizes[earlier] != sizes[later] }
  }
}

// The first and the last size are each locked, or fit somebody whom no other size does.
pub spec fn needs_ends(chart: Chart, customers: Customers) -> Bool {
  chart.entries.size > 0
    and is_needed(chart, 0, customers)
    and is_needed(chart, chart.entries.size - 1, customers)
}

pub spec fn is_needed(chart: Chart, at: Int, customers: Customers) -> Bool {
  chart.entries[at].is_locked or any body in customers.bodies {
    every other, entry in chart.entries {
      customers.allowances.fits(entry.size, body) == (other == at)
    }
  }
}

// Up to `spare` further sizes at one end would fit somebody new, perhaps after some that fit
// nobody.
pub spec fn has_room(sizes: [Figure], printed: Grade, spare: Int, customers: Customers) -> Bool {
  sizes.size > 0 and any body in customers.bodies {
    not coverage.is_fitted(sizes, body, customers.allowances) and any extra in 1..spare + 1 {
      reaches(body, sizes[0], -extra, printed, customers.allowances)
        or reaches(body, sizes[sizes.size - 1], extra, printed, customers.allowances)
    }
  }
}

pub spec fn reaches(
  body: Figure,
  start: Figure,
  place: Int,
  printed: Grade,
  allowances: Allowances,
) -> Bool {
  any size: Figure {
    is_graded_from(size, start, place, printed) and allowances.fits(size, body)
  }
}

// The size is `place` steps from `start`. A step that's printed as any may take any allowed value.
pub spec fn is_graded_from(size: Figure, start: Figure, place: Int, printed: Grade) -> Bool {
  any step: Steps {
    printed.allows(step) and is_stepped(size, start, step, place)
  }
}

// An offer is one step beyond an end, and its gain is exact. There's none only if neither end
// helps.
pub spec fn is_true_offer(
  one_more: OneMore,
  sizes: [Figure],
  printed: Grade,
  customers: Customers,
) -> Bool {
  sizes.size > 0 and match one_more {
    :helps(next) => 0 < next.gain == coverage.gain(sizes, next.size, customers)
      and if next.at == 0 {
        is_graded_from(next.size, sizes[0], -1, printed)
      } else {
        next.at == sizes.size and is_graded_from(next.size, sizes[sizes.size - 1], 1, printed)
      }
    :needs_room => false
    :fits_nobody => not has_room(sizes, printed, 1, customers)
  }
}

// No size at either end would gain more, and none after the last as much as one that's before.
pub spec fn is_at_better_end(
  next: Addition,
  sizes: [Figure],
  printed: Grade,
  customers: Customers,
) -> Bool {
  sizes.size > 0 and every size: Figure {
    gain = coverage.gain(sizes, size, customers)
    (if is_graded_from(size, sizes[0], -1, printed) { gain <= next.gain })
      and if is_graded_from(size, sizes[sizes.size - 1], 1, printed) {
        gain < next.gain or (gain == next.gain and next.at > 0)
      }
  }
}
