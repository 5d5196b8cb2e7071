// What the designer is promised of a graded chart, in terms of the sizes that she reads.
import ../chart { Chart }
import ../fit { Figure, Measure }
import ../search { Customers }
import ./steps { Grade }

// Each size differs from the one before by exactly the printed steps, which include those that were
// given. A chart of one size prints the steps just as they were given.
pub spec fn keeps_steps(sizes: [Figure], printed: Grade, given: Grade) -> Bool {
  sizes.size > 0 and (sizes.size > 1 or printed == given) and every measure: Measure {
    (given.at(measure) is none or printed.at(measure) == given.at(measure))
      and every at in 1..sizes.size {
        printed.at(measure) is some(step)
          and sizes[at].at(measure) - sizes[at - 1].at(measure) == step
      }
  }
}

pub spec fn repeats_no_size(sizes: [Figure]) -> Bool {
  every later in 0..sizes.size {
    every earlier in 0..later { sizes[earlier] != sizes[later] }
  }
}

// The first and the last size are each locked, or fit somebody whom no other size does.
pub spec fn needs_ends(chart: Chart, customers: Customers) -> Bool {
  chart.entries.size > 0
    and is_needed(chart, 0, customers)
    and is_needed(chart, chart.entries.size - 1, customers)
}

pub spec fn is_needed(chart: Chart, at: Int, customers: Customers) -> Bool {
  chart.entries[at].is_locked or any body in customers.bodies {
    every other, entry in chart.entries {
      customers.allowances.fits(entry.size, body) == (other == at)
    }
  }
}
