// What either search hands to the report: a chart, and what one more size would do for it.
import ./chart { Chart }
import ./coverage
import ./fit { Customers, Figure }

pub data Choice { chart: Chart, one_more: OneMore }

// What one more size would do for a chart.
pub type OneMore =
  | helps(Addition)  // the best size found to add while the others stay as they are
  | needs_room       // none can be added like that, but there's room for somebody
  | fits_nobody      // in a graded chart, this is only said of one step from either end

// A size that may be inserted before entry `at`, and how many more people it would fit.
pub data Addition { at: Int, size: Figure, gain: Int }

// The size keeps the girths in order there, and the gain is the number of people newly fitted.
pub spec fn Addition.is_true_of(self, chart: Chart, customers: Customers) -> Bool {
  0 <= @at <= chart.entries.size
    and chart.gap(@at).holds(@size)
    and @gain == coverage.gain(chart.sizes(), @size, customers)
}
