// Chooses the sizes.
import ./candidates { Addition }
import ./chart { Chart }
import ./coverage
import ./fit { Allowances, Figure }

// The people to be fitted, and what counts as fitting them.
pub data Customers { bodies: [Figure], allowances: Allowances }

fn Customers.unfitted(self, chart: Chart) -> List<Figure> {
  coverage.unfitted(chart.sizes(), @bodies, @allowances)
}

// The best size found to add while the others stay as they are, if any would fit anybody new.
pub fn one_more(chart: Chart, customers: Customers) -> Addition? {
  candidates.best_addition(chart, customers.unfitted(chart), customers.allowances)
}

// Adds to `start` until it has `budget` sizes, or no further size would fit anybody new.
pub fn choose(start: Chart, budget: Int, customers: Customers) -> Chart {
  require start.entries.size <= budget
  claim result.entries.size <= budget
  claim result.locks() == start.locks()

  var chart = copy start
  while chart.entries.size < budget and one_more(chart, customers) is some(addition) {
    chart.insert(addition.at, addition.size)
  }

  chart
}
