// Chooses a chart without `--grade`, by adding one size at a time and improving the chart after
// each. What it promises is in rules.stet.
import ../candidates { Findings }
import ../chart { Chart, Entry }
import ../choice { Addition, Choice, OneMore }
import ../coverage
import ../crowd { Crowd, count_is_plain, gained_are_plain, members_are_plain, score_is_plain }
import ../fit { Customers, Figure }
import ../grouping
import ../people { People }
import ../region { Region }
import ./fit_cache { FitCache }
import ./room
import ./rules
import ./settling

part offering, improving, making_room, giving_way, proofs/search

// The survey, and what's been learned about it so far.
type Search { crowd: Crowd, fit_cache: FitCache, findings: Findings }
  claim @fit_cache.are_true_of(@crowd) and @findings.are_true_of(@crowd)

spec fn fitted_count(chart: Chart, crowd: Crowd) -> Int {
  coverage.fitted_count(chart.sizes(), crowd.customers())
}

spec fn unfitted_count(chart: Chart, crowd: Crowd) -> Int {
  crowd.bodies.size - fitted_count(chart, crowd)
}

fn Search.new(customers: Customers) -> Search {
  Search { crowd: Crowd.of(customers), fit_cache: FitCache(), findings: Findings() }
}

// Adds to `start` until it has `budget` sizes, or there's room for nobody who's left out and no
// size is found that should give way.
pub fn choose(start: Chart, budget: Int, customers: Customers) -> Choice {
  require start.entries.size <= budget
  claim result.chart.entries.size <= budget
  claim result.chart.locks() == start.locks()
  claim rules.is_true_offer(result.one_more, result.chart, customers)
  claim rules.is_best_offer_for_few(result.one_more, result.chart, customers)
  claim result.chart.entries.size == budget or result.one_more is :fits_nobody
  claim if start.entries.all(entry => entry.is_locked) {
    rules.are_kept(result.chart, result.one_more, budget, customers)
  }

  var search = Search(customers), chart = copy start
  var one_more = search.one_more(chart)
  while chart.entries.size < budget {
    decreases unfitted_count(chart, search.crowd)

    spec waiting = unfitted_count(chart, search.crowd)
    match one_more {
      :helps(addition) => add(edit chart, addition, search.crowd)
      :needs_room => chart = search.after_making_room(chart)
      :fits_nobody => chart = search.after_giving_way(chart, budget) else break
    }

    one_more = search.improve(edit chart)

    // Each of those fits more people, and improving the chart loses nobody.
    prove unfitted_count(chart, search.crowd) < waiting
  }

  Choice { chart, one_more }
}

fn add(edit chart: Chart, addition: Addition, crowd: Crowd) {
  proved require addition.is_true_of(chart, crowd.customers())
  claim chart.entries.size == old chart.entries.size + 1 and chart.locks() == (old chart).locks()
  claim fitted_count(chart, crowd) == fitted_count(old chart, crowd) + addition.gain

  chart.insert(addition.at, addition.size)
  proof coverage.size_adds_its_gain(chart.sizes(), addition.at, crowd.customers())
}

// The best size found to add, if it gains more than a size that was just `removed`.
fn Search.good_addition(edit self, chart: Chart, removed: Addition? = none) -> Addition? {
  claim if result is some(found) {
    found.is_true_of(chart, @crowd.customers()) and found.gain > (removed?.gain else 0)
  }

  unfitted = @fit_cache.unfitted(chart.sizes(), @crowd)
  @findings.good_addition(chart.gaps(), chart.sizes(), removed, unfitted, @crowd)
}
