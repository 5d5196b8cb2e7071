// Lets a size that shuts people out give way to several others.
part of search

// How many different first sizes are tried in the place of each one.
const max_tries = 4

// A chart that fits more people, with other sizes in the place of an unlocked one. It's the first
// found that needs at most one size more, or else the shortest. So a larger budget takes the same
// one, and keeps the promise that this budget's report makes.
fn Search.after_giving_way(edit self, chart: Chart, budget: Int) -> Chart? {
  require chart.entries.size < budget
  claim if result is some(better) { is_improvement(better, chart, budget, @crowd) }

  left_out = @count_unfitted(chart)
  if left_out == 0 { return none }

  // The tries would pile up findings, and few of them are of use once the chart has changed.
  @findings = Findings()
  whole = Draft.of(chart, @crowd)
  var best: Chart? = none, most_sizes = budget
  for at, entry in chart.entries {
    invariant most_sizes <= budget
    invariant if best is some(better) { is_improvement(better, chart, budget, @crowd) }

    if entry.is_locked { continue }

    // Each try begins with people who were shut out, or the old size would just come back.
    var served = chart.sizes()
    for _ in 0..max_tries {
      var trial = whole.without(at)
      served.push(@make_room(edit trial, served) else break)
      while @count_unfitted(trial.chart) >= left_out and trial.chart.entries.size < most_sizes {
        invariant trial.chart.locks() == chart.locks() and trial.chart.entries.size <= budget
        decreases most_sizes - trial.chart.entries.size

        _ = @make_room(edit trial, trial.chart.sizes()) else break
      }

      if @count_unfitted(trial.chart) >= left_out { continue }
      if trial.chart.entries.size <= chart.entries.size + 1 { return trial.chart }

      most_sizes = trial.chart.entries.size - 1
      best = trial.chart
    }
  }

  best
}

spec fn is_improvement(better: Chart, chart: Chart, budget: Int, crowd: Crowd) -> Bool {
  better.entries.size <= budget
    and better.locks() == chart.locks()
    and fitted_count(better, crowd) > fitted_count(chart, crowd)
}

fn Search.count_unfitted(edit self, chart: Chart) -> Int {
  claim result == unfitted_count(chart, @crowd)

  unfitted = @fit_cache.unfitted(chart.sizes(), @crowd)
  proof unfitted_are_plain(chart, unfitted, @crowd)
  unfitted.count()
}
