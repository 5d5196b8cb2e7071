part of search

proof fn own_are_lost_with_size(chart: Chart, at: Int, own: People, crowd: Crowd) {
  require 0 <= at < chart.entries.size

  spec size = chart.entries[at].size
  spec others = chart.sizes_without(at)

  require crowd.is_gained_by(own, size, others)

  claim fitted_count(chart, crowd)
    == coverage.fitted_count(others, crowd.bodies, crowd.allowances) + own.count()
  claim every body in crowd.members(own) { crowd.allowances.fits(size, body) }

  gained_are_plain(crowd, own, size, others)
  coverage.size_adds_its_gain(chart.sizes(), at, crowd.bodies, crowd.allowances)
}

proof fn keeping_own_loses_nobody(before: Chart, after: Chart, at: Int, own: People, crowd: Crowd) {
  require 0 <= at < before.entries.size == after.entries.size

  spec size = before.entries[at].size
  spec others = before.sizes_without(at)

  require crowd.is_gained_by(own, size, others), after.sizes_without(at) == others
  require every body in crowd.members(own) { crowd.allowances.fits(after.entries[at].size, body) }

  claim fitted_count(after, crowd) >= fitted_count(before, crowd)

  gained_are_plain(crowd, own, size, others)
  coverage.size_adds_its_gain(before.sizes(), at, crowd.bodies, crowd.allowances)
  coverage.size_adds_its_gain(after.sizes(), at, crowd.bodies, crowd.allowances)
}
