// Makes room for a size, by pushing the others aside as far as their wearers allow.
part of search

// A chart, and how far each of its sizes may move to make room. The ranges are exact at first. They
// aren't worked out again as sizes come and go, since giving way tries too many drafts for that.
type Draft { chart: Chart, ranges: List<Region> }
  claim @ranges.size == @chart.entries.size and every at, entry in @chart.entries {
    if entry.is_locked { @ranges[at] == Region { low: entry.size, high: entry.size } }
  }

spec fn Draft.is_exact(self, crowd: Crowd) -> Bool {
  room.are_ranges_of(@ranges, @chart, crowd.customers())
}

fn Draft.of(chart: Chart, crowd: Crowd) -> Draft {
  claim result.chart == chart and result.is_exact(crowd)

  Draft { chart: copy chart, ranges: room.ranges_of(chart, crowd) }
}

fn Draft.without(self, at: Int) -> Draft {
  proved require 0 <= at < @chart.entries.size, not @chart.entries[at].is_locked
  claim result.chart.entries.size == @chart.entries.size - 1
  claim result.chart.locks() == @chart.locks()

  var chart = copy @chart
  chart.remove(at)
  Draft { chart, ranges: @ranges[..at] + @ranges[at + 1..] }
}

// The chart with one more size. There has to be room for somebody.
fn Search.after_making_room(edit self, chart: Chart) -> Chart {
  claim result.entries.size == chart.entries.size + 1 and result.locks() == chart.locks()
  claim fitted_count(result, @crowd) > fitted_count(chart, @crowd)

  var draft = Draft.of(chart, @crowd)
  _ = @make_room(edit draft, chart.sizes())
    else panic("if there's room for somebody, a size is found for her")
  draft.chart
}

// Adds the best size found for the people whom none of `served` fits, and returns it.
fn Search.make_room(edit self, edit draft: Draft, served: [Figure]) -> Figure? {
  claim draft.chart.entries.size == old draft.chart.entries.size + Int(result is not none)
  claim draft.chart.locks() == (old draft).chart.locks()
  claim if result is not none
      and (old draft).is_exact(@crowd)
      and served == (old draft).chart.sizes() {
    fitted_count(draft.chart, @crowd) > fitted_count((old draft).chart, @crowd)
  }

  gaps = room.widest_gaps(draft.ranges)
  unfitted = @fit_cache.unfitted(served, @crowd)
  Addition { at, size, .. } = try @findings.good_addition(gaps, served, none, unfitted, @crowd)
  gained = @crowd.bodies_of(unfitted).filter(body => @crowd.allowances.fits(size, body))

  var chart = copy draft.chart, ranges = copy draft.ranges
  chart.push_aside(at, size)
  proof if draft.is_exact(@crowd) {
    room.ranges_give_widest(gaps[at], at, draft.ranges, draft.chart, @crowd.customers())
    keeping_wearers_keeps_gain(draft.chart.sizes(), chart.sizes(), size, @crowd)
  }

  chart.insert(at, size)
  proof coverage.size_adds_its_gain(chart.sizes(), at, @crowd.customers())
  ranges.insert(at, room.fitting_all(gained, @crowd.allowances))
  draft = Draft { chart, ranges }
  size
}
