// Improves a chart without adding to it. A size is swapped for a better one that's sought with it
// taken out, or it's exchanged for the offer, which is sought with every size in place.
part of search

// Returns what one more size would do for the improved chart.
fn Search.improve(edit self, edit chart: Chart) -> OneMore {
  claim chart.entries.size <= old chart.entries.size
  claim chart.locks() == (old chart).locks()
  claim fitted_count(chart, @crowd) >= fitted_count(old chart, @crowd)
  claim rules.needs_every_size(chart, @crowd.customers())
  claim rules.is_settled(chart, @crowd.customers())
  claim rules.is_true_offer(result, chart, @crowd.customers())
  claim rules.is_best_offer_for_few(result, chart, @crowd.customers())
  claim rules.offer_beats_no_size(result, chart, @crowd.customers())

  loop {
    decreases (unfitted_count(chart, @crowd), chart.entries.size)

    @swap_until_stuck(edit chart)
    settling.settle(edit chart, @crowd)

    // Settling can leave a size with nobody of its own. It goes now, before a swap can undo that.
    if @find_needless_size(chart) is some(at) {
      proof coverage.size_adds_its_gain(chart.sizes(), at, @crowd.customers())
      chart.remove(at)
      continue
    }

    // The offer is sought among other people than a swap is, so it may be a size that they missed.
    one_more = @one_more(chart)
    :helps(offer) = one_more else return one_more
    at = @find_size_to_exchange(chart, offer) else return one_more
    exchange_for_offer(edit chart, at, offer, @crowd)
  }
}

// How many pairs of a size and a body don't fit. It falls as the sizes overlap more.
spec fn misfit_count(chart: Chart, crowd: Crowd) -> Int {
  chart.sizes().sum(size => coverage.misfit_count(size, crowd.customers()))
}

fn Search.swap_until_stuck(edit self, edit chart: Chart) {
  claim chart.entries.size <= old chart.entries.size
  claim chart.locks() == (old chart).locks()
  claim fitted_count(chart, @crowd) >= fitted_count(old chart, @crowd)

  var at = 0, misses = 0
  while misses < chart.entries.size {
    decreases (
      unfitted_count(chart, @crowd),
      chart.entries.size,
      misfit_count(chart, @crowd),
      chart.entries.size - misses,
    )

    at = (at + 1) % chart.entries.size
    if @swap_for_better(edit chart, at) { misses = 0 } else { misses += 1 }
  }
}

// Swaps a size for a better one, or drops it if nobody needs it. Returns whether it did either.
fn Search.swap_for_better(edit self, edit chart: Chart, at: Int) -> Bool {
  require 0 <= at < chart.entries.size
  claim chart.entries.size <= old chart.entries.size
  claim chart.locks() == (old chart).locks()
  claim fitted_count(chart, @crowd) >= fitted_count(old chart, @crowd)

  // A swap fits more people, saves a size, or else makes the sizes overlap more.
  claim if result {
    fitted_count(chart, @crowd) > fitted_count(old chart, @crowd)
      or chart.entries.size < old chart.entries.size
      or misfit_count(chart, @crowd) < misfit_count(old chart, @crowd)
  } else {
    chart.sizes() == (old chart).sizes()
  }

  Entry { size, is_locked } = chart.entries[at]
  if is_locked { return false }

  own = @fit_cache.own(chart, at, @crowd)
  own_count = own.count()
  proof own_are_lost_with_size(chart, at, own, @crowd)
  chart.remove(at)
  if own_count == 0 { return true }

  if @good_addition(chart, removed: Addition { at, size, gain: own_count }) is some(better) {
    chart.insert(better.at, better.size)
    proof coverage.size_adds_its_gain(chart.sizes(), better.at, @crowd.customers())
    return true
  }

  wider = candidates.widened(size, chart.gap(at), own, @crowd)
  chart.insert(at, wider else size)
  proof keeping_own_loses_nobody(old chart, chart, at, own, @crowd)
  wider is not none
}

fn Search.find_needless_size(edit self, chart: Chart) -> Size? {
  claim (result is none) == rules.needs_every_size(chart, @crowd.customers())
  claim if result is some(at) {
    at < chart.entries.size and not rules.is_needed(chart, at, @crowd.customers())
  }

  for at, entry in chart.entries {
    if entry.is_locked { continue }

    own = @fit_cache.own(chart, at, @crowd)
    proof gained_are_plain(@crowd, own, entry.size, chart.sizes_without(at))
    if own.count() == 0 { return at }
  }

  none
}

// An unlocked size in whose place the offered one would fit more people.
fn Search.find_size_to_exchange(edit self, chart: Chart, offer: Addition) -> Size? {
  proved require offer.is_true_of(chart, @crowd.customers())
  claim if result is some(at) {
    at < chart.entries.size and is_worth_exchanging(chart, at, offer.size, @crowd)
  } else {
    every at in 0..chart.entries.size { not is_worth_exchanging(chart, at, offer.size, @crowd) }
  }

  for at, entry in chart.entries {
    if entry.is_locked { continue }

    own = @fit_cache.own(chart, at, @crowd)
    lost = own.count() - @crowd.score(offer.size, own)
    proof exchange_loses_own(chart, at, own, offer, lost, @crowd)
    if offer.gain > lost { return at }
  }

  none
}

fn exchange_for_offer(edit chart: Chart, at: Int, offer: Addition, crowd: Crowd) {
  proved require offer.is_true_of(chart, crowd.customers())
  proved require 0 <= at < chart.entries.size, is_worth_exchanging(chart, at, offer.size, crowd)
  claim chart.entries.size == old chart.entries.size and chart.locks() == (old chart).locks()
  claim fitted_count(chart, crowd) > fitted_count(old chart, crowd)

  place = if at < offer.at { offer.at - 1 } else { offer.at }
  chart.remove(at)
  proof coverage.gain_is_delivered(chart.sizes(), offer.size, crowd.customers())
  chart.insert(place, offer.size)
  proof coverage.size_adds_its_gain(chart.sizes(), place, crowd.customers())
}
