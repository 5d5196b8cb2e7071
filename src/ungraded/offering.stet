// Works out what one more size would do for a chart.
part of search

// With no more than this many poorly served, the offer is the very best size that could be added.
const max_searched_in_full = 200

fn Search.one_more(edit self, chart: Chart) -> OneMore {
  claim rules.is_true_offer(result, chart, @crowd.customers())
  claim rules.is_best_offer_for_few(result, chart, @crowd.customers())

  var offer = @good_addition(chart)
  unfitted = @fit_cache.unfitted(chart.sizes(), @crowd)
  proof unfitted_are_plain(chart, unfitted, @crowd)
  if unfitted.count() <= max_searched_in_full {
    waiting = Customers { bodies: @crowd.bodies_of(unfitted), allowances: @crowd.allowances }
    offer = very_best_addition(offer, chart, waiting)
  }

  if offer is some(addition) { return :helps(addition) }
  if room.is_there_for(unfitted, chart, @crowd) { :needs_room } else { :fits_nobody }
}

// The size that could be added to fit the most of those `waiting`. It's `found` unless that's
// beaten.
fn very_best_addition(found: Addition?, chart: Chart, waiting: Customers) -> Addition? {
  require (found?.gain else 0) >= 0
  claim is_no_worse(result, found, chart, waiting)
  claim every at in 0..chart.entries.size + 1 {
    fits_at_most(result?.gain else 0, chart.gap(at), waiting)
  }

  var best = found

  // A tie goes to the later gap.
  for at in reverse 0..chart.entries.size + 1 {
    better = grouping.very_best_in(chart.gap(at), waiting, best?.gain else 0) else continue
    best = Addition { at, size: better.size, gain: better.fitted }
  }

  best
}
