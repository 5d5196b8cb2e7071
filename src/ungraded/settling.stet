// Moves each size to where it's most comfortable for the people who are counted under it.
import parallel
import ../chart { Chart, Entry, gap_keeps_order }
import ../comfort
import ../coverage
import ../crowd { Crowd }
import ../fit { Allowances, Figure, discomfort, roominess }
import ../wearing
import ./rules

part proofs/settling

// A size's new lengths, and where it goes among the others.
type Move { place: Int, size: Figure }

// A move changes who wears what, and how far the neighbors may go, so it takes several rounds.
pub fn settle(edit chart: Chart, crowd: Crowd) {
  claim chart.entries.size == old chart.entries.size
  claim chart.locks() == (old chart).locks()
  claim fitted_count(chart, crowd) >= fitted_count(old chart, crowd)
  claim rules.is_settled(chart, crowd.customers())

  loop {
    invariant chart.entries.size == old chart.entries.size and chart.locks() == (old chart).locks()
    decreases (burden(chart, crowd), slack(chart))

    moves = if crowd.is_small() {
      List.filled_by(chart.entries.size, at => best_move(chart, at, crowd))
    } else {
      parallel.filled_by(chart.entries.size, at => best_move(chart, at, crowd))
    }

    first = moves.find_where(move => move is not none) else return
    spec before = chart
    apply(moves[first] else never, edit chart, first, crowd)

    // That may have spoiled the other moves, so each is worked out again.
    for at in first + 1..moves.size {
      invariant is_better(chart, before, crowd)

      if moves[at] is not none and best_move(chart, at, crowd) is some(move) {
        apply(move, edit chart, at, crowd)
      }
    }
  }
}

fn apply(move: Move, edit chart: Chart, at: Int, crowd: Crowd) {
  proved require move.helps(chart, at, crowd)
  claim chart.entries.size == old chart.entries.size and chart.locks() == (old chart).locks()
  claim is_better(chart, old chart, crowd)

  chart.remove(at)
  chart.insert(move.place, move.size)
  proof move_is_better(move, old chart, chart, at, crowd)
}

// Where entry `at` would best suit its wearers, without losing any. It's none if it's there
// already.
fn best_move(chart: Chart, at: Int, crowd: Crowd) -> Move? {
  require 0 <= at < chart.entries.size
  claim if result is some(move) {
    move.helps(chart, at, crowd)
  } else {
    rules.is_comfiest(chart, at, crowd.customers())
  }

  Entry { size, is_locked } = chart.entries[at]
  if is_locked { return none }

  wearers = wearing.wearers_of(chart.sizes(), at, crowd)
  if wearers.is_empty() { return none }

  var others = copy chart
  others.remove(at)
  proof stays_in_order(chart, others, at)
  best = comfiest_among(others, Move { place: at, size }, wearers, crowd.allowances)
  if best.size == size { none } else { best }
}

// A size only leaves its `current` place in the order if it would suit the wearers better
// elsewhere.
fn comfiest_among(others: Chart, current: Move, wearers: [Figure], allowances: Allowances) -> Move {
  require wearers.size > 0
  proved require current.is_open(others.sizes(), wearers, allowances)
  claim result.is_open(others.sizes(), wearers, allowances)
  claim result.size == current.size or is_preferred(result.size, current.size, wearers)
  claim every place in 0..others.entries.size + 1 {
    is_unbeaten(result.size, others.sizes(), place, wearers, allowances)
  }

  ideal = comfort.best_size(wearers, allowances)
  proof closest_is_unbeaten(others, current.place, ideal, wearers, allowances)
  var best = Move { ..current, size: others.gap(current.place).closest_to(ideal) }
  if not suits_better(best.size, current.size, wearers) { best = current }
  for place in 0..others.entries.size + 1 {
    invariant every done in 0..place {
      is_unbeaten(best.size, others.sizes(), done, wearers, allowances)
    }

    size = others.gap(place).closest_to(ideal)
    proof closest_is_unbeaten(others, place, ideal, wearers, allowances)
    if wearers.all(body => allowances.fits(size, body)) and suits_better(size, best.size, wearers) {
      best = Move { place, size }
    }
  }

  best
}

// Of two sizes that are as comfortable, the roomier is better.
fn suits_better(size: Figure, rival: Figure, wearers: [Figure]) -> Bool {
  claim result == is_preferred(size, rival, wearers)

  relief =
    wearers.sum(body => discomfort(rival, body)) - wearers.sum(body => discomfort(size, body))
  relief > 0 or (relief == 0 and roominess(size) > roominess(rival))
}
