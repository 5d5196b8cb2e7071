// Moves each size to where it's most comfortable for the people who are counted under it.
import ./chart { Chart, Entry }
import ./coverage
import ./fit { Allowances, Figure, discomfort }
import ./room

// No unlocked size could move by itself to suit its wearers better, even to another place in the
// order.
pub spec fn is_settled(chart: Chart, bodies: [Figure], allowances: Allowances) -> Bool {
  every at in 0..chart.entries.size { is_comfiest(chart, at, bodies, allowances) }
}

spec fn is_comfiest(chart: Chart, at: Int, bodies: [Figure], allowances: Allowances) -> Bool {
  Entry { size, is_locked } = chart.entries[at]
  wearers = bodies.filter(body => coverage.best_fit(chart.sizes(), body, allowances) == at)
  is_locked or every place in 0..chart.entries.size {
    every moved: Figure {
      if room.is_in_order_at(chart.sizes_without(at), place, moved)
          and wearers.all(body => allowances.fits(moved, body)) {
        wearers.sum(body => discomfort(size, body)) <= wearers.sum(body => discomfort(moved, body))
      }
    }
  }
}
