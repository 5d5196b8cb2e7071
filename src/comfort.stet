// Places a size where it's most comfortable for the people who wear it.
import ./fit {
  Allowance, Allowances, Figure, Length, Measure, discomfort, discomfort_at, tightness_weight,
}

part proofs/comfort

// The size with the least total discomfort among those that fit all of the wearers. There has to be
// one that fits them all.
pub fn best_size(wearers: [Figure], allowances: Allowances) -> Figure {
  require wearers.size > 0

  // No wearer is lost for the sake of comfort.
  claim every size: Figure {
    if wearers.all(body => allowances.fits(size, body)) {
      wearers.all(body => allowances.fits(result, body))
    }
  }

  claim is_ideal(result, wearers, allowances)

  Figure.filled_by(measure => best_length(wearers, measure, allowances))
}

// Which of this many sorted lengths is the most comfortable for them all. Growing by a millimeter
// relieves each tight wearer by `tightness_weight`, and costs each of the others 1. So it pays
// until there are `tightness_weight` others for each one who's tight.
pub fn ideal_rank(count: Size) -> Size { count * tightness_weight / (tightness_weight + 1) }

fn best_length(wearers: [Figure], measure: Measure, allowances: Allowances) -> Length {
  require wearers.size > 0
  claim every body in wearers { allowances.at(measure).admits(result, body.at(measure)) }
  claim is_ideal_at(result, wearers, measure, allowances.at(measure))

  var lengths = wearers.map(body => body.at(measure))
  lengths.sort_by_int(length => length)
  ideal = lengths[ideal_rank(lengths.size)]
  allowance = allowances.at(measure)
  best = ideal.clamp(lengths[lengths.size - 1] - allowance.tight, lengths[0] + allowance.loose)
  proof rank_splits(lengths, ideal_rank(lengths.size), best)
  best
}
