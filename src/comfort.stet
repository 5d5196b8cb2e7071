// Places a size where it's most comfortable for the people who wear it.
import ./fit {
  Allowance, Allowances, Figure, Length, Measure, discomfort, discomfort_at, tightness_weight,
}

part proofs/comfort

// The size with the least total discomfort among those that fit all of the wearers. There has to be
// one that fits them all.
pub fn best_size(wearers: [Figure], allowances: Allowances) -> Figure {
  require wearers.size > 0

  // No wearer is lost for the sake of comfort.
  claim every size: Figure {
    if wearers.all(body => allowances.fits(size, body)) {
      wearers.all(body => allowances.fits(result, body))
    }
  }

  claim is_ideal(result, wearers, allowances)

  Figure.filled_by(measure => best_length(wearers, measure, allowances))
}

// Which of this many sorted lengths is the most comfortable for them all. Growing by a millimeter
// relieves each tight wearer by `tightness_weight`, and costs each of the others 1. So it pays
// until there are `tightness_weight` others for each one who's tight.
pub fn ideal_rank(count: Size) -> Size { count * tightness_weight / (tightness_weight + 1) }

simd fn best_length(wearers: [Figure], measure: Measure, allowances: Allowances) -> Length {
  require wearers.size > 0
  claim every body in wearers { allowances.at(measure).admits(result, body.at(measure)) }
  claim is_ideal_at(result, wearers, measure, allowances.at(measure))

  lengths = wearers.map(body => u16(body.at(measure)))
  (least, most) = (lengths.min() else never, lengths.max() else never)
  ideal = length_at_rank(lengths, ideal_rank(lengths.size), least, most)
  allowance = allowances.at(measure)
  prove lengths.count(length => length < ideal) == wearers.count(body => body.at(measure) < ideal)
  Int(ideal).clamp(Int(most) - allowance.tight, Int(least) + allowance.loose)
}

// The length that sorting would put at `rank`. A few vector counts find it sooner than a sort.
simd fn length_at_rank(lengths: [u16], rank: Size, least: u16, most: u16) -> u16 {
  proved require rank < lengths.size, lengths.all(length => least <= length <= most)
  claim least <= result <= most
  claim lengths.count(length => length < result) <= rank
  claim lengths.count(length => length <= result) > rank

  var low = least, high = most
  while low < high {
    // The length that's sought is always from `low` to `high`.
    invariant lengths.count(length => length < low) <= rank
    invariant lengths.count(length => length <= high) > rank

    middle = low + (high - low) / 2
    if lengths.count(length => length <= middle) > rank { high = middle } else { low = middle + 1 }
  }

  low
}
