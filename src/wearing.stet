// Works out who wears a size, with vector code. coverage.stet has the plain version.
import ./coverage
import ./crowd { Crowd, members_are_plain }
import ./fit { Allowances, Figure, discomfort }
import ./region { Region }

part proofs/wearing

// The bodies for which `sizes[at]` is the best fit.
pub fn wearers_of(sizes: [Figure], at: Int, crowd: Crowd) -> List<Figure> {
  require 0 <= at < sizes.size
  claim result
    == crowd.bodies.filter(body => coverage.best_fit(sizes, body, crowd.allowances) == at)

  size = sizes[at]
  fitted = crowd.fitted_by(size)
  proof members_are_plain(crowd, fitted, body => crowd.allowances.fits(size, body))
  var wearers = crowd.bodies_of(fitted)
  rivals = Region.fitted_by(size, crowd.allowances).reach(crowd.allowances.mirrored())
  for other, rival in sizes {
    invariant wearers
      == crowd.bodies.filter(body => wins_among(sizes, other, at, body, crowd.allowances))

    proof rival_narrows(crowd.bodies, sizes, other, at, crowd.allowances)
    if other == at or not rivals.holds(rival) { continue }

    // A tie goes to the later size.
    keep_staying(edit wearers, size, rival, Int(other > at), crowd.allowances)
  }

  prove every body in crowd.bodies {
    wins_among(sizes, sizes.size, at, body, crowd.allowances)
      == (coverage.best_fit(sizes, body, crowd.allowances) == at)
  }

  wearers
}

// Keeps the wearers whom the rival doesn't fit, or suits worse than their size by at least
// `margin`.
simd fn keep_staying(
  edit wearers: List<Figure>,
  size: Figure,
  rival: Figure,
  margin: Int,
  allowances: Allowances,
) {
  claim wearers == (old wearers).filter(body => stays(body, size, rival, margin, allowances))

  // The tests have a loop of their own so that they're vectorized, and the copying takes no branch.
  marks = wearers.map(body => stays(body, size, rival, margin, allowances))
  var count = 0
  for at, is_kept in marks {
    wearers[count] = wearers[at]
    count += Int(is_kept)
  }

  wearers.truncate(count)
}

inline fn stays(
  body: Figure,
  size: Figure,
  rival: Figure,
  margin: Int,
  allowances: Allowances,
) -> Bool {
  (not allowances.fits(rival, body)) | (discomfort(rival, body) - discomfort(size, body) >= margin)
}
