// Puts bodies in order of bust, so that those whom a size might fit are in one stretch.
import ./fit { Figure }

part proofs/bust_order

// For each length, up to one past the largest bust, `smaller_busts` has how many bodies have a
// smaller bust.
pub data BustOrder { sorted: List<Figure>, smaller_busts: List<Size> }

// Each count splits the bodies into those with a smaller bust, and then the rest.
pub spec fn splits(smaller_busts: [Size], sorted: [Figure]) -> Bool {
  smaller_busts.last() == sorted.size and every bust, count in smaller_busts {
    count <= sorted.size and every at, body in sorted { (at < count) == (body.bust < bust) }
  }
}

// A counting sort. Each bust's stretch is filled from its end.
pub fn of(bodies: [Figure]) -> BustOrder {
  claim is_permutation(result.sorted, bodies)
  claim splits(result.smaller_busts, result.sorted)

  var smaller_busts = List<Size>.filled(Int(bodies.max_by(body => body.bust)?.bust else 0) + 2, 0)
  for done, body in bodies {
    invariant every bust, count in smaller_busts { count == count_equal(bodies[..done], bust) }

    smaller_busts[body.bust] += 1
  }

  for next in 1..smaller_busts.size {
    invariant every bust, count in smaller_busts {
      count == if bust < next { count_below(bodies, bust + 1) } else { count_equal(bodies, bust) }
    }

    smaller_busts[next] += smaller_busts[next - 1]
  }

  var sorted = copy bodies
  for done, body in bodies {
    // Each bust's stretch ends with the bodies placed so far that have that bust.
    invariant has_placed(bodies, done, sorted, smaller_busts)

    proof one_more_placed(bodies, done, sorted, smaller_busts)
    smaller_busts[body.bust] -= 1
    sorted[smaller_busts[body.bust]] = body
  }

  proof all_placed(bodies, sorted, smaller_busts)
  BustOrder { sorted, smaller_busts }
}

// Where the bodies with busts from `low` to `high` start and end, in order of bust.
pub inline fn positions(smaller_busts: [Size], low: Int, high: Int) -> (Size, Size) {
  last = smaller_busts.size - 1
  (smaller_busts[min(low, last)], smaller_busts[min(high + 1, last)])
}
