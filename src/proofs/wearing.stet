part of wearing

// `sizes[at]` fits the body, and she wouldn't be counted under any of the first `end` in its place.
spec fn wins_among(
  sizes: [Figure],
  end: Int,
  at: Int,
  body: Figure,
  allowances: Allowances,
) -> Bool {
  0 <= at < sizes.size
    and allowances.fits(sizes[at], body)
    and every other in 0..min(end, sizes.size) {
      if allowances.fits(sizes[other], body) {
        discomfort(sizes[at], body) + Int(other > at) <= discomfort(sizes[other], body)
      }
    }
}

proof fn rival_narrows(
  bodies: [Figure],
  sizes: [Figure],
  other: Int,
  at: Int,
  allowances: Allowances,
) {
  require 0 <= at < sizes.size, 0 <= other < sizes.size

  spec before = bodies.filter(body => wins_among(sizes, other, at, body, allowances))
  spec after = bodies.filter(body => wins_among(sizes, other + 1, at, body, allowances))
  claim after
    == before.filter(body => stays(body, sizes[at], sizes[other], Int(other > at), allowances))

  claim if other == at
      or not Region.fitted_by(sizes[at], allowances)
        .reach(allowances.mirrored())
        .holds(sizes[other]) {
    after == before
  }

  if bodies.size > 0 {
    rival_narrows(bodies[..bodies.size - 1], sizes, other, at, allowances)
  }
}
