part of bust_order

spec fn count_equal(bodies: [Figure], bust: Int) -> Int { bodies.count(body => body.bust == bust) }

spec fn count_below(bodies: [Figure], bust: Int) -> Int { bodies.count(body => body.bust < bust) }

proof fn count_below_steps(bodies: [Figure], bust: Int) {
  claim count_below(bodies, bust + 1) == count_below(bodies, bust) + count_equal(bodies, bust)
}

proof fn count_below_grows(bodies: [Figure], low: Int, high: Int) {
  claim if low <= high { count_below(bodies, low) <= count_below(bodies, high) }
}

// From `start` to its end, this bust's stretch has those of the first `done` bodies that belong in
// it.
spec fn is_filled(bodies: [Figure], done: Int, sorted: [Figure], bust: Int, start: Int) -> Bool {
  opaque
  end = count_below(bodies, bust + 1)
  0 <= done <= bodies.size
    and 0 <= start <= end <= sorted.size
    and sorted[start..end] == bodies[..done].filter(body => body.bust == bust).reversed()
}

spec fn has_placed(bodies: [Figure], done: Int, sorted: [Figure], starts: [Int]) -> Bool {
  sorted.size == bodies.size
    and every bust, start in starts { is_filled(bodies, done, sorted, bust, start) }
}

proof fn own_stretch_grows(bodies: [Figure], done: Int, sorted: [Figure], bust: Int, start: Int) {
  require 0 <= done < bodies.size, bodies[done].bust == bust
  require is_filled(bodies, done, sorted, bust, start)
  claim 0 <= count_below(bodies, bust) < start <= count_below(bodies, bust + 1) <= sorted.size
  claim is_filled(bodies, done + 1, sorted.with_item_at(start - 1, bodies[done]), bust, start - 1)

  count_below_steps(bodies, bust)
}

proof fn other_stretch_stays(
  bodies: [Figure],
  done: Int,
  sorted: [Figure],
  bust: Int,
  start: Int,
  place: Int,
) {
  require 0 <= done < bodies.size, bodies[done].bust != bust, 0 <= place < sorted.size
  require count_below(bodies, bodies[done].bust)
    <= place
    < count_below(bodies, bodies[done].bust + 1)
  require is_filled(bodies, done, sorted, bust, start)
  claim is_filled(bodies, done + 1, sorted.with_item_at(place, bodies[done]), bust, start)

  unfold is_filled(bodies, done, sorted, bust, start)
  count_below_steps(bodies, bust)
  count_below_grows(bodies, bust + 1, bodies[done].bust)
  count_below_grows(bodies, bodies[done].bust + 1, bust)
  end = count_below(bodies, bust + 1)
  prove end - start == count_equal(bodies[..done], bust) <= count_equal(bodies, bust)
  prove sorted.with_item_at(place, bodies[done])[start..end] == sorted[start..end]
  prove bodies[..done + 1].filter(body => body.bust == bust)
    == bodies[..done].filter(body => body.bust == bust)
}

proof fn one_more_placed(bodies: [Figure], done: Int, sorted: [Figure], starts: [Int]) {
  require 0 <= done < bodies.size, bodies[done].bust < starts.size
  require has_placed(bodies, done, sorted, starts)

  spec own = Int(bodies[done].bust)
  spec place = starts[own] - 1
  claim 0 <= place < sorted.size
  claim has_placed(
    bodies,
    done + 1,
    sorted.with_item_at(place, bodies[done]),
    starts.with_item_at(own, place),
  )

  own_stretch_grows(bodies, done, sorted, own, starts[own])
  prove every bust, start in starts {
    if bust != own {
      is_filled(bodies, done + 1, sorted.with_item_at(place, bodies[done]), bust, start)
    }
  } by {
    other_stretch_stays(bodies, done, sorted, bust, start, place)
  }
}

proof fn full_stretch(bodies: [Figure], sorted: [Figure], bust: Int, start: Int) {
  require is_filled(bodies, bodies.size, sorted, bust, start)

  spec end = count_below(bodies, bust + 1)
  claim start == count_below(bodies, bust) and 0 <= start <= end <= sorted.size
  claim every at in start..end { sorted[at].bust == bust }
  claim every body: Figure {
    if body.bust == bust { sorted[start..end].count_of(body) == bodies.count_of(body) }
  }
}

// The stretches before a bust's hold just the bodies with smaller busts.
proof fn full_stretches(
  bodies: [Figure],
  sorted: [Figure],
  starts: [Int],
  bust: Int,
  body: Figure,
) {
  require has_placed(bodies, bodies.size, sorted, starts), 0 <= bust <= starts.size
  decreases bust
  claim sorted[..count_below(bodies, bust)].count_of(body)
    == if body.bust < bust { bodies.count_of(body) } else { 0 }

  if bust > 0 {
    full_stretches(bodies, sorted, starts, bust - 1, body)
    full_stretch(bodies, sorted, bust - 1, starts[bust - 1])
  }
}

proof fn count_splits(bodies: [Figure], sorted: [Figure], starts: [Int], bust: Int, at: Int) {
  require has_placed(bodies, bodies.size, sorted, starts), is_permutation(sorted, bodies)
  require 0 <= bust <= starts.size, 0 <= at < sorted.size

  spec count = count_below(bodies, bust)
  claim (at < count) == (sorted[at].bust < bust)

  body = sorted[at]
  full_stretches(bodies, sorted, starts, bust, body)
}

proof fn all_placed(bodies: [Figure], sorted: [Figure], starts: [Size]) {
  require has_placed(bodies, bodies.size, sorted, starts)
  require starts.size > 0, every body in bodies { body.bust < starts.size - 1 }
  claim is_permutation(sorted, bodies)
  claim splits(starts, sorted)

  prove every body in sorted + bodies { sorted.count_of(body) == bodies.count_of(body) } by {
    full_stretches(bodies, sorted, starts, starts.size - 1, body)
  }

  prove every bust, start in starts { start == count_below(bodies, bust) } by {
    full_stretch(bodies, sorted, bust, start)
  }

  prove every bust, start in starts {
    every at, body in sorted { (at < start) == (body.bust < bust) }
  } by {
    count_splits(bodies, sorted, starts, bust, at)
  }
}
