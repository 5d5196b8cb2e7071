// Draws the sample that `random.new(0).sample` would, by position, so that the items that aren't
// drawn never have to be made.
import random

// Among more candidates than this, most are near copies of others, so a sample does as well and
// keeps the time in proportion to the number of bodies. Bodies are never sampled.
pub const max_candidates = 4096

// The seed is fixed, so that the same input always gives the same chart.
const seed = 0
const draws: List<u64> = first_draws()

fn first_draws() -> List<u64> {
  var rng = random.new(seed)
  List.filled_by(max_candidates, _ => rng.next())
}

// For each of `count` items, its turn in the sample, counting from 1, or 0 if it's left out.
pub fn turns(count: Size) -> List<u16> {
  if count <= max_candidates { return List.filled_by(count, at => u16(at + 1)) }

  // Sampling swaps a random later item into each place. This undoes those swaps, last one first.
  var found = List<u16>.filled(count, 0)
  for at, draw in reverse draws {
    choices = u64(count - at)
    if draw *% choices < choices { return sampled_turns(count) }  // `random` might draw again.
    picked = at + Int(draw.mul_high(choices))
    found[at] = found[picked]
    found[picked] = u16(at + 1)
  }

  found
}

fn sampled_turns(count: Size) -> List<u16> {
  var rng = random.new(seed), found = List<u16>.filled(count, 0)
  for at, picked in rng.sample(List.filled_by(count, i => i), max_candidates) {
    found[picked] = u16(at + 1)
  }

  found
}

test "the sample is the one that the library draws" (extra: u16) {
  count = max_candidates + 1 + Int(extra)
  expect turns(count) == sampled_turns(count)
}
