// Sets of people, with a bit for each.
import masks
import ./blocks { lanes }
import ./fit { Figure }

// A strip is one 512-bit vector, with a word for each of eight blocks of bodies.
pub const strip_words = 8
pub const strip_bits = strip_words * lanes

pub type Strip = [u64; strip_words]

// Some of a crowd, marked in both of its orders. Candidates are drawn in the file's order, and are
// scored in order of bust.
pub data People { in_file: List<Strip>, by_bust: List<Strip> }

// Whether the bit for the person at this position is set.
pub spec fn has(strips: [Strip], position: Int) -> Bool {
  block = position / lanes
  0 <= position < strips.size * strip_bits
    and has_bit(strips[block / strip_words][block % strip_words], position % lanes)
}

// The bits that are set are those of the bodies that pass the test.
pub spec fn select(strips: [Strip], bodies: [Figure], is_wanted: fn(Figure) -> Bool) -> Bool {
  strips.size == bodies.size.ceil_div(strip_bits)
    and every position in 0..strips.size * strip_bits {
      has(strips, position) == (position < bodies.size and is_wanted(bodies[position]))
    }
}

// A word that has a bit for each position of one block adds that block's count.
pub proof fn word_counts_block(word: u64, block: Int, is_set: fn(Int) -> Bool) {
  require block >= 0, every lane in 0..lanes { has_bit(word, lane) == is_set(block * lanes + lane) }
  claim range_list(0, (block + 1) * lanes).count(is_set)
    == range_list(0, block * lanes).count(is_set) + word.count_ones()

  prove word.count_ones() == range_list(0, lanes).count(lane => has_bit(word, lane))
  prove every done in 0..lanes + 1 {
    range_list(0, block * lanes + done).count(is_set)
      == range_list(0, block * lanes).count(is_set)
        + range_list(0, done).count(lane => has_bit(word, lane))
  }
}

// The strip has a bit for each position in strip number `at`.
pub spec fn is_strip_of(strip: Strip, at: Int, is_set: fn(Int) -> Bool) -> Bool {
  every word in 0..strip_words {
    every lane in 0..lanes {
      has_bit(strip[word], lane) == is_set((at * strip_words + word) * lanes + lane)
    }
  }
}

pub spec fn ones_in(strip: Strip) -> Int { strip.sum(word => word.count_ones()) }

pub proof fn strip_counts(strip: Strip, at: Int, is_set: fn(Int) -> Bool) {
  require at >= 0, is_strip_of(strip, at, is_set)
  claim range_list(0, (at + 1) * strip_bits).count(is_set)
    == range_list(0, at * strip_bits).count(is_set) + ones_in(strip)

  prove every done in 0..strip_words + 1 {
    range_list(0, (at * strip_words + done) * lanes).count(is_set)
      == range_list(0, at * strip_bits).count(is_set) + strip[..done].sum(word => word.count_ones())
  } by {
    if done > 0 {
      word_counts_block(strip[done - 1], at * strip_words + done - 1, is_set)
    }
  }
}

pub proof fn slice_has(strips: [Strip], start: Int, end: Int, bit: Int) {
  require 0 <= start <= end <= strips.size, 0 <= bit < (end - start) * strip_bits
  claim has(strips[start..end], bit) == has(strips, start * strip_bits + bit)
}

pub simd fn People.count(self) -> Int {
  claim result
    == range_list(0, @in_file.size * strip_bits).count(position => has(@in_file, position))

  var counts: Strip = [0; strip_words]
  for at, strip in @in_file {
    invariant counts.sum()
      == range_list(0, at * strip_bits).count(position => has(@in_file, position))

    proof strip_counts(strip, at, position => has(@in_file, position))
    add_counts(edit counts, strip)
  }

  total(counts)
}

// A word gains at most the number of people, so it can't wrap.
pub inline fn add_counts(edit counts: Strip, strip: Strip) {
  spec exact = (old counts).sum() + ones_in(strip)
  claim if exact <= u64.max_value() { counts.sum() == exact }

  for word in 0..strip_words { counts[word] = counts[word] +% u64(strip[word].count_ones()) }
  prove every word in 0..strip_words {
    if exact <= u64.max_value() {
      counts[word] == (old counts)[word] + strip[word].count_ones()
    }
  }
}

pub inline fn total(counts: Strip) -> Int {
  claim if counts.sum() <= u64.max_value() { result == counts.sum() }

  var sum: u64 = 0
  for word in 0..strip_words { sum = sum +% counts[word] }
  Int(sum)
}

pub fn People.remove_all(edit self, others: People) {
  clear_bits(edit @in_file, others.in_file)
  clear_bits(edit @by_bust, others.by_bust)
}

simd fn clear_bits(edit strips: [Strip], unwanted: [Strip]) {
  require unwanted.size == strips.size
  claim strips.size == old strips.size
  claim every position in 0..strips.size * strip_bits {
    has(strips, position) == (has(old strips, position) and not has(unwanted, position))
  }

  for at in 0..strips.size {
    for word in 0..strip_words { strips[at][word] &= ~unwanted[at][word] }
  }
}

// The bodies whose bits are set, among the first `end`.
pub spec fn picked(strips: [Strip], bodies: [Figure], end: Int) -> [Figure] {
  if end <= 0 { return [] }
  earlier = picked(strips, bodies, end - 1)
  if has(strips, end - 1) and bodies.get(end - 1) is some(body) {
    earlier + [body]
  } else {
    earlier
  }
}

proof fn clear_bits_pick_nobody(strips: [Strip], bodies: [Figure], start: Int, end: Int) {
  require start <= end, every position in start..end { not has(strips, position) }
  claim picked(strips, bodies, end) == picked(strips, bodies, start)
}

// These people's bodies, in the file's order.
pub fn People.pick_from(self, bodies: [Figure]) -> List<Figure> {
  claim result == picked(@in_file, bodies, @in_file.size * strip_bits)

  var found = List<Figure>()
  found.reserve(@count())
  for at, strip in @in_file {
    for word, bits in strip {
      start = at * strip_bits + word * lanes
      pick_word(edit found, bits, start, bodies, proof_only(@in_file))
    }
  }

  found
}

// Adds the bodies of the block that begins at `start`. `strips` is only there for the proof.
inline fn pick_word(
  edit found: List<Figure>,
  bits: u64,
  start: Size,
  bodies: [Figure],
  strips: ProofOnly<List<Strip>>,
) {
  proved require found == picked(strips, bodies, start)
  proved require every lane in 0..lanes { has_bit(bits, lane) == has(strips, start + lane) }
  claim found == picked(strips, bodies, start + lanes)

  var left = bits
  spec var done = 0
  while left != 0 {
    invariant 0 <= done <= lanes and found == picked(strips, bodies, start + done)
    invariant every lane in 0..lanes {
      has_bit(left, lane) == (lane >= done and has_bit(bits, lane))
    }

    next = masks.first_set_bit(left)
    proof clear_bits_pick_nobody(strips, bodies, start + done, start + next)
    found.push(bodies[start + next])
    left = masks.clear_first_set_bit(left)
    spec done = next + 1
  }

  proof clear_bits_pick_nobody(strips, bodies, start + done, start + lanes)
}
