part of common_bits

// The build checks the table of masks, as a proof can't run the loops that make it.
const has_exact_masks: Bool = first_bits.size == strip_bits + 1 and are_exact_masks(first_bits)

spec fn has_first(mask: Strip, count: Int) -> Bool {
  opaque
  every word in 0..strip_words {
    every lane in 0..lanes { has_bit(mask[word], lane) == (word * lanes + lane < count) }
  }
}

fn are_exact_masks(masks: [Strip]) -> Bool {
  claim if result {
    every count, mask in masks { has_first(mask, count) }
  }

  every count, mask in masks {
    every word in 0..strip_words { mask[word] == low_bits(count - word * lanes) }
  }
}

fn low_bits(count: Int) -> u64 {
  claim every lane in 0..lanes { has_bit(result, lane) == (lane < count) }

  if count <= 0 { 0 } else if count >= lanes { u64.max_value() } else { (u64(1) << count) - 1 }
}

proof fn first_bits_are_exact(count: Int) {
  require 0 <= count < first_bits.size
  claim count <= strip_bits
  claim has_first(first_bits[count], count)

  prove has_exact_masks
}

pub spec fn is_common(
  a: [Strip],
  b: [Strip],
  c: [Strip],
  d: [Strip],
  start: Int,
  end: Int,
  bit: Int,
) -> Bool {
  start <= bit < end
    and people.has(a, bit)
    and people.has(b, bit)
    and people.has(c, bit)
    and people.has(d, bit)
}

pub spec fn common_before(
  a: [Strip],
  b: [Strip],
  c: [Strip],
  d: [Strip],
  start: Int,
  end: Int,
  limit: Int,
) -> Int {
  range_list(0, limit).count(bit => is_common(a, b, c, d, start, end, bit))
}

spec fn is_common_strip(
  strip: Strip,
  a: [Strip],
  b: [Strip],
  c: [Strip],
  d: [Strip],
  start: Int,
  end: Int,
  at: Int,
) -> Bool {
  people.is_strip_of(strip, at, bit => is_common(a, b, c, d, start, end, bit))
}

proof fn common_adds(
  strip: Strip,
  a: [Strip],
  b: [Strip],
  c: [Strip],
  d: [Strip],
  start: Int,
  end: Int,
  at: Int,
) {
  require at >= 0, is_common_strip(strip, a, b, c, d, start, end, at)
  claim common_before(a, b, c, d, start, end, (at + 1) * strip_bits)
    == common_before(a, b, c, d, start, end, at * strip_bits) + people.ones_in(strip)
  claim common_before(a, b, c, d, start, end, (at + 1) * strip_bits) <= (at + 1) * strip_bits

  people.strip_counts(strip, at, bit => is_common(a, b, c, d, start, end, bit))
}
