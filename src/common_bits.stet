// Counts the bits that four lists of strips have in common, a whole vector at a time.
import ./blocks { lanes }
import ./people { Strip, strip_bits, strip_words }

part proofs/common_bits

// For each count, a strip with that many of its first bits set.
const first_bits: List<Strip> = List.filled_by(strip_bits + 1, count => strip_with_first(count))

fn strip_with_first(count: Int) -> Strip {
  var strip: Strip = [0; strip_words]
  for bit in 0..count { strip[bit / lanes] |= u64(1) << (bit % lanes) }
  strip
}

// Counts the bits that are set in all four, from bit `start` of the first strip up to bit `end` of
// the last.
pub inline fn count_common(
  a: [Strip],
  b: [Strip],
  c: [Strip],
  d: [Strip],
  start: Int,
  end: Int,
) -> Int {
  require a.size > 0, b.size == a.size, c.size == a.size, d.size == a.size
  proved require end >= 0
  spec last = (a.size - 1) * strip_bits + end
  claim result == common_before(a, b, c, d, start, last, a.size * strip_bits)

  var counts: Strip = [0; strip_words], common: Strip = [0; strip_words]
  skipped = first_bits[start]
  proof first_bits_are_exact(start)
  for k in 0..strip_words {
    common[k] = a[0][k] & b[0][k] & c[0][k] & d[0][k] & ~skipped[k]
  }

  for at in 1..a.size {
    invariant counts.sum() == common_before(a, b, c, d, start, last, (at - 1) * strip_bits)
    invariant is_common_strip(common, a, b, c, d, start, a.size * strip_bits, at - 1)

    proof common_adds(common, a, b, c, d, start, last, at - 1)
    people.add_counts(edit counts, common)
    for k in 0..strip_words { common[k] = a[at][k] & b[at][k] & c[at][k] & d[at][k] }
  }

  kept = first_bits[end]
  proof first_bits_are_exact(end)
  for k in 0..strip_words { common[k] &= kept[k] }
  proof common_adds(common, a, b, c, d, start, last, a.size - 1)
  people.add_counts(edit counts, common)
  people.total(counts)
}
