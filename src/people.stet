// Sets of people, with a bit for each.
import masks
import ./blocks { lanes }

// A strip is one 512-bit vector, with a word for each of eight blocks of bodies.
pub const strip_words = 8
pub const strip_bits = strip_words * lanes

pub type Strip = [u64; strip_words]

// Some of a crowd, marked in both of its orders. Candidates are drawn in the file's order, and are
// scored in order of bust.
pub data People { in_file: List<Strip>, by_bust: List<Strip> }

pub simd fn People.count(self) -> Int {
  var counts: Strip = [0; strip_words]
  for strip in @in_file { add_counts(edit counts, strip) }
  total(counts)
}

// A word gains at most the number of people, so it can't wrap.
pub inline fn add_counts(edit counts: Strip, strip: Strip) {
  for word in 0..strip_words { counts[word] = counts[word] +% u64(strip[word].count_ones()) }
}

pub inline fn total(counts: Strip) -> Int {
  var sum: u64 = 0
  for word in 0..strip_words { sum = sum +% counts[word] }
  Int(sum)
}

pub fn People.remove_all(edit self, others: People) {
  clear_bits(edit @in_file, others.in_file)
  clear_bits(edit @by_bust, others.by_bust)
}

simd fn clear_bits(edit strips: [Strip], unwanted: [Strip]) {
  require unwanted.size == strips.size

  for at in 0..strips.size {
    for word in 0..strip_words { strips[at][word] &= ~unwanted[at][word] }
  }
}

// Calls `visit` with each person's position in the file, in order.
pub inline fn People.each(self, visit: fn(Int)) {
  for at, strip in @in_file {
    for word, bits in strip {
      var left = bits
      while left != 0 {
        visit(at * strip_bits + word * lanes + masks.first_set_bit(left))
        left = masks.clear_first_set_bit(left)
      }
    }
  }
}
