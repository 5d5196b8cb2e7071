// For the common lengths of one measure, the bodies that a size of that length would admit. There's
// a bit for each body, in order of bust, so one vector stands for 512 comparisons.
import parallel
import ./blocks { Block, Row, lanes }
import ./fit { Allowance, Figure, Length, Measure, longest }
import ./people { Strip, strip_bits, strip_words }

// The strips from `start` up to `end`.
pub data Span { start: Size, end: Size }

// The strips that hold the bodies from `start` up to `end`.
pub inline fn Span.over(start: Size, end: Size) -> Span {
  Span { start: start / strip_bits, end: (end + strip_bits - 1) / strip_bits }
}

// How many bodies have some length, and the strips that sizes drafted for them would reach.
pub data Demand { bodies: Size, span: Span }

// A length is left out if it would take more than this many strips for each body that has it. That
// bounds the memory, however widely the lengths are spread.
const strips_per_body = 4

pub data Admitted { start: Size = 0, strips: List<Strip> = [] }

// Each bit says whether a size of this length admits that body. A spare lane's is clear.
pub spec fn Admitted.is_exact(
  self,
  length: Length,
  sorted: [Figure],
  measure: Measure,
  allowance: Allowance,
) -> Bool {
  every bit in 0..@strips.size * strip_bits {
    people.has(@strips, bit)
      == (sorted.get(@start * strip_bits + bit) is some(body)
        and allowance.admits(length, body.at(measure)))
  }
}

pub inline fn Admitted.covers(self, span: Span) -> Bool {
  @start <= span.start and span.end - @start <= @strips.size
}

pub inline fn Admitted.within(self, span: Span) -> [Strip] {
  @strips[span.start - @start..span.end - @start]
}

// The last entry is empty, and stands for all longer lengths.
pub type FitIndex { by_length: List<Admitted> }
  claim @by_length.size > 0

pub spec fn FitIndex.is_exact(
  self,
  sorted: [Figure],
  measure: Measure,
  allowance: Allowance,
) -> Bool {
  every length: Length { @at(length).is_exact(length, sorted, measure, allowance) }
}

pub fn FitIndex.empty() -> FitIndex { FitIndex { by_length: [Admitted {}] } }

// `demands` has an item for each length from 0.
pub fn FitIndex.of(
  by_bust: [Block],
  sorted: ProofOnly<List<Figure>>,
  measure: Measure,
  allowance: Allowance,
  demands: [Demand],
) -> FitIndex {
  proved require blocks.store(by_bust, sorted)
  claim result.is_exact(sorted, measure, allowance)

  by_length = parallel.filled_by(demands.size + 1, length => {
    Demand { bodies, span } = demands.get(length) else return Admitted {}
    if bodies == 0 or span.end - span.start > bodies * strips_per_body { return Admitted {} }

    admitted_by(length, span, by_bust, sorted, measure, allowance)
  })

  FitIndex { by_length }
}

fn admitted_by(
  length: Length,
  span: Span,
  by_bust: [Block],
  sorted: ProofOnly<List<Figure>>,
  measure: Measure,
  allowance: Allowance,
) -> Admitted {
  claim if blocks.store(by_bust, sorted) { result.is_exact(length, sorted, measure, allowance) }

  low = u16(max(length - allowance.loose, 1))
  high = u16(min(length + allowance.tight, longest))
  reached = by_bust[span.start * strip_words..span.end * strip_words]
  Admitted { start: span.start, strips: marked(reached, measure, low, high) }
}

pub inline fn FitIndex.at(self, length: Length) -> read Admitted {
  @by_length[min(length, @by_length.size - 1)]
}

simd fn marked(reached: [Block], measure: Measure, low: u16, high: u16) -> List<Strip> {
  claim result.size == reached.size / strip_words
  claim every at in 0..result.size * strip_words {
    result[at / strip_words][at % strip_words] == between(reached[at].row(measure), low, high)
  }

  var strips = List<Strip>.filled(reached.size / strip_words, [0; strip_words])
  for at, block in reached {
    strips[at / strip_words][at % strip_words] = match measure {
      :bust => between(block.bust, low, high)
      :waist => between(block.waist, low, high)
      :hip => between(block.hip, low, high)
      :back => between(block.back, low, high)
    }
  }

  strips
}

inline fn between(row: Row, low: u16, high: u16) -> u64 {
  claim every k in 0..lanes { has_bit(result, k) == blocks.is_between(row[k], low, high) }

  var found: u64 = 0
  for lane in 0..lanes {
    found |= if blocks.is_between(row[lane], low, high) { u64(1) << lane } else { 0 }
  }

  found
}
