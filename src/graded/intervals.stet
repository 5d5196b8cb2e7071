// Ranges of whole numbers, such as the places in a chart or the values that a step may take.
import ../fit { Length, longest }
import ./steps { Step }

// The numbers from `low` to `high`, of which there may be none.
pub data Interval { low: Int, high: Int }

// No two lengths are further apart than this, in millimeters or in steps.
pub const every_step = Interval { low: -longest, high: longest }
pub const nothing = Interval { low: longest, high: -longest }

pub fn Interval.holds(self, number: Int) -> Bool { @low <= number <= @high }

pub fn Interval.is_empty(self) -> Bool { @low > @high }

pub fn Interval.narrowed_to(self, other: Interval) -> Interval {
  Interval { low: max(@low, other.low), high: min(@high, other.high) }
}

pub fn Interval.meets(self, other: Interval) -> Bool { not @narrowed_to(other).is_empty() }

// The numbers of strides that lead from `start` to a length from `low` to `high`.
pub fn strides(start: Length, stride: Step, low: Length, high: Length) -> Interval {
  claim -longest <= result.low <= longest and -longest <= result.high <= longest
  claim every count: Step {
    result.holds(count) == (low <= start + count * stride <= high)
  }

  (near, far) = if stride < 0 { (start - high, start - low) } else { (low - start, high - start) }
  if stride == 0 {
    return if near <= 0 <= far { every_step } else { nothing }
  }

  Interval { low: near.ceil_div(stride.abs()), high: far.floor_div(stride.abs()) }
}
