// What it means for a size to fit a body. Everything is in whole millimeters.

// The longest length that a 16-bit vector lane holds.
pub const longest = 65_535

// A millimeter of tightness is as bad as this many millimeters of looseness.
pub const tightness_weight = 3

pub type Length = Int where 1 <= it <= longest
pub type Leeway = Int where 0 <= it <= longest

pub type Measure = bust | waist | hip | back

// A Length as it's stored, so that a whole Figure takes eight bytes.
pub type Length16 = u16 where it >= 1

// A body, or a size, which is described by the body that it's drafted for.
pub data Figure { bust: Length16, waist: Length16, hip: Length16, back: Length16 }

pub const smallest = Figure(1, 1, 1, 1)
pub const largest = Figure(longest, longest, longest, longest)

// How much larger than the size (tight) or smaller (loose) a body may be at one measure.
pub data Allowance { tight: Leeway, loose: Leeway }

pub data Allowances { bust: Allowance, waist: Allowance, hip: Allowance, back: Allowance }

// The people to be fitted, and what counts as fitting them.
pub data Customers { bodies: [Figure], allowances: Allowances }

pub inline fn Figure.new(bust: Length, waist: Length, hip: Length, back: Length) -> Figure {
  Figure { bust: u16(bust), waist: u16(waist), hip: u16(hip), back: u16(back) }
}

pub inline fn Figure.filled_by(length_at: fn(Measure) -> Length) -> Figure {
  Figure(length_at(:bust), length_at(:waist), length_at(:hip), length_at(:back))
}

pub fn parse_length(text: Str) -> Length? { Length.of(try text.trim().parse_digits(10)) }

fn parse_leeway(text: Str) -> Leeway? { Leeway.of(try text.trim().parse_digits(10)) }

pub Figure is Shown {
  fn text(self) -> Text { "{@bust},{@waist},{@hip},{@back}" }
}

pub Figure is FromText {
  misfit = "must be BUST,WAIST,HIP,BACK in whole millimeters, from 1 to 65535"

  fn read(text: Str) -> Figure? {
    [bust, waist, hip, back] = text.split(',').list() else return none
    Figure(
      try parse_length(bust),
      try parse_length(waist),
      try parse_length(hip),
      try parse_length(back),
    )
  }
}

pub Allowance is Shown {
  fn text(self) -> Text { "{@tight},{@loose}" }
}

pub Allowance is FromText {
  misfit = "must be TIGHT,LOOSE in whole millimeters, from 0 to 65535"

  fn read(text: Str) -> Allowance? {
    [tight, loose] = text.split(',').list() else return none
    Allowance { tight: try parse_leeway(tight), loose: try parse_leeway(loose) }
  }
}

pub fn Figure.at(self, measure: Measure) -> Length {
  match measure {
    :bust => @bust
    :waist => @waist
    :hip => @hip
    :back => @back
  }
}

pub fn Allowances.at(self, measure: Measure) -> Allowance {
  match measure {
    :bust => @bust
    :waist => @waist
    :hip => @hip
    :back => @back
  }
}

// The allowances as a body sees them: how much larger or smaller than it a size may be.
pub fn Allowances.mirrored(self) -> Allowances {
  Allowances {
    bust: @bust.mirrored(),
    waist: @waist.mirrored(),
    hip: @hip.mirrored(),
    back: @back.mirrored(),
  }
}

fn Allowance.mirrored(self) -> Allowance { Allowance { tight: @loose, loose: @tight } }

pub fn Allowance.admits(self, size: Length, body: Length) -> Bool {
  (size - @loose <= body) & (body <= size + @tight)
}

pub fn Allowances.fits(self, size: Figure, body: Figure) -> Bool {
  claim result == every measure: Measure {
    body.at(measure) - size.at(measure) <= @at(measure).tight
      and size.at(measure) - body.at(measure) <= @at(measure).loose
  }

  // `&` takes one branch where `and` would take several that are hard to predict.
  @bust.admits(size.bust, body.bust)
    & @waist.admits(size.waist, body.waist)
    & @hip.admits(size.hip, body.hip)
    & @back.admits(size.back, body.back)
}

// Of two sizes that are otherwise as good, the one with more of this is taken.
pub fn roominess(size: Figure) -> Int { Int(size.bust) + size.waist + size.hip + size.back }

pub fn discomfort_at(size: Length, body: Length) -> Int {
  if body > size { (body - size) * tightness_weight } else { size - body }
}

// How badly a size suits a body, whether or not it fits. It's 0 for the body it was drafted for.
pub fn discomfort(size: Figure, body: Figure) -> Int {
  claim result >= 0 and (result == 0) == (size == body)

  discomfort_at(size.bust, body.bust)
    + discomfort_at(size.waist, body.waist)
    + discomfort_at(size.hip, body.hip)
    + discomfort_at(size.back, body.back)
}

// `tight` is smaller than the body by just as much as `loose` is larger.
pub proof fn tight_is_worse_than_loose(body: Figure, tight: Figure, loose: Figure) {
  require tight != body
  require every measure: Measure {
    0 <= body.at(measure) - tight.at(measure) == loose.at(measure) - body.at(measure)
  }

  claim discomfort(tight, body) > discomfort(loose, body)
}
