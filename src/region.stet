// A range at each measure. The bodies that a size fits are a region, and so are the sizes that may
// go at one place in a chart.
import ./fit { Allowances, Figure, Measure, longest }

// The figures from `low` to `high` at every measure.
pub data Region { low: Figure, high: Figure }

pub const every_figure = Region { low: fit.smallest, high: fit.largest }

// The sizes whose girths are between these two's. The back isn't a girth, so it's free.
pub inline fn Region.between(below: Figure, above: Figure) -> Region {
  Region { low: Figure { ..below, back: 1 }, high: Figure { ..above, back: longest } }
}

pub fn Region.holds(self, figure: Figure) -> Bool {
  @low.bust <= figure.bust <= @high.bust
    and @low.waist <= figure.waist <= @high.waist
    and @low.hip <= figure.hip <= @high.hip
    and @low.back <= figure.back <= @high.back
}

pub spec fn Region.is_empty(self) -> Bool { not @holds(@low) }

// The figure in the region that's closest to `wanted`.
pub fn Region.closest_to(self, wanted: Figure) -> Figure {
  claim if not @is_empty() { @holds(result) }

  Figure {
    bust: wanted.bust.clamp(@low.bust, @high.bust),
    waist: wanted.waist.clamp(@low.waist, @high.waist),
    hip: wanted.hip.clamp(@low.hip, @high.hip),
    back: wanted.back.clamp(@low.back, @high.back),
  }
}

// The bodies that some size in the region fits. No body is outside 1 to `longest`, so cutting the
// ranges there loses nobody.
pub inline fn Region.reach(self, allowances: Allowances) -> Region {
  claim every size: Figure {
    every body: Figure {
      if @holds(size) and allowances.fits(size, body) { result.holds(body) }
    }
  }

  Region {
    low: Figure.filled_by(measure => max(@low.at(measure) - allowances.at(measure).loose, 1)),
    high: Figure.filled_by(measure => {
      min(@high.at(measure) + allowances.at(measure).tight, longest)
    }),
  }
}

pub inline fn Region.fitted_by(size: Figure, allowances: Allowances) -> Region {
  claim result.holds(size)
  claim every body: Figure { result.holds(body) == allowances.fits(size, body) }

  Region { low: size, high: size }.reach(allowances)
}

// The figures that are in both regions, of which there may be none.
pub inline fn Region.narrowed_to(self, other: Region) -> Region {
  claim every figure: Figure {
    result.holds(figure) == (@holds(figure) and other.holds(figure))
  }

  Region {
    low: Figure.filled_by(measure => max(@low.at(measure), other.low.at(measure))),
    high: Figure.filled_by(measure => min(@high.at(measure), other.high.at(measure))),
  }
}

pub fn Region.overlap(self, other: Region) -> Region? {
  common = @narrowed_to(other)
  if common.holds(common.low) { common } else { none }
}

pub fn Region.width(self, measure: Measure) -> Int { @high.at(measure) - @low.at(measure) }

pub fn Region.halves(self, cut: Measure) -> [Region; 2] {
  require @width(cut) > 0
  claim every figure: Figure {
    @holds(figure) == (result[0].holds(figure) or result[1].holds(figure))
  }

  middle = @low.at(cut) + @width(cut) / 2
  high = Figure.filled_by(measure => if measure == cut { middle } else { @high.at(measure) })
  low = Figure.filled_by(measure => if measure == cut { middle + 1 } else { @low.at(measure) })
  [Region { low: @low, high }, Region { low, high: @high }]
}

// The smallest region that holds both this one and the figure.
pub inline fn Region.including(self, figure: Figure) -> Region {
  Region {
    low: Figure.filled_by(measure => min(@low.at(measure), figure.at(measure))),
    high: Figure.filled_by(measure => max(@high.at(measure), figure.at(measure))),
  }
}

// The smallest region that holds all of the bodies. It's empty if there are none.
pub fn Region.around(bodies: [Figure]) -> Region {
  claim every body in bodies { result.holds(body) }
  claim every measure: Measure {
    if bodies.size > 0 {
      bodies.any(body => body.at(measure) == result.low.at(measure))
        and bodies.any(body => body.at(measure) == result.high.at(measure))
    }
  }

  var extent = Region { low: fit.largest, high: fit.smallest }
  for body in bodies { extent = extent.including(body) }
  extent
}
