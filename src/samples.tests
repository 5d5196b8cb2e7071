// Figures and allowances that several modules' tests share.
import random
import ./fit { Allowance, Allowances, Figure, Leeway, Length, longest }
import ./region { Region }

pub fn figure(bust: Length, waist: Length, hip: Length, back: Length) -> Figure {
  Figure(bust, waist, hip, back)
}

// The same allowance at every measure.
pub fn allowing(tight: Leeway, loose: Leeway) -> Allowances {
  allowance = Allowance { tight, loose }
  Allowances { bust: allowance, waist: allowance, hip: allowance, back: allowance }
}

// The plain version of a fit. It's written from the spec, and calls none of the program's code.
pub fn plain_fits(size: Figure, body: Figure, allowances: Allowances) -> Bool {
  [
    (Int(body.bust) - size.bust, allowances.bust),
    (Int(body.waist) - size.waist, allowances.waist),
    (Int(body.hip) - size.hip, allowances.hip),
    (Int(body.back) - size.back, allowances.back),
  ].all(((excess, allowed)) => excess <= allowed.tight and -excess <= allowed.loose)
}

// The plain version of coverage: how many bodies at least one of the sizes fits.
pub fn plain_coverage(sizes: [Figure], bodies: [Figure], allowances: Allowances) -> Int {
  bodies.count(body => sizes.any(size => plain_fits(size, body, allowances)))
}

// Figures whose lengths are all from `low` to `high`. A narrow range gives many ties.
pub fn scattered(edit rng: random.Rng, count: Size, low: Length, high: Length) -> List<Figure> {
  List.filled_by(count, _ => Figure.filled_by(_ => rng.between(low, high)))
}

fn any_allowance(edit rng: random.Rng, most: Leeway) -> Allowance {
  Allowance { tight: rng.between(0, most), loose: rng.between(0, most) }
}

pub fn any_allowances(edit rng: random.Rng, most: Leeway) -> Allowances {
  Allowances {
    bust: any_allowance(edit rng, most),
    waist: any_allowance(edit rng, most),
    hip: any_allowance(edit rng, most),
    back: any_allowance(edit rng, most),
  }
}

// The length as one of the ways in which a spreadsheet might write it in centimeters.
pub fn in_centimeters(edit rng: random.Rng, length: Length) -> Text {
  if length % 10 == 0 and rng.below(2) == 0 { return "{length / 10}" }
  mark = rng.choice([".", ","]) else never
  "{length / 10}{mark}{length % 10}" + "0".repeat(rng.below(3))
}

// A narrow range at each measure, so that many bodies are on an allowance's edge. Each is at an end
// of a lane, around its sign bit, or at an ordinary length.
pub fn narrow_region(edit rng: random.Rng, width: Leeway) -> Region {
  low = Figure.filled_by(_ => rng.choice([1, 700, 32_767 - width / 2, longest - width]) else never)
  Region { low, high: Figure.filled_by(measure => low.at(measure) + width) }
}

pub fn scattered_in(edit rng: random.Rng, count: Size, region: Region) -> List<Figure> {
  List.filled_by(count, _ => {
    Figure.filled_by(measure => rng.between(region.low.at(measure), region.high.at(measure)))
  })
}
