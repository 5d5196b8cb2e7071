// Figures and allowances that several modules' tests share.
import ./fit { Allowance, Allowances, Figure, Leeway, Length }

pub fn figure(bust: Length, waist: Length, hip: Length, back: Length) -> Figure {
  Figure { bust, waist, hip, back }
}

// The same allowance at every measure.
pub fn allowing(tight: Leeway, loose: Leeway) -> Allowances {
  allowance = Allowance { tight, loose }
  Allowances { bust: allowance, waist: allowance, hip: allowance, back: allowance }
}
