// The steps from one size of a graded chart to the next.
import ../fit { Leeway, Measure, longest }
import ./intervals { Interval }

pub type Step = Int where -longest <= it <= longest

// Girths never shrink, but the back may.
pub data Steps { bust: Leeway, waist: Leeway, hip: Leeway, back: Step }

// The steps that the designer asks for. One that's none is open, and the program chooses it.
pub data Grade { bust: Leeway?, waist: Leeway?, hip: Leeway?, back: Step? }

pub const any_grade = Grade { bust: none, waist: none, hip: none, back: none }
pub const no_steps = Steps { bust: 0, waist: 0, hip: 0, back: 0 }

pub fn Steps.at(self, measure: Measure) -> Step {
  match measure {
    :bust => @bust
    :waist => @waist
    :hip => @hip
    :back => @back
  }
}

// This is none if a step is out of range.
pub inline fn Steps.filled_by(step_at: fn(Measure) -> Int?) -> Steps? {
  Steps {
    bust: try Leeway.of(try step_at(:bust)),
    waist: try Leeway.of(try step_at(:waist)),
    hip: try Leeway.of(try step_at(:hip)),
    back: try Step.of(try step_at(:back)),
  }
}

pub fn Grade.exactly(steps: Steps) -> Grade {
  Grade { bust: steps.bust, waist: steps.waist, hip: steps.hip, back: steps.back }
}

pub fn Grade.at(self, measure: Measure) -> Step? {
  match measure {
    :bust => @bust
    :waist => @waist
    :hip => @hip
    :back => @back
  }
}

pub fn Grade.allows(self, steps: Steps) -> Bool {
  claim result == every measure: Measure {
    if @at(measure) is some(given) { steps.at(measure) == given }
  }

  @filled_from(steps) == steps
}

// The values that the step at this measure may take.
pub fn Grade.range(self, measure: Measure) -> Interval {
  if @at(measure) is some(given) { return Interval { low: given, high: given } }

  Interval { low: if measure == :back { -longest } else { 0 }, high: longest }
}

// The given steps, with the open ones taken from `steps`.
pub fn Grade.filled_from(self, steps: Steps) -> Steps {
  Steps {
    bust: @bust else steps.bust,
    waist: @waist else steps.waist,
    hip: @hip else steps.hip,
    back: @back else steps.back,
  }
}

pub fn Grade.has_open_step(self) -> Bool {
  @bust is none or @waist is none or @hip is none or @back is none
}

pub fn Grade.step_text(self, measure: Measure) -> Text {
  if @at(measure) is some(step) { "{step}" } else { "any" }
}

pub Grade is Shown {
  fn text(self) -> Text { Measure.all.map(measure => @step_text(measure)).join(",") }
}

pub Grade is FromText {
  misfit = "must be any, or four steps that aren't all 0, each of which is any or whole "
    + "millimeters, from 0 to 65535 for a girth and from -65535 to 65535 for the back"

  fn read(text: Str) -> Grade? {
    if text.trim() == "any" { return any_grade }

    [bust, waist, hip, back] = text.split(',').map(step => step.trim()) else return none
    grade = Grade {
      bust: if bust == "any" { none } else { try parse_rise(bust) },
      waist: if waist == "any" { none } else { try parse_rise(waist) },
      hip: if hip == "any" { none } else { try parse_rise(hip) },
      back: if back == "any" { none } else { try parse_step(back) },
    }

    if grade == Grade.exactly(no_steps) { none } else { grade }
  }
}

fn parse_rise(text: Str) -> Leeway? { Leeway.of(try text.parse_digits(10)) }

fn parse_step(text: Str) -> Step? {
  if text.strip_prefix("-") is some(fall) { -(try parse_rise(fall)) } else { try parse_rise(text) }
}
