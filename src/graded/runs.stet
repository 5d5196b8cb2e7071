// A run of sizes, each of which is the one before it plus the same steps.
import ../coverage
import ../fit { Allowance, Allowances, Customers, Figure, Length, longest }
import ../region { Region, every_figure }
import ./intervals { Interval, strides }
import ./steps { Grade, Step, Steps, no_steps }

// How many steps a size is after the first of a run. It may be beyond either end.
pub type Place = Step

// No size is repeated, so a run can't have more sizes than there are lengths.
pub type Count = Int where 1 <= it <= longest

pub type Run { pub readonly first: Figure, pub readonly steps: Steps, pub readonly count: Count }
  claim @steps != no_steps and stepped(@first, @steps, @count - 1) is not none

// What the designer asks of a graded chart.
pub data Terms { grade: Grade, locks: [Figure], budget: Int }

pub fn Terms.allow(self, run: Run) -> Bool {
  run.count <= @budget and @grade.allows(run.steps) and @locks.all(lock => run.has(lock))
}

pub spec fn is_stepped(size: Figure, start: Figure, steps: Steps, place: Int) -> Bool {
  size.bust == start.bust + place * steps.bust
    and size.waist == start.waist + place * steps.waist
    and size.hip == start.hip + place * steps.hip
    and size.back == start.back + place * steps.back
}

// Counting from a size that's `offset` steps along gives the same sizes, at other places.
pub proof fn places_shift(moved: Figure, start: Figure, steps: Steps, offset: Int) {
  require is_stepped(moved, start, steps, offset)
  claim every size: Figure {
    every place: Int {
      is_stepped(size, start, steps, place) == is_stepped(size, moved, steps, place - offset)
    }
  }
}

// The size that's `place` steps from `start`, unless one of its lengths is out of range.
pub fn stepped(start: Figure, steps: Steps, place: Place) -> Figure? {
  claim every size: Figure { (result == size) == is_stepped(size, start, steps, place) }

  Figure(
    try Length.of(start.bust + place * steps.bust),
    try Length.of(start.waist + place * steps.waist),
    try Length.of(start.hip + place * steps.hip),
    try Length.of(start.back + place * steps.back),
  )
}

// The steps closest to `near` that the grade allows, and that reach the region `place` steps from
// `start`.
pub fn steps_into(
  region: Region,
  start: Figure,
  place: Place,
  grade: Grade,
  near: Steps,
) -> Steps? {
  claim if result is some(found) {
    grade.allows(found) and stepped(start, found, place) is some(size) and region.holds(size)
  }

  claim every step: Steps {
    every size: Figure {
      if grade.allows(step) and is_stepped(size, start, step, place) and region.holds(size) {
        result is not none
      }
    }
  }

  Steps.filled_by(measure => {
    reaching = strides(start.at(measure), place, region.low.at(measure), region.high.at(measure))
    choices = reaching.narrowed_to(grade.range(measure))
    if choices.is_empty() { none } else { near.at(measure).clamp(choices.low, choices.high) }
  })
}

// This is none if a size would be repeated, or a length would be out of range.
pub fn Run.of(first: Figure, steps: Steps, count: Int) -> Run? {
  if steps == no_steps or not (1 <= count <= longest) { return none }
  if stepped(first, steps, count - 1) is none { return none }

  Run { first, steps, count }
}

// A run of one size has no steps yet, so 1 stands in for each that's open.
pub fn Run.single(size: Figure, grade: Grade) -> Run {
  Run.of(size, grade.filled_from(Steps { bust: 1, waist: 1, hip: 1, back: 1 }), 1)
    else panic("four zeros aren't accepted as a grade")
}

// The steps that are printed, and that any further size has to keep to.
pub fn Run.printed_grade(self, given: Grade) -> Grade {
  if @count == 1 { given } else { Grade.exactly(@steps) }
}

pub fn Run.size_at(self, place: Place) -> Figure {
  claim is_stepped(result, @first, @steps, place)

  stepped(@first, @steps, place) else panic("only places whose lengths are in range are used")
}

pub fn Run.last(self) -> Figure { @size_at(@count - 1) }

pub fn Run.sizes(self) -> List<Figure> {
  claim result.size == @count
  claim every place, size in result { is_stepped(size, @first, @steps, place) }
  claim every size: Figure {
    if @has(size) { result.has(size) }
  }

  List.filled_by(@count, place => @size_at(place))
}

pub fn Run.places(self) -> Interval { Interval { low: 0, high: @count - 1 } }

// The run of the sizes at these places, which may go beyond this one's ends.
pub fn Run.over(self, places: Interval) -> Run {
  claim result.steps == @steps and result.count == places.high - places.low + 1
  claim is_stepped(result.first, @first, @steps, places.low)

  Run.of(@size_at(places.low), @steps, places.high - places.low + 1)
    else panic("only places whose lengths are in range are used")
}

// The places whose sizes are in the region, however far the run were continued.
pub fn Run.places_in(self, region: Region) -> Interval {
  claim -longest <= result.low <= longest and -longest <= result.high <= longest
  claim every place: Place {
    result.holds(place) == (stepped(@first, @steps, place) is some(size) and region.holds(size))
  }

  (low, high) = (region.low, region.high)
  strides(@first.bust, @steps.bust, low.bust, high.bust)
    .narrowed_to(strides(@first.waist, @steps.waist, low.waist, high.waist))
    .narrowed_to(strides(@first.hip, @steps.hip, low.hip, high.hip))
    .narrowed_to(strides(@first.back, @steps.back, low.back, high.back))
}

// The places whose lengths are all in range.
pub fn Run.possible_places(self) -> Interval { @places_in(every_figure) }

// The run could be continued to this place, and its size there would fit the body.
pub spec fn Run.fits_at(self, place: Int, body: Figure, allowances: Allowances) -> Bool {
  suits(@first.bust + place * @steps.bust, body.bust, allowances.bust)
    and suits(@first.waist + place * @steps.waist, body.waist, allowances.waist)
    and suits(@first.hip + place * @steps.hip, body.hip, allowances.hip)
    and suits(@first.back + place * @steps.back, body.back, allowances.back)
}

spec fn suits(size: Int, body: Int, allowance: Allowance) -> Bool {
  1 <= size <= longest and -allowance.loose <= body - size <= allowance.tight
}

pub fn Run.places_fitting(self, body: Figure, allowances: Allowances) -> Interval {
  claim every place: Int { result.holds(place) == @fits_at(place, body, allowances) }

  @places_in(Region.fitted_by(body, allowances.mirrored()))
}

pub fn Run.place_of(self, size: Figure) -> Place? {
  claim if result is some(place) {
    0 <= place < @count and is_stepped(size, @first, @steps, place)
  }

  claim if result is none {
    every place in 0..@count { not is_stepped(size, @first, @steps, place) }
  }

  places = @places_in(Region { low: size, high: size })
  if places.meets(@places()) { places.low } else { none }
}

pub fn Run.has(self, size: Figure) -> Bool {
  claim result == any place in 0..@count { is_stepped(size, @first, @steps, place) }

  @place_of(size) is not none
}

// This takes no longer for a long run than for a short one.
pub fn Run.fits(self, body: Figure, allowances: Allowances) -> Bool {
  claim result == any place in 0..@count { @fits_at(place, body, allowances) }
  claim result == coverage.is_fitted(@sizes(), body, allowances)

  fitting = @places_fitting(body, allowances)
  spec earliest = max(fitting.low, 0)
  prove fitting.meets(@places()) == (earliest < @count and @fits_at(earliest, body, allowances))
  fitting.meets(@places())
}

pub fn Run.fitted_count(self, customers: Customers) -> Int {
  customers.bodies.count(body => @fits(body, customers.allowances))
}

// A run on the same steps, which starts `offset` places along, fits those who fit at its places.
pub proof fn fits_over(run: Run, other: Run, offset: Int, body: Figure, allowances: Allowances) {
  require other.steps == run.steps, is_stepped(other.first, run.first, run.steps, offset)
  claim every place: Int {
    other.fits_at(place, body, allowances) == run.fits_at(place + offset, body, allowances)
  }

  spec fitting = run.places_fitting(body, allowances)
  claim other.fits(body, allowances)
    == (max(fitting.low, offset) <= min(fitting.high, offset + other.count - 1))

  spec earliest = max(fitting.low, offset)
  prove other.fits_at(earliest - offset, body, allowances) == fitting.holds(earliest)
}

pub spec fn fitted(run: Run, customers: Customers) -> Int {
  customers.bodies.count(body => run.fits(body, customers.allowances))
}

// The size at this place is locked, or fits somebody whom no other does.
pub spec fn Run.needs(self, place: Int, locks: [Figure], customers: Customers) -> Bool {
  locks.any(lock => is_stepped(lock, @first, @steps, place))
    or customers.bodies.any(body => @fits_only_at(place, body, customers.allowances))
}

pub spec fn Run.fits_only_at(self, place: Int, body: Figure, allowances: Allowances) -> Bool {
  every other in 0..@count { @fits_at(other, body, allowances) == (other == place) }
}

pub spec fn Run.needs_ends(self, locks: [Figure], customers: Customers) -> Bool {
  @needs(0, locks, customers) and @needs(@count - 1, locks, customers)
}

// Continuing the run within the budget would fit nobody new.
pub spec fn Run.is_full(self, budget: Int, customers: Customers) -> Bool {
  every body in customers.bodies {
    every place in @count - budget..budget {
      if @fits_at(place, body, customers.allowances) { @fits(body, customers.allowances) }
    }
  }
}

pub proof fn possible_places_are_few(run: Run, low: Int, high: Int) {
  require run.possible_places().holds(low), run.possible_places().holds(high)
  claim high - low < longest
}
