// What further sizes at either end of a run would do for the people whom it leaves out.
import ../choice { Addition }
import ../coverage
import ../fit { Allowances, Customers, Figure, Length, Measure, largest, longest, smallest }
import ../region { Region }
import ./intervals { Interval, strides }
import ./one_size
import ./rules
import ./runs { Run, fitted, is_stepped, stepped, steps_into }
import ./steps { Grade, Steps }

part proofs/ends

table End | direction: Int {
  before  | -1
  after   | 1
}

fn size_at_end(run: Run, end: End) -> Figure {
  if end == :before { run.first } else { run.last() }
}

fn left_out(run: Run, customers: Customers) -> List<Figure> {
  customers.bodies.filter(body => not run.fits(body, customers.allowances))
}

spec fn is_at_an_end(next: Addition, run: Run, grade: Grade) -> Bool {
  (next.at == 0 and is_next(next.size, run.first, :before, grade))
    or (next.at == run.count and is_next(next.size, run.last(), :after, grade))
}

// The size one step before the first or after the last that newly fits more people, if either fits
// any. A tie goes to the one after.
pub fn offer(run: Run, given: Grade, customers: Customers) -> Addition? {
  claim if result is some(next) {
    is_at_an_end(next, run, run.printed_grade(given))
      and fits_somebody_new(next.size, run, customers)
  }

  claim if result is some(next) {
    rules.is_true_offer(:helps(next), run.sizes(), run.printed_grade(given), customers)
  } else {
    not rules.has_room(run.sizes(), run.printed_grade(given), 1, customers)
  }

  claim if result is some(next) and not run.printed_grade(given).has_open_step() {
    rules.is_at_better_end(next, run.sizes(), run.printed_grade(given), customers)
  }

  unfitted = left_out(run, customers)
  grade = run.printed_grade(given)
  before = offer_at(:before, run, grade, unfitted, customers.allowances)
  after = offer_at(:after, run, grade, unfitted, customers.allowances)
  prove run.sizes()[0] == run.first and run.sizes()[run.count - 1] == run.last()
  proof next_is_graded(run.first, :before, grade)
  proof next_is_graded(run.last(), :after, grade)
  prove every size: Figure {
    coverage.gain(run.sizes(), size, customers)
      == unfitted.count(body => customers.allowances.fits(size, body))
  }

  if (before?.gain else 0) > (after?.gain else 0) { before } else { after }
}

fn offer_at(
  end: End,
  run: Run,
  grade: Grade,
  unfitted: [Figure],
  allowances: Allowances,
) -> Addition? {
  claim if result is some(next) {
    next.at == (if end == :before { 0 } else { run.count })
      and is_next(next.size, size_at_end(run, end), end, grade)
      and next.gain == unfitted.count(body => allowances.fits(next.size, body))
      and next.gain > 0
  }

  claim every size: Figure {
    if is_next(size, size_at_end(run, end), end, grade) {
      (result is not none or unfitted.all(body => not allowances.fits(size, body)))
        and (grade.has_open_step() or (result?.size else size) == size)
    }
  }

  choices = try one_step_from(size_at_end(run, end), end, grade)
  reach = choices.reach(allowances)
  if not unfitted.any(body => reach.holds(body)) { return none }

  size = if choices.low == choices.high {
    choices.low
  } else {
    one_size.best_within_effort(choices, Customers { bodies: unfitted, allowances })
      else panic("if a size there could fit somebody, one is found")
  }

  gain = unfitted.count(body => allowances.fits(size, body))
  Addition { at: if end == :before { 0 } else { run.count }, size, gain }
}

spec fn is_next(size: Figure, start: Figure, end: End, grade: Grade) -> Bool {
  every measure: Measure {
    grade.range(measure).holds((size.at(measure) - start.at(measure)) * end.direction)
  }
}

// The sizes that the grade allows next to `start`. With no open step, there's one at most.
fn one_step_from(start: Figure, end: End, grade: Grade) -> Region? {
  claim every size: Figure {
    (result is some(choices) and choices.holds(size)) == is_next(size, start, end, grade)
  }

  claim if result is some(choices) { not choices.is_empty() }

  lengths = Measure.all.map(measure => {
    (length, range) = (start.at(measure), grade.range(measure))
    reached = match end {
      :before => Interval { low: length - range.high, high: length - range.low }
      :after => Interval { low: length + range.low, high: length + range.high }
    }

    reached.narrowed_to(Interval { low: 1, high: longest })
  })

  if lengths.any(found => found.is_empty()) { return none }

  Region {
    low: Figure.filled_by(measure => lengths[Int(measure)].low),
    high: Figure.filled_by(measure => lengths[Int(measure)].high),
  }
}

spec fn extends(longer: Run, run: Run) -> Bool {
  every size: Figure {
    if run.has(size) { longer.has(size) }
  }
}

// So many more sizes at one end, by these steps.
type Continuation { end: End, extra: Length, steps: Steps }

spec fn Continuation.leads_to(self, size: Figure, run: Run) -> Bool {
  is_stepped(size, size_at_end(run, @end), @steps, @extra * @end.direction)
}

spec fn Continuation.helps(self, run: Run, grade: Grade, customers: Customers) -> Bool {
  grade.allows(@steps) and any size: Figure {
    @leads_to(size, run) and fits_somebody_new(size, run, customers)
  }
}

spec fn fits_somebody_new(size: Figure, run: Run, customers: Customers) -> Bool {
  any body in customers.bodies {
    not run.fits(body, customers.allowances) and customers.allowances.fits(size, body)
  }
}

// The shortest continuation of the run that fits somebody new. If one more size is enough, it's the
// one that's offered.
pub fn continued(run: Run, given: Grade, customers: Customers) -> Run? {
  proved require given.allows(run.steps)
  claim if result is some(longer) { given.allows(longer.steps) and extends(longer, run) }
  claim if result is some(longer) { fitted(longer, customers) > fitted(run, customers) }

  claim every spare: Int {
    if rules.has_room(run.sizes(), run.printed_grade(given), spare, customers) {
      result is some(longer) and longer.count <= run.count + spare
    }
  }

  grade = run.printed_grade(given)
  prove run.sizes()[0] == run.first and run.sizes()[run.count - 1] == run.last()
  by_sizes = if offer(run, given, customers) is some(offered) {
    taking(offered, run)
  } else {
    try shortest_helping(run, grade, customers)
  }

  longer = lengthened(run, by_sizes)
  proof extending_gains(longer, run, customers)
  longer
}

fn shortest_helping(run: Run, grade: Grade, customers: Customers) -> Continuation? {
  claim if result is some(found) { found.helps(run, grade, customers) }

  claim every body in customers.bodies {
    run.fits(body, customers.allowances)
      or is_beyond(body, most_to_beat(result), run, grade, customers.allowances)
  }

  var nearest: Continuation? = none
  unfitted = left_out(run, customers)
  for done, body in unfitted {
    invariant if nearest is some(found) { found.helps(run, grade, customers) }
    invariant every seen in unfitted[..done] {
      is_beyond(seen, most_to_beat(nearest), run, grade, customers.allowances)
    }

    fitting = Region.fitted_by(body, customers.allowances.mirrored())
    nearest = shortest_into(fitting, run, :before, grade, most_to_beat(nearest)) else nearest
    nearest = shortest_into(fitting, run, :after, grade, most_to_beat(nearest)) else nearest
  }

  nearest
}

fn most_to_beat(known: Continuation?, otherwise: Int = longest) -> Int {
  if known is some(found) { found.extra - 1 } else { otherwise }
}

spec fn is_beyond(body: Figure, most: Int, run: Run, grade: Grade, allowances: Allowances) -> Bool {
  every extra in 1..most + 1 {
    not rules.reaches(body, run.first, -extra, grade, allowances)
      and not rules.reaches(body, run.last(), extra, grade, allowances)
  }
}

fn taking(offered: Addition, run: Run) -> Continuation {
  claim result.extra == 1 and result.leads_to(offered.size, run)
  claim every grade: Grade {
    if is_at_an_end(offered, run, grade) { grade.allows(result.steps) }
  }

  end = if offered.at == 0 { End.before } else { End.after }
  start = size_at_end(run, end)
  step = Steps.filled_by(measure => (offered.size.at(measure) - start.at(measure)) * end.direction)
    else panic("an offer keeps the girths in order")
  Continuation { end, extra: 1, steps: step }
}

spec fn leads_into(region: Region, start: Figure, place: Int, grade: Grade) -> Bool {
  any size: Figure {
    rules.is_graded_from(size, start, place, grade) and region.holds(size)
  }
}

// The fewest sizes at this end, up to `most`, whose last is in the region.
fn shortest_into(region: Region, run: Run, end: End, grade: Grade, most: Int) -> Continuation? {
  proved require most <= longest
  claim if result is some(found) {
    grade.allows(found.steps)
      and found.extra <= most
      and any size: Figure { found.leads_to(size, run) and region.holds(size) }
  }

  claim every extra in 1..most_to_beat(result, most) + 1 {
    not leads_into(region, size_at_end(run, end), extra * end.direction, grade)
  }

  start = size_at_end(run, end)

  // The given steps and the order of girths rule out most lengths without trying them.
  side = if end == :before {
    Region.between(smallest, start)
  } else {
    Region.between(start, largest)
  }

  if region.overlap(side) is none { return none }

  var extras = Interval { low: 1, high: most }
  for measure in Measure.all {
    invariant 1 <= extras.low and extras.high <= most
    invariant every extra in 1..most + 1 {
      if leads_into(region, start, extra * end.direction, grade) { extras.holds(extra) }
    }

    stride = (grade.at(measure) else continue) * end.direction
    reaching = strides(start.at(measure), stride, region.low.at(measure), region.high.at(measure))
    extras = extras.narrowed_to(reaching)
  }

  for extra in extras.low..extras.high + 1 {
    step = steps_into(region, start, extra * end.direction, grade, near: run.steps) else continue
    return Continuation { end, extra, steps: step }
  }

  none
}

fn lengthened(run: Run, by_sizes: Continuation) -> Run {
  proved require run.count == 1 or by_sizes.steps == run.steps
  claim result.steps == by_sizes.steps and result.count == run.count + by_sizes.extra
  claim extends(result, run)
  claim every size: Figure {
    if by_sizes.leads_to(size, run) { result.has(size) }
  }

  Continuation { end, extra, steps: step } = by_sizes
  first = stepped(run.first, step, if end == :before { -extra } else { 0 })
    else panic("a continuation ends with a size that fits somebody")
  longer = Run.of(first, step, run.count + extra)
    else panic("a continuation ends with a size that fits somebody new")
  spec offset = if end == :before { extra } else { 0 }
  proof runs.places_shift(first, run.first, step, -offset)
  prove every size: Figure {
    if run.has(size) { longer.has(size) }
  }

  longer
}
