// The graded charts that hold the locked sizes, and the very best of them where there are few.
import ../chart { Chart, LockConflict }
import ../fit { Customers, Figure, Measure, longest }
import ./runs { Run, Terms }
import ./sliding
import ./steps { Grade, Steps, any_grade }

// Why no graded chart holds all the locks.
pub type Conflict =
  | unordered(LockConflict)
  | uneven
  | off_grade(Grade)
  | over_budget(needed: Int, budget: Int)

pub fn Conflict.message(self) -> Text {
  reason = match self {
    :unordered(conflict) => conflict.message()
    :uneven => "no equal steps of whole millimeters lead through them all"
    :off_grade(grade) => "steps of {grade} don't lead through them all"
    :over_budget(needed, budget) => "that takes {needed} sizes, and --sizes allows {budget}"
  }

  "--grade can't keep the locked sizes: {reason}"
}

pub spec fn are_starts(through_locks: [Run], terms: Terms) -> Bool {
  through_locks.all(run => terms.allow(run))
    and through_locks.is_empty() == terms.locks.is_empty()
    and (terms.locks.size != 1 or through_locks[0].count == 1)
    and (terms.locks.size < 2 or terms.locks.any(lock => lock != terms.locks[0]))
}

// The runs that go from the first lock to the last, of which there are none without a lock.
pub fn runs_through_locks(terms: Terms) -> List<Run> {
  proved require terms.budget >= 1
  claim if succeeds { are_starts(result, terms) }

  in_order = Chart.of_locks(terms.locks).sizes() catch conflict {
    fail Conflict.unordered(conflict)
  }

  if in_order.size < 2 { return in_order.map(lock => Run.single(lock, terms.grade)) }

  graded = runs_through(in_order, terms.grade)
  [shortest, ..] = graded else {
    if runs_through(in_order, any_grade).is_empty() { fail Conflict.uneven }
    fail Conflict.off_grade(terms.grade)
  }

  if shortest.count > terms.budget { fail Conflict.over_budget(shortest.count, terms.budget) }

  prove terms.locks.has(in_order[0]) and terms.locks.has(in_order[in_order.size - 1])
  graded.filter(run => run.count <= terms.budget)
}

// The shortest run comes first. Sizes with equal girths could go in either order, and a rising back
// makes the last one larger, so it only falls if it was asked to.
fn runs_through(in_order: [Figure], grade: Grade) -> List<Run> {
  claim every run in result {
    grade.allows(run.steps) and in_order.all(lock => run.has(lock))
  }

  claim result.is_empty() or in_order[0] != in_order[in_order.size - 1]

  var first = in_order[0], last = in_order[in_order.size - 1]
  if has_same_girths(first, last) and grade.back is some(step) and step < 0 {
    swap(edit first, edit last)
  }

  var found = List<Run>()
  widest = Measure.all.map(measure => (last.at(measure) - first.at(measure)).abs()).max() else never
  for gaps in 1..widest + 1 {
    if widest % gaps != 0 { continue }

    step = Steps.filled_by(measure => (last.at(measure) - first.at(measure)) / gaps) else continue
    run = Run.of(first, step, gaps + 1) else continue
    if grade.allows(step) and in_order.all(lock => run.has(lock)) { found.push(run) }
  }

  found
}

fn has_same_girths(a: Figure, b: Figure) -> Bool {
  a.bust == b.bust and a.waist == b.waist and a.hip == b.hip
}

// Whether every chart on these terms continues one of the runs through the locks.
pub fn leaves_few_charts(terms: Terms) -> Bool {
  terms.locks.size >= 2 or (terms.locks.size == 1 and not terms.grade.has_open_step())
}

// Of all that continue these runs, the one with the most people, then the fewest sizes, and then
// the larger sizes, from the last down.
pub fn very_best_run(through_locks: [Run], terms: Terms, customers: Customers) -> Run {
  proved require through_locks.all(run => terms.allow(run))
  proved require not terms.locks.is_empty()
  claim terms.allow(result) and result.needs_ends(terms.locks, customers)
  claim result.is_full(terms.budget, customers)

  finalists = through_locks.map(run => {
    // Later sizes are larger, unless only the back changes, and it falls.
    is_falling = run.steps.bust + run.steps.waist + run.steps.hip == 0 and run.steps.back < 0
    sliding.best_run(run, terms, customers, preferred: if is_falling { -longest } else { longest })
  })

  // Below equal last sizes, smaller steps give larger sizes.
  finalists.max_by(run => {
    (last, step) = (run.last(), run.steps)
    (
      run.fitted_count(customers),
      -run.count,
      (last.bust, last.waist, last.hip, last.back),
      (-step.bust, -step.waist, -step.hip, -step.back),
    )
  }) else panic("locks that no run holds were refused")
}
