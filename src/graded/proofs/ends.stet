part of ends

proof fn extending_gains(longer: Run, run: Run, customers: Customers) {
  require extends(longer, run)
  require any size: Figure { longer.has(size) and fits_somebody_new(size, run, customers) }
  claim fitted(longer, customers) > fitted(run, customers)

  prove every size in run.sizes() { longer.sizes().has(size) }
  prove every body in customers.bodies {
    if run.fits(body, customers.allowances) { longer.fits(body, customers.allowances) }
  }
}

proof fn next_is_graded(start: Figure, end: End, grade: Grade) {
  claim every size: Figure {
    is_next(size, start, end, grade) == rules.is_graded_from(size, start, end.direction, grade)
  } by {
    if Steps.filled_by(measure => (size.at(measure) - start.at(measure)) * end.direction)
        is some(step) {
      prove is_stepped(size, start, step, end.direction)
      prove grade.allows(step) == is_next(size, start, end, grade)
    }
  }
}
