part of choosing

proof fn needed_in_chart(
  run: Run,
  place: Int,
  chart: Chart,
  locks: [Figure],
  customers: Customers,
) {
  require 0 <= place < run.count, run.needs(place, locks, customers), chart.sizes() == run.sizes()
  require every entry in chart.entries { entry.is_locked == locks.has(entry.size) }
  claim rules.is_needed(chart, place, customers)
}

proof fn full_has_no_room(run: Run, terms: Terms, customers: Customers) {
  require terms.allow(run), run.is_full(terms.budget, customers)
  require run.count > 1 or not terms.grade.has_open_step()

  spec printed = run.printed_grade(terms.grade)
  claim not rules.has_room(run.sizes(), printed, terms.budget - run.count, customers)

  prove every body in customers.bodies {
    every extra: Int {
      (if rules.reaches(body, run.first, -extra, printed, customers.allowances) {
        run.fits_at(-extra, body, customers.allowances)
      })
        and if rules.reaches(body, run.last(), extra, printed, customers.allowances) {
          run.fits_at(run.count - 1 + extra, body, customers.allowances)
        }
    }
  }
}
